// The first screen, which is the gift desk for staff, and a sponsor's own pledges for a sponsor.
import ../../src/account
import ../../src/appeal
import ../../src/pledges
import ./gift_desk { GiftDesk }
import ./layout { Shell }
import ./pledge_parts { Balance, PledgeCards }

view Home() at "/" in Shell {
  live me = await Server.account.me()
  live listed = await Server.pledges.list()
  live today = await Server.appeal.today()

  if @me.is_staff {
    <GiftDesk listed={@listed} today={@today}/>
  } else {
    <title>"Your pledges"</title>
    <header>
      <hgroup>
        <h1>"Your pledges"</h1>
        <p>"Thank you, {@me.name}. These figures follow each gift as it's recorded."</p>
      </hgroup>
    </header>
    if @listed.is_empty() {
      <p class="empty">
        "Your pledge will appear here once the fundraising manager has entered it."
      </p>
    } else {
      <Balance listed={@listed}/>
    }
    <PledgeCards listed={@listed} today={@today}/>
  }
}
