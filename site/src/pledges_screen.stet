// The list of pledges.
import icons { Icon }
import ../../src/account
import ../../src/appeal
import ../../src/pledges
import ./layout { Shell }
import ./pledge_parts { Balance, PledgeCards }

view PledgesScreen() at "/pledges" in Shell {
  live me = await Server.account.me()
  live listed = await Server.pledges.list()
  live today = await Server.appeal.today()

  <title>"Pledges"</title>
  <header>
    <hgroup>
      <h1>"Pledges"</h1>
      <p>"Each one matches gifts dollar for dollar, in the order they're recorded."</p>
    </hgroup>
    if @me.is_manager {
      <a class="button primary" href="/pledges/new"><Icon name={icons.plus}/>"New pledge"</a>
    }
  </header>
  if @listed.is_empty() {
    <p class="empty">"No pledges have been entered yet."</p>
  } else {
    <Balance listed={@listed}/>
  }
  <PledgeCards listed={@listed} today={@today}/>
}
