// One recorded gift, with its matches.
import locale
import widgets/dialog
import ../../share/money { dollars }
import ../../src/gifts { GiftRow }
import ./layout { Field, Shell }

view GiftScreen(number: Int) at "/gifts/{number}" in Shell {
  live detail = await Server.gifts.one(number)
  live gift = @detail.gift
  var is_voiding = false

  <title>"Gift #{number}"</title>
  <header>
    <hgroup>
      <h1>"Gift #{number}"</h1>
      <p>
        "From "
        <a href="/donors/{@gift.donor_id}">{@gift.donor}</a>
        ", received {locale.date(@gift.received)}"
      </p>
    </hgroup>
    if @detail.may_void {
      <button on.click={@is_voiding = true}>"Void this gift"</button>
    }
  </header>
  if @detail.voided is some(voided) {
    <p class="alert warning">
      "{voided.by} voided this gift and its matches on {locale.moment_date(voided.at)}: {voided.note}"
    </p>
  }
  <dl class="stats" class.void={@gift.is_void}>
    <div><dt>"Given"</dt><dd>{dollars(@gift.amount)}</dd></div>
    <div><dt>"Matched"</dt><dd class="match">{dollars(@gift.unlocked)}</dd></div>
    <div><dt>"Together"</dt><dd>{dollars(@gift.amount + @gift.unlocked)}</dd></div>
  </dl>
  <section>
    <h2>"Matched by"</h2>
    if @detail.matches.is_empty() {
      <p class="empty">"No pledge applied when this gift was recorded."</p>
    }
    <ul class="list">
      for made in @detail.matches {
        <li>
          <div>
            <a href="/pledges/{made.pledge_id}">{made.title}</a><small>{made.sponsor}</small>
          </div>
          <b class="number" class.void={@gift.is_void}>{dollars(made.amount)}</b>
        </li>
      }
    </ul>
  </section>
  if @detail.reference is some(reference) { <p class="reference">"Reference: {reference}"</p> }
  if not @detail.recorded.note.is_blank() { <p>"Note: {@detail.recorded.note}"</p> }
  <p class="muted">
    "Recorded by {@detail.recorded.by} on {locale.date_time(@detail.recorded.at)}."
  </p>
  if @is_voiding {
    <VoidDialog gift={@gift} on.close={@is_voiding = false}/>
  }
}

view VoidDialog(gift: GiftRow, on.close) {
  <dialog.Dialog aria-label="Voiding a gift" on.close={on.close()}>
    <form
      on.submit={
        await Server.gifts.void(gift.number, form)
        await on.close()
      }
    >
      <h2>"Void {dollars(gift.amount)} from {gift.donor}?"</h2>
      <p class="muted">
        "Its matches go back to their pledges, for gifts that are recorded from now on. This can't be undone."
      </p>
      <Field
        label="Reason"
        name="reason"
        placeholder="Entered twice, or the check bounced"
        required
        autocomplete="off"
      />
      <footer>
        <button type="button" on.click={on.close()}>"Cancel"</button>
        <button class="danger">"Void it"</button>
      </footer>
    </form>
  </dialog.Dialog>
}
