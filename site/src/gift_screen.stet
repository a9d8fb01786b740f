// One recorded gift, with its matches, its voids and its restores.
import calls
import locale
import widgets/dialog
import ../../share/money { dollars }
import ../../src/gifts { Event, GiftDetail, GiftRow }
import ../../src/state { VoidReason }
import ./layout { Field, Shell }
import ./repeat_question { Answer, QuestionOrButtons, repeat_question }

view GiftScreen(number: Int) at "/gifts/{number}" in Shell {
  live detail = await Server.gifts.one(number)
  live gift = @detail.gift
  var is_voiding = false
  var is_restoring = false

  <title>"Gift #{number}"</title>
  <header>
    <hgroup>
      <h1>"Gift #{number}"</h1>
      <p>
        "From "
        <a href="/donors/{@gift.donor_id}">{@gift.donor}</a>
        ", received {locale.date(@gift.received)}"
      </p>
    </hgroup>
    if @detail.may_void {
      <button on.click={@is_voiding = true}>"Void this gift"</button>
    }
    if @detail.may_restore {
      <button on.click={@is_restoring = true}>"Restore this gift"</button>
    }
  </header>
  if @detail.voided is some(voided) {
    <p class="alert warning last-void">
      "{voided.by} voided this gift and its matches on {locale.moment_date(voided.at)}: {voided.note}"
    </p>
  }
  <dl class="stats" class.void={@gift.is_void}>
    <div><dt>"Given"</dt><dd>{dollars(@gift.amount)}</dd></div>
    <div><dt>"Matched"</dt><dd class="match">{dollars(@gift.unlocked)}</dd></div>
    <div><dt>"Together"</dt><dd>{dollars(@gift.amount + @gift.unlocked)}</dd></div>
  </dl>
  <section>
    <h2>"Matched by"</h2>
    if @detail.matches.is_empty() {
      <p class="empty">"No pledge applied when this gift was recorded."</p>
    }
    <ul class="list">
      for made in @detail.matches {
        <li>
          <div>
            <a href="/pledges/{made.pledge_id}">{made.title}</a><small>{made.sponsor}</small>
          </div>
          <b class="number" class.void={@gift.is_void}>{dollars(made.amount)}</b>
        </li>
      }
    </ul>
  </section>
  if @detail.reference is some(reference) { <p class="reference">"Reference: {reference}"</p> }
  if not @detail.recorded.note.is_blank() { <p>"Note: {@detail.recorded.note}"</p> }
  <p class="muted">
    "Recorded by {@detail.recorded.by} on {locale.date_time(@detail.recorded.at)}."
  </p>
  if not @detail.history.is_empty() { <History events={@detail.history}/> }
  if @is_voiding {
    <VoidDialog gift={@gift} on.close={@is_voiding = false}/>
  }
  if @is_restoring {
    <RestoreDialog detail={@detail} on.close={@is_restoring = false}/>
  }
}

view History(events: [Event]) {
  <section>
    <h2>"Voids and restores"</h2>
    <ol class="list history">
      for position, event in events key position {
        (done, act) = match event {
          :voided(it) => ("Voided", it)
          :restored(it) => ("Restored", it)
        }

        <li>
          <div>
            <span>"{done}: {act.note}"</span>
            <small>"By {act.by} on {locale.date_time(act.at)}"</small>
          </div>
        </li>
      }
    </ol>
  </section>
}

view VoidDialog(gift: GiftRow, on.close) {
  <dialog.Dialog aria-label="Voiding a gift" on.close={on.close()}>
    <form
      on.submit={
        await Server.gifts.void(gift.number, form)
        await on.close()
      }
    >
      <h2>"Void {dollars(gift.amount)} from {gift.donor}?"</h2>
      <p class="muted">
        "Its matches go back to their pledges, for gifts that are recorded from now on. It can only be restored while they still have room for it."
      </p>
      <Field
        label="Reason"
        name="reason"
        placeholder="Entered twice, or the check bounced"
        required
        autocomplete="off"
      />
      <footer>
        <button type="button" on.click={on.close()}>"Cancel"</button>
        <button class="danger">"Void it"</button>
      </footer>
    </form>
  </dialog.Dialog>
}

view RestoreDialog(detail: GiftDetail, on.close) {
  live void_count = calls.deciding_on(detail.history.count(it => it is :voided(_)))
  live question = repeat_question()

  fn restore(reason: VoidReason, answer: Answer) {
    separate_from = @question.separate_from(answer)
    match await Server.gifts.restore(detail.gift.number, @void_count.seen, separate_from, reason) {
      :restored => await on.close()
      :repeats(found) => @question.ask_about(found)
    }
  }

  <dialog.Dialog aria-label="Restoring a gift" on.close={on.close()}>
    // allow(unchecked-edit): the reason starts blank, and the only other named field is Yes
    <form on.submit={await restore(form)}>
      <h2>"Restore {dollars(detail.gift.amount)} from {detail.gift.donor}?"</h2>
      <p class="muted">"It will stand again, with the matches that it had and no others."</p>
      if detail.voided is some(voided) {
        <p class="last-void">"{voided.by} voided it: {voided.note}"</p>
      }
      <Field
        label="Reason"
        name="reason"
        placeholder="Voided by mistake, or the check cleared"
        required
        autocomplete="off"
      />
      <QuestionOrButtons question={@question} is_restore on.decline={on.close()}>
        <footer>
          <button type="button" on.click={on.close()}>"Cancel"</button>
          <button class="primary">"Restore it"</button>
        </footer>
      </QuestionOrButtons>
    </form>
  </dialog.Dialog>
}
