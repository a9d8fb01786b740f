// What a gift would unlock, pledge by pledge, and the button that records it.
import calls
import icons { Icon }
import locale
import time { Date }
import ../../share/money { Usd, dollars }
import ../../src/desk { Note, Proposal }
import ../../src/intake { Line, Preview }
import ../../src/matching { Verdict }
import ../../src/repeats { Repeat }
import ../../src/terms { Terms }

pub data Receipt { number: Int, amount: Usd, unlocked: Usd }

// No answer is kept while the next one is on its way, since staff might read it out for the wrong
// gift.
pub view GiftPreview(proposal: Proposal, note: Note, today: Date, on.recorded: Receipt) {
  live answer = Server.desk.preview(proposal)

  if @answer.failure is some(refusal) {
    <p class="alert warning" role="alert">{refusal.message}</p>
  } else if @answer is some(:no_quote(why)) {
    <p class="alert warning" role="alert">{why}</p>
  } else if @answer is some(:quote(preview)) {
    <div class="card stack">
      <Headline amount={proposal.amount} unlocked={preview.unlocked}/>
      <ul class="verdicts">
        for line in preview.lines.sorted_by(
          it => (-it.verdict.amount.units, it.verdict.reason is :ended)
        ) {
          <VerdictRow line={line}/>
        }
      </ul>
      if proposal.day > today {
        <p class="muted">
          "That day hasn't come yet, so other gifts may use these pledges first. Record this one once it's received."
        </p>
      } else {
        <RecordForm
          proposal={proposal}
          note={note}
          preview={preview}
          on.recorded={await on.recorded(value)}
        />
      }
    </div>
  } else {
    <p class="empty">"Checking the pledges…"</p>
  }
}

view Headline(amount: Usd, unlocked: Usd) {
  <div class="headline" class.matched={unlocked > 0} role="status">
    if unlocked > 0 {
      <h2>"Yes, it unlocks {dollars(unlocked)}"</h2>
      <p>"Recorded now, this {dollars(amount)} gift becomes {dollars(amount + unlocked)}."</p>
    } else {
      <h2>"No, it isn't matched"</h2>
      <p>"No pledge applies to this {dollars(amount)} gift. It still counts in full."</p>
    }
  </div>
}

view VerdictRow(line: Line) {
  live is_matched = line.verdict.amount > 0

  <li class.matched={@is_matched}>
    if @is_matched { <Icon name={icons.circle_check}/> } else { <Icon name={icons.circle_minus}/> }
    <div>
      <p><strong>{line.sponsor}</strong> " · {line.terms.title}"</p>
      <small class="muted">{explain(line.terms, line.verdict)}</small>
    </div>
    <b class="number">
      if @is_matched { "+{dollars(line.verdict.amount)}" } else { "$0" }
    </b>
  </li>
}

pub fn explain(promised: Terms, verdict: Verdict) -> Text {
  left = verdict.amount
  (cap, limit) = (dollars(promised.cap), dollars(promised.donor_limit else promised.cap))
  match verdict.reason {
    :in_full => "Matches the whole gift."
    :cap if left > 0 => "Only {dollars(left)} is left of its {cap} cap."
    :cap => "It has reached its {cap} cap."
    :donor_limit if left > 0 =>
      "This donor has {dollars(left)} left of its {limit} limit per donor."
    :donor_limit => "This donor has reached its {limit} limit per donor."
    :not_started => "It doesn't start until {locale.date(promised.starts)}."
    :ended => "Its last day is {locale.date(promised.ends)}, before this gift."
    :not_new => "It's only for new donors, and this donor has given before."
    :own_gift => "This is its sponsor's own gift, and it only matches other people's."
  }
}

// If someone else's gift changes the match while it's on the screen, the next press is stopped
// once.
view RecordForm(proposal: Proposal, note: Note, preview: Preview, on.recorded: Receipt) {
  live quote = calls.deciding_on(preview.shares)

  // This doesn't follow other desks, so that a Yes is only for gifts that were there to be read.
  var asked_about: List<Repeat> = []

  fn record(is_separate: Bool = false) {
    (amount, unlocked) = (proposal.amount, preview.unlocked)
    separate_from = if is_separate { @asked_about.map(it => it.number) } else { [] }
    match await Server.desk.record(proposal, @quote.seen, note, separate_from) {
      :recorded(number) => await on.recorded(Receipt { number, amount, unlocked })
      :repeats(repeats) => @asked_about = repeats
    }
  }

  // allow(unchecked-edit): its only named field is Yes
  <form on.submit={await record(form)}>
    <small class="muted">"It will be recorded as received on {locale.date(proposal.day)}."</small>
    if not @asked_about.is_empty() {
      <RepeatQuestion key={@asked_about} repeats={@asked_about} on.decline={@asked_about = []}/>
    } else {
      <button class="primary">"Record this gift"</button>
    }
  </form>
}

// Only Yes sends its form with `is_separate`. It may come up under a finger that's about to tap
// again, so it needs a tick first. Key this by `repeats`, so that a further gift clears the tick
// and gives No the focus.
pub view RepeatQuestion(repeats: [Repeat], is_restore: Bool = false, on.decline) {
  var has_checked = false

  (verb, done) = if is_restore { ("restore", "restored") } else { ("record", "recorded") }

  <div class="alert warning repeats" role="alert">
    <div>
      <strong>"Is this a separate gift?"</strong>
      <p>"It hasn't been {done}, since this donor already gave the same amount on the same day:"</p>
      <ul>
        for repeat in repeats {
          <li>
            <a href="/gifts/{repeat.number}" target="_blank">"Gift #{repeat.number}"</a>
            ", recorded by {repeat.recorded_by}"
          </li>
        }
      </ul>
      <label>
        <input type="checkbox" checked={edit @has_checked} data-never-store=""/>
        "I've checked that it isn't the same payment"
      </label>
    </div>
  </div>

  // Enter in a field presses the form's first submit button, so that mustn't be Yes.
  <button hidden>"Ask again"</button>
  <footer>
    <button type="button" autofocus on.click={on.decline()}>"No, don't {verb} it"</button>
    <button name="is_separate" value="true" disabled={not @has_checked}>
      "Yes, it's a separate gift"
    </button>
  </footer>
}
