// What a gift would unlock, pledge by pledge, and the button that records it.
import calls
import icons { Icon }
import locale
import time { Date }
import ../../share/money { Usd, dollars }
import ../../src/desk { Note, Proposal }
import ../../src/intake { Line, Preview }
import ../../src/matching { Verdict }
import ../../src/terms { Terms }
import ./repeat_question { Answer, QuestionOrButtons, repeat_question }

pub data Receipt { number: Int, amount: Usd, unlocked: Usd }

// No answer is kept while the next one is on its way, since staff might read it out for the wrong
// gift.
pub view GiftPreview(proposal: Proposal, note: Note, today: Date, on.recorded: Receipt) {
  live answer = Server.desk.preview(proposal)

  if @answer.failure is some(refusal) {
    <p class="alert warning" role="alert">{refusal.message}</p>
  } else if @answer is some(:no_quote(why)) {
    <p class="alert warning" role="alert">{why}</p>
  } else if @answer is some(:quote(preview)) {
    <div class="card stack">
      <Headline amount={proposal.amount} unlocked={preview.unlocked}/>
      <ul class="verdicts">
        for line in preview.lines.sorted_by(
          it => (-it.verdict.amount.units, it.verdict.reason is :ended)
        ) {
          <VerdictRow line={line}/>
        }
      </ul>
      if proposal.day > today {
        <p class="muted">
          "That day hasn't come yet, so other gifts may use these pledges first. Record this one once it's received."
        </p>
      } else {
        <RecordForm
          proposal={proposal}
          note={note}
          preview={preview}
          on.recorded={await on.recorded(value)}
        />
      }
    </div>
  } else {
    <p class="empty">"Checking the pledges…"</p>
  }
}

view Headline(amount: Usd, unlocked: Usd) {
  <div class="headline" class.matched={unlocked > 0} role="status">
    if unlocked > 0 {
      <h2>"Yes, it unlocks {dollars(unlocked)}"</h2>
      <p>"Recorded now, this {dollars(amount)} gift becomes {dollars(amount + unlocked)}."</p>
    } else {
      <h2>"No, it isn't matched"</h2>
      <p>"No pledge applies to this {dollars(amount)} gift. It still counts in full."</p>
    }
  </div>
}

view VerdictRow(line: Line) {
  live is_matched = line.verdict.amount > 0

  <li class.matched={@is_matched}>
    if @is_matched { <Icon name={icons.circle_check}/> } else { <Icon name={icons.circle_minus}/> }
    <div>
      <p><strong>{line.sponsor}</strong> " · {line.terms.title}"</p>
      <small class="muted">{explain(line.terms, line.verdict)}</small>
    </div>
    <b class="number">
      if @is_matched { "+{dollars(line.verdict.amount)}" } else { "$0" }
    </b>
  </li>
}

pub fn explain(promised: Terms, verdict: Verdict) -> Text {
  left = verdict.amount
  (cap, limit) = (dollars(promised.cap), dollars(promised.donor_limit else promised.cap))
  match verdict.reason {
    :in_full => "Matches the whole gift."
    :cap if left > 0 => "Only {dollars(left)} is left of its {cap} cap."
    :cap => "It has reached its {cap} cap."
    :donor_limit if left > 0 =>
      "This donor has {dollars(left)} left of its {limit} limit per donor."
    :donor_limit => "This donor has reached its {limit} limit per donor."
    :not_started => "It doesn't start until {locale.date(promised.starts)}."
    :ended => "Its last day is {locale.date(promised.ends)}, before this gift."
    :not_new => "It's only for new donors, and this donor has given before."
    :own_gift => "This is its sponsor's own gift, and it only matches other people's."
  }
}

// If someone else's gift changes the match while it's on the screen, the next press is stopped
// once.
view RecordForm(proposal: Proposal, note: Note, preview: Preview, on.recorded: Receipt) {
  live quote = calls.deciding_on(preview.shares)
  live question = repeat_question()

  fn record(answer: Answer) {
    (amount, unlocked) = (proposal.amount, preview.unlocked)
    separate_from = @question.separate_from(answer)
    match await Server.desk.record(proposal, @quote.seen, note, separate_from) {
      :recorded(number) => await on.recorded(Receipt { number, amount, unlocked })
      :repeats(found) => @question.ask_about(found)
    }
  }

  // allow(unchecked-edit): its only named field is Yes
  <form on.submit={await record(form)}>
    <small class="muted">"It will be recorded as received on {locale.date(proposal.day)}."</small>
    <QuestionOrButtons question={@question} on.decline={@question.dismiss()}>
      <button class="primary">"Record this gift"</button>
    </QuestionOrButtons>
  </form>
}
