// The question whether a gift is separate from those that it repeats, at the desk and in a restore.
// All that stops a stray Yes is here.
import ../../src/repeats { Repeat }

// A form's handler takes this from `form`. Only Yes has the field's name, so it's false if the form
// was sent in any other way.
pub data Answer { is_separate: Bool = false }

pub helper repeat_question() {
  // This doesn't follow other desks, so that a Yes is only for gifts that were there to be read.
  pub var asked_about: List<Repeat> = []

  pub fn ask_about(found: List<Repeat>) { @asked_about = found }

  pub fn dismiss() { @asked_about = [] }

  // The numbers of the gifts that this answer confirms.
  pub fn separate_from(answer: Answer) -> List<Int> {
    if answer.is_separate { @asked_about.map(it => it.number) } else { [] }
  }
}

// Ends a form with the question while that's being asked, and otherwise with the form's own
// buttons.
pub view QuestionOrButtons(
  question: repeat_question,
  is_restore: Bool = false,
  children: view(),
  on.decline,
) {
  if question.asked_about.is_empty() {
    children()
  } else {
    // The key makes a further gift clear the tick, and give No the focus.
    <Question
      key={question.asked_about}
      asked_about={question.asked_about}
      is_restore={is_restore}
      on.decline={on.decline()}
    />
  }
}

// Yes may come up under a finger that's about to tap again, so it needs a tick first.
view Question(asked_about: [Repeat], is_restore: Bool, on.decline) {
  var has_checked = false

  (verb, done) = if is_restore { ("restore", "restored") } else { ("record", "recorded") }

  <div class="alert warning repeats" role="alert">
    <div>
      <strong>"Is this a separate gift?"</strong>
      <p>"It hasn't been {done}, since this donor already gave the same amount on the same day:"</p>
      <ul>
        for repeat in asked_about {
          <li>
            <a href="/gifts/{repeat.number}" target="_blank">"Gift #{repeat.number}"</a>
            ", recorded by {repeat.recorded_by}"
          </li>
        }
      </ul>
      <label>
        <input type="checkbox" checked={edit @has_checked} data-never-store=""/>
        "I've checked that it isn't the same payment"
      </label>
    </div>
  </div>

  // Enter in a field presses the form's first submit button, so that mustn't be Yes.
  <button hidden>"Ask again"</button>
  <footer>
    <button type="button" autofocus on.click={on.decline()}>"No, don't {verb} it"</button>
    <button name="is_separate" value="true" disabled={not @has_checked}>
      "Yes, it's a separate gift"
    </button>
  </footer>
}
