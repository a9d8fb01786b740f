// Choosing who is giving. It starts with a search, so that nobody is added twice.
import avatar { Avatar }
import calls
import widgets/combobox
import ../../src/desk { Unlisted }
import ../../src/donors { ListedDonor }
import ./layout { Field }

pub type Choice = listed(ListedDonor) | unlisted

pub view DonorPicker(edit choice: Choice?, edit newcomer: Unlisted) {
  fn search_again() {
    @choice = none
    Window.focus("donor-search")
  }

  // This is only hidden, since the page would take a removed field's text for unsaved work.
  <div hidden={@choice is not none}>
    <DonorSearch choice={edit @choice} newcomer={edit @newcomer}/>
  </div>
  match @choice {
    none => {}
    some(:listed(chosen)) => {
      <div class="chosen-donor">
        <Avatar name={chosen.details.name}/>
        <div>
          <strong>{chosen.details.name}</strong>
          <small class="muted">{email_text(chosen)}</small>
        </div>
        <button type="button" class="small" aria-label="Change donor" on.click={search_again()}>
          "Change"
        </button>
      </div>
    }
    some(:unlisted) => {
      <div class="row spread">
        <strong>"Someone who isn't on the list"</strong>
        <button type="button" class="small" aria-label="Change donor" on.click={search_again()}>
          "Change"
        </button>
      </div>
      <Field
        label="Name"
        hint="Not needed for a preview."
        value={edit @newcomer.name}
        autocomplete="off"
      />
      <Field
        label="Email, if they have one"
        type="email"
        value={edit @newcomer.email}
        autocomplete="off"
      />
      <label>
        <input type="checkbox" checked={edit @newcomer.gave_before}/> "They've given to us before"
      </label>
    }
  }
}

fn email_text(listed: ListedDonor) -> Text {
  if listed.details.email is some(address) { "{address}" } else { "No email address" }
}

view DonorSearch(edit choice: Choice?, edit newcomer: Unlisted) {
  var typed = ""
  live latest = Server.donors.suggest(@typed)
  live found = calls.keep_previous(@latest)
  live options = (@found.value else []).map(listed => Choice.listed(listed)) + [Choice.unlisted]

  // Until the answer comes, the options are for earlier text. So none is highlighted, and Enter
  // waits for the right ones.
  live mode: combobox.Mode = if @latest is none { :suggest } else { :auto_highlight }
  var is_enter_waiting = false

  task pick_when_found {
    run while @is_enter_waiting and @latest is not none

    pick(@options[0])
  }

  fn pick(picked: Choice) {
    @newcomer = if @typed.has('@') { Unlisted { email: @typed } } else { Unlisted { name: @typed } }
    @choice = picked
    (@typed, @is_enter_waiting) = ("", false)
    Window.focus("gift-amount")
  }

  <label>
    "Donor"
    <combobox.Combobox
      id="donor-search"
      aria-label="Donor"
      placeholder="Search by name or email"
      text={@typed}
      options={@options}
      mode={@mode}
      on.input={(@typed, @is_enter_waiting) = (value, false)}
      on.keydown.enter={@is_enter_waiting = @choice is none and @latest is none}
      on.pick={pick(value)}
    >
      view row(option) {
        match option {
          :listed(listed) => {
            <span>{listed.details.name}</span>
            <small class="muted">{email_text(listed)}</small>
          }
          :unlisted => <em>"Someone who isn't on the list"</em>
        }
      }
    </combobox.Combobox>
  </label>
}
