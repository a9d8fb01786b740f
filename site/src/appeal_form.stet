// Where a manager sets up the appeal.
import editing { Draft }
import router
import text_search
import widgets/combobox
import ../../src/appeal
import ./layout { Field, MoneyField, Shell }

view AppealForm() at "/appeal/settings" in Shell {
  live saved = await Server.appeal.settings()
  var draft = Draft.of(@saved.current)
  var typed = ""
  live zones =
    @saved.time_zones.map(zone_option).filter(it => text_search.contains(it.label, @typed))

  <title>"Appeal settings"</title>
  <header>
    <hgroup>
      <h1>"Appeal settings"</h1>
      <p>"Next year, just change the name and the dates. Donors and gifts are kept."</p>
    </hgroup>
  </header>
  <form
    class="card short"
    edits={edit @draft}
    key={1}
    on.submit={
      await Server.appeal.save(form)
      router.push("/appeal")
    }
  >
    <div class="pair">
      <Field label="Name of the appeal" value={edit @draft.title} required autocomplete="off"/>
      <MoneyField label="Goal, with matches" value={edit @draft.goal} required/>
    </div>
    <div class="pair">
      <Field label="First day" type="date" value={edit @draft.starts} required/>
      <Field label="Last day" type="date" value={edit @draft.ends} required/>
    </div>
    <div class="field">
      <label>
        "Time zone"
        <combobox.SelectField
          aria-label="Time zone"
          placeholder="Type a city, such as New York"
          value={edit @draft.time_zone}
          options={@zones[..min(@zones.size, 50)]}
          saved={(@saved.current?.time_zone).map(name => zone_option(name))}
          on.search={@typed = value}
        />
      </label>
      <small class="muted">
        "Pledges begin and end at midnight there. If it's blank, that's UTC."
      </small>
    </div>
    <footer>
      <button type="button" on.click={router.push("/appeal")}>"Cancel"</button>
      <button class="primary">"Save"</button>
    </footer>
  </form>
}

fn zone_option(name: Text) -> combobox.Option {
  combobox.Option { value: name, label: name.replace("_", " ") }
}
