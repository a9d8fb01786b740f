// The screens on which a manager enters a pledge's terms.
import calls
import editing { Draft }
import router
import widgets/dialog
import ../../src/pledges { Sponsor }
import ../../src/terms { Terms }
import ./layout { Field, MoneyField, Shell }

view NewPledge() at "/pledges/new" in Shell {
  live sponsors = await Server.pledges.sponsors()
  var draft = Draft<Terms>.blank()

  <title>"New pledge"</title>
  <header>
    <hgroup>
      <h1>"New pledge"</h1>
      <p>"It will match gifts that are recorded from now on."</p>
    </hgroup>
  </header>
  if @sponsors.is_empty() {
    <p class="alert warning short">
      <span>"A pledge needs a sponsor, so first " <a href="/people">"invite one"</a> "."</span>
    </p>
  }
  <form
    class="card short"
    edits={edit @draft}
    key={1}
    on.submit={
      id = await Server.pledges.add(form)
      form.reset()
      router.push("/pledges/{id}")
    }
  >
    <TermsFields draft={edit @draft} sponsors={@sponsors}/>
    <footer>
      <button type="button" on.click={router.push("/pledges")}>"Cancel"</button>
      <button class="primary">"Add pledge"</button>
    </footer>
  </form>
}

view EditPledge(id: Text) at "/pledges/{id}/edit" in Shell {
  live sponsors = await Server.pledges.sponsors()
  live pledge = await Server.pledges.one(id)
  live decision = calls.deciding_on(@pledge.terms)
  var draft = Draft.of(@pledge.terms)

  <title>"Edit pledge"</title>
  <header><h1>"Edit pledge"</h1></header>
  if @pledge.matched > 0 {
    <p class="alert short">
      "This pledge has matched gifts, so its sponsor, its first day and whom it covers are fixed. A change only applies to gifts that are recorded from now on."
    </p>
  }
  <form
    class="card short"
    edits={edit @draft}
    key={id}
    on.submit={
      await Server.pledges.update(id, form)
      router.push("/pledges/{id}")
    }
  >
    <TermsFields draft={edit @draft} sponsors={@sponsors}/>
    <footer>
      if not @pledge.has_history {
        <button
          type="button"
          class="ghost danger"
          on.click={
            if await dialog.confirm("Delete this pledge?", accept: "Delete", is_destructive: true) {
              await Server.pledges.delete(id, @decision.seen)
              router.push("/pledges")
            }
          }
        >
          "Delete pledge"
        </button>
      }
      <button type="button" on.click={router.push("/pledges/{id}")}>"Cancel"</button>
      <button class="primary">"Save"</button>
    </footer>
  </form>
}

view TermsFields(edit draft: Draft<Terms>, sponsors: [Sponsor]) {
  <Field label="Name of the pledge" value={edit @draft.title} required autocomplete="off"/>
  <div>
    <label>
      "Sponsor"
      <select value={edit @draft.sponsor_id} required>
        <option value="">"Choose a sponsor"</option>
        for sponsor in sponsors {
          <option value={sponsor.id}>"{sponsor.name} ({sponsor.email})"</option>
        }
      </select>
    </label>
  </div>
  <div class="pair">
    <Field label="First day" type="date" value={edit @draft.starts} required/>
    <Field label="Last day" type="date" value={edit @draft.ends} required/>
  </div>
  <div class="pair">
    <MoneyField
      label="Overall cap"
      hint="The most that the sponsor will owe."
      value={edit @draft.cap}
      required
    />
    <MoneyField
      label="Limit per donor"
      hint="For all their gifts. Leave blank for none."
      value={edit @draft.donor_limit}
    />
  </div>
  <div class="field">
    <label><input type="checkbox" checked={edit @draft.new_donors_only}/> "New donors only"</label>
    <small class="muted">"A donor is new if they had never given before the first day."</small>
  </div>
}
