// One donor, with their gifts.
import editing { Draft }
import icons { Icon }
import extra/data_table
import widgets/dialog
import ../../share/money { dollars }
import ../../src/donor { Donor }
import ../../src/donors
import ./gifts_screen { GiftCell, gift_columns }
import ./layout { Field, Shell }

view DonorScreen(id: Text) at "/donors/{id}" in Shell {
  live history = await Server.donors.one(id)
  live totals = @history.totals
  live columns = gift_columns().filter(column => column.field != "donor")
  live table =
    data_table.table(@history.gifts, gift => "{gift.number}", @columns, default_sort: "-number")
  var is_editing = false

  <title>{@totals.name}</title>
  <header>
    <hgroup>
      <h1>{@totals.name}</h1>
      <p>
        if @totals.email.is_empty() { "No email address" } else { {@totals.email} }
      </p>
    </hgroup>
    if @history.details.gave_before { <span class="badge">"Gave before this ledger"</span> }
    <button on.click={@is_editing = true}><Icon name={icons.pencil}/>"Edit"</button>
  </header>
  <dl class="stats">
    <div><dt>"Gifts"</dt><dd>"{@totals.gift_count}"</dd></div>
    <div><dt>"Given"</dt><dd>{dollars(@totals.given)}</dd></div>
    <div><dt>"Matched"</dt><dd class="match">{dollars(@totals.unlocked)}</dd></div>
  </dl>
  <data_table.Table table={@table} label="Their gifts">
    view cell(gift, field) { <GiftCell gift={gift} field={field}/> }
  </data_table.Table>
  <data_table.Footer table={@table}/>
  if @is_editing {
    <DonorEditor id={id} details={@history.details} on.close={@is_editing = false}/>
  }
}

view DonorEditor(id: Str, details: Donor, on.close) {
  var draft = Draft.of(details)

  <dialog.Dialog aria-label="Donor's details" on.close={on.close()}>
    <form
      edits={edit @draft}
      key={id}
      on.submit={
        await Server.donors.update(id, form)
        await on.close()
      }
    >
      <hgroup>
        <h2>"Correct their details"</h2><p>"Matches that are already recorded stay as they are."</p>
      </hgroup>
      <Field label="Name" value={edit @draft.name} required autocomplete="off"/>
      <Field label="Email" type="email" value={edit @draft.email} autocomplete="off"/>
      <label>
        <input type="checkbox" checked={edit @draft.gave_before}/>
        "They gave to us before this ledger began"
      </label>
      <footer>
        <button type="button" on.click={on.close()}>"Cancel"</button>
        <button class="primary">"Save"</button>
      </footer>
    </form>
  </dialog.Dialog>
}
