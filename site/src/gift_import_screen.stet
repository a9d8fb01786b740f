// Where staff choose an export of gifts, check its preview, and confirm it.
import calls { Seen }
import ../../share/money { dollars }
import ../../share/sheet
import ../../src/account
import ../../src/gift_import { Imported, Preview, Tick }
import ./gift_import_rows { GiftRows, is_imported, needs_attention }
import ./import_parts { Attention, Chosen, FileChooser, Notices, import_steps }
import ./layout { Shell }

view GiftImportScreen() at "/gifts/import" in Shell {
  live me = await Server.account.me()
  live is_saving = not Server.gift_import.confirm.pending.is_empty()
  var chosen: Chosen? = none
  var receipt: Imported? = none

  <title>"Import gifts"</title>
  if not @me.is_staff {
    <h1>"Only staff can import gifts."</h1>
    return
  }
  <header>
    <hgroup>
      <h1>"Import gifts"</h1>
      <p>"They're matched oldest day first, after every gift that's already recorded."</p>
    </hgroup>
  </header>
  <FileChooser
    columns={sheet.gift_columns}
    is_locked={@is_saving}
    on.choose={(@chosen, @receipt) = (value, none)}
  >
    "Its first row names the columns Reference, Name, Amount, Received and, if you have it, Email. Nothing is saved until you confirm."
  </FileChooser>
  if @receipt is some(done) { <Receipt done={done}/> }
  if @chosen is some(file) {
    <GiftImport
      key={file.number}
      file={file}
      is_saving={@is_saving}
      on.imported={(@chosen, @receipt) = (none, value)}
    />
  }
}

view Receipt(done: Imported) {
  live last = done.first + done.count - 1

  <p class="alert success" role="status">
    <span>
      "Imported {done.count.with_noun("gift", "gifts")}: "
      <a href="/gifts/{done.first}">"#{done.first}"</a>
      if done.count > 1 { " to " <a href="/gifts/{@last}">"#{@last}"</a> }
      ". That's {dollars(done.given)} given, which unlocked {dollars(done.unlocked)}."
    </span>
  </p>
}

// A tick asks for a new preview, so the last one stays up meanwhile, dimmed.
view GiftImport(file: Chosen, is_saving: Bool, on.imported: Imported) {
  var ticks: List<Tick> = []
  live steps = import_steps(
    () => await Server.gift_import.preview(file.rows, @ticks),
    // allow(unchecked-edit): the preview only changes at their own tick or press
    fingerprint => await Server.gift_import.confirm(file.rows, @ticks, Seen.of(fingerprint)),
    on.imported: await on.imported(value),
  )

  <Notices steps={@steps}/>
  if @steps.shown is some(preview) {
    <header>
      <h2>"Preview of {file.name}"</h2>
      <button
        class="primary"
        disabled={not @steps.is_current or preview.gift_count == 0}
        on.click={await @steps.confirm(preview.fingerprint)}
      >
        "Import {preview.gift_count.with_noun("gift", "gifts")}"
      </button>
    </header>
    <fieldset
      class="stack preview"
      aria-label="The preview"
      aria-busy={not @steps.is_current}
      disabled={is_saving}
      data-never-store=""
    >
      <Totals preview={preview}/>
      <GiftRows
        preview={preview}
        ticks={@ticks}
        on.ticks={
          @ticks = value
          @steps.refresh()
        }
      />
    </fieldset>
  } else if @steps.failure is none {
    <p class="empty">"Checking the pledges…"</p>
  }
}

view Totals(preview: Preview) {
  live imported = preview.lines.count(line => is_imported(line))

  <dl class="stats">
    <div><dt>"Gifts"</dt><dd>{preview.gift_count.with_commas()}</dd></div>
    <div><dt>"Newcomers"</dt><dd>{preview.newcomer_count.with_commas()}</dd></div>
    <div><dt>"Given"</dt><dd>{dollars(preview.given)}</dd></div>
    <div>
      <dt>"Matched"</dt><dd class="match">{dollars(preview.pledges.sum(it => it.total))}</dd>
    </div>
  </dl>
  <ul class="list" aria-label="From each pledge">
    for pledge in preview.pledges {
      <li>
        <div>{pledge.sponsor}<small>{pledge.terms.title}</small></div>
        <b class="number" class.match={pledge.total > 0}>{dollars(pledge.total)}</b>
      </li>
    }
  </ul>
  <dl class="stats">
    <div><dt>"Rows"</dt><dd>{preview.lines.size.with_commas()}</dd></div>
    <div>
      <dt>"Left out"</dt><dd>{(preview.lines.size - preview.gift_count).with_commas()}</dd>
    </div>
    <div><dt>"Already imported"</dt><dd>{@imported.with_commas()}</dd></div>
    <Attention count={preview.lines.count(line => needs_attention(line))}/>
  </dl>
}
