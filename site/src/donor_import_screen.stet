// Where a manager chooses a file of past donors, checks its preview, and confirms it.
import calls { Seen }
import fields
import extra/data_table { DataTable }
import ../../share/sheet
import ../../src/account
import ../../src/donor_import { Counts, Line, Preview }
import ./import_parts { Attention, Chosen, FileChooser, Notices, import_steps }
import ./layout { Shell }

view DonorImportScreen() at "/donors/import" in Shell {
  live me = await Server.account.me()
  live is_saving = not Server.donor_import.confirm.pending.is_empty()
  var chosen: Chosen? = none
  var receipt: Counts? = none

  <title>"Import past donors"</title>
  if not @me.is_manager {
    <h1>"Only a manager can import past donors."</h1>
    return
  }
  <header>
    <hgroup>
      <h1>"Import past donors"</h1>
      <p>"Each is marked as having given before. Matches that are recorded stay as they are."</p>
    </hgroup>
  </header>
  <FileChooser
    columns={sheet.donor_columns}
    is_locked={@is_saving}
    on.choose={(@chosen, @receipt) = (value, none)}
  >
    "Its first row names the columns Name and, if you have it, Email. Nothing is saved until you confirm."
  </FileChooser>
  if @receipt is some(done) {
    <p class="alert success" role="status">
      "Listed {done.listed.with_noun("past donor", "past donors")}, and marked {done.marked.with_commas()} already on the list."
    </p>
  }
  if @chosen is some(file) {
    <DonorImport key={file.number} file={file} on.imported={(@chosen, @receipt) = (none, value)}/>
  }
}

view DonorImport(file: Chosen, on.imported: Counts) {
  live steps = import_steps(
    () => await Server.donor_import.preview(file.rows),
    // allow(unchecked-edit): the preview only changes at their own press
    fingerprint => await Server.donor_import.confirm(file.rows, Seen.of(fingerprint)),
    on.imported: await on.imported(value),
  )

  <Notices steps={@steps}/>
  if @steps.is_current and @steps.shown is some(preview) {
    changes = preview.counts.listed + preview.counts.marked
    left_out = preview.lines.count(line => line.outcome is :left_out(_))
    <header>
      <h2>"Preview of {file.name}"</h2>
      <button
        class="primary"
        disabled={changes == 0}
        on.click={await @steps.confirm(preview.fingerprint)}
      >
        "Import {changes.with_noun("donor", "donors")}"
      </button>
    </header>
    <dl class="stats">
      <div><dt>"Newcomers"</dt><dd>{preview.counts.listed.with_commas()}</dd></div>
      <div><dt>"To be marked"</dt><dd>{preview.counts.marked.with_commas()}</dd></div>
      <div>
        <dt>"Already marked"</dt><dd>{(preview.lines.size - changes - left_out).with_commas()}</dd>
      </div>
      <Attention count={left_out}/>
    </dl>
    <div class="stack preview"><DonorRows lines={preview.lines}/></div>
  } else if @steps.failure is none {
    <p class="empty">"Checking the donors…"</p>
  }
}

// What the table sorts, searches and filters.
data Entry { row: Int, name: Text, email: Text, donor: Text, result: Text, why: Text }
Entry is fields.Fields

fn entry_for(line: Line) -> Entry {
  (result, why): (Text, Text) = match line.outcome {
    :accepted(_, :list) => ("Newcomer", "")
    :accepted(_, :mark) => ("To be marked", "")
    :accepted(_, :already_marked) => ("Already marked", "")
    :left_out(reason) => ("Left out", reason)
  }

  row = line.row
  Entry { row: row.number, name: row.name, email: row.email, donor: line.donor_name, result, why }
}

// Those that are left out come first.
view DonorRows(lines: List<Line>) {
  live entries = lines.map(line => entry_for(line)).sorted_by(it => it.why.is_empty())
  live columns = [
    data_table.column("row", "Row", numeric: true),
    data_table.column("name", "In the file", cell_class: "wrap", also_shows: ["email"]),
    data_table.column("donor", "Donor", cell_class: "wrap"),
    data_table.column("result", "Result", filter: true, cell_class: "wrap", also_shows: ["why"]),
  ]
  live table = data_table.table(@entries, entry => "{entry.row}", @columns)

  <DataTable table={@table} label="The file's rows" empty="The file has no rows.">
    view cell(entry, field) {
      match field {
        "row" => "{entry.row}"
        "name" => { "{entry.name}" <small class="muted">{entry.email}</small> }
        "donor" => "{entry.donor}"
        _ if entry.why.is_empty() => "{entry.result}"
        else => <p><span class="badge warning">{entry.result}</span> " {entry.why}"</p>
      }
    }
  </DataTable>
}
