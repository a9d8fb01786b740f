// What an import of gifts would do with each row of its file.
import fields
import locale
import extra/data_table { DataTable }
import ../../share/money { dollars }
import ../../src/gift_import { Earlier, Holder, Line, PledgeTotal, Preview, Tick }
import ./gift_preview { explain }

pub fn is_imported(line: Line) -> Bool {
  line.outcome is :left_out(:imported(holder)) and holder.earlier is :gift(_)
}

// A row that's already imported is ordinary, unless it has changed since.
pub fn needs_attention(line: Line) -> Bool {
  match line.outcome {
    :accepted(_) => false
    :left_out(:imported(holder)) => holder.differs
    :left_out(_) => true
  }
}

fn repeats_in(line: Line) -> List<Earlier> {
  match line.outcome {
    :accepted(gift) => gift.repeats
    :left_out(:repeats(repeats)) => repeats
    :left_out(_) => []
  }
}

// What the table sorts, searches and filters. `place` is where its line is in the preview.
data Entry { place: Int, row: Int, reference: Text, donor: Text, result: Text }
Entry is fields.Fields

// Those that need attention come first. A tick doesn't move its row, or the next tick could miss.
fn entries_for(lines: [Line]) -> List<Entry> {
  entries = List.filled_by(lines.size, place => entry_for(lines[place], place))
  entries.sorted_by(
    it => not needs_attention(lines[it.place]) and repeats_in(lines[it.place]).is_empty()
  )
}

fn entry_for(line: Line, place: Int) -> Entry {
  (donor, result): (Text, Text) = match line.outcome {
    :accepted(gift) => (gift.donor_name, "To be recorded")
    _ if needs_attention(line) => (line.row.name, "Needs attention")
    _ if is_imported(line) => (line.row.name, "Already imported")
    else => (line.row.name, "In the file twice")
  }

  Entry { place, row: line.row.number, reference: line.row.reference, donor, result }
}

pub view GiftRows(preview: Preview, ticks: List<Tick>, on.ticks: List<Tick>) {
  live entries = entries_for(preview.lines)
  live columns = [
    data_table.column("row", "Row", numeric: true),
    data_table.column("reference", "Reference", cell_class: "wrap"),
    data_table.column("donor", "Donor", cell_class: "wrap"),
    data_table.column("gift", "Gift", cell_class: "wrap", has_data: false),
    data_table.column("result", "Result", filter: true, cell_class: "wrap"),
  ]
  live table = data_table.table(@entries, entry => "{entry.row}", @columns)

  <DataTable table={@table} label="The file's rows" empty="The file has no rows.">
    view cell(entry, field) {
      line = preview.lines.get(entry.place) else return
      match field {
        "donor" => <DonorCell line={line}/>
        "gift" => <GiftCell line={line}/>
        "result" => {
          <Result line={line} pledges={preview.pledges}/>
          <Repeats line={line} ticks={ticks} on.ticks={on.ticks(value)}/>
        }
        "row" => "{entry.row}"
        else => "{entry.reference}"
      }
    }
  </DataTable>
}

view DonorCell(line: Line) {
  match line.outcome {
    :accepted(gift) => match gift.donor {
      :listed(id) => <a href="/donors/{id}" target="_blank">{gift.donor_name}</a>
      :newcomer(_) => { "{gift.donor_name} " <span class="badge">"Newcomer"</span> }
    }
    :left_out(_) => "{line.row.name}"
  }
  if line.outcome is :accepted(gift) and gift.donor_name != line.row.name {
    <small class="muted">"{line.row.name} in the file"</small>
  }
  if not line.row.email.is_empty() { <small class="muted">{line.row.email}</small> }
}

// A row that's left out is shown as it was written, since it may not read.
view GiftCell(line: Line) {
  if line.outcome is :accepted(gift) {
    "{dollars(gift.amount)}" <small class="muted">{locale.date(gift.day)}</small>
  } else {
    "{line.row.amount}" <small class="muted">{line.row.received}</small>
  }
}

view Result(line: Line, pledges: [PledgeTotal]) {
  match line.outcome {
    :accepted(gift) => {
      if pledges.is_empty() { <p class="muted">"There are no pledges to match it."</p> }
      for place, verdict in gift.verdicts key place {
        pledge = pledges.get(place) else continue
        <p>
          <b class.match={verdict.amount > 0}>{dollars(verdict.amount)}</b>
          " from {pledge.sponsor} · {pledge.terms.title}. "
          <span class="muted">{explain(pledge.terms, verdict)}</span>
        </p>
      }
    }
    :left_out(:imported(holder)) => <Taken holder={holder}/>
    :left_out(:bad(why)) => <p><span class="badge warning">"Left out"</span> " {why}"</p>
    :left_out(:repeats(_)) => <p><span class="badge warning">"Left out"</span></p>
  }
}

view Taken(holder: Holder) {
  <p>
    if holder.earlier is :gift(_) { "Already imported, as " } else { "Its reference is taken by " }
    <Name earlier={holder.earlier}/>
    "."
  </p>
  if holder.differs {
    <p>
      <span class="badge warning">"Differs"</span>
      " That one is {dollars(holder.amount)} on {locale.date(holder.day)}."
    </p>
  }
}

// A tick is for just the gifts and rows that are listed beside it.
view Repeats(line: Line, ticks: List<Tick>, on.ticks: List<Tick>) {
  (row, repeats) = (line.row.number, repeats_in(line))

  if repeats.is_empty() { return }
  <p>
    "It has the same donor, amount and day as "
    for place, earlier in repeats key place {
      if place > 0 { ", " }
      <Name earlier={earlier}/>
    }
    "."
  </p>
  <label>
    <input
      type="checkbox"
      aria-label="Row {row} is a separate gift"
      checked={ticks.any(tick => tick.row == row and repeats.all(it => tick.separate_from.has(it)))}
      on.change={
        others = ticks.filter(tick => tick.row != row)
        on.ticks(if checked { others + [Tick { row, separate_from: repeats }] } else { others })
      }
    />
    "This is a separate gift"
  </label>
}

view Name(earlier: Earlier) {
  match earlier {
    :gift(number) => <a href="/gifts/{number}" target="_blank">"gift #{number}"</a>
    :row(number) => "row {number}"
  }
}
