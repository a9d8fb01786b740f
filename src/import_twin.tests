// Imports a file on one server, and has staff type its rows in at the desk of another. The typist
// is written from NOTES.md, and uses none of the import's code.
import extra/data_table { Query }
import server/scenarios
import ../share/money { Amount, Usd }
import ./desk { Giver, Proposal, Unlisted }
import ./donors
import ./gift_import { Earlier, Tick }
import ./importing { file_of, import_as, preview_of }
import ./main { play }
import ./office { Office, date, open_appeal, record_as }

type Pick = Int where 0 <= it <= 3
type DayNumber = Int where 0 <= it <= 4
type ReferenceNumber = Int where 0 <= it <= 11

data Drawn { reference: ReferenceNumber, name: Pick, address: Pick, amount: Pick, day: DayNumber }
type File = List<Drawn> where it.size <= 16

// Ann and Bo are listed, and Acme is a sponsor. The days are too early, before the pledges, the
// listed donors' day, today and tomorrow.
const names: List<Text> = ["Ann Lee", "Bo Chen", "Cy Diaz", "Acme"]
const addresses: List<Text> = ["", "ann@x.org", "cy@x.org", "acme@example.com"]
const amounts: List<Amount> = [50, 100, 0.01, 199.99]
const days: List<Text> = ["1999-12-31", "2027-02-19", "2027-02-25", "2027-03-01", "2027-03-02"]

fn line_of(row: Drawn) -> Text {
  "R{row.reference},{names[row.name]},{addresses[row.address]},{amounts[row.amount]},{days[row.day]}"
}

// Ticks each repeat as staff would, from the top down, until none is left.
fn ticks_for(office: Office, file: Str) -> List<Tick> {
  var ticks = List<Tick>()
  loop {
    lines = preview_of(office.sam, file, ticks: ticks).lines
    line = lines.first_where(it => it.outcome is :left_out(:repeats(_))) else return ticks
    if line.outcome is :left_out(:repeats(shown)) {
      ticks.push(Tick { row: line.row.number, separate_from: shown })
    }
  }
}

// Returns whether the desk recorded it.
fn type_in(office: Office, row: Drawn, confirms_repeats: Bool) -> Bool {
  (name, address) = (names[row.name], addresses[row.address])
  fitting = office.sam.send(Server.donors.list(Query {})).rows
    .filter(it => if address == "" { it.name == name } else { it.email == address })
  giver: Giver = match fitting {
    [] => :unlisted(Unlisted { name, email: address })
    [only] => :listed(only.id)
    else => return false
  }

  proposal = Proposal { giver, amount: amounts[row.amount], day: date(days[row.day]) }
  separate_from = List.filled_by(if confirms_repeats { 40 } else { 0 }, count => count + 1)
  _ = record_as(office.sam, proposal, separate_from: separate_from) catch refusal {
    expect refusal.kind is :invalid
    return false
  }

  true
}

// Each gift's donor, day and matches, each donor's details and totals, and each pledge's total.
fn books_of(office: Office) -> (List<Text>, List<Text>, List<Usd>) {
  gift_lines = office.ledger_from(1).map(line => Text(line.cut(' ').1 else ""))
  donor_lines = office.sam.send(Server.donors.list(Query {})).rows.map(listed => {
    history = office.sam.send(Server.donors.one(listed.id))
    given = history.gifts.map(gift => "{gift.number} on {gift.received}").join(", ")
    "{listed.name} <{listed.email}> {history.details.gave_before}: {given}"
  })

  (gift_lines, donor_lines.sorted(), office.matched())
}

test "an import leaves what typing its rows in at the desk would" (
  first: File,
  second: File,
  confirms_repeats: Bool,
) with scenarios {
  set_time_limit(5m)
  var imported: (List<Text>, List<Text>, List<Usd>) = ([], [], []), references = List<Text>()
  play(() => {
    office = open_appeal()
    for rows in [first, second] {
      file = file_of([rows.map(row => line_of(row)).join("\n")])
      _ = import_as(
        office.sam,
        file,
        ticks: if confirms_repeats { ticks_for(office, file) } else { [] },
      )
    }

    imported = books_of(office)
    references = office.ledger_from(3).map(line => Text(line.cut(' ').0))
  })

  play(() => {
    office = open_appeal()
    var typed = List<Text>()
    for rows in [first, second] {
      for day in 0..days.size {
        for row in rows.filter(it => it.day == day) {
          reference = "R{row.reference}"
          if not typed.has(reference) and type_in(office, row, confirms_repeats) {
            typed.push(reference)
          }
        }
      }
    }

    expect books_of(office) == imported and typed == references
  })
}
