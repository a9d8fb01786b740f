// Reads a spreadsheet's file for an import. The page finds its rows and sends just the columns that
// are wanted, so the rest of a payment service's export never leaves the device. The server reads
// the values.
import csv
import json { Json }
import time { Date }
import unicode
import ./money { Amount, Usd }

pub const max_rows = 5_000

pub table Column | title: Str {
  reference      | "Reference"
  person         | "Name"
  email          | "Email"
  amount         | "Amount"
  received       | "Received"
}

pub const gift_columns: List<Column> = [:reference, :person, :email, :amount, :received]
pub const donor_columns: List<Column> = [:person, :email]

// `number` is the one that a spreadsheet shows beside the row. `has_extra_cells` says that it has
// more cells than the first row, or a value past the last named column, as it would if the comma in
// $1,250 had split a cell.
pub data Row {
  number: Int,
  reference: Text = "",
  name: Text = "",
  email: Text = "",
  amount: Text = "",
  received: Text = "",
  has_extra_cells: Bool = false,
}

pub Row is Json

pub type Rows = List<Row> where it.size <= max_rows, "An import can have up to 5,000 rows."

pub data Refusal { why: Text }

// Returns the rows that have something in one of these columns, of which only Email may be missing.
// A row with extra cells counts if it has anything at all, since its values may have been moved.
pub fn read(file: Str, columns: [Column]) -> Rows fails Refusal {
  text = csv.repair(file, ',', csv.Leniency { trim_around_quotes: true })
  var reader = csv.reader(text, ',')
  while next_row(edit reader) and reader.row.all(cell => unicode.trim(cell).is_empty()) {}
  (places, width) = (find_columns(reader.row, columns), reader.row.size)
  named_width = filled_width(reader.row)

  var rows = List<Row>()
  while next_row(edit reader) {
    cells = reader.row.map(cell => Text(unicode.trim(cell)))
    filled = filled_width(cells)
    if filled == 0 { continue }
    has_extra_cells = cells.size > width or filled > named_width
    if not has_extra_cells and places.all((_, place) => cell_in(cells, place).is_empty()) {
      continue
    }

    rows.push(Row {
      number: reader.row_number,
      reference: cell_in(cells, places.get(:reference)),
      name: cell_in(cells, places.get(:person)),
      email: cell_in(cells, places.get(:email)),
      amount: cell_in(cells, places.get(:amount)),
      received: cell_in(cells, places.get(:received)),
      has_extra_cells,
    })
  }

  count = rows.size
  Rows.of(rows) else fail Refusal {
    why: "It has {count.with_commas()} rows, and an import can have up to {max_rows.with_commas()}.",
  }
}

fn next_row(edit reader: csv.Reader) -> Bool {
  reader.next() catch failure { fail Refusal { why: "It can't be read as CSV ({failure})." } }
}

fn find_columns(titles: [Text], columns: [Column]) -> Map<Column, Int> {
  var places = Map<Column, Int>()
  for column in columns {
    for place, title in titles {
      if not unicode.trim(title).equals_no_case_ascii(column.title) { continue }
      if places.has(column) { fail Refusal { why: "It has two {column.title} columns." } }
      places[column] = place
    }

    if not places.has(column) and column is not :email {
      fail Refusal { why: "Its first row names no {column.title} column." }
    }
  }

  places
}

// How many cells there are, up to the last that has something in it.
fn filled_width(cells: [Text]) -> Int {
  last = cells.find_last_where(cell => not unicode.trim(cell).is_empty()) else return 0
  last + 1
}

// A row may leave off its last cells.
fn cell_in(cells: [Text], place: Int?) -> Text { cells.get(place else return "") else "" }

// ## Values

// Reads 1250.5 or $1,250.50. Commas have to be between thousands, so 12,50 isn't taken for 1250,
// or 0,250 for 250.
pub fn read_amount(cell: Str) -> Amount? {
  number = unicode.trim(cell.strip_prefix("$") else cell)
  (whole, cents) = number.cut('.')
  if cents is some(digits) and not has_digits(digits, 1, 2) { return none }
  groups = whole.split(',').list()
  is_grouped = not whole.starts_with("0")
    and has_digits(groups[0], 1, 3)
    and groups[1..].all(group => has_digits(group, 3, 3))
  if not is_grouped and not has_digits(whole, 1, whole.size) { return none }
  Amount.of(try Usd.read(number.replace(",", "")))
}

// Reads 2027-02-27 or 2/27/2027.
pub fn read_day(cell: Str) -> Date? {
  parts = cell.split('/').list()
  [month, day, year] = parts else return Date.parse(cell)
  if not (has_digits(month, 1, 2) and has_digits(day, 1, 2) and has_digits(year, 4, 4)) {
    return none
  }

  Date.of(try year.to_int(), try month.to_int(), try day.to_int())
}

fn has_digits(text: Str, least: Int, most: Int) -> Bool {
  least <= text.size <= most and text.bytes.all(byte => byte.is_digit())
}
