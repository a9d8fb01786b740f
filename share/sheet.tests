import ./money { dollars }

const header = "Reference,Name,Amount,Received"

fn refusal_of(file: Str) -> Text {
  _ = read(file, gift_columns) catch refusal { return refusal.why }
  ""
}

test "columns are found in any order or capitals, whatever the file's mark and line endings" {
  (mark, ending) = (each("", "\u{feff}"), each("\n", "\r\n", "\r"))
  lines: List<Text> = [
    `"Received", REFERENCE ,name,Fee,Email,Amount,Fee`,
    `2/27/2027, a 1 , "Acme Giving, Inc." ,6.10,acme@example.org,"$1,000",0`,
  ]
  expect read("{mark}{lines.join(ending)}{ending}", gift_columns) == [
    Row {
      number: 2,
      reference: "a 1",
      name: "Acme Giving, Inc.",
      email: "acme@example.org",
      amount: "$1,000",
      received: "2/27/2027",
    },
  ]
}

test "rows have the numbers that a spreadsheet shows, and empty ones are passed over" {
  file = "\n,,\nName,Note\nAnn,\"Two\nlines\"\n\n ,\u{a0}\n,Only a note\nBo\n"
  expect read(file, donor_columns).map(row => (row.number, row.name)) == [(4, "Ann"), (8, "Bo")]
  expect read(header, gift_columns).is_empty()
}

test "a file of past donors has its other columns ignored" {
  expect read("Amount,Name,Amount\n5,Ann,6\n7,,8", donor_columns)
    == [Row { number: 2, name: "Ann" }]
}

test "a row with a cell beyond the last column is marked, unless it has nothing at all" {
  file = "Reference,Name,Received,Amount\nA1,Ann,2/27/2027,$1,250\nA2,Bo,2/27/2027,5,,\n,,,,,"
  expect read(file, gift_columns).map(row => row.has_extra_cells) == [true, true]
  expect read("Street,Phone,Name\n1 Elm St, Apt 2,,Ann", donor_columns)
    == [Row { number: 2, has_extra_cells: true }]
}

type Few = Int where 0 <= it <= 2
type Place = Int where 0 <= it <= 7  // It wraps around.

// The title and the value of each column, in any order. Some are for notes, which may be empty.
fn table_of(columns: [Column], notes: Few, note: Str, swaps: [Place]) -> List<(Text, Text)> {
  var cells = columns.map(column => (Text(column.title), "{column.name} 1"))
  cells.append(List.filled(notes, ("Note", Text(note))))
  for place in swaps { cells.swap(0, place % cells.size) }
  cells
}

// The first row and the next each end with this many more commas.
fn row_in(cells: [(Text, Text)], columns: [Column], commas: (Int, Int)) -> Row {
  titles = cells.map(it => copy it.0).join(",") + ",".repeat(commas.0)
  values = cells.map(it => copy it.1).join(",") + ",".repeat(commas.1)
  [row] = read("{titles}\n{values}", columns) else panic("the row was lost")
  row
}

test "a row that's written out to the last column is marked just if a comma has split a cell" (
  notes: Few,
  swaps: List<Place>,
  unnamed: Few,
  place: Place,
  is_split: Bool,
) {
  (columns, note) = (each(gift_columns, donor_columns), each("", "Thanks"))
  var cells = table_of(columns, notes, note, swaps)
  if is_split { cells[place % cells.size].1.add(each(",250", ",", ",,,")) }
  expect row_in(cells, columns, (unnamed, unnamed)).has_extra_cells == is_split
}

test "a split is noticed if it moves a value past the named columns, whatever commas end the rows" (
  notes: Few,
  swaps: List<Place>,
  unnamed: Few,
  commas: Few,
  place: Place,
) {
  columns = each(gift_columns, donor_columns)
  var cells = table_of(columns, notes, "Thanks", swaps)
  expect not row_in(cells, columns, (unnamed, min(commas, unnamed))).has_extra_cells
  cells[place % cells.size].1.add(",250")
  expect row_in(cells, columns, (unnamed, commas)).has_extra_cells
}

test "a file is refused, with the reason" {
  expect refusal_of("Reference,Name,Received\nA1,Ann,2/27/2027")
    == "Its first row names no Amount column."
  expect refusal_of(each("", " ,\n")) == "Its first row names no Reference column."
  expect refusal_of("{header},AMOUNT") == "It has two Amount columns."
  expect refusal_of("{header}\nA1,\"Ann,5,2/27/2027")
    == "It can't be read as CSV (a quote isn't closed, on line 2)."
}

test "a file can have 5,000 rows, apart from its first and its empty ones" {
  most = "{header}\n" + "A1,Ann,5,2/27/2027\n,,,\n".repeat(5_000)
  expect read(most, gift_columns).size == 5_000
  expect refusal_of(most + "A2") == "It has 5,001 rows, and an import can have up to 5,000."
}

test "no file makes the reader panic" (pieces: List<Int>) {
  parts: List<Text> = [",", "\"", "\n", "\r", " ", "Name", "Email", "é", "\u{feff}"]
  file = pieces.map(piece => parts[piece.floor_mod(parts.size)]).join("")
  rows = read(file, donor_columns) catch _ { return }
  expect rows.all(row => row.name != "" or row.email != "" or row.has_extra_cells)
}

test "an amount reads as it's written, with or without its sign and commas" (amount: Amount) {
  expect read_amount(dollars(amount)) == amount and read_amount("{amount}") == amount
}

expect read_amount("1250.5") == 1_250.50 and read_amount("$ 1,250.50") == 1_250.50
expect read_amount("0250") == 250

type Group = Int where 0 <= it <= 7

test "an amount with a comma only reads if the ledger would write its dollars that way" (
  first: Group,
  others: List<Group>,
) {
  digits: List<Text> = ["", "0", "00", "000", "1", "01", "025", "250"]
  whole = ([first] + others[..min(others.size, 2)]).map(group => copy digits[group]).join(",")
  amount = read_amount("{each("", "$", "$ ")}{whole}{each("", ".50")}") else return
  expect not whole.has(',') or dollars(amount).cut('.').0 == "${whole}"
}

test "what isn't plainly an amount isn't guessed at" {
  expect read_amount(
    each(
      "",
      "$",
      "0",
      "-25",
      "$-25",
      "(25)",
      "+25",
      "10.005",
      "1.500",
      "12,50",
      "1,2500",
      ",250",
      "0,250",
      "$01,250.50",
      "1250,000",
      "1.250,50",
      "1e3",
      "1.2.3",
      "€5",
      "1 250",
      "1,000,000,000.01",
      "99999999999999999999",
    )
  ) is none
}

test "a day reads in both forms" (day: Date) {
  slashed = "{day.month}/{day.day}/{day.year.zero_pad(4)}"
  expect read_day("{day}") == day and read_day(slashed) == day
}

expect read_day("02/03/2027") == Date.of(2027, 2, 3)

test "what isn't plainly a day isn't guessed at" {
  expect read_day(
    each(
      "",
      "2/30/2027",
      "2/27/27",
      "27/2/2027",
      "2027/02/27",
      "2027-2-27",
      "2/+7/2027",
      "2/27/2027/1",
    )
  ) is none
}
