// What the scenes about imports share.
import calls { Seen }
import server/scenarios { TestClient }
import ../share/money { dollars }
import ../share/sheet { Column, Rows }
import ./donor_import { Counts }
import ./gift_import { Earlier, Imported, Preview, Tick }

pub const export_file = "\u{feff}"
  + """
    Received,REFERENCE,Name,Email,Amount,Fee
    2027-02-28,A4,Cy Diaz,cy@x.org,200,6.10
    2/27/2027,A3,Annie Lee,ANN+web@x.org,$200.00,6.10
    2027-02-26,A2,Cy Diaz,cy@x.org,100,3.20
    2027-02-26,A1,"Acme Giving, Inc.",acme@example.com,"$1,000",29.30

    """.replace("\n", "\r\n")

pub fn file_of(lines: [Str]) -> Text { "Reference,Name,Email,Amount,Received\n{lines.join("\n")}" }

pub fn rows_in(file: Str, columns: [Column] = sheet.gift_columns) -> Rows {
  sheet.read(file, columns) catch _ { panic("the file doesn't read") }
}

pub fn preview_of(staff: TestClient, file: Str, ticks: List<Tick> = []) -> Preview {
  staff.send(Server.gift_import.preview(rows_in(file), ticks))
}

pub fn confirming(file: Str, shown: Preview, ticks: List<Tick> = []) -> calls.ExportCall<Imported> {
  Server.gift_import.confirm(rows_in(file), ticks, Seen.of(shown.fingerprint))
}

// Previews the file and confirms it, as the page does.
pub fn import_as(staff: TestClient, file: Str, ticks: List<Tick> = []) -> Imported {
  staff.send(confirming(file, preview_of(staff, file, ticks: ticks), ticks: ticks))
}

// A line for each row, in the order that they're taken. A newcomer has a star.
pub fn summary(shown: Preview) -> List<Text> {
  shown.lines.map(
    line => "{line.row.number}: " + match line.outcome {
      :accepted(gift) => {
        star = if gift.donor is :newcomer(_) { "*" } else { "" }
        "{gift.donor_name}{star} {gift.verdicts.map(it => dollars(it.amount)).join(" ")}"
      }
      :left_out(:imported(holder)) =>
        "is {name_of(holder.earlier)}{if holder.differs { ", but differs" } else { "" }}"
      :left_out(:repeats(repeats)) => "repeats {repeats.map(it => name_of(it)).join(", ")}"
      :left_out(:bad(why)) => why
    }
  )
}

fn name_of(earlier: Earlier) -> Text {
  match earlier {
    :gift(number) => "gift {number}"
    :row(number) => "row {number}"
  }
}

// ## Past donors

pub fn donors_in(lines: Str) -> Rows {
  rows_in("Name,Email\n{lines}", columns: sheet.donor_columns)
}

// Previews the rows and confirms them, as the page does.
pub fn import_donors(manager: TestClient, lines: Str) -> Counts {
  shown = manager.send(Server.donor_import.preview(donors_in(lines)))
  manager.send(Server.donor_import.confirm(donors_in(lines), Seen.of(shown.fingerprint)))
}
