// What the scenes about imports share.
import calls { Seen }
import server/scenarios { TestClient, anonymous, as_user, checkpoint }
import ../share/money { Amount, Usd, dollars }
import ../share/sheet { Column, Rows }
import ./account { code_mailed_to, signed_in }
import ./desk { Proposal, Unlisted }
import ./gift_import { Earlier, Imported, Preview, Tick }
import ./gifts
import ./office { Office, date, march_terms, record_as }
import ./people { invited }
import ./reset
import ./terms { Terms }
import ./pledges

// Two pledges run from February 20. Acme's has a cap of $1,000 and a limit of $250, and Bolt's has
// $300 for new donors. On February 25, Ann Lee, who had given before, gave $100, and Bo Chen $50.
pub fn open_appeal() -> Office {
  (manager, since, address) = (signed_in("admin"), checkpoint(), "acme@example.org")
  manager.send(Server.people.invite("Acme", address, :sponsor))
  anonymous().send(Server.reset.set_password(code_mailed_to(address, since), "a-password"))
  office = Office {
    acme: as_user("Acme")
      .with_login(anonymous().post_call(Server.account.sign_in(address, "a-password"))),
    acme_id: manager.send(Server.pledges.sponsors())[0].id,
    sam: invited("Sam", :staff).0,
    manager,
  }

  for terms in [
    march_terms(office.acme_id, donor_limit: 250),
    march_terms(invited("Bolt").1, title: "New friends", cap: 300, new_donors_only: true),
  ] {
    _ = office.add_pledge(Terms { ..terms, starts: date("2027-02-20") })
  }

  ann = Unlisted { name: "Ann Lee", email: "ann@x.org", gave_before: true }
  for (giver, amount) in [(ann, Amount(100)), (Unlisted { name: "Bo Chen" }, Amount(50))] {
    _ = record_as(office.sam, Proposal { giver: :unlisted(giver), amount, day: date("2027-02-25") })
  }

  office
}

pub const export_file = "\u{feff}"
  + """
    Received,REFERENCE,Name,Email,Amount,Fee
    2027-02-28,A4,Cy Diaz,cy@x.org,200,6.10
    2/27/2027,A3,Annie Lee,ANN+web@x.org,$200.00,6.10
    2027-02-26,A2,Cy Diaz,cy@x.org,100,3.20
    2027-02-26,A1,"Acme Giving, Inc.",acme@example.org,"$1,000",29.30

    """.replace("\n", "\r\n")

pub fn file_of(lines: [Str]) -> Text { "Reference,Name,Email,Amount,Received\n{lines.join("\n")}" }

pub fn rows_in(file: Str, columns: [Column] = sheet.gift_columns) -> Rows {
  sheet.read(file, columns) catch _ { panic("the file doesn't read") }
}

pub fn preview_of(staff: TestClient, file: Str, ticks: List<Tick> = []) -> Preview {
  staff.send(Server.gift_import.preview(rows_in(file), ticks))
}

pub fn confirming(file: Str, shown: Preview, ticks: List<Tick> = []) -> calls.ExportCall<Imported> {
  Server.gift_import.confirm(rows_in(file), ticks, Seen.of(shown.fingerprint))
}

// Previews the file and confirms it, as the page does.
pub fn import_as(staff: TestClient, file: Str, ticks: List<Tick> = []) -> Imported {
  staff.send(confirming(file, preview_of(staff, file, ticks: ticks), ticks: ticks))
}

// A line for each row, in the order that they're taken. A newcomer has a star.
pub fn summary(shown: Preview) -> List<Text> {
  shown.lines.map(
    line => "{line.row.number}: " + match line.outcome {
      :accepted(gift) => {
        star = if gift.donor is :newcomer(_) { "*" } else { "" }
        "{gift.donor_name}{star} {gift.verdicts.map(it => dollars(it.amount)).join(" ")}"
      }
      :left_out(:imported(holder)) =>
        "is {name_of(holder.earlier)}{if holder.differs { ", but differs" } else { "" }}"
      :left_out(:repeats(repeats)) => "repeats {repeats.map(it => name_of(it)).join(", ")}"
      :left_out(:bad(why)) => why
    }
  )
}

fn name_of(earlier: Earlier) -> Text {
  match earlier {
    :gift(number) => "gift {number}"
    :row(number) => "row {number}"
  }
}

// A line for each gift from `first` on, with its reference, its donor and its matches.
pub fn ledger_from(office: Office, first: Int) -> List<Text> {
  count = office.sam.send(Server.gifts.as_csv()).lines().size - 1
  List.filled_by(count + 1 - first, offset => {
    saved = office.sam.send(Server.gifts.one(first + offset))
    matches = saved.matches.map(made => ", {made.sponsor} {dollars(made.amount)}").join("")
    "{saved.reference else "-"} {saved.gift.donor} {dollars(saved.gift.amount)}{matches}"
  })
}
