// What the two kinds of import share: which donor a row belongs to, and how a confirmation is tied
// to its preview.
//
// A preview carries out the whole import on a copy of the ledger, which it then throws away. A
// confirmation runs the same code on the ledger itself, and is refused, which saves nothing, unless
// it gets the same fingerprint.
import codec
import email { Email }
import json { Json }
import sha256
import unicode
import server/backend { Staff }
import ../share/sheet { Row }
import ./access
import ./donor { Donor, DonorName }
import ./donors
import ./state { State }

// Why a row is left out.
pub data BadRow { why: Text }

// A newcomer has no id until they're saved, so they go by the number of the row that lists them.
pub type Who = listed(id: Text) | newcomer(row: Int)
pub Who is Json

// This comes before any of a row's values is read, since they may be in the wrong columns.
pub fn check_cells(row: Row) fails BadRow {
  if row.has_extra_cells {
    fail BadRow { why: "It has more values than there are columns, so a comma may have split one." }
  }
}

// The details that a row's donor would be listed with.
pub fn read_donor(row: Row, gave_before: Bool) -> Donor fails BadRow {
  (name, address) = (unicode.trim(row.name), unicode.trim(row.email))
  if name.is_empty() { fail BadRow { why: "It has no name." } }
  if not address.is_empty() and Email.read(address) is none {
    fail BadRow { why: "Its email address doesn't read as one." }
  }

  Donor {
    name: DonorName.of(name) else fail BadRow { why: "Its name is over 100 characters." },
    email: Email.read(address),
    gave_before,
  }
}

// The id of the listed donor who has this address, or if there's no address, this name. It's none
// for a newcomer whom the desk would list.
pub fn find_donor(db: State, staff: Staff, details: Donor) -> Text? {
  if details.email is some(address) {
    if db.donors.find(it => it.email, donor.email_key(address)) is some((id, _)) { return id }
  } else {
    key = donor.name_key(details.name)
    if db.donors.count_by(it => it.name, key) > 1 {
      fail BadRow { why: "Several donors have this name, so it needs an email address." }
    }

    if db.donors.all_with_key(it => it.name, key).keys() is [id] { return id }
  }

  if donors.clash(db, staff, none, details.name, details.email) is some(why) { fail BadRow { why } }
  none
}

// The donors whom an import has listed so far. Each one's id begins with `stem`.
pub data Newcomers { stem: Text, rows: Map<Text, Int> = Map() }

// Returns their id.
pub fn Newcomers.list(edit self, edit db: State, details: Donor, row: Int) -> Text {
  id = "{@stem}{@rows.size.hex(4)}"
  db.donors.insert(id, access.for_staff(details))
  @rows[id] = row
  id
}

pub fn Newcomers.who(self, id: Str) -> Who {
  if @rows.get(id) is some(row) { :newcomer(row) } else { :listed(id) }
}

// This stands for a preview, which is too large to be sent back.
pub fn fingerprint<T: Json>(decisions: T) -> Text {
  codec.hex(sha256.sha256(json.encode(decisions)))
}
