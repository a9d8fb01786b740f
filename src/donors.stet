// The list of donors, which only staff see.
import calls
import email { Email }
import text_search
import server/backend { Staff }
import ./access
import ./donor { Donor }
import ./state { State }

pub data ListedDonor { key id: Text, details: Donor }

const max_suggestions = 8

pub fn matches_search(details: Donor, words: [Text]) -> Bool {
  text = "{details.name} {details.email.map(address => "{address}") else ""}"
  words.all(word => text_search.contains(text, word))
}

// The first few donors whose name or address has every word that was typed.
export query suggest(staff: Staff, db: State, typed: Text) -> List<ListedDonor> {
  words = typed.words().list().map(word => Text(word))
  var found = List<ListedDonor>()
  if words.is_empty() { return found }
  for id in db.donors.all().keys() {
    details = access.read_donor(db, staff, id)
    if matches_search(details, words) { found.push(ListedDonor { id, details }) }
    if found.size == max_suggestions { break }
  }

  found
}

// Refuses a name and an address that would list someone twice. `own_id` is the donor whom they're
// for, or "" for one who isn't listed yet.
pub fn check_distinct(db: State, staff: Staff, own_id: Str, name: Str, address: Email?) {
  if address is some(given)
      and db.donors.find(it => it.email, donor.email_key(given)) is some((id, _))
      and id != own_id {
    holder = access.read_donor(db, staff, id).name
    fail calls.invalid("{holder} is already on the list with that email address.")
  }

  for id in db.donors.all_with_key(it => it.name, donor.name_key(name)).keys() {
    namesake = access.read_donor(db, staff, id)
    if id != own_id and (address is none or namesake.email is none) {
      fail calls.invalid(
        "{namesake.name} is already on the list. If this is someone else, add a middle name or a town, or give both an email address."
      )
    }
  }
}
