// The list of donors, which only staff see.
import calls
import email { Email }
import text_search
import extra/data_table { Query }
import server/backend { Staff }
import ./access
import ./donor { Donor }
import ./state { State }

pub data ListedDonor { key id: Text, details: Donor }

const max_suggestions = 8

// The donors whose name or address has every one of these words, which are already folded.
pub fn search(db: State, staff: Staff, words: [Text]) -> List<ListedDonor> {
  var found = List<ListedDonor>()
  for id in db.donors.all().keys() {
    details = access.read_donor(db, staff, id)
    text = text_search.fold("{details.name} {details.email_text()}")
    if words.all(word => text.contains(word)) { found.push(ListedDonor { id, details }) }
  }

  found
}

// The shortest names come first, so that Ann Lee can't be crowded out by Joanna Leeson.
export query suggest(staff: Staff, db: State, typed: Text) -> List<ListedDonor> {
  words = Query { search: typed }.search_words()
  if words.is_empty() { return [] }
  var found = search(db, staff, words)
  found.sort_by(it => it.details.name.size)
  found.truncate(max_suggestions)
  found
}

// Refuses a name and an address that would list someone twice. `own_id` is the donor whom they're
// for, or "" for one who isn't listed yet.
pub fn check_distinct(db: State, staff: Staff, own_id: Str, name: Str, address: Email?) {
  if address is some(given)
      and db.donors.find(it => it.email, donor.email_key(given)) is some((id, _))
      and id != own_id {
    holder = access.read_donor(db, staff, id).name
    fail calls.invalid("{holder} is already on the list with that email address.")
  }

  for id in db.donors.all_with_key(it => it.name, donor.name_key(name)).keys() {
    namesake = access.read_donor(db, staff, id)
    if id != own_id and (address is none or namesake.email is none) {
      fail calls.invalid(
        "{namesake.name} is already on the list. If this is someone else, add a middle name or a town, or give both an email address."
      )
    }
  }
}
