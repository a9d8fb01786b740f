// The list of donors, which only staff see.
import calls { Edit }
import email { Email }
import fields
import text_search
import unicode
import extra/data_table { Query, ServerPage }
import server/backend { Staff }
import server/members { Members }
import ../share/money { Usd }
import ./access
import ./donor { Donor }
import ./gifts { GiftRow }
import ./rules
import ./state { State }

pub data ListedDonor { key id: Text, details: Donor }

// These figures leave out void gifts.
pub data DonorTotals {
  key id: Text,
  name: Text,
  email: Text,
  gift_count: Int,
  given: Usd,
  unlocked: Usd,
}

pub DonorTotals is fields.Fields

pub data History { details: Donor, totals: DonorTotals, gifts: List<GiftRow> }

const max_suggestions = 8

// The donors whose name or address has every one of these words, which are already folded.
pub fn search(db: State, staff: Staff, words: [Text]) -> List<ListedDonor> {
  var found = List<ListedDonor>()
  for id in db.donors.all().keys() {
    details = access.read_donor(db, staff, id)
    text = text_search.fold("{details.name} {details.email_text()}")
    if words.all(word => text.contains(word)) { found.push(ListedDonor { id, details }) }
  }

  found
}

// Whoever has this very name or address comes first, since the desk won't list them again. Then
// come the shortest names, so that Ann Leeds isn't crowded out by Joanna Leeson.
export query suggest(staff: Staff, db: State, typed: Text) -> List<ListedDonor> {
  words = Query { search: typed }.search_words()
  if words.is_empty() { return [] }
  exact = ids_known_as(db, typed)
  others = search(db, staff, words).filter(it => not exact.has(it.id))
  var found = exact.map(id => ListedDonor { id, details: access.read_donor(db, staff, id) })
  found.append(others.sorted_by(it => it.details.name.size))
  found.truncate(max_suggestions)
  found
}

fn ids_known_as(db: State, typed: Str) -> List<Text> {
  if Email.read(unicode.trim(typed)) is some(address)
      and db.donors.find(it => it.email, donor.email_key(address)) is some((id, _)) {
    return [id]
  }

  db.donors.all_with_key(it => it.name, donor.name_key(typed)).keys()
}

export query list(staff: Staff, db: State, query: Query) -> ServerPage<DonorTotals> {
  found = search(db, staff, query.search_words())
  order = query.order("name")
  var ids = if order.field == "given" {
    found.map(it => (given_by(db, it.id), it.id)).sorted().map(it => it.1)
  } else {
    found.map(it => (text_search.fold(it.details.name), it.id)).sorted().map(it => it.1)
  }

  if order.is_descending { ids.reverse() }
  page = query.page_of(ids)
  ServerPage {
    rows: page.rows.map(id => one(staff, db, id).totals),
    total: page.total,
    query: page.query,
  }
}

fn given_by(db: State, id: Str) -> Usd {
  given = db.gifts.all_with_key(it => it.donor, id).values()
  given.filter(gift => gift.voided is none).sum(gift => gift.amount)
}

export query one(staff: Staff, db: State, id: Text) -> History {
  details = access.read_donor(db, staff, id)
  numbers = db.gifts.all_with_key(it => it.donor, id).keys()
  rows = numbers.map(number => gifts.row_for(db, staff, number))
  standing = rows.filter(row => not row.is_void)
  totals = DonorTotals {
    id,
    name: details.name,
    email: details.email_text(),
    gift_count: standing.size,
    given: given_by(db, id),
    unlocked: standing.sum(row => row.unlocked),
  }

  History { details, totals, gifts: rows }
}

export mutation update(staff: Staff, edit db: State, id: Text, change: Edit<Donor>) -> Donor {
  details = change.over(access.read_donor(db, staff, id))
  if clash(db, staff, id, details.name, details.email) is some(why) { fail calls.invalid(why) }
  db.donors.put(id, access.for_staff(details))
  details
}

// Why this name and address would list someone twice, or none if they wouldn't. `own_id` is the
// donor whom they're for, or none for one who isn't listed yet.
pub fn clash(db: State, staff: Staff, own_id: Str?, name: Str, address: Email?) -> Text? {
  if address is some(given)
      and db.donors.find(it => it.email, donor.email_key(given)) is some((id, _))
      and id != own_id {
    holder = access.read_donor(db, staff, id).name
    return "{holder} is already on the list with that email address."
  }

  // Two can share a name if each has an address.
  key = donor.name_key(name)
  in_the_way = if address is none {
    db.donors.all_with_key(it => it.name, key).keys()
  } else {
    db.donors.all_with_key(it => it.name_without_email, key).keys()
  }

  namesake = access.read_donor(db, staff, try in_the_way.first_where(id => id != own_id))
  "{namesake.name} is already on the list. If this is someone else, add a middle name or a town, or give both an email address."
}

// The ids of the pledges' sponsors whom a donor with this name and address is taken for. There can
// be several, since sponsors can share a name, or an address apart from its "+tag".
pub fn sponsors_known_as(db: State, accounts: Members, name: Str, address: Email?) -> List<Text> {
  claim every id: Text {
    if db.pledges.row(id)?.terms.sponsor_id is some(sponsor_id) {
      result.has(sponsor_id) == rules.describes_sponsor(
        name,
        address,
        db.names.row(sponsor_id),
        accounts.get(sponsor_id),
      )
    }
  }

  sponsor_ids = db.pledges.all().values().map(pledge => copy pledge.terms.sponsor_id)
  if address is some(given) {
    key = donor.email_key(given)
    sponsor_ids.filter(id => {
      accounts.get(id) is some(account)
        and Email.read(account.name) is some(theirs)
        and donor.email_key(theirs) == key
    })
  } else {
    key = donor.name_key(name)
    sponsor_ids.filter(id => db.names.get(id) is some(theirs) and donor.name_key(theirs) == key)
  }
}
