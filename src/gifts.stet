// The gifts that have been recorded, which only staff see.
import calls
import csv
import fields
import time { Date }
import unicode
import extra/data_table { Query, ServerPage }
import server/backend { Staff, Tx, User }
import ../share/money { Usd }
import ./access
import ./account
import ./donors
import ./ledger
import ./state { Gift, State, VoidReason, Voiding }

// `unlocked` is what the gift was matched with when it was recorded, even if it's now void.
pub data GiftRow {
  key number: Int,
  received: Date,
  donor_id: Text,
  donor: Text,
  amount: Usd,
  unlocked: Usd,
  is_void: Bool,
}

pub GiftRow is fields.Fields

pub data MatchRow { key pledge_id: Text, sponsor: Text, title: Text, amount: Usd }
pub data Act { by: Text, at: Moment, note: Text }

pub data GiftDetail {
  gift: GiftRow,
  reference: Text?,
  matches: List<MatchRow>,
  recorded: Act,
  voided: Act?,
  may_void: Bool,
}

pub fn row_for(db: State, staff: Staff, number: Int) -> GiftRow {
  gift = access.gift(db, staff, number)
  GiftRow {
    number,
    received: gift.received,
    donor_id: gift.donor_id,
    donor: access.read_donor(db, staff, gift.donor_id).name,
    amount: gift.amount,
    unlocked: db.matches.all().under(number).values().sum(made => made.amount),
    is_void: gift.voided is not none,
  }
}

export query list(staff: Staff, db: State, query: Query) -> ServerPage<GiftRow> {
  var numbers = numbers_found(db, staff, query)
  order = query.order("-number")
  match order.field {
    "received" => numbers.sort_by(number => access.gift(db, staff, number).received)
    "amount" => numbers.sort_by(number => access.gift(db, staff, number).amount)
    else => {}
  }

  if order.is_descending { numbers.reverse() }
  page = query.page_of(numbers)
  ServerPage {
    rows: page.rows.map(number => row_for(db, staff, number)),
    total: page.total,
    query: page.query,
  }
}

// The numbers of the gifts whose donors have the search's words in their name or address, or that
// have it as their whole reference, in order. Part of one would also be found in a search for "bo".
fn numbers_found(db: State, staff: Staff, query: Query) -> List<Int> {
  words = query.search_words()
  if words.is_empty() { return db.gifts.all().keys() }
  var numbers = donors.search(db, staff, words)
    .flat_map(listed => db.gifts.all_with_key(it => it.donor, listed.id).keys())
  reference = unicode.trim(query.search).lower_ascii()
  for number in db.gifts.all_with_key(it => it.lowercase_reference, reference).keys() {
    if not numbers.has(number) { numbers.push(number) }
  }

  numbers.sorted()
}

// A void gift's amount has a column of its own, so that the others can be added up.
export query as_csv(staff: Staff, db: State) -> Text {
  var sheet = csv.Writer.for_people(',', List.filled(6, csv.ColumnFormat.general) + [:words])
  sheet.write_row(["Gift", "Received", "Donor", "Given", "Matched", "Voided", "Reference"])
  for number in db.gifts.all().keys() {
    row = row_for(db, staff, number)
    amounts: List<Text> = if row.is_void {
      ["", "", "{row.amount}"]
    } else {
      ["{row.amount}", "{row.unlocked}", ""]
    }

    reference: Text = access.gift(db, staff, number).reference else ""
    sheet.write_row(["{number}", "{row.received}", row.donor] + amounts + [reference])
  }

  sheet.take_text()
}

export query one(staff: Staff, db: State, number: Int) -> GiftDetail {
  gift = access.gift(db, staff, number)
  matches = db.matches.all().under(number).values().map(made => {
    terms = access.pledge(db, User.of_staff(staff), made.pledge_id).terms
    MatchRow {
      pledge_id: made.pledge_id,
      sponsor: account.name_of(db, terms.sponsor_id),
      title: terms.title,
      amount: made.amount,
    }
  })

  GiftDetail {
    gift: row_for(db, staff, number),
    reference: gift.reference.map(it => Text(it)),
    matches,
    recorded: Act {
      by: account.name_of(db, gift.recorded_by),
      at: gift.recorded_at,
      note: gift.note,
    },
    voided: gift.voided.map(it => Act {
      by: account.name_of(db, it.by),
      at: it.at,
      note: it.reason,
    }),
    may_void: access.void_refusal(staff.id, staff.role, gift) is none,
  }
}

// A gift never changes until it's voided, so its number is enough to say what the person saw.
export mutation void(staff: Staff, edit db: State, edit tx: Tx, number: Int, reason: VoidReason) {
  gift = access.gift(db, staff, number)
  if access.void_refusal(tx.user_id, tx.role, gift) is some(why) { fail calls.forbidden(why) }
  ledger.void(edit db, number, Voiding { by: tx.user_id, at: tx.now, reason })
}
