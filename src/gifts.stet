// The gifts that have been recorded, which only staff see.
import calls { Seen }
import csv
import fields
import time { Date }
import unicode
import extra/data_table { Query, ServerPage }
import server/backend { Staff, Tx, User }
import ../share/money { Usd, dollars }
import ./access
import ./account
import ./donors
import ./ledger { Misfit }
import ./repeats { Repeat }
import ./state { Gift, Match, Restore, State, VoidReason, Voiding }

// `unlocked` is what the gift was matched with when it was recorded, even if it's now void.
pub data GiftRow {
  key number: Int,
  received: Date,
  donor_id: Text,
  donor: Text,
  amount: Usd,
  unlocked: Usd,
  is_void: Bool,
}

pub GiftRow is fields.Fields

pub data MatchRow { key pledge_id: Text, sponsor: Text, title: Text, amount: Usd }
pub data Act { by: Text, at: Moment, note: Text }

pub type Event = voided(Act) | restored(Act)

// `history` has each void and each restore, oldest first.
pub data GiftDetail {
  gift: GiftRow,
  reference: Text?,
  matches: List<MatchRow>,
  recorded: Act,
  voided: Act?,
  history: List<Event>,
  may_void: Bool,
  may_restore: Bool,
}

pub fn row_for(db: State, staff: Staff, number: Int) -> GiftRow {
  gift = access.gift(db, staff, number)
  GiftRow {
    number,
    received: gift.received,
    donor_id: gift.donor_id,
    donor: access.read_donor(db, staff, gift.donor_id).name,
    amount: gift.amount,
    unlocked: db.matches.all().under(number).values().sum(made => made.amount),
    is_void: gift.voided is not none,
  }
}

export query list(staff: Staff, db: State, query: Query) -> ServerPage<GiftRow> {
  var numbers = numbers_found(db, staff, query)
  order = query.order("-number")
  match order.field {
    "received" => numbers.sort_by(number => access.gift(db, staff, number).received)
    "amount" => numbers.sort_by(number => access.gift(db, staff, number).amount)
    else => {}
  }

  if order.is_descending { numbers.reverse() }
  page = query.page_of(numbers)
  ServerPage {
    rows: page.rows.map(number => row_for(db, staff, number)),
    total: page.total,
    query: page.query,
  }
}

// The numbers of the gifts whose donors have the search's words in their name or address, or that
// have it as their whole reference, in order. Part of one would also be found in a search for "bo".
fn numbers_found(db: State, staff: Staff, query: Query) -> List<Int> {
  words = query.search_words()
  if words.is_empty() { return db.gifts.all().keys() }
  var numbers = donors.search(db, staff, words)
    .flat_map(listed => db.gifts.all_with_key(it => it.donor, listed.id).keys())
  reference = unicode.trim(query.search).lower_ascii()
  for number in db.gifts.all_with_key(it => it.lowercase_reference, reference).keys() {
    if not numbers.has(number) { numbers.push(number) }
  }

  numbers.sorted()
}

// A void gift's amount has a column of its own, so that the others can be added up.
export query as_csv(staff: Staff, db: State) -> Text {
  var sheet = csv.Writer.for_people(',', List.filled(6, csv.ColumnFormat.general) + [:words])
  sheet.write_row(["Gift", "Received", "Donor", "Given", "Matched", "Voided", "Reference"])
  for number in db.gifts.all().keys() {
    row = row_for(db, staff, number)
    amounts: List<Text> = if row.is_void {
      ["", "", "{row.amount}"]
    } else {
      ["{row.amount}", "{row.unlocked}", ""]
    }

    reference: Text = access.gift(db, staff, number).reference else ""
    sheet.write_row(["{number}", "{row.received}", row.donor] + amounts + [reference])
  }

  sheet.take_text()
}

export query one(staff: Staff, db: State, number: Int) -> GiftDetail {
  gift = access.gift(db, staff, number)
  matches = db.matches.all().under(number).values().map(made => {
    terms = access.pledge(db, User.of_staff(staff), made.pledge_id).terms
    MatchRow {
      pledge_id: made.pledge_id,
      sponsor: account.name_of(db, terms.sponsor_id),
      title: terms.title,
      amount: made.amount,
    }
  })

  GiftDetail {
    gift: row_for(db, staff, number),
    reference: gift.reference.map(it => Text(it)),
    matches,
    recorded: act(db, gift.recorded_by, gift.recorded_at, gift.note),
    voided: gift.voided.map(it => act(db, it.by, it.at, it.reason)),
    history: history_of(db, number, gift),
    may_void: access.void_refusal(staff.id, staff.role, gift) is none,
    may_restore: access.restore_refusal(staff.id, staff.role, gift) is none,
  }
}

fn act(db: State, by: Str, at: Moment, note: Str) -> Act {
  Act { by: account.name_of(db, by), at, note }
}

fn history_of(db: State, number: Int, gift: Gift) -> List<Event> {
  var events = List<Event>()
  for done in db.restores.all().under(number).values() {
    events.push(:voided(act(db, done.undid.by, done.undid.at, done.undid.reason)))
    events.push(:restored(act(db, done.by, done.at, done.reason)))
  }

  if gift.voided is some(it) { events.push(:voided(act(db, it.by, it.at, it.reason))) }
  events
}

// A standing gift is always as it was recorded, so its number is enough to say what the person saw.
export mutation void(staff: Staff, edit db: State, edit tx: Tx, number: Int, reason: VoidReason) {
  gift = access.gift(db, staff, number)
  if access.void_refusal(tx.user_id, tx.role, gift) is some(why) { fail calls.forbidden(why) }
  ledger.void(edit db, number, Voiding { by: tx.user_id, at: tx.now, reason })
}

// After `repeats`, nothing has been saved, and staff are asked whether this is a separate gift.
pub type RestoreOutcome = restored | repeats(List<Repeat>)

// `void_count` is how many voids the gift's page listed, so that nobody undoes one that they
// haven't seen. `separate_from` is as it is at the desk.
export mutation restore(
  staff: Staff,
  edit db: State,
  edit tx: Tx,
  number: Int,
  void_count: Seen<Int>,
  separate_from: List<Int>,
  reason: VoidReason,
) -> RestoreOutcome {
  // The gift stands as it was recorded, with every match that it had and no other. No other gift or
  // match changes.
  claim if succeeds and result is :restored {
    (old db).gifts.row(number) is some(was)
      and db.gifts.row(number) == Gift { ..was, voided: none }
      and db.gifts.differs_only_at((old db).gifts, number)
  }

  claim if succeeds and result is :restored {
    every key: (Int, Text) {
      if key.0 == number and (old db).matches.row(key) is some(made) {
        db.matches.row(key) == Match { ..made, is_void: false }
      } else {
        db.matches.row(key) == (old db).matches.row(key)
      }
    }
  }

  // No check is counted twice, unless staff have said of each other gift that this is another.
  claim if succeeds and result is :restored and db.gifts.row(number) is some(saved) {
    every other: Int {
      if other != number
          and repeats.is_repeat(db, other, saved.donor_id, saved.amount, saved.received) {
        separate_from.has(other)
      }
    }
  }

  claim if succeeds and result is :repeats(_) { identical(db, old db) }

  gift = access.gift(db, staff, number)
  if access.restore_refusal(tx.user_id, tx.role, gift) is some(why) { fail calls.forbidden(why) }
  void_count.check_unchanged(
    db.restores.count_under(number) + 1,
    message: "This gift has since been restored and voided again. Check why before you restore it.",
  )

  // This comes before the matches, since the same check's second entry may have taken their room.
  question =
    repeats.question_about(db, staff, gift.donor_id, gift.amount, gift.received, separate_from)
  if question is some(shown) { return :repeats(shown) }

  undid = gift.voided else panic("a standing gift has just been refused")
  done = Restore { undid, by: tx.user_id, at: tx.now, reason }
  gave_before = access.read_donor(db, staff, gift.donor_id).gave_before
  ledger.restore(edit db, number, done, gave_before: gave_before) catch misfit {
    fail calls.invalid(explain(db, staff, misfit))
  }

  :restored
}

fn explain(db: State, staff: Staff, misfit: Misfit) -> Text {
  terms = access.pledge(db, User.of_staff(staff), misfit.made.pledge_id).terms
  left = dollars(misfit.verdict.amount)
  why: Text = match misfit.verdict.reason {
    :cap => "has {left} left of its cap"
    :donor_limit => "has {left} left of its limit for this donor"
    :not_started => "now starts after the day it was received"
    :ended => "now ends before the day it was received"
    :not_new => "is only for new donors, and this donor had given before"
    :in_full | :own_gift => panic("neither stops a restore")
  }

  sponsor = account.name_of(db, terms.sponsor_id)
  "This gift can't be restored. It had {dollars(misfit.made.amount)} from {sponsor}, but “{terms.title}” {why}."
}
