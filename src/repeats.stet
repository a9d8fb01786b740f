// A gift that has a standing gift's donor, amount and day may be the same payment, entered twice.
// The desk, an import and a restore all ask here.
import time { Date }
import server/backend { Staff }
import ../share/money { Amount }
import ./access
import ./account
import ./state { State }

// A standing gift that would be repeated.
pub data Repeat { key number: Int, recorded_by: Text }

// The gifts that staff have to be asked about, or none if they've confirmed every one.
// `separate_from` has the numbers of those that they were shown, and said that this one isn't.
pub fn question_about(
  db: State,
  staff: Staff,
  donor_id: Str,
  amount: Amount,
  day: Date,
  separate_from: [Int],
) -> List<Repeat>? {
  (numbers, confirmed) = (find(db, donor_id, amount, day), Set.of(separate_from))
  if numbers.all(number => confirmed.has(number)) { return none }
  numbers.map(number => Repeat {
    number,
    recorded_by: account.name_of(db, access.gift(db, staff, number).recorded_by),
  })
}

// The numbers of the standing gifts that have this donor, amount and day.
pub fn find(db: State, donor_id: Str, amount: Amount, day: Date) -> List<Int> {
  claim every number: Int {
    result.has(number) == is_repeat(db, number, donor_id, amount, day)
  }

  db.gifts.all_with_key(it => it.standing, (donor_id, day, amount.units)).keys()
}

pub spec fn is_repeat(db: State, number: Int, donor_id: Str, amount: Amount, day: Date) -> Bool {
  gift = db.gifts.row(number) else return false
  gift.donor_id == donor_id
    and gift.voided is none
    and gift.amount == amount
    and gift.received == day
}
