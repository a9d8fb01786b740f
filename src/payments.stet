// What sponsors have paid toward their pledges.
import calls { Seen }
import time { Date }
import server/backend { Staff, Tx, User }
import ../share/money { Amount, Usd, dollars }
import ./access
import ./appeal
import ./state { Payment, State }

pub data PaymentRow { key id: Text, day: Date, amount: Usd }

// The latest come first.
export query list(user: User, db: State, pledge_id: Text) -> List<PaymentRow> {
  rows = access.payments_on(db, user, pledge_id)
    .map(((key, payment)) => PaymentRow { id: key.1, day: payment.day, amount: payment.amount })
  rows.sorted_by(row => row.day).reversed()
}

// `paid` is the total that the manager saw, so that two of them don't both enter the same check.
export mutation add(
  staff: Staff,
  edit db: State,
  edit tx: Tx,
  pledge_id: Text,
  paid: Seen<Usd>,
  amount: Amount,
  day: Date,
) {
  pledge = access.pledge_to_manage(db, staff, pledge_id)
  paid.check_unchanged(db.paid_on(pledge_id))
  if day > appeal.date_at(db, tx.now) {
    fail calls.invalid("That day hasn't come yet.", field: "day")
  }

  // A refusal saves nothing, so this can test the total that would be saved.
  db.payments.insert((pledge_id, tx.new_id()), Payment { amount, day })
  if db.paid_on(pledge_id) > pledge.terms.cap {
    fail calls.invalid(
      "That would take their payments past the {dollars(pledge.terms.cap)} cap.",
      field: "amount",
    )
  }
}

// A payment is never edited, so its id is enough to say what the manager saw.
export mutation remove(staff: Staff, edit db: State, pledge_id: Text, id: Text) {
  _ = access.pledge_to_manage(db, staff, pledge_id)
  db.payments.remove((pledge_id, id))
}
