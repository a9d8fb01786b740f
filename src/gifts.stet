// The gifts that have been recorded, which only staff see.
import calls
import time { Date }
import server/backend { Staff, Tx, User }
import ../share/money { Usd }
import ./access
import ./account
import ./ledger
import ./state { Gift, State, VoidReason, Voiding }

// `unlocked` is what the gift was matched with when it was recorded, even if it's now void.
pub data GiftRow {
  key number: Int,
  received: Date,
  donor_id: Text,
  donor: Text,
  amount: Usd,
  unlocked: Usd,
  is_void: Bool,
}

pub data MatchRow { key pledge_id: Text, sponsor: Text, title: Text, amount: Usd }
pub data Act { by: Text, at: Moment, note: Text }

pub data GiftDetail {
  gift: GiftRow,
  matches: List<MatchRow>,
  recorded: Act,
  voided: Act?,
  may_void: Bool,
}

pub fn row_for(db: State, staff: Staff, number: Int, gift: Gift) -> GiftRow {
  GiftRow {
    number,
    received: gift.received,
    donor_id: gift.donor_id,
    donor: access.read_donor(db, staff, gift.donor_id).name,
    amount: gift.amount,
    unlocked: db.matches.all().under(number).values().sum(made => made.amount),
    is_void: gift.voided is not none,
  }
}

export query one(staff: Staff, db: State, number: Int) -> GiftDetail {
  gift = access.gift(db, staff, number)
  matches = db.matches.all().under(number).values().map(made => {
    terms = access.pledge(db, User.of_staff(staff), made.pledge_id).terms
    MatchRow {
      pledge_id: made.pledge_id,
      sponsor: account.name_of(db, terms.sponsor_id),
      title: terms.title,
      amount: made.amount,
    }
  })

  GiftDetail {
    gift: row_for(db, staff, number, gift),
    matches,
    recorded: Act {
      by: account.name_of(db, gift.recorded_by),
      at: gift.recorded_at,
      note: gift.note,
    },
    voided: gift.voided.map(it => Act {
      by: account.name_of(db, it.by),
      at: it.at,
      note: it.reason,
    }),
    may_void: access.void_refusal(staff.id, staff.role, gift) is none,
  }
}

// A gift never changes until it's voided, so its number is enough to say what the person saw.
export mutation void(staff: Staff, edit db: State, edit tx: Tx, number: Int, reason: VoidReason) {
  gift = access.gift(db, staff, number)
  if access.void_refusal(tx.user_id, tx.role, gift) is some(why) { fail calls.forbidden(why) }
  ledger.void(edit db, number, Voiding { by: tx.user_id, at: tx.now, reason })
}
