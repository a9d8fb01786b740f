// How much one pledge matches of one gift, and why. A preview and a recorded gift both come here.
import time { Date }
import ../share/money { Amount, Total, Usd }
import ./terms { Terms }

// When a donor first gave.
pub type FirstGift = not_yet | received(Date) | before_the_ledger

// A gift that has come in, or that someone is thinking of. `sponsor_ids` has each sponsor whom its
// donor is taken for, which is usually nobody.
pub data Offer { amount: Amount, day: Date, first_gift: FirstGift, sponsor_ids: List<Text> }

// What a pledge has already matched, in all and for the gift's donor.
pub data Used { in_all: Total, for_donor: Total }

// `cap` and `donor_limit` may leave part of the gift matched. Those after them leave none of it.
pub type Reason = in_full | cap | donor_limit | not_started | ended | not_new | own_gift

pub data Verdict { amount: Total, reason: Reason }

pub fn decide(terms: Terms, used: Used, offer: Offer) -> Verdict {
  // A sponsor is never asked for more than they promised.
  claim result.amount <= offer.amount
  claim if result.amount > 0 {
    covers(terms, offer) and fits(terms, used, result.amount.units)
  }

  // A donor gets all that was promised: the whole gift, or so much that a cent more wouldn't fit.
  claim if covers(terms, offer) {
    result.amount == offer.amount or not fits(terms, used, result.amount.units + 1)
  }

  // The reason that staff are given is true.
  claim (result.reason is :in_full) == (result.amount == offer.amount)
  claim match result.reason {
    :in_full => true
    :cap => used.in_all + result.amount >= terms.cap
    :donor_limit => terms.donor_limit is some(limit) and used.for_donor + result.amount >= limit
    :not_started => offer.day < terms.starts
    :ended => offer.day > terms.ends
    :not_new => terms.new_donors_only and gave_before(offer.first_gift, terms.starts)
    :own_gift => offer.sponsor_ids.has(terms.sponsor_id)
  }

  // This comes first, so that a sponsor isn't told to wait for a day that won't help.
  if offer.sponsor_ids.has(terms.sponsor_id) { return Verdict { amount: 0, reason: :own_gift } }
  if offer.day < terms.starts { return Verdict { amount: 0, reason: :not_started } }
  if offer.day > terms.ends { return Verdict { amount: 0, reason: :ended } }
  if terms.new_donors_only and not is_new(offer.first_gift, terms) {
    return Verdict { amount: 0, reason: :not_new }
  }

  room = tightest_bound(terms, used)
  if offer.amount <= room.amount {
    Verdict { amount: offer.amount, reason: :in_full }
  } else {
    room
  }
}

// A donor who first gave during a pledge stays new for the rest of it.
fn is_new(first_gift: FirstGift, terms: Terms) -> Bool {
  match first_gift {
    :not_yet => true
    :received(day) => day >= terms.starts
    :before_the_ledger => false
  }
}

// The most that the pledge can still match for this donor, and which of its bounds sets that.
fn tightest_bound(terms: Terms, used: Used) -> Verdict {
  under_cap = left(terms.cap, used.in_all)
  if terms.donor_limit is some(limit) and left(limit, used.for_donor) < under_cap {
    return Verdict { amount: left(limit, used.for_donor), reason: :donor_limit }
  }

  Verdict { amount: under_cap, reason: :cap }
}

fn left(bound: Amount, used: Total) -> Total {
  if used < bound { bound - used } else { 0 }
}

// ## What the claims mean
// These are kept apart from the code above, so that one slip can't change both.

spec fn gave_before(first_gift: FirstGift, day: Date) -> Bool {
  first_gift is :before_the_ledger or (first_gift is :received(first) and first < day)
}

spec fn covers(terms: Terms, offer: Offer) -> Bool {
  terms.starts <= offer.day <= terms.ends
    and not (terms.new_donors_only and gave_before(offer.first_gift, terms.starts))
    and not offer.sponsor_ids.has(terms.sponsor_id)
}

spec fn fits(terms: Terms, used: Used, cents: Int) -> Bool {
  within_limit = if terms.donor_limit is some(limit) {
    used.for_donor.units + cents <= limit.units
  } else {
    true
  }

  within_limit and used.in_all.units + cents <= terms.cap.units
}

// Two gifts in a row on one day unlock exactly what a single gift of their sum would.
pub proof fn splitting_changes_nothing(
  terms: Terms,
  used: Used,
  whole: Offer,
  first: Offer,
  second: Offer,
  then: Used,
) {
  require first.amount + second.amount == whole.amount
  require first.day == whole.day and second.day == whole.day
  require first.sponsor_ids == whole.sponsor_ids and second.sponsor_ids == whole.sponsor_ids
  require first.first_gift == whole.first_gift
  require second.first_gift
    == if whole.first_gift is :not_yet { :received(whole.day) } else { whole.first_gift }
  require then.in_all == used.in_all + decide(terms, used, first).amount
  require then.for_donor == used.for_donor + decide(terms, used, first).amount
  claim decide(terms, used, first).amount + decide(terms, then, second).amount
    == decide(terms, used, whole).amount
}

// One piece of a donor's giving. `by_others` is the most that other donors' gifts take of the cap
// just before it's recorded.
pub data Piece { amount: Amount, day: Date, by_others: Total }

// However many pieces a donor gives in, on whatever days and in whatever order, and whoever else
// gives in between, they unlock no more than one gift of the whole would have at the start, on any
// of the pledge's days. The app doesn't call this, which is here to be proved.
pub fn splitting_gains_nothing(terms: Terms, start: Used, whole: Offer, pieces: [Piece]) -> Bool {
  require pieces.sum(piece => piece.amount.units) == whole.amount.units
  require terms.starts <= whole.day <= terms.ends
  claim result

  at_once = decide(terms, start, whole).amount
  var used = start, first_gift = whole.first_gift, unlocked: Usd = 0
  for done, piece in pieces {
    invariant unlocked.units <= pieces[..done].sum(earlier => earlier.amount.units)
    invariant used.for_donor == start.for_donor + unlocked
      and used.in_all >= start.in_all + unlocked
    invariant if gave_before(whole.first_gift, terms.starts) {
      gave_before(first_gift, terms.starts)
    }

    invariant unlocked == 0 or (covers(terms, whole) and fits(terms, start, unlocked.units))

    used.in_all += min(piece.by_others, left(terms.cap, used.in_all))
    offer = Offer {
      amount: piece.amount,
      day: piece.day,
      first_gift,
      sponsor_ids: copy whole.sponsor_ids,
    }

    amount = decide(terms, used, offer).amount
    used = Used { in_all: used.in_all + amount, for_donor: used.for_donor + amount }
    unlocked += amount
    first_gift = match first_gift {
      :not_yet => :received(piece.day)
      :received(day) => :received(min(day, piece.day))
      :before_the_ledger => :before_the_ledger
    }
  }

  unlocked <= at_once
}
