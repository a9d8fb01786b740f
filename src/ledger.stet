// Puts gifts in the ledger, with their matches, and voids and restores them.
import time { Date }
import ./growth
import ./matching { FirstGift, Offer, Used, Verdict }
import ./rules
import ./state { Gift, Match, Pledge, Restore, State, Voiding }
import ./terms { Terms }

// What `pledge` would match of this offer if it were recorded now. `donor_id` is none for someone
// who isn't listed.
pub fn verdict(db: State, pledge_id: Str, pledge: Pledge, donor_id: Str?, offer: Offer) -> Verdict {
  for_donor = if donor_id is some(id) { db.donor_totals.get((pledge_id, id)) else 0 } else { 0 }
  matching.decide(pledge.terms, Used { in_all: pledge.matched, for_donor }, offer)
}

// `gave_before` says that the donor made a gift before there was a ledger.
pub fn first_gift(db: State, donor_id: Str?, gave_before: Bool) -> FirstGift {
  claim (result is :before_the_ledger) == gave_before
  claim if not gave_before {
    every day: Date {
      (result is :received(first) and first < day)
        == (donor_id is some(listed) and rules.has_gift_before(db, listed, day))
    }
  }

  if gave_before { return :before_the_ledger }
  id = donor_id else return :not_yet
  number = db.earliest_gift_of(id) else return :not_yet
  :received(db.gifts.get(number)?.received else panic("its number has just been listed"))
}

// Returns the gift's number. `sponsor_ids` has each sponsor whom its donor is taken for.
pub fn record(edit db: State, gift: Gift, gave_before: Bool, sponsor_ids: List<Text>) -> Int {
  claim every id: Text { db.pledges.row(id)?.terms == (old db).pledges.row(id)?.terms }

  // Each pledge saves the verdict that it would have given just beforehand.
  spec offered = Offer {
    amount: gift.amount,
    day: gift.received,
    first_gift: first_gift(old db, gift.donor_id, gave_before),
    sponsor_ids,
  }

  claim every id: Text {
    has_saved_verdict(old db, db, result, id, gift.donor_id, offered)
  }

  claim every key: (Int, Text) {
    key.0 == result or db.matches.row(key) == (old db).matches.row(key)
  }

  // This is what `State.rules` needs of those verdicts.
  claim growth.keeps_totals(old db, db)
  claim every key: (Int, Text) {
    if (old db).matches.row(key) is none and db.matches.row(key) is some(made) {
      made.donor_id == gift.donor_id
        and db.pledges.row(made.pledge_id) is some(pledge)
        and covers(old db, pledge.terms, gift, gave_before, sponsor_ids)
    }
  }

  claim every id: Text {
    if db.pledges.row(id) is some(pledge)
        and covers(old db, pledge.terms, gift, gave_before, sponsor_ids) {
      for_donor = db.donor_totals.row((id, gift.donor_id)) else 0
      db.matches.row((result, id))?.cents() == gift.amount.units
        or pledge.matched == pledge.terms.cap
        or (pledge.terms.donor_limit is some(limit) and for_donor >= limit)
    }
  }

  offer = Offer {
    amount: gift.amount,
    day: gift.received,
    first_gift: first_gift(db, gift.donor_id, gave_before),
    sponsor_ids,
  }

  number = db.gifts.size() + 1
  db.gifts.insert(number, gift)
  pledge_ids = db.pledges.all().keys()
  for done, pledge_id in pledge_ids {
    invariant growth.keeps_totals(old db, db)
    invariant every id: Text {
      if pledge_ids[..done].has(id) {
        has_saved_verdict(old db, db, number, id, gift.donor_id, offer)
      } else {
        is_untouched(old db, db, number, id, gift.donor_id)
      }
    }

    match_gift(edit db, number, pledge_id, gift.donor_id, offer)
  }

  number
}

spec fn covers(
  db: State,
  terms: Terms,
  gift: Gift,
  gave_before: Bool,
  sponsor_ids: [Text],
) -> Bool {
  is_known = gave_before or rules.has_gift_before(db, gift.donor_id, terms.starts)
  terms.starts <= gift.received <= terms.ends
    and not (terms.new_donors_only and is_known)
    and not sponsor_ids.has(terms.sponsor_id)
}

// Whether gift `number` got this pledge's verdict, which was added to both of its totals.
spec fn has_saved_verdict(
  was: State,
  now: State,
  number: Int,
  pledge_id: Str,
  donor_id: Str,
  offer: Offer,
) -> Bool {
  (old_match, new_match) =
    (was.matches.row((number, pledge_id)), now.matches.row((number, pledge_id)))
  pledge = was.pledges.row(pledge_id) else return new_match == old_match
  amount = verdict(was, pledge_id, pledge, donor_id, offer).amount
  is_saved = if amount == 0 {
    new_match == old_match
  } else {
    new_match == Match { pledge_id, donor_id, amount, day: offer.day }
  }

  is_saved
    and now.pledges.row(pledge_id)?.matched == pledge.matched + amount
    and (now.donor_totals.row((pledge_id, donor_id)) else 0)
      == (was.donor_totals.row((pledge_id, donor_id)) else 0) + amount
}

spec fn is_untouched(was: State, now: State, number: Int, pledge_id: Str, donor_id: Str) -> Bool {
  identical(now.pledges.row(pledge_id), was.pledges.row(pledge_id))
    and now.matches.row((number, pledge_id)) == was.matches.row((number, pledge_id))
    and now.donor_totals.row((pledge_id, donor_id)) == was.donor_totals.row((pledge_id, donor_id))
}

fn match_gift(edit db: State, number: Int, pledge_id: Str, donor_id: Str, offer: Offer) {
  pledge = db.pledges.get(pledge_id) else panic("its id has just been listed")
  amount = verdict(db, pledge_id, pledge, donor_id, offer).amount
  if amount == 0 { return }
  for_donor = db.donor_totals.get((pledge_id, donor_id)) else 0
  db.matches.insert((number, pledge_id), Match { pledge_id, donor_id, amount, day: offer.day })
  db.pledges.put(pledge_id, Pledge { ..pledge, matched: pledge.matched + amount })
  db.donor_totals.put((pledge_id, donor_id), for_donor + amount)
}

pub fn void(edit db: State, number: Int, voiding: Voiding) {
  claim every id: Text { db.pledges.row(id)?.terms == (old db).pledges.row(id)?.terms }
  claim every key: (Int, Text) {
    if key.0 == number and db.matches.row(key) is some(made) { made.is_void }
  }

  claim every key: (Int, Text) {
    key.0 == number or db.matches.row(key) == (old db).matches.row(key)
  }

  gift = db.gifts.get(number) else panic("the caller has found it")
  db.gifts.put(number, Gift { ..gift, voided: voiding })
  keys = db.matches.all().under(number).keys()
  for done, key in keys {
    invariant every i in 0..done { db.matches.row(keys[i])?.is_void == true }

    void_match(edit db, key)
  }
}

fn void_match(edit db: State, key: (Int, Text)) {
  made = db.matches.get(key) else panic("its key has just been listed")
  if made.is_void { panic("a standing gift has no void match") }
  pledge = db.pledges.get(made.pledge_id) else panic("a pledge that has matches is never deleted")
  for_donor = db.donor_totals.get((made.pledge_id, made.donor_id)) else 0
  db.matches.put(key, Match { ..made, is_void: true })
  db.pledges.put(made.pledge_id, Pledge { ..pledge, matched: pledge.matched - made.amount })
  db.donor_totals.put((made.pledge_id, made.donor_id), for_donor - made.amount)
}

// A match that can't come back, and what its pledge would say to that amount now.
pub data Misfit { made: Match, verdict: Verdict }

// Brings back a void gift with just the matches that it had. If one no longer fits, this fails
// partway, so the caller has to refuse its change.
pub fn restore(edit db: State, number: Int, done: Restore, gave_before: Bool) fails Misfit {
  claim every id: Text { db.pledges.row(id)?.terms == (old db).pledges.row(id)?.terms }
  claim if succeeds {
    every key: (Int, Text) {
      if key.0 == number and (old db).matches.row(key) is some(made) {
        db.matches.row(key) == Match { ..made, is_void: false }
      } else {
        db.matches.row(key) == (old db).matches.row(key)
      }
    }
  }

  claim if succeeds and db.gifts.row(number) is some(saved) {
    every key: (Int, Text) {
      if key.0 == number and db.matches.row(key) is some(made) {
        still_covers(db, made, first_gift(db, saved.donor_id, gave_before))
      }
    }
  }

  gift = db.gifts.get(number) else panic("the caller has found it")
  db.gifts.put(number, Gift { ..gift, voided: none })
  db.restores.insert((number, db.restores.count_under(number) + 1), done)
  first = first_gift(db, gift.donor_id, gave_before)
  keys = db.matches.all().under(number).keys()
  for count, key in keys {
    invariant every other: (Int, Text) {
      if keys[..count].has(other) and (old db).matches.row(other) is some(made) {
        db.matches.row(other) == Match { ..made, is_void: false } and still_covers(db, made, first)
      } else {
        db.matches.row(other) == (old db).matches.row(other)
      }
    }

    restore_match(edit db, key, first)
  }
}

// Whether the match's pledge covers its day, and a donor whose first gift was `first`.
spec fn still_covers(db: State, made: Match, first: FirstGift) -> Bool {
  terms = db.pledges.row(made.pledge_id)?.terms else return false
  is_known = first is :before_the_ledger or (first is :received(day) and day < terms.starts)
  terms.starts <= made.day <= terms.ends and not (terms.new_donors_only and is_known)
}

fn restore_match(edit db: State, key: (Int, Text), first: FirstGift) fails Misfit {
  made = db.matches.get(key) else panic("its key has just been listed")
  if not made.is_void { panic("a void gift has no standing match") }
  pledge = db.pledges.get(made.pledge_id) else panic("a pledge that has matches is never deleted")

  // Whether the gift is its sponsor's own was settled when it was recorded.
  offer = Offer { amount: made.amount, day: made.day, first_gift: first, sponsor_ids: [] }
  now = verdict(db, made.pledge_id, pledge, made.donor_id, offer)
  if now.reason is not :in_full { fail Misfit { made, verdict: now } }

  for_donor = db.donor_totals.get((made.pledge_id, made.donor_id)) else 0
  db.matches.put(key, Match { ..made, is_void: false })
  db.pledges.put(made.pledge_id, Pledge { ..pledge, matched: pledge.matched + made.amount })
  db.donor_totals.put((made.pledge_id, made.donor_id), for_donor + made.amount)
}
