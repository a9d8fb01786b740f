// What recording gifts does to the ledger. One gift from `intake.enter` does just this, and so do
// any number in a row if they come oldest first. `State.rules` follows from it, so that's how those
// are proved of an import. Nothing here runs.
import time { Date }
import server/members { Member, Members }
import server/private_rows
import ../share/money { Total }
import ./access
import ./donor { Donor }
import ./rules
import ./state { Gift, State, UserName }
import ./terms { Terms }

pub spec fn adds_gifts(was: State, now: State, accounts: Members) -> Bool {
  only_grows(was, now)
    and has_sound_gifts(was, now)
    and has_sound_matches(was, now)
    and matches_the_right_donors(was, now, accounts)
    and matches_in_turn(was, now, accounts)
    and keeps_totals(was, now)
}

// The gift with this number, if it has been added since `was`.
pub spec fn new_gift(was: State, now: State, number: Int) -> Gift? {
  if was.gifts.row(number) is none { now.gifts.row(number) } else { none }
}

spec fn for_donor(db: State, pledge_id: Str, donor_id: Str) -> Total {
  db.donor_totals.row((pledge_id, donor_id)) else 0
}

pub spec fn only_grows(was: State, now: State) -> Bool {
  identical(now.appeal, was.appeal)
    and identical(now.names, was.names)
    and identical(now.payments, was.payments)
    and identical(now.restores, was.restores)
    and was.gifts.size() <= now.gifts.size()
    and (every id: Text { now.pledges.row(id)?.terms == was.pledges.row(id)?.terms })
    and (every id: Text {
      (was.pledges.row(id)?.matched else 0) <= (now.pledges.row(id)?.matched else 0)
    })
    and (every key: (Text, Text) {
      (was.donor_totals.row(key) else 0) <= (now.donor_totals.row(key) else 0)
    })
    and (every id: Text {
      was.donors.row(id) is none or identical(now.donors.row(id), was.donors.row(id))
    })
    and (every number: Int {
      was.gifts.row(number) is none or identical(now.gifts.row(number), was.gifts.row(number))
    })
    and (every key: (Int, Text) {
      was.matches.row(key) is none or identical(now.matches.row(key), was.matches.row(key))
    })
}

pub spec fn has_sound_gifts(was: State, now: State) -> Bool {
  every number: Int {
    if new_gift(was, now, number) is some(gift) {
      was.gifts.size() < number <= now.gifts.size()
        and donor_in(now, gift.donor_id) is not none
        and gift.received.year >= 2000
    }
  }
}

// Each new match fits a new gift, and its pledge had room for it.
pub spec fn has_sound_matches(was: State, now: State) -> Bool {
  every key: (Int, Text) {
    if was.matches.row(key) is none and now.matches.row(key) is some(made) {
      new_gift(was, now, key.0) is some(gift)
        and was.pledges.row(key.1) is some(pledge)
        and made.pledge_id == key.1
        and made.donor_id == gift.donor_id
        and made.amount <= gift.amount
        and made.day == gift.received
        and pledge.terms.starts <= made.day <= pledge.terms.ends
        and pledge.matched < pledge.terms.cap
        and not has_reached_limit(was, key.1, pledge.terms, made.donor_id)
    }
  }
}

spec fn has_reached_limit(db: State, pledge_id: Str, terms: Terms, donor_id: Str) -> Bool {
  terms.donor_limit is some(limit) and for_donor(db, pledge_id, donor_id) >= limit
}

// These say what rules.stet does, which a spec can't call, since that could panic.
pub spec fn covers(db: State, terms: Terms, donor_id: Str) -> Bool {
  giver = donor_in(db, donor_id) else return false
  not (terms.new_donors_only and (giver.gave_before or has_gift_before(db, donor_id, terms.starts)))
}

pub spec fn is_own_gift(db: State, accounts: Members, terms: Terms, donor_id: Str) -> Bool? {
  giver = try donor_in(db, donor_id)
  is_sponsor(giver, db.names.row(terms.sponsor_id), accounts.get(terms.sponsor_id))
}

spec fn donor_in(db: State, id: Str) -> Donor? {
  (try db.donors.row(id)).read(private_rows.read_as(access.staff_owner))?.details
}

pub spec fn has_gift_before(db: State, donor_id: Str, day: Date) -> Bool {
  any number: Int {
    db.gifts.row(number) is some(gift)
      and gift.donor_id == donor_id
      and gift.voided is none
      and gift.received < day
  }
}

// A spec can call this, since it's none to a proof if it doesn't return.
pub fn is_sponsor(giver: Donor, name: UserName?, account: Member?) -> Bool? {
  rules.describes_sponsor(giver.name, giver.email, name, account)
}

pub spec fn matches_the_right_donors(was: State, now: State, accounts: Members) -> Bool {
  every key: (Int, Text) {
    if was.matches.row(key) is none and now.matches.row(key) is some(made) {
      now.pledges.row(key.1) is some(pledge)
        and covers(now, pledge.terms, made.donor_id)
        and is_own_gift(now, accounts, pledge.terms, made.donor_id) != true
    }
  }
}

// A gift is only cut short by a cap or a limit that then stops every later one.
pub spec fn matches_in_turn(was: State, now: State, accounts: Members) -> Bool {
  every number: Int {
    every id: Text {
      if new_gift(was, now, number) is some(gift)
          and now.pledges.row(id) is some(pledge)
          and pledge.terms.starts <= gift.received <= pledge.terms.ends
          and covers(now, pledge.terms, gift.donor_id)
          and is_own_gift(now, accounts, pledge.terms, gift.donor_id) == false {
        now.matches.row((number, id))?.cents() == gift.amount.units
          or (has_reached_limit(now, id, pledge.terms, gift.donor_id) and every key: (Int, Text) {
            if is_later_match(was, now, key, id, number) {
              now.matches.row(key)?.donor_id != gift.donor_id
            }
          })
          or (pledge.matched == pledge.terms.cap
            and every key: (Int, Text) { not is_later_match(was, now, key, id, number) })
      }
    }
  }
}

spec fn is_later_match(was: State, now: State, key: (Int, Text), id: Str, number: Int) -> Bool {
  key.0 > number and was.matches.row(key) is none and now.matches.row(key)?.pledge_id == id
}

pub spec fn keeps_totals(was: State, now: State) -> Bool {
  keeps_pledge_totals(was, now) and keeps_donor_totals(was, now) and keeps_limits(was, now)
}

// Each total has moved by as much as its matches.
spec fn keeps_pledge_totals(was: State, now: State) -> Bool {
  every id: Text {
    now.matches.sum_change(was.matches, made => if made.pledge_id == id { made.cents() } else { 0 })
      == cents_matched(now, id) - cents_matched(was, id)
  }
}

spec fn cents_matched(db: State, id: Text) -> Int {
  if db.pledges.row(id) is some(pledge) { pledge.matched.units } else { 0 }
}

spec fn keeps_donor_totals(was: State, now: State) -> Bool {
  every key: (Text, Text) {
    now.matches.sum_change(was.matches, made => if (made.pledge_id, made.donor_id) == key {
      made.cents()
    } else {
      0
    }) == (now.donor_totals.row(key)?.units else 0) - (was.donor_totals.row(key)?.units else 0)
  }
}

spec fn keeps_limits(was: State, now: State) -> Bool {
  every key: (Text, Text) {
    total = now.donor_totals.row(key) else 0
    total <= (was.donor_totals.row(key) else 0)
      or (now.pledges.row(key.0) is some(pledge) and total <= (pledge.terms.donor_limit else total))
  }
}

// No gift that `next` adds was received before one that `now` has added.
pub spec fn is_oldest_first(was: State, now: State, next: State) -> Bool {
  every earlier: Int {
    every later: Int {
      if new_gift(was, now, earlier) is some(first) and new_gift(now, next, later) is some(second) {
        first.received <= second.received
      }
    }
  }
}

pub proof fn adding_more(was: State, now: State, next: State, accounts: Members) {
  require adds_gifts(was, now, accounts), adds_gifts(now, next, accounts)
  require is_oldest_first(was, now, next)
  claim adds_gifts(was, next, accounts)

  prove only_grows(was, next)
  prove has_sound_gifts(was, next)
  prove has_sound_matches(was, next)
  prove keeps_totals(was, next)

  // A later gift can't stop a donor from having been new.
  prove every number: Int, id: Text {
    if new_gift(was, now, number) is some(gift)
        and now.pledges.row(id)?.terms is some(terms)
        and terms.starts <= gift.received {
      covers(next, terms, gift.donor_id) == covers(now, terms, gift.donor_id)
    }
  } by {
    if new_gift(was, now, number) is some(given) and now.pledges.row(id) is some(pledge) {
      coverage_lasts(now, next, pledge.terms, given.donor_id)
    }
  }

  prove matches_the_right_donors(was, next, accounts)
  prove matches_in_turn(was, next, accounts)
}

proof fn coverage_lasts(now: State, next: State, terms: Terms, donor_id: Str) {
  require only_grows(now, next), now.donors.row(donor_id) is not none
  require every number: Int {
    if new_gift(now, next, number) is some(gift) { terms.starts <= gift.received }
  }

  claim covers(next, terms, donor_id) == covers(now, terms, donor_id)

  prove has_gift_before(next, donor_id, terms.starts)
    == has_gift_before(now, donor_id, terms.starts)
}

// Nothing comes after a single gift, so it's in turn if it gets all that it can.
pub proof fn adding_one(was: State, now: State, accounts: Members, number: Int, gift: Gift) {
  require identical(now.gifts.row(number), some(gift))
  require every other: Int { other == number or new_gift(was, now, other) is none }
  require every key: (Int, Text) {
    key.0 == number or now.matches.row(key) == was.matches.row(key)
  }

  require every id: Text {
    if now.pledges.row(id) is some(pledge)
        and pledge.terms.starts <= gift.received <= pledge.terms.ends
        and covers(now, pledge.terms, gift.donor_id)
        and is_own_gift(now, accounts, pledge.terms, gift.donor_id) == false {
      now.matches.row((number, id))?.cents() == gift.amount.units
        or pledge.matched == pledge.terms.cap
        or has_reached_limit(now, id, pledge.terms, gift.donor_id)
    }
  }

  claim matches_in_turn(was, now, accounts)
}

// These are the rules that the prover needs help to get from `adds_gifts`.
pub proof fn keeps_rules(was: State, now: State, accounts: Members) {
  require adds_gifts(was, now, accounts)

  spec reader = private_rows.read_as(access.staff_owner)
  claim if rules.pledge_totals_add_up(was, now) returns holds { holds }
  claim if rules.donor_totals_add_up(was, now) returns holds { holds }
  claim if rules.matches_are_for_covered_donors(was, now, reader) returns holds { holds }
  claim if rules.matches_are_for_other_people(was, now, reader, accounts) returns holds { holds }
  claim if rules.gifts_get_all_they_can(was, now, reader, accounts) returns holds { holds }

  pledge_totals_follow(was, now)
  donor_totals_follow(was, now)
  full_matches_follow(was, now, accounts)
}

proof fn pledge_totals_follow(was: State, now: State) {
  require keeps_pledge_totals(was, now)
  claim if rules.pledge_totals_add_up(was, now) returns holds { holds }
}

proof fn donor_totals_follow(was: State, now: State) {
  require keeps_donor_totals(was, now)
  claim if rules.donor_totals_add_up(was, now) returns holds { holds }
}

proof fn full_matches_follow(was: State, now: State, accounts: Members) {
  require matches_in_turn(was, now, accounts)
  require has_sound_gifts(was, now)

  spec reader = private_rows.read_as(access.staff_owner)
  claim if rules.gifts_get_all_they_can(was, now, reader, accounts) returns holds { holds }

  prove every number: Int, id: Text {
    if new_gift(was, now, number) is some(gift) {
      if rules.gets_all_it_can(was, now, reader, accounts, number, gift, id) returns holds { holds }
    }
  }
}
