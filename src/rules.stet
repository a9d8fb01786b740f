// The conditions behind `State.rules` and `State.invariants`, in their order. Each compares the
// saved data before a change with the data after it. None calls ledger.stet or matching.stet, so
// that one slip can't change both.
import email { Email }
import time { Date }
import server/members { Member, Members }
import server/private_rows { Reader }
import ./donor { Donor }
import ./roles { Role }
import ./state { Gift, Match, State, UserName }
import ./terms { Terms }

// ## Donors

// Someone who was listed twice would get each limit twice. An index refuses a repeated address.
// Older data can break this, and such a donor can still be marked as having given before.
pub fn namesakes_have_addresses(before: State, after: State, reader: Reader) -> Bool {
  after.donors.all_changes(before.donors, (_, was, now) => {
    row = now else return true
    details = row.read(reader)?.details else return false
    if was is some(old_row)
        and old_row.read(reader)?.details == Donor { ..details, gave_before: false } {
      return true
    }

    name = donor.name_key(details.name)
    after.donors.count_by(it => it.name, name) == 1
      or after.donors.count_by(it => it.name_without_email, name) == 0
  })
}

// ## Pledges

pub fn terms_are_unchanged(before: State, after: State) -> Bool {
  after.pledges.all_changes(before.pledges, (_, was, now) => was?.terms == now?.terms)
}

// Its cap is held by the Pledge type, and its last day by `pledges_outlast_their_matches`.
pub fn used_pledges_keep_their_word(before: State, after: State) -> Bool {
  after.pledges.all_changes(before.pledges, (_, was, now) => {
    earlier = was else return true
    if earlier.matched == 0 { return true }
    terms = now?.terms else return false
    limit_is_no_lower = if terms.donor_limit is some(limit) {
      earlier.terms.donor_limit is some(first) and first <= limit
    } else {
      true
    }

    limit_is_no_lower
      and terms.sponsor_id == earlier.terms.sponsor_id
      and terms.starts == earlier.terms.starts
      and terms.new_donors_only == earlier.terms.new_donors_only
  })
}

pub fn pledges_outlast_their_matches(before: State, after: State) -> Bool {
  after.pledges.all_changes(before.pledges, (id, was, now) => {
    earlier = was else return true
    ends = now?.terms.ends else return true
    if ends == earlier.terms.ends { return true }
    after.matches.all_with_key(it => it.pledge, id).values().all(it => it.is_void or it.day <= ends)
  })
}

// Otherwise one sponsor would be shown another's statement and payments.
pub fn histories_keep_their_sponsors(before: State, after: State) -> Bool {
  after.pledges.all_changes(before.pledges, (id, was, now) => {
    was is none
      or was?.terms.sponsor_id == now?.terms.sponsor_id
      or (before.matches.count_by(it => it.pledge, id) == 0
        and before.payments.count_under(id) == 0)
  })
}

// With the next rule, this is what keeps donors' names from anyone who has a pledge.
pub fn pledges_go_to_sponsors(before: State, after: State, accounts: Members) -> Bool {
  after.pledges.all_new_values(
    before.pledges,
    pledge => pledge.terms.sponsor_id,
    id => accounts.get(id)?.role == Role.sponsor.rank(),
  )
}

pub fn sponsors_keep_their_role(after: State, accounts: Members) -> Bool {
  accounts.new_roles().all(given => {
    given.role == Role.sponsor.rank()
      or after.pledges.all().values().all(pledge => pledge.terms.sponsor_id != given.id)
  })
}

// ## Payments

// A new payment could break this, and so could a lower cap. It isn't an invariant, since an earlier
// release let a cap go below the payments, and the server has to start on such a pledge.
pub fn payments_are_within_caps(before: State, after: State) -> Bool {
  payments_fit = after.payments.all_changes(before.payments, (key, _, now) => {
    if now is none { return true }
    after.pledges.get(key.0) is some(pledge) and after.paid_on(key.0) <= pledge.terms.cap
  })

  caps_fit = after.pledges.all_changes(before.pledges, (id, was, now) => {
    if was?.terms == now?.terms { return true }
    earlier = was else return true
    pledge = now else return true
    pledge.terms.cap >= earlier.terms.cap or after.paid_on(id) <= pledge.terms.cap
  })

  payments_fit and caps_fit
}

// ## Gifts

pub fn gifts_are_recorded_by(before: State, after: State, user_id: Str, is_staff: Bool) -> Bool {
  after.gifts.all_new_values(
    before.gifts,
    gift => gift.recorded_by,
    id => is_staff and id == user_id,
  )
}

// A change can add several, and they then have to leave no gap.
pub fn gifts_join_the_end(before: State, after: State) -> Bool {
  after.gifts.all_changes(before.gifts, (number, was, _) => {
    was is not none or before.gifts.size() < number <= after.gifts.size()
  })
}

// An earlier release took any year, and those gifts can still be voided and restored.
pub fn gifts_are_from_2000_on(before: State, after: State) -> Bool {
  after.gifts.all_new_values(before.gifts, gift => gift.received, day => day.year >= 2000)
}

// An index refuses a repeat too, but a proof doesn't show that no request gets that far.
pub fn references_are_unique(before: State, after: State) -> Bool {
  after.gifts.all_changes(before.gifts, (number, was, now) => {
    reference = now?.reference else return true
    was?.reference == reference
      or after.gifts.all_with_key(it => it.reference, reference).keys().all(it => it == number)
  })
}

// All that can happen to a gift is to be voided if it stands, or restored if it's void.
pub fn gifts_are_fixed(before: State, after: State) -> Bool {
  after.gifts.all_changes(before.gifts, (_, was, now) => {
    earlier = was else return true
    gift = now else return false
    earlier == Gift { ..gift, voided: none } or gift == Gift { ..earlier, voided: none }
  })
}

// Limits go by a donor's id, so a gift under any other id would get a limit of its own.
pub fn gifts_are_from_listed_donors(before: State, after: State) -> Bool {
  after.gifts.all_new_values(before.gifts, gift => gift.donor_id, id => after.donors.has(id))
}

// ## Voids and restores

pub fn gifts_are_voided_by(
  before: State,
  after: State,
  user_id: Str,
  is_staff: Bool,
  is_manager: Bool,
) -> Bool {
  after.gifts.all_changes(before.gifts, (_, _, now) => {
    gift = now else return true
    voiding = gift.voided else return true
    voiding.by == user_id and (is_manager or (is_staff and gift.recorded_by == user_id))
  })
}

pub fn void_gifts_have_no_match(before: State, after: State) -> Bool {
  after.gifts.all_changes(before.gifts, (number, _, now) => {
    now?.voided is none or after.matches.all().under(number).values().all(made => made.is_void)
  })
}

// A void only leaves a gift's row for the end of its restores, and nothing else changes those.
pub fn voids_and_restores_stay_listed(before: State, after: State) -> Bool {
  voids_are_kept = after.gifts.all_changes(before.gifts, (number, was, _) => {
    voiding = was?.voided else return true
    after.restores.get((number, before.restores.count_under(number) + 1))?.undid == voiding
  })

  restores_are_added = after.restores.all_changes(before.restores, (key, was, _) => {
    was is none
      and key.1 == before.restores.count_under(key.0) + 1
      and is_restored(before, after, key.0)
  })

  voids_are_kept and restores_are_added
}

fn is_restored(before: State, after: State, number: Int) -> Bool {
  before.gifts.get(number)?.voided is not none
    and after.gifts.get(number) is some(gift)
    and gift.voided is none
}

pub fn gifts_are_restored_by(
  before: State,
  after: State,
  user_id: Str,
  is_staff: Bool,
  is_manager: Bool,
) -> Bool {
  after.restores.all_changes(before.restores, (key, _, now) => {
    restore = now else return true
    is_own = restore.undid.by == user_id and after.gifts.get(key.0)?.recorded_by == user_id
    restore.by == user_id and (is_manager or (is_staff and is_own))
  })
}

pub fn restored_gifts_have_their_matches(before: State, after: State) -> Bool {
  after.restores.all_changes(before.restores, (key, _, _) => {
    after.matches.all().under(key.0).values().all(made => not made.is_void)
  })
}

// A pledge's terms needn't allow a match while it's void, and its donor's past can change too.
pub fn restored_matches_are_covered(before: State, after: State, reader: Reader) -> Bool {
  after.matches.all_changes(before.matches, (key, was, now) => {
    made = now else return true
    if was is none or made.is_void { return true }
    gift = after.gifts.get(key.0) else return false
    pledge = after.pledges.get(made.pledge_id) else return false
    pledge.terms.starts <= made.day <= pledge.terms.ends
      and covers_donor(after, reader, pledge.terms, gift.donor_id)
  })
}

// ## Matches

// A match is made in the same change as its gift, and is then only voided or restored along with
// it.
pub fn matches_are_fixed(before: State, after: State) -> Bool {
  after.matches.all_changes(before.matches, (key, was, now) => {
    earlier = was else return not before.gifts.has(key.0)
    if now == Match { ..earlier, is_void: false } { return is_restored(before, after, key.0) }
    now == Match { ..earlier, is_void: true } and after.gifts.get(key.0)?.voided is not none
  })
}

pub fn matches_fit_their_gifts(before: State, after: State) -> Bool {
  after.matches.all_changes(before.matches, (key, was, now) => {
    if was is not none { return true }
    made = now else return true
    gift = after.gifts.get(key.0) else return false
    pledge = after.pledges.get(made.pledge_id) else return false
    made.pledge_id == key.1
      and made.donor_id == gift.donor_id
      and made.amount <= gift.amount
      and made.day == gift.received
      and pledge.terms.starts <= made.day <= pledge.terms.ends
  })
}

pub fn donors_are_within_limits(before: State, after: State) -> Bool {
  after.donor_totals.all_changes(before.donor_totals, (key, was, now) => {
    total = now else 0
    if total <= (was else 0) { return true }
    pledge = after.pledges.get(key.0) else return false
    total <= (pledge.terms.donor_limit else total)
  })
}

pub fn matches_are_for_covered_donors(before: State, after: State, reader: Reader) -> Bool {
  after.matches.all_changes(before.matches, (_, was, now) => {
    if was is not none { return true }
    made = now else return true
    pledge = after.pledges.get(made.pledge_id) else return false
    covers_donor(after, reader, pledge.terms, made.donor_id)
  })
}

pub fn matches_are_for_other_people(
  before: State,
  after: State,
  reader: Reader,
  accounts: Members,
) -> Bool {
  after.matches.all_changes(before.matches, (_, was, now) => {
    if was is not none { return true }
    made = now else return true
    pledge = after.pledges.get(made.pledge_id) else return false
    not is_sponsor(after, reader, accounts, made.donor_id, pledge.terms.sponsor_id)
  })
}

// A pledge that covers a gift matches all of it, unless that uses up its cap or the donor's limit.
// It isn't enough that a later gift in the same change has used them up.
pub fn gifts_get_all_they_can(
  before: State,
  after: State,
  reader: Reader,
  accounts: Members,
) -> Bool {
  after.gifts.all_changes(before.gifts, (number, was, now) => {
    if was is not none { return true }
    gift = now else return true
    after.pledges.all()
      .keys()
      .all(id => gets_all_it_can(before, after, reader, accounts, number, gift, id))
  })
}

pub fn gets_all_it_can(
  before: State,
  after: State,
  reader: Reader,
  accounts: Members,
  number: Int,
  gift: Gift,
  id: Str,
) -> Bool {
  pledge = after.pledges.get(id) else return true
  terms = pledge.terms
  if not (terms.starts <= gift.received <= terms.ends) { return true }
  for_donor = after.donor_totals.get((id, gift.donor_id)) else 0
  has_reached_limit = terms.donor_limit is some(limit) and for_donor >= limit
  after.matches.get((number, id))?.cents() == gift.amount.units
    or not covers_donor(after, reader, terms, gift.donor_id)
    or is_sponsor(after, reader, accounts, gift.donor_id, terms.sponsor_id)
    or (has_reached_limit and not matches_donor_later(before, after, id, gift.donor_id, number))
    or (pledge.matched == terms.cap and not matches_later(before, after, id, number))
}

// Whether this change has the pledge match any gift that comes after gift `number`. The walk's
// start is only for speed, since a proof can't follow it.
fn matches_later(before: State, after: State, pledge_id: Str, number: Int) -> Bool {
  claim if result {
    any key: (Int, Text) {
      key.0 > number
        and before.matches.row(key) is none
        and after.matches.row(key)?.pledge_id == pledge_id
    }
  }

  later = after.matches.all_with_key(it => it.pledge, pledge_id).after(number).keys()
  later.any(key => key.0 > number and not before.matches.has(key))
}

fn matches_donor_later(
  before: State,
  after: State,
  pledge_id: Str,
  donor_id: Str,
  number: Int,
) -> Bool {
  claim if result {
    any key: (Int, Text) {
      key.0 > number
        and before.matches.row(key) is none
        and after.matches.row(key) is some(made)
        and made.pledge_id == pledge_id
        and made.donor_id == donor_id
    }
  }

  theirs = after.matches.all_with_key(it => it.pledge_and_donor, (pledge_id, donor_id))
  theirs.after(number).keys().any(key => key.0 > number and not before.matches.has(key))
}

// The gifts that are recorded in the same change count too.
fn covers_donor(after: State, reader: Reader, terms: Terms, donor_id: Str) -> Bool {
  if not terms.new_donors_only { return true }
  row = after.donors.get(donor_id) else return false
  row.read(reader)?.details.gave_before == false
    and not has_gift_before(after, donor_id, terms.starts)
}

pub fn is_sponsor(
  db: State,
  reader: Reader,
  accounts: Members,
  donor_id: Str,
  sponsor_id: Str,
) -> Bool {
  row = db.donors.get(donor_id) else return false
  giver = row.read(reader)?.details else return false
  describes_sponsor(giver.name, giver.email, db.names.get(sponsor_id), accounts.get(sponsor_id))
}

// A donor is the sponsor if they have the sponsor's address, or have none and the sponsor's name.
pub fn describes_sponsor(
  name: Str,
  address: Email?,
  sponsor_name: UserName?,
  account: Member?,
) -> Bool {
  if address is some(given) {
    account is some(member)
      and Email.read(member.name) is some(theirs)
      and donor.email_key(theirs) == donor.email_key(given)
  } else {
    sponsor_name is some(theirs) and donor.name_key(theirs) == donor.name_key(name)
  }
}

pub fn has_gift_before(db: State, donor_id: Str, day: Date) -> Bool {
  claim result == any number: Int {
    db.gifts.row(number) is some(gift)
      and gift.donor_id == donor_id
      and gift.voided is none
      and gift.received < day
  }

  db.earliest_gift_of(donor_id) is some(first)
    and db.gifts.get(first) is some(gift)
    and gift.received < day
}

// ## Totals

pub fn pledge_totals_add_up(before: State, after: State) -> Bool {
  after.matches.totals_match(
    before.matches,
    key: made => made.pledge_id,
    amount: made => made.cents(),
    totals: after.pledges,
    totals_before: before.pledges,
    total: pledge => pledge.matched.units,
  )
}

pub fn donor_totals_add_up(before: State, after: State) -> Bool {
  after.matches.totals_match(
    before.matches,
    key: made => (made.pledge_id, made.donor_id),
    amount: made => made.cents(),
    totals: after.donor_totals,
    totals_before: before.donor_totals,
    total: total => total.units,
  )
}
