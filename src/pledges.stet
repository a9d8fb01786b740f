// The pledges, as staff and sponsors see them and as a manager enters them.
import calls { Edit, Seen }
import time { Date }
import zone
import server/backend { Staff, Tx, User }
import ../share/money { Usd, dollars }
import ./access
import ./account
import ./roles { Role }
import ./state { Pledge, State, database }
import ./terms { Terms }

// What's paid beyond `matched` is `in_advance`, and isn't set against the sponsor's other pledges.
pub data PledgeView {
  key id: Text,
  terms: Terms,
  sponsor: Text,
  matched: Usd,
  paid: Usd,
  owed: Usd,
  in_advance: Usd,
  has_history: Bool,
}

export query list(user: User, db: State) -> List<PledgeView> {
  claim if succeeds {
    every listed in result { has_true_figures(db, listed) }
  }

  // A pledge that was left out would be missing from what the sponsor is told they owe.
  claim if succeeds {
    result.map(it => it.id) == access.pledges(db, user).map(row => row.0)
  }

  access.pledges(db, user).map(((id, pledge)) => shown(db, id, pledge))
}

export query one(user: User, db: State, id: Text) -> PledgeView {
  claim if succeeds { result.id == id and has_true_figures(db, result) }

  shown(db, id, access.pledge(db, user, id))
}

spec fn has_true_figures(db: State, shown: PledgeView) -> Bool {
  pledge = db.pledges.row(shown.id) else return false
  is_as_saved = shown.terms == pledge.terms
    and shown.matched == pledge.matched
    and shown.paid == db.paid_on(shown.id)
  is_difference = shown.owed - shown.in_advance == shown.matched - shown.paid

  // A sponsor is never asked for what they've already paid, or for more than they pledged.
  is_fair = min(shown.owed, shown.in_advance) == 0
    and (shown.owed == 0 or shown.paid + shown.owed <= pledge.terms.cap)
  is_as_saved and is_difference and is_fair
}

fn shown(db: State, id: Str, pledge: Pledge) -> PledgeView {
  paid = db.paid_on(id)
  PledgeView {
    id,
    terms: pledge.terms,
    sponsor: account.name_of(db, pledge.terms.sponsor_id),
    matched: pledge.matched,
    paid,
    owed: max(pledge.matched - paid, 0),
    in_advance: max(paid - pledge.matched, 0),
    has_history: has_history(db, id, pledge),
  }
}

pub data Sponsor { key id: Text, name: Text, email: Text }

// Those whom a pledge can be entered for.
export query sponsors(staff: Staff) -> List<Sponsor> {
  access.check_manager(staff)
  accounts = database.members().list().items.filter(member => member.role == Role.sponsor.rank())
  listed = accounts.map(member => Sponsor {
    id: member.id,
    name: account.name_of(database.state(), member.id),
    email: member.name,
  })

  listed.sorted_by(sponsor => sponsor.name.lower_ascii())
}

export mutation add(staff: Staff, edit db: State, edit tx: Tx, terms: Terms) -> Text {
  access.check_manager(staff)
  check_sponsor(tx, terms.sponsor_id)
  id = tx.new_id()
  db.pledges.insert(id, Pledge { terms })
  id
}

export mutation update(
  staff: Staff,
  edit db: State,
  edit tx: Tx,
  id: Text,
  change: Edit<Terms>,
) -> Terms {
  pledge = access.pledge_to_manage(db, staff, id)
  terms = change.over(pledge.terms)
  check_sponsor(tx, terms.sponsor_id)
  if terms.sponsor_id != pledge.terms.sponsor_id and has_history(db, id, pledge) {
    fail calls.invalid("A pledge with matches or payments keeps its sponsor.", field: "sponsor_id")
  }

  if terms.cap < pledge.terms.cap and terms.cap < db.paid_on(id) {
    fail calls.invalid(
      "The cap can't go below the {dollars(db.paid_on(id))} that has been paid.",
      field: "cap",
    )
  }

  if pledge.matched > 0 { check_matches_stand(pledge, terms) }
  check_last_day(db, id, terms.ends)
  db.pledges.put(id, Pledge { ..pledge, terms })
  terms
}

export mutation delete(staff: Staff, edit db: State, id: Text, seen: Seen<Terms>) {
  pledge = access.pledge_to_manage(db, staff, id)
  seen.check_unchanged(pledge.terms)
  if has_history(db, id, pledge) {
    fail calls.invalid("A pledge with matches or payments can't be deleted. End it sooner instead.")
  }

  db.pledges.remove(id)
}

// Void matches count too, since they're still on the sponsor's statement.
fn has_history(db: State, id: Str, pledge: Pledge) -> Bool {
  pledge.matched != 0
    or db.matches.count_by(it => it.pledge, id) > 0
    or db.payments.count_under(id) > 0
}

// Donors have been told of a pledge's matches, so its new terms still have to allow every one.
fn check_matches_stand(pledge: Pledge, terms: Terms) {
  if terms.starts != pledge.terms.starts { refuse("its first day is fixed", "starts") }
  if terms.new_donors_only != pledge.terms.new_donors_only {
    refuse("whom it covers is fixed", "new_donors_only")
  }

  if terms.cap < pledge.matched {
    refuse("its cap can't go below {dollars(pledge.matched)}", "cap")
  }

  if terms.donor_limit is some(limit)
      and not (pledge.terms.donor_limit is some(was) and was <= limit) {
    refuse("its limit per donor can only be raised or removed", "donor_limit")
  }
}

fn check_last_day(db: State, id: Str, ends: Date) {
  standing = db.matches.all_with_key(it => it.pledge, id).values().filter(made => not made.is_void)
  if standing.map(made => made.day).max() is some(latest) and ends < latest {
    refuse("it can't end before {zone.format("%b %-d, %Y", latest.start_of_day())}", "ends")
  }
}

fn refuse(why: Str, field: Literal) {
  fail calls.invalid("This pledge has matched gifts, so {why}.", field: field)
}

fn check_sponsor(tx: Tx, id: Str) {
  if tx.members.get(id)?.role != Role.sponsor.rank() {
    fail calls.invalid("Choose one of the sponsors.", field: "sponsor_id")
  }
}
