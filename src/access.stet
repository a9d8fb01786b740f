// Who may see and do what. Queries and mutations get their rows from these functions, and don't
// test the caller themselves. The server only makes a `Staff` for staff and managers, so a function
// that takes one can't be called for a sponsor.
import calls
import server/backend { Staff, User }
import server/members { Member, Members }
import server/private_rows { Private }
import ./donor { Donor }
import ./roles { Role }
import ./state { DonorRow, Gift, Match, Payment, Pledge, State }

pub fn is_staff(rank: Int) -> Bool { rank >= Role.staff.rank() }
pub fn is_manager(rank: Int) -> Bool { rank >= Role.manager.rank() }

pub fn check_manager(staff: Staff) {
  if not is_manager(staff.role) { fail calls.forbidden("Only a manager can do that.") }
}

// ## Accounts

// A manager can change a sponsor's details, and nobody else's.
pub fn sponsor_to_manage(accounts: Members, staff: Staff, id: Str) -> Member {
  check_manager(staff)
  member = accounts.get(id) else fail calls.not_found("There's no such account.")
  if is_staff(member.role) {
    fail calls.forbidden("Only a sponsor's details can be changed.")
  }

  member
}

// ## Pledges

// The pledges that `user` may see, with their ids, in the order that they were entered.
pub fn pledges(db: State, user: User) -> List<(Text, Pledge)> {
  claim every row in result {
    user.role >= Role.staff.rank() or row.1.terms.sponsor_id == user.id
  }

  // None of theirs is left out.
  claim identical(
    result,
    db.pledges.entries()
      .filter(row => user.role >= Role.staff.rank() or row.1.terms.sponsor_id == user.id),
  )

  db.pledges.all().to_list().filter(row => may_see(user, row.1))
}

// Someone else's pledge gets the same answer as one that doesn't exist.
pub fn pledge(db: State, user: User, id: Str) -> Pledge {
  claim succeeds
    == (db.pledges.get(id) is some(saved)
      and (user.role >= Role.staff.rank() or saved.terms.sponsor_id == user.id))
  claim if succeeds { db.pledges.get(id) == result }

  if db.pledges.get(id) is some(found) and may_see(user, found) { return found }
  fail calls.not_found("There's no such pledge.")
}

// A pledge's matches, in the order that they were recorded.
pub fn matches_of(db: State, user: User, pledge_id: Str) -> List<Match> {
  claim if succeeds { pledge(db, user, pledge_id) succeeds }
  claim if succeeds {
    every made in result { made.pledge_id == pledge_id }
  }

  claim if succeeds {
    every key: (Int, Text) {
      if db.matches.row(key) is some(made) and made.pledge_id == pledge_id { result.has(made) }
    }
  }

  _ = pledge(db, user, pledge_id)
  db.matches.all_with_key(it => it.pledge, pledge_id).values()
}

pub fn payments_on(db: State, user: User, pledge_id: Str) -> List<((Text, Text), Payment)> {
  claim if succeeds { pledge(db, user, pledge_id) succeeds }
  claim if succeeds {
    every row in result { row.0.0 == pledge_id }
  }

  _ = pledge(db, user, pledge_id)
  db.payments_on(pledge_id)
}

pub fn pledge_to_manage(db: State, staff: Staff, id: Str) -> Pledge {
  check_manager(staff)
  pledge(db, User.of_staff(staff), id)
}

fn may_see(user: User, saved: Pledge) -> Bool {
  is_staff(user.role) or saved.terms.sponsor_id == user.id
}

// ## Gifts

pub fn gift(db: State, _staff: Staff, number: Int) -> Gift {
  db.gifts.get(number) else fail calls.not_found("There's no such gift.")
}

// Why this member of staff may not void the gift, or none if they may.
pub fn void_refusal(staff_id: Str, rank: Int, saved: Gift) -> Literal? {
  if saved.voided is not none { return "This gift has already been voided." }
  if is_manager(rank) or saved.recorded_by == staff_id { return none }
  "Only a manager can void a gift that someone else recorded."
}

// Why this member of staff may not restore the gift, or none if they may.
pub fn restore_refusal(staff_id: Str, rank: Int, saved: Gift) -> Literal? {
  voiding = saved.voided else return "This gift already stands."
  if is_manager(rank) or (saved.recorded_by == staff_id and voiding.by == staff_id) { return none }
  "Only a manager can restore a gift that someone else recorded or voided."
}

// ## Donors
// Their rows are private, and main.stet claims that only `read_donor` and the rules look inside
// one.

pub const staff_owner = "staff"

pub fn for_staff(take details: Donor) -> Private<DonorRow> {
  Private(staff_owner, DonorRow { details })
}

pub fn read_donor(db: State, staff: Staff, id: Str) -> Donor {
  claim if succeeds { staff.role > Role.sponsor.rank() }

  if not is_staff(staff.role) { fail calls.forbidden("Only staff can see donors.") }
  row = db.donors.get(id) else fail calls.not_found("There's no such donor.")
  row.read(private_rows.read_as(staff_owner))?.details
    else panic("every donor's row is the staff's")
}
