// Who may see and do what. Queries and mutations get their rows from these functions, and don't
// test the caller themselves. The server only makes a `Staff` for staff and managers, so a function
// that takes one can't be called for a sponsor.
import calls
import server/backend { Staff, User }
import ./roles { Role }
import ./state { Pledge, State }

pub fn is_staff(rank: Int) -> Bool { rank >= Role.staff.rank() }
pub fn is_manager(rank: Int) -> Bool { rank >= Role.manager.rank() }

pub fn check_manager(staff: Staff) {
  if not is_manager(staff.role) { fail calls.forbidden("Only a manager can do that.") }
}

// ## Pledges

// The pledges that `user` may see, with their ids, in the order that they were entered.
pub fn pledges(db: State, user: User) -> List<(Text, Pledge)> {
  claim every row in result {
    user.role >= Role.staff.rank() or row.1.terms.sponsor_id == user.id
  }

  db.pledges.all().to_list().filter(row => may_see(user, row.1))
}

fn may_see(user: User, pledge: Pledge) -> Bool {
  is_staff(user.role) or pledge.terms.sponsor_id == user.id
}
