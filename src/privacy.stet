// Proves what a sponsor can't learn. Each function here asks a question, changes what the sponsor
// mustn't know, and asks again. Nothing calls this code.
import calls { CallError }
import error
import time { Date }
import extra/data_table { Query, ServerPage }
import server/backend { Now, User }
import ./access
import ./account { Me }
import ./appeal
import ./payments { PaymentRow }
import ./pledges { PledgeView }
import ./roles { Role }
import ./state { Pledge, State }
import ./statements { StatementLine }

// Every query that takes a `User`, with its arguments. Add a case for each new one.
pub type Question =
  | me
  | today
  | pledges
  | pledge(id: Text)
  | payments(id: Text)
  | statement(id: Text, query: Query)
  | statement_csv(id: Text)

type Answer =
  | me(Me)
  | today(Date)
  | pledges(List<PledgeView>)
  | pledge(PledgeView)
  | payments(List<PaymentRow>)
  | statement(ServerPage<StatementLine>)
  | statement_csv(Text)
  | refused(CallError)
  | failed(error.Error)

fn answer(db: State, user: User, now: Now, question: Question) -> Answer {
  ask(db, user, now, question) catch failure {
    match failure {
      CallError(refusal) => :refused(refusal)
      error.Error(fault) => :failed(fault)
    }
  }
}

fn ask(db: State, user: User, now: Now, question: Question) -> Answer {
  match question {
    :me => :me(account.me(user, db))
    :today => :today(appeal.today(user, db, now))
    :pledges => :pledges(pledges.list(user, db))
    :pledge(id) => :pledge(pledges.one(user, db, id))
    :payments(id) => :payments(payments.list(user, db, id))
    :statement(id, query) => :statement(statements.lines(user, db, id, query))
    :statement_csv(id) => :statement_csv(statements.as_csv(user, db, id))
  }
}

// Swapping all the donors, their gifts and their totals for any others changes no answer. That
// covers names, addresses, notes and each gift's voids and restores. A match has its donor's id
// too, which `statements.lines_for` is proved to leave out.
pub fn donors_change_no_answer(
  edit db: State,
  other: State,
  user: User,
  now: Now,
  question: Question,
) -> ProofOnly<Bool> fails nothing {
  claim result

  before = answer(db, user, now, question)
  db.donors = copy other.donors
  db.gifts = copy other.gifts
  db.restores = copy other.restores
  db.donor_totals = copy other.donor_totals
  after = answer(db, user, now, question)
  proof_only(identical(before, after))
}

// Adding, changing or removing someone else's pledge changes no answer, even to a question about
// that very pledge. The list of pledges walks the changed table, so it has its own proof, below.
pub fn other_pledges_change_no_answer(
  edit db: State,
  id: Text,
  other: Pledge?,
  user: User,
  now: Now,
  question: Question,
) -> ProofOnly<Bool> fails nothing {
  claim result

  if may_know(db, user, id, other) or question is :pledges { return proof_only(true) }
  before = answer(db, user, now, question)
  if other is some(pledge) { db.pledges.put(id, pledge) } else { db.pledges.remove(id) }
  after = answer(db, user, now, question)
  proof_only(identical(before, after))
}

pub fn other_pledges_change_no_list(
  edit db: State,
  id: Text,
  other: Pledge?,
  user: User,
) -> ProofOnly<Bool> fails nothing {
  claim result

  if may_know(db, user, id, other) { return proof_only(true) }
  own_before = access.pledges(db, user)
  before = pledges.list(user, db) catch _ { return proof_only(false) }
  if other is some(pledge) { db.pledges.put(id, pledge) } else { db.pledges.remove(id) }
  own_after = access.pledges(db, user)
  prove identical(own_before, own_after)
  after = pledges.list(user, db) catch _ { return proof_only(false) }
  prove before.size == after.size
  prove every i in 0..before.size { identical(before[i], after[i]) }
  proof_only(identical(before, after))
}

// This doesn't ask access.stet, or a mistake there would change the rule along with the code.
fn may_know(db: State, user: User, id: Str, other: Pledge?) -> Bool {
  user.role > Role.sponsor.rank()
    or db.pledges.get(id)?.terms.sponsor_id == user.id
    or other?.terms.sponsor_id == user.id
}
