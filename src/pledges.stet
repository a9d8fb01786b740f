// The pledges, as staff and sponsors see them and as a manager enters them.
import calls
import server/backend { Staff, Tx, User }
import ../share/money { Usd }
import ./access
import ./account
import ./roles { Role }
import ./state { Pledge, State, database }
import ./terms { Terms }

pub data PledgeView { key id: Text, terms: Terms, sponsor: Text, matched: Usd, paid: Usd }

export query list(user: User, db: State) -> List<PledgeView> {
  access.pledges(db, user).map(((id, pledge)) => shown(db, id, pledge))
}

export query one(user: User, db: State, id: Text) -> PledgeView {
  shown(db, id, access.pledge(db, user, id))
}

fn shown(db: State, id: Str, pledge: Pledge) -> PledgeView {
  PledgeView {
    id,
    terms: pledge.terms,
    sponsor: account.name_of(db, pledge.terms.sponsor_id),
    matched: pledge.matched,
    paid: db.paid_on(id),
  }
}

pub data Sponsor { key id: Text, name: Text, email: Text }

// Those whom a pledge can be entered for.
export query sponsors(staff: Staff) -> List<Sponsor> {
  access.check_manager(staff)
  accounts = database.members().list().items.filter(member => member.role == Role.sponsor.rank())
  listed = accounts.map(member => Sponsor {
    id: member.id,
    name: account.name_of(database.state(), member.id),
    email: member.name,
  })

  listed.sorted_by(sponsor => sponsor.name.lower_ascii())
}

export mutation add(staff: Staff, edit db: State, edit tx: Tx, terms: Terms) -> Text {
  access.check_manager(staff)
  check_sponsor(tx, terms.sponsor_id)
  id = tx.new_id()
  db.pledges.insert(id, Pledge { terms })
  id
}

fn check_sponsor(tx: Tx, id: Str) {
  if tx.members.get(id)?.role != Role.sponsor.rank() {
    fail calls.invalid("Choose one of the sponsors.", field: "sponsor_id")
  }
}
