// What a manager does to other people's accounts. Managers can demote or disable each other. Nobody
// can change their own account, so a manager is always left.
//
// People choose their own passwords, by a link that's mailed to them. Whoever changes an address
// can sign in as its owner, so only a sponsor's can be changed. A manager already sees all that
// they do.
import calls { Edit }
import email { Email }
import server/backend { After, Staff, Tx }
import server/members
import server/password_reset
import ./access
import ./account { UserName }
import ./account_mail
import ./roles { Role }
import ./state { database, State }

// If the role went to whoever joined first, a stranger could take over a new server. If no manager
// can sign in, a new ADMIN_EMAIL adds another, who can then disable the old ones.
pub fn add_first_admin() {
  members.add_admin_from_env_with(
    "ADMIN_EMAIL",
    "ADMIN_PASSWORD",
    database,
    Role.manager.rank(),
    (draft, admin) => { draft.state.names.insert(admin.id, "Manager") },
  )
}

pub data Person {
  key id: Text,
  name: Text,
  email: Text,
  role: Role,
  is_invited: Bool,
  is_disabled: Bool,
  may_change: Bool,
}

export query list(staff: Staff) -> List<Person> {
  access.check_manager(staff)
  database.members().list().items.map(member => Person {
    id: member.id,
    name: account.name_of(database.state(), member.id),
    email: member.name,
    role: roles.with_rank(member.role),
    is_invited: member.invited,
    is_disabled: member.disabled,
    may_change: member.id != staff.id,
  })
}

// Adds a member, and mails them a link. Until they've used it, inviting them again sends a new one.
// Checking the mail settings needs a port, which a transaction can't use. So this returns `After`,
// and Invitation's `save` is the transaction.
export mutation invite(_: Staff, name: UserName, email: Text, role: Role) -> After<Invitation, ()> {
  account_mail.check_can_send()
  After(Invitation { name, email, role })
}

data Invitation { name: UserName, email: Text, role: Role }

Invitation is backend.Change {
  fn save(self, staff: Staff, edit db: State, edit tx: Tx) {
    access.check_manager(staff)
    member = password_reset.invite(edit tx, @email, members.as_staff(staff), database)
    give_role(db, edit tx, staff, member.id, @role)
    db.names.put(member.id, @name)
  }
}

// Removes someone who hasn't accepted, which ends their link and frees their address.
export mutation withdraw(staff: Staff, edit db: State, edit tx: Tx, id: Text) {
  access.check_manager(staff)
  remove_invitee(db, edit tx, staff, id)
  db.names.remove(id)
}

export mutation set_role(staff: Staff, edit db: State, edit tx: Tx, id: Text, role: Role) {
  access.check_manager(staff)
  give_role(db, edit tx, staff, id, role)
}

// For someone who has left. They're signed out and can't sign in, and their rows stay.
export mutation set_disabled(
  staff: Staff,
  edit _db: State,
  edit tx: Tx,
  id: Text,
  is_disabled: Bool,
) {
  access.check_manager(staff)
  if is_disabled {
    members.disable(edit tx, id, members.as_staff(staff), database)
  } else {
    members.enable(edit tx, id, members.as_staff(staff), database)
  }
}

// ## A sponsor's details

export mutation rename_sponsor(
  staff: Staff,
  edit db: State,
  edit tx: Tx,
  id: Text,
  change: Edit<UserName>,
) -> UserName {
  _ = access.sponsor_to_manage(tx.members, staff, id)
  name = change.over(account.saved_name(db, id))
  db.names.put(id, name)
  name
}

// Gives the account to whoever reads the new address's mail. Like `invite`, this returns `After`.
export mutation change_address(
  _: Staff,
  id: Text,
  change: Edit<Text>,
) -> After<AddressChange, Text> {
  account_mail.check_can_send()
  After(AddressChange { id, change })
}

data AddressChange { id: Text, change: Edit<Text> }

AddressChange is backend.Change {
  fn save(self, staff: Staff, edit _db: State, edit tx: Tx) -> Text {
    was = access.sponsor_to_manage(tx.members, staff, @id).name
    address = @change.over(was)
    if Email.read(address) is none { fail calls.invalid("That isn't an email address.") }

    // Or a stray press would sign a sponsor out, or let a contact who has left back in.
    if address == was { fail calls.invalid("That's their address already.") }
    hand_over(edit tx, staff, @id, address)
    address
  }
}

// main.stet claims that nothing else sets an address, or someone else's password.
fn hand_over(edit tx: Tx, staff: Staff, id: Str, address: Str) {
  claim before members.set_name(_, moved, _, _, _) {
    staff.role >= Role.manager.rank()
      and (old tx).members.get(moved) is some(member)
      and member.role <= Role.sponsor.rank()
  }

  sponsor = access.sponsor_to_manage(tx.members, staff, id)
  permission = members.as_staff(staff)
  members.set_name(edit tx, id, address, permission, database)  // This ends their links.

  // This ends their sessions. An invitee has none, and could no longer be withdrawn after it.
  if not sponsor.invited {
    members.set_password(edit tx, id, members.no_password(), permission, database)
  }

  // A disabled account isn't mailed, and whoever it was to keep out has just lost it.
  if sponsor.disabled { members.enable(edit tx, id, permission, database) }
  password_reset.queue_code(edit tx, id, database)
}

// ## Someone who has a pledge stays a sponsor
// A pledge mustn't lose its sponsor, and its sponsor mustn't come to see donors' names. main.stet
// claims that nothing else sets a role or removes an account.

fn give_role(db: State, edit tx: Tx, staff: Staff, id: Str, role: Role) {
  claim before members.set_role(_, given_to, rank, _, _) {
    rank == Role.sponsor.rank() or has_no_pledge(db, given_to)
  }

  if role is not :sponsor { check_has_no_pledge(db, id) }
  members.set_role(edit tx, id, role.rank(), members.as_staff(staff), database)
}

fn remove_invitee(db: State, edit tx: Tx, staff: Staff, id: Str) {
  claim before members.withdraw_invitation(_, removed, _, _) { has_no_pledge(db, removed) }

  check_has_no_pledge(db, id)
  members.withdraw_invitation(edit tx, id, members.as_staff(staff), database)
}

spec fn has_no_pledge(db: State, account_id: Str) -> Bool {
  every id: Text { db.pledges.row(id)?.terms.sponsor_id != account_id }
}

fn check_has_no_pledge(db: State, id: Str) {
  if db.pledges.all().values().any(pledge => pledge.terms.sponsor_id == id) {
    fail calls.invalid("They have a pledge, so they have to stay a sponsor.")
  }
}
