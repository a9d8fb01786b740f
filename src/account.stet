// Signing in, and a user's own account. people.stet makes the accounts, by inviting someone.
import calls { Edit }
import server/backend { Password, Session, Staff, Tx, User }
import ./access
import ./state { database, State }

pub type UserName = state.UserName

pub fn name_of(db: State, user_id: Str) -> Text { db.names.get(user_id) else "" }

pub data Me { name: UserName, is_staff: Bool, is_manager: Bool }

export query me(user: User, db: State) -> Me {
  Me {
    name: saved_name(db, user.id),
    is_staff: access.is_staff(user.role),
    is_manager: access.is_manager(user.role),
  }
}

// A sponsor's name is what staff read out, so only `people.rename_sponsor` changes that.
export mutation rename(
  staff: Staff,
  edit db: State,
  edit tx: Tx,
  change: Edit<UserName>,
) -> UserName {
  name = change.over(saved_name(db, staff.id))
  db.names.put(tx.user_id, name)
  name
}

pub fn saved_name(db: State, user_id: Str) -> UserName {
  db.names.get(user_id) else panic("every account is made with a name")
}

// The page has no form for this. It's only here to tell whoever asks why they can't.
// allow(unread): a request to join names these, and has to be read before it's refused
export mutation join(
  edit _: Session,
  name: UserName,
  email: Text,
  password: Password,
  code: Text?,
) by anyone {
  fail calls.forbidden("You need an invitation to join.")
}

export mutation sign_in(edit session: Session, email: Text, password: Password) by anyone {
  safe to repeat

  backend.sign_in(edit session, email, password, database)
}

export mutation change_password(
  edit session: Session,
  user: User,
  old_password: Password,
  new_password: Password,
) {
  backend.change_password(edit session, user, old_password, new_password, database, (_, _) => {})
}
