// Signing in, and a user's own account. Nobody joins by themselves, so see people.stet for that.
import calls { Edit }
import server/backend { Password, Session, Tx, User }
import ../share/spelling
import ./access
import ./minutes
import ./records { UserName }
import ./roles { Role }
import ./state { database, State }

pub data Me { name: UserName, role: Role, may_manage: Bool, may_vote: Bool }

export query me(user: User, db: State) -> Me {
  Me {
    name: db.name_of(user.id),
    role: roles.with_rank(user.role),
    may_manage: access.may_manage(user),
    may_vote: access.may_vote(db, user.id),
  }
}

// For a name that `may_take_name` refuses.
pub fn why_not_named(name: Str) -> Text {
  spelling.fault_in(name) else "Someone else has that name."
}

export mutation rename(
  user: User,
  edit db: State,
  edit tx: Tx,
  change: Edit<UserName>,
) -> UserName {
  name = change.over(db.name_of(user.id))
  if not db.may_take_name(tx.members, user.id, name) { fail calls.invalid(why_not_named(name)) }
  if name != db.name_of(user.id) {
    minutes.record(edit db, edit tx, "changed their name to {name}")
  }

  db.names.put(user.id, name)
  name
}

export mutation sign_in(edit session: Session, email: Text, password: Password) by anyone {
  safe to repeat

  backend.sign_in(edit session, email, password, database)
}

export mutation change_password(
  edit session: Session,
  user: User,
  old_password: Password,
  new_password: Password,
) {
  backend.change_password(edit session, user, old_password, new_password, database, (_, _) => {})
}
