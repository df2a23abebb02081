// Signing in, and a member's own account.
import calls { Edit }
import server/backend { Password, Session, User }
import ./names { is_same_name }
import ./roles { Role }
import ./state { database, State }

pub type UserName = state.UserName

pub fn name_of(db: State, user_id: Str) -> Text { db.names.get(user_id) else "a former member" }

export query my_name(user: User, db: State) -> Text { name_of(db, user.id) }

export mutation rename(user: User, edit db: State, change: Edit<UserName>) -> UserName {
  name = change.over(db.names.get(user.id) else fail calls.not_found())
  set_name(edit db, user.id, name)
  name
}

const name_is_taken = "Another member has that name. Add an initial or a nickname."

// Companions are chosen by name, so no two members may share one.
pub fn set_name(edit db: State, user_id: Str, name: UserName) {
  // An earlier release may have saved a name that would be refused today.
  if db.names.get(user_id) == name { return }
  if is_same_name(name, "") { fail calls.invalid("Enter a name that can be read.") }
  if db.is_anothers_name(user_id, name) { fail calls.invalid(name_is_taken) }
  db.names.put(user_id, name)
}

export query is_staff(user: User) -> Bool { user.role >= Role.secretary.rank() }
export query is_admin(user: User) -> Bool { user.role >= Role.admin.rank() }

// People join only by invitation. The page never calls this, and anyone who does is told so.
// allow(unread): the parameters decide which calls are turned away first, as malformed.
export mutation join(
  edit session: Session,
  name: UserName,
  email: Text,
  password: Password,
  code: Text?,
) by anyone {
  safe to repeat

  fail calls.forbidden("You need an invitation to join.")
}

export mutation sign_in(edit session: Session, email: Text, password: Password) by anyone {
  safe to repeat

  backend.sign_in(edit session, email, password, database)
}

export mutation change_password(
  edit session: Session,
  user: User,
  old_password: Password,
  new_password: Password,
) {
  backend.change_password(edit session, user, old_password, new_password, database, (_, _) => {})
}
