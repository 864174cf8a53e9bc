// Signing in, and a user's own account. People get one by an invitation, in people.stet.
import calls
import server/backend { Password, Session, User }
import ./roles { Role }
import ./state { database, State }

pub type UserName = state.UserName

pub fn name_of(db: State, user_id: Str) -> Text { db.names.get(user_id) else "" }

export query my_name(user: User, db: State) -> Text { name_of(db, user.id) }

export query is_signed_in(user: User?) -> Bool by anyone { user is not none }
export query is_evaluator(user: User) -> Bool { user.role >= Role.evaluator.rank() }
export query is_admin(user: User) -> Bool { user.role >= Role.admin.rank() }

// Nobody may join by themselves. The page never calls this, and it's only here to say so to anyone
// who does.
// allow(unread): a request that has these fields has to get this refusal, and not one for its form.
export mutation join(
  edit session: Session,
  name: UserName,
  email: Text,
  password: Password,
  code: Text?,
) by anyone {
  safe to repeat

  fail calls.forbidden("You need an invitation to join.")
}

export mutation sign_in(edit session: Session, email: Text, password: Password) by anyone {
  safe to repeat

  backend.sign_in(edit session, email, password, database)
}

export mutation change_password(
  edit session: Session,
  user: User,
  old_password: Password,
  new_password: Password,
) {
  backend.change_password(edit session, user, old_password, new_password, database, (_, _) => {})
}
