// Signing in, and a user's own account.
import json { Json }
import server/backend { Password, Session, User }
import ./access
import ./state { database, State }

pub data Me is Json { id: Text, name: Text, is_head_mason: Bool }

pub fn name_of(db: State, user_id: Str) -> Text { db.names.get(user_id) else "" }

export query me(user: User, db: State) -> Me {
  Me { id: user.id, name: name_of(db, user.id), is_head_mason: access.is_head_mason(user) }
}

export mutation sign_in(edit session: Session, email: Text, password: Password) by anyone {
  safe to repeat

  backend.sign_in(edit session, email, password, database)
}

export mutation change_password(
  edit session: Session,
  user: User,
  old_password: Password,
  new_password: Password,
) {
  backend.change_password(edit session, user, old_password, new_password, database, (_, _) => {})
}
