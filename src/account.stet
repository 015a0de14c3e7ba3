// Signing in, and a user's own account.
import server/backend { Password, Session, User }
import ../share/blanks { looks_blank }
import ./access
import ./state { database, State }

// A new name. One that's already saved may look blank.
pub type UserName = state.UserName
  where not looks_blank(it), "Enter a name of up to 100 characters."

pub fn name_of(db: State, user_id: Str) -> Text { db.names.get(user_id) else "" }

pub data Me { name: Text, may_check: Bool, is_admin: Bool }

export query me(user: User, db: State) -> Me {
  Me {
    name: name_of(db, user.id),
    may_check: access.may_check(user),
    is_admin: access.is_admin(user),
  }
}

export mutation sign_in(edit session: Session, email: Text, password: Password) by anyone {
  safe to repeat

  backend.sign_in(edit session, email, password, database)
}

export mutation change_password(
  edit session: Session,
  user: User,
  old_password: Password,
  new_password: Password,
) {
  backend.change_password(edit session, user, old_password, new_password, database, (_, _) => {})
}
