// Signing in, and a user's own account.
import calls
import server/backend { Password, Session, User }
import ../share/entries { Name }
import ./access
import ./employers
import ./state { database, State }

pub fn name_of(db: State, user_id: Str) -> Text { db.names.get(user_id) else "" }

// `employer` is the name of the one that a clerk works for.
pub data Me { name: Text, is_administrator: Bool, employer_id: Text?, employer: Text? }

export query me(user: User, db: State) -> Me {
  viewer = access.viewer(db, user)
  Me {
    name: name_of(db, user.id),
    is_administrator: viewer.is_administrator,
    employer_id: viewer.employer_id,
    employer: viewer.employer_id.map(id => employers.name_of(db, id)),
  }
}

// Everyone comes in by an invitation, so the page never calls this. It tells any other caller so.
export mutation join(
  edit _session: Session,
  name: Name,
  email: Text,
  password: Password,
  code: Text?,
) by anyone {
  safe to repeat

  _ = (name, email, password, code)  // Callers send these by name, so they can't be renamed.
  fail calls.forbidden("You need an invitation to join.")
}

export mutation sign_in(edit session: Session, email: Text, password: Password) by anyone {
  safe to repeat

  backend.sign_in(edit session, email, password, database)
}

export mutation change_password(
  edit session: Session,
  user: User,
  old_password: Password,
  new_password: Password,
) {
  backend.change_password(edit session, user, old_password, new_password, database, (_, _) => {})
}
