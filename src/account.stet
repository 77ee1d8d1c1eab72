// Signing in, and a user's own account.
import calls
import server/backend { Password, Session, User }
import ./records { Name }
import ./roles
import ./state { database, State }

pub data Me { name: Text, is_administrator: Bool }

export query me(user: User, db: State) -> Me {
  Me { name: db.name_of(user.id), is_administrator: roles.is_administrator(user.role) }
}

// Until an administrator has been added, there's nobody to invite anyone.
export query is_set_up(db: State) -> Bool by anyone { db.people.size() > 0 }

// People only join by invitation, so the page never calls this. It's here to tell anyone who does,
// and it takes all that a request to join has, or that would be refused as malformed.
export mutation join(
  edit _: Session,
  name: Name,
  email: Text,
  password: Password,
  code: Text?,
) by anyone {
  safe to repeat

  _ = (name, email, password, code)
  fail calls.forbidden("You need an invitation to join.")
}

export mutation sign_in(edit session: Session, email: Text, password: Password) by anyone {
  safe to repeat

  backend.sign_in(edit session, email, password, database)
}

export mutation change_password(
  edit session: Session,
  user: User,
  old_password: Password,
  new_password: Password,
) {
  backend.change_password(edit session, user, old_password, new_password, database, (_, _) => {})
}
