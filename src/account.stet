// Joining, signing in, and a user's own account.
import calls
import error
import server/backend { Password, Session, User }
import ../share/joining { anyone_may_join }
import ./account_mail
import ./records { Name, Person }
import ./roles
import ./state { database, State }

pub data Me { name: Text, is_administrator: Bool }

export query me(user: User, db: State) -> Me {
  Me { name: db.name_of(user.id), is_administrator: roles.is_administrator(user.role) }
}

// Until an administrator has been added, there's nobody to invite anyone.
export query is_set_up(db: State) -> Bool by anyone { db.people.size() > 0 }

// The page calls this twice: the first call mails a code, and the second brings it. Without that, a
// stranger could take someone's address, and be given their records by staff who go by it. The
// function that's passed last runs in the transaction that adds the user. It can refuse them or
// save rows.
export mutation join(
  edit session: Session,
  name: Name,
  email: Text,
  password: Password,
  code: Text?,
) by anyone {
  safe to repeat

  if not anyone_may_join { fail calls.forbidden("You need an invitation to join.") }
  account_mail.check_can_send()
  backend.sign_up_with_code(edit session, email, password, code, database, (draft, user) => {
    if not draft.state.is_name_free(draft.tx.members, user.id, name) {
      fail error.conflict(code: "name_taken")
    }

    draft.state.people.insert(user.id, Person { name })
  })
}

export mutation sign_in(edit session: Session, email: Text, password: Password) by anyone {
  safe to repeat

  backend.sign_in(edit session, email, password, database)
}

export mutation change_password(
  edit session: Session,
  user: User,
  old_password: Password,
  new_password: Password,
) {
  backend.change_password(edit session, user, old_password, new_password, database, (_, _) => {})
}
