// Who may see and do what. Queries and mutations get their rows from these functions, and don't
// test the user themselves. An export that takes `Staff` is only for administrators.
import server/backend { User }
import ./records { Promise }
import ./roles
import ./state { State }

fn may_see(user: User) -> Bool { roles.is_administrator(user.role) }

// Every promise that the user may see, with its id, in the order that they were added.
pub fn promises(db: State, user: User) -> List<(Text, Promise)> {
  db.promises.all().to_list().filter(_ => may_see(user))
}
