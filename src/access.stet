// Who may see and do what. Queries and mutations get their rows from these functions, and don't
// test the user themselves. An export that takes `Staff` is only for administrators.
import calls
import server/backend { Staff, User }
import server/private_rows
import ./records { Promise, Statement }
import ./roles
import ./state { State }

fn may_see(user: User, saved: Promise) -> Bool {
  roles.is_administrator(user.role) or saved.is_assigned_to(user.id)
}

// Every promise that the user may see, with its id, in the order that they were added.
pub fn promises(db: State, user: User) -> List<(Text, Promise)> {
  db.promises.all().to_list().filter(((_, saved)) => may_see(user, saved))
}

// A promise that's hidden from the user gets the same answer as one that doesn't exist.
pub fn promise(db: State, user: User, id: Str) -> Promise {
  if db.promises.get(id) is some(saved) and may_see(user, saved) { return saved }
  fail calls.not_found("There's no such promise, or it isn't assigned to you.")
}

pub fn may_change_promises(user: User) -> Bool { roles.is_administrator(user.role) }

pub fn promise_to_change(db: State, _staff: Staff, id: Str) -> Promise {
  db.promises.get(id) else fail calls.not_found("That promise has been deleted.")
}

// The statements about a promise, with their ids, oldest first. No other function can read one.
pub fn statements(db: State, user: User, promise_id: Str) -> List<(Text, Statement)> {
  claim if succeeds {
    user.role >= roles.Role.administrator.rank()
      or (db.promises.row(promise_id) is some(saved)
        and any assignment in saved.assignments { assignment.owner_id == user.id })
  }

  claim if succeeds {
    every key, row in db.statements.contents() {
      if key.0 == promise_id {
        row.read(private_rows.read_as(promise_id)) is some(statement)
          and result.has((key.1, statement))
      }
    }
  }

  if not roles.is_administrator(user.role) { _ = promise(db, user, promise_id) }
  reader = private_rows.read_as(promise_id)
  var found = List<(Text, Statement)>()
  for (key, row) in db.statements.all().under(promise_id).to_list() {
    statement = row.read(reader) else panic("a statement belongs to its promise")
    found.push((key.1, statement))
  }

  found
}
