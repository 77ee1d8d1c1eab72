// The list of promises, which administrators keep.
import calls
import server/backend { Staff, Tx, User }
import ../share/days { Dates }
import ./access
import ./holding
import ./records { Description, Promise }
import ./state { State }

pub data Details { description: Description, term: Dates }

// Returns the new promise's id.
export mutation add(staff: Staff, edit db: State, edit tx: Tx, details: Details) -> Text {
  id = tx.new_id()
  save(edit db, staff, id, Promise { description: details.description, term: details.term.span() })
  id
}

// Every change to a promise or to its owners is saved by this.
pub fn save(edit db: State, staff: Staff, id: Str, promise: Promise) {
  on_record = access.statements(db, User.of_staff(staff), id)
  stranded = on_record.first_where(((_, it)) => it.stands() and not holding.was_held(promise, it))
  if stranded is some((_, statement)) {
    author = db.name_of(statement.author_id)
    fail calls.invalid(
      "{author} has spoken for {statement.span.text()}, so has to keep those days unless that statement is withdrawn."
    )
  }

  db.promises.put(id, promise)
}
