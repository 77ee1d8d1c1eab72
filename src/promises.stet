// The list of promises, which administrators keep.
import server/backend { Staff, Tx }
import ../share/days { Dates }
import ./records { Description, Promise }
import ./state { State }

pub data Details { description: Description, term: Dates }

// Returns the new promise's id.
export mutation add(_: Staff, edit db: State, edit tx: Tx, details: Details) -> Text {
  id = tx.new_id()
  save(edit db, id, Promise { description: details.description, term: details.term.span() })
  id
}

// Every change to a promise or to its owners is saved by this.
pub fn save(edit db: State, id: Str, promise: Promise) { db.promises.put(id, promise) }
