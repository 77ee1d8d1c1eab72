// The list of promises, which administrators keep.
import calls { Edit, Seen }
import server/backend { Staff, Tx, User }
import server/private_rows
import ../share/days { Dates }
import ../share/schedules { Schedule }
import ./access
import ./holding
import ./records
import ./records { Assignment, Description, Promise, Version }
import ./state { State }

pub data Details { description: Description, term: Dates, schedule: Schedule = Schedule {} }

pub fn Details.new(promise: Promise) -> Details {
  Details {
    description: promise.description,
    term: promise.term.dates(),
    schedule: promise.schedule,
  }
}

// Returns the new promise's id.
export mutation add(staff: Staff, edit db: State, edit tx: Tx, details: Details) -> Text {
  id = tx.new_id()
  save(edit db, edit tx, staff, id, Promise {
    description: details.description,
    term: details.term.span(),
    schedule: details.schedule,
  })

  id
}

export mutation change(
  staff: Staff,
  edit db: State,
  edit tx: Tx,
  id: Text,
  edited: Edit<Details>,
) -> Details {
  saved = access.promise_to_change(db, staff, id)
  Details { description, term, schedule } = edited.over(Details(saved))
  promise = Promise { ..saved, description, term: term.span(), schedule }
  if promise != saved { save(edit db, edit tx, staff, id, promise) }
  Details(promise)
}

// All that goes when a promise is deleted.
pub data Contents { details: Details, assignments: List<Assignment> }

// This is for a promise that was added by mistake. One that has run its course gets a last day.
export mutation delete(staff: Staff, edit db: State, edit tx: Tx, id: Text, seen: Seen<Contents>) {
  saved = access.promise_to_change(db, staff, id)
  seen.check_unchanged(Contents { details: Details(saved), assignments: saved.assignments })
  if db.statements.count_under(id) > 0 {
    fail calls.invalid(
      "Someone has made a statement about this promise, so it stays on the record. You can give it a last day instead."
    )
  }

  db.add_to_history(tx, db.deletion_of(id, saved))
  db.promises.remove(id)
}

// The contracts that promises are already in, to suggest for the next one.
export query contracts(_: Staff, db: State) -> List<Text> {
  names = db.promises.all().map(row => Text(row.value().description.contract))
  records.first_spellings(names).values().sorted()
}

// Every change to a promise or to its owners is saved by this.
pub fn save(edit db: State, edit tx: Tx, staff: Staff, id: Str, promise: Promise) {
  was = db.promises.get(id) else promise.unassigned()
  check_statements_are_backed(db, staff, id, promise)
  check_assignments_fit(db, was, promise)
  check_leavers_gain_nothing(db, was, promise)
  if promise.term != was.term
      and records.shortening_of(id, was.term, promise, db.day_of(tx.now)) is some(entry) {
    db.add_to_history(tx, entry)
  }

  db.promises.put(id, promise)
  db.versions.insert((id, tx.new_id()), Version { by_id: tx.user_id, at: tx.now, promise })
}

pub spec fn backs_statements(db: State, id: Str, edited: Promise) -> Bool {
  every key, row in db.statements.contents() {
    if key.0 == id {
      row.read(private_rows.read_as(id)) is some(statement)
        and (not statement.stands()
          or holding.was_held(edited, statement.author_id, statement.span))
    }
  }
}

fn check_statements_are_backed(db: State, staff: Staff, id: Str, edited: Promise) {
  claim if succeeds { backs_statements(db, id, edited) }

  on_record = access.gists(db, User.of_staff(staff), id)
  stranded =
    on_record.first_where(it => it.stands() and not holding.was_held(edited, it.author_id, it.span))
  if stranded is some(statement) {
    author = db.name_of(statement.author_id)
    fail calls.invalid(
      "{author} has spoken for {statement.span.text()}, so has to keep those days unless that statement is withdrawn."
    )
  }
}

fn check_assignments_fit(db: State, was: Promise, edited: Promise) {
  if edited.first_double() is some((owner_id, shared)) {
    fail calls.invalid("{db.name_of(owner_id)} already owns this for {shared.text()}.")
  }

  if edited.newly_idle(was) is some(idle) {
    fail calls.invalid(
      "{db.name_of(idle.owner_id)}'s assignment for {idle.span.text()} would have no day on which the promise is in force. Change or remove it first."
    )
  }
}

// A longer term can give days to someone whose assignment ran on past the old one.
fn check_leavers_gain_nothing(db: State, was: Promise, edited: Promise) {
  claim succeeds == (every assignment in edited.assignments {
    db.is_here(assignment.owner_id) or holding.first_day_gained(was, edited, assignment) is none
  })

  for assignment in edited.assignments {
    if not db.is_here(assignment.owner_id)
        and holding.first_day_gained(was, edited, assignment) is some(day) {
      name = db.name_of(assignment.owner_id)
      fail calls.invalid(
        "{name} has left, so can't be given {days.day_text(day)}. Shorten their assignment first."
      )
    }
  }
}
