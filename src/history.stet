// Who changed a promise and how, worked out by comparing its saved versions.
import server/backend { User }
import ../share/days { Day, Span }
import ../share/schedules { Schedule }
import ./access
import ./records { Assignment, Description, Promise }
import ./roles
import ./state { State }
import ./truth

pub data Event { key id: Text, by: Text, day: Day, changes: List<Text> }

export query of_promise(user: User, db: State, promise_id: Text) -> List<Event> {
  _ = access.promise(db, user, promise_id)
  events_of(db, user, promise_id)
}

// `description` is as it last stood.
pub data Remains { description: Description, events: List<Event> }

export query of_deleted(user: User, db: State, promise_id: Text) -> Remains {
  claim if succeeds { roles.is_administrator(user.role) }

  description = access.deleted_promise(db, user, promise_id).description
  Remains { description, events: events_of(db, user, promise_id) }
}

// Gives the newest first.
fn events_of(db: State, user: User, promise_id: Str) -> List<Event> {
  var events = List<Event>(), previous: Promise? = none
  for id in access.version_ids(db, user, promise_id) {
    version = access.version(db, user, promise_id, id)
    changes = if previous is some(was) {
      changes_between(db, was, version.promise)
    } else {
      first_details(version.promise)
    }

    if not changes.is_empty() {
      events.push(Event { id, by: db.name_of(version.by_id), day: db.day_of(version.at), changes })
    }

    previous = version.promise
  }

  events.reversed()
}

fn first_details(added: Promise) -> List<Text> {
  var lines: List<Text> = ["Added “{added.description.title}”, for {added.term.text()}."]
  if added.schedule.rhythm != :no_rhythm { lines.push("{added.schedule.text()}.") }
  lines
}

fn changes_between(db: State, was: Promise, now: Promise) -> List<Text> {
  var changes = rewordings(was.description, now.description)
  if was.term != now.term {
    changes.push("Changed the term from {was.term.text()} to {now.term.text()}.")
  }

  changes
    + reschedulings(was.schedule, now.schedule)
    + reassignments(db, was.assignments, now.assignments)
}

fn reschedulings(was: Schedule, now: Schedule) -> List<Text> {
  var changes = List<Text>()
  if was.rhythm != now.rhythm {
    (earlier, later) = (was.rhythm.label.lower_ascii(), now.rhythm.label.lower_ascii())
    changes.push("Changed the rhythm from {earlier} to {later}.")
  }

  if was.grace != now.grace {
    changes.push("Changed the grace from {was.grace} to {days.count_text(now.grace)}.")
  }

  changes
}

fn rewordings(was: Description, now: Description) -> List<Text> {
  parts: [(Str, Str, Str)] = [
    ("title", was.title, now.title),
    ("contract", was.contract, now.contract),
    ("clause", was.clause, now.clause),
    ("wording", was.wording, now.wording),
  ]

  parts.filter(part => part.1 != part.2).map(((name, old_text, _)) => {
    if old_text.is_empty() {
      "Added the {name}."
    } else {
      "Changed the {name}, which was “{old_text}”."
    }
  })
}

fn reassignments(db: State, was: [Assignment], now: [Assignment]) -> List<Text> {
  (old_spans, new_spans) = (spans_by_id(was), spans_by_id(now))
  var changes = List<Text>()
  for earlier in was {
    if new_spans.get(earlier.id) == earlier.span { continue }
    (name, held) = (db.name_of(earlier.owner_id), earlier.span.text())
    match new_spans.get(earlier.id) {
      none => changes.push("Removed {name}, who had {held}.")
      some(later) => changes.push("Changed {name}'s dates from {held} to {later.text()}.")
    }
  }

  for added in now.filter(later => not old_spans.has(later.id)) {
    changes.push("Assigned {db.name_of(added.owner_id)} for {added.span.text()}.")
  }

  changes
}

fn spans_by_id(assignments: [Assignment]) -> Map<Text, Span> {
  Map.of(assignments, it => (it.id, it.span))
}

// Each version's id, oldest first, and whether its words are those of `now`. Every timeline needs
// this, so it reads the versions where they are, and copies none.
pub fn compare_words(db: State, user: User, promise_id: Str, now: Promise) -> List<(Text, Bool)> {
  claim succeeds == access.is_entitled(db, user, promise_id)
  claim if succeeds {
    every id: Text {
      is_reworded_since(result, id) != truth.reads_as_when_made(db, promise_id, now, id)
    }
  }

  access.version_ids(db, user, promise_id).map(id => {
    is_alike =
      db.versions.read((promise_id, id), it => it.promise.description.reads_as(now.description))
    (id, is_alike == true)
  })
}

// Whether the promise's words were different when a statement was made. Ids are given out in order,
// so the versions from before it are those with a lower id.
pub fn is_reworded_since(compared: [(Text, Bool)], statement_id: Str) -> Bool {
  earlier_count = compared.partition_point(it => it.0 < statement_id)
  earlier_count == 0 or not compared[earlier_count - 1].1
}
