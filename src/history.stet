// Who changed a promise and how, worked out by comparing its saved versions.
import server/backend { User }
import ../share/days { Day, Span }
import ./access
import ./records { Assignment, Description, Promise }
import ./state { State }

pub data Event { key id: Text, by: Text, day: Day, changes: List<Text> }

// Gives the newest first.
export query of_promise(user: User, db: State, promise_id: Text) -> List<Event> {
  var events = List<Event>(), previous: Promise? = none
  for id in access.version_ids(db, user, promise_id) {
    version = access.version(db, user, promise_id, id)
    changes = if previous is some(was) {
      changes_between(db, was, version.promise)
    } else {
      ["Added “{version.promise.description.title}”, for {version.promise.term.text()}."]
    }

    if not changes.is_empty() {
      events.push(Event { id, by: db.name_of(version.by_id), day: db.day_of(version.at), changes })
    }

    previous = version.promise
  }

  events.reversed()
}

fn changes_between(db: State, was: Promise, now: Promise) -> List<Text> {
  var changes = rewordings(was.description, now.description)
  if was.term != now.term {
    changes.push("Changed the term from {was.term.text()} to {now.term.text()}.")
  }

  changes + reassignments(db, was.assignments, now.assignments)
}

fn rewordings(was: Description, now: Description) -> List<Text> {
  parts: [(Str, Str, Str)] = [
    ("title", was.title, now.title),
    ("contract", was.contract, now.contract),
    ("clause", was.clause, now.clause),
    ("wording", was.wording, now.wording),
  ]

  parts.filter(part => part.1 != part.2).map(((name, old_text, _)) => {
    if old_text.is_empty() {
      "Added the {name}."
    } else {
      "Changed the {name}, which was “{old_text}”."
    }
  })
}

fn reassignments(db: State, was: [Assignment], now: [Assignment]) -> List<Text> {
  (old_spans, new_spans) = (spans_by_id(was), spans_by_id(now))
  var changes = List<Text>()
  for earlier in was {
    if new_spans.get(earlier.id) == earlier.span { continue }
    (name, held) = (db.name_of(earlier.owner_id), earlier.span.text())
    match new_spans.get(earlier.id) {
      none => changes.push("Removed {name}, who had {held}.")
      some(later) => changes.push("Changed {name}'s dates from {held} to {later.text()}.")
    }
  }

  for added in now.filter(later => not old_spans.has(later.id)) {
    changes.push("Assigned {db.name_of(added.owner_id)} for {added.span.text()}.")
  }

  changes
}

fn spans_by_id(assignments: [Assignment]) -> Map<Text, Span> {
  Map.of(assignments, it => (it.id, it.span))
}

// Each version's id, oldest first, and whether its title or wording differs from `now`'s.
pub fn compare_words(
  db: State,
  user: User,
  promise_id: Str,
  now: Description,
) -> List<(Text, Bool)> {
  access.version_ids(db, user, promise_id).map(id => {
    was = access.version(db, user, promise_id, id).promise.description
    (id, was.title != now.title or was.wording != now.wording)
  })
}

// Whether the promise's title or wording was different when a statement was made. Ids are given out
// in order, so the versions from before it are those with a lower id.
pub fn is_reworded_since(compared: [(Text, Bool)], statement_id: Str) -> Bool {
  compared.last_where(it => it.0 < statement_id)?.1 == true
}
