// Who changed a promise and how, worked out by comparing its saved versions.
import server/backend { User }
import ../share/days { Day }
import ./access
import ./records { Assignment, Description, Promise, Version }
import ./state { State }

pub data Event { key id: Text, by: Text, day: Day, changes: List<Text> }

// Gives the newest first.
export query of_promise(user: User, db: State, promise_id: Text) -> List<Event> {
  var events = List<Event>(), previous: Promise? = none
  for (id, version) in access.versions(db, user, promise_id) {
    changes = if previous is some(was) {
      changes_between(db, was, version.promise)
    } else {
      ["Added “{version.promise.description.title}”, for {version.promise.term.text()}."]
    }

    if not changes.is_empty() {
      events.push(Event { id, by: db.name_of(version.by_id), day: db.day_of(version.at), changes })
    }

    previous = version.promise
  }

  events.reversed()
}

fn changes_between(db: State, was: Promise, now: Promise) -> List<Text> {
  var changes = rewordings(was.description, now.description)
  if was.term != now.term {
    changes.push("Changed the term from {was.term.text()} to {now.term.text()}.")
  }

  changes + reassignments(db, was.assignments, now.assignments)
}

fn rewordings(was: Description, now: Description) -> List<Text> {
  parts: [(Str, Str, Str)] = [
    ("title", was.title, now.title),
    ("contract", was.contract, now.contract),
    ("clause", was.clause, now.clause),
    ("wording", was.wording, now.wording),
  ]

  parts.filter(part => part.1 != part.2).map(((name, old_text, _)) => {
    if old_text.is_empty() {
      "Added the {name}."
    } else {
      "Changed the {name}, which was “{old_text}”."
    }
  })
}

fn reassignments(db: State, was: [Assignment], now: [Assignment]) -> List<Text> {
  var changes = List<Text>()
  for earlier in was {
    (name, held) = (db.name_of(earlier.owner_id), earlier.span.text())
    match now.first_where(it => it.id == earlier.id) {
      none => changes.push("Removed {name}, who had {held}.")
      some(later) => if later.span != earlier.span {
        changes.push("Changed {name}'s dates from {held} to {later.span.text()}.")
      }
    }
  }

  for added in now.filter(later => not was.any(it => it.id == later.id)) {
    changes.push("Assigned {db.name_of(added.owner_id)} for {added.span.text()}.")
  }

  changes
}

// Whether the promise's title or wording was different when a statement was made. Ids are given out
// in order, so the versions from before it are those with a lower id.
pub fn is_reworded_since(versions: [(Text, Version)], statement_id: Str, now: Description) -> Bool {
  (_, version) = versions.last_where(it => it.0 < statement_id) else return false
  was = version.promise.description
  was.title != now.title or was.wording != now.wording
}
