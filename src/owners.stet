// Who owns a promise, and when. Administrators decide that.
import calls { Edit, Seen }
import time { Date }
import server/backend { Staff, Tx }
import ../share/days { Dates, Span }
import ./access
import ./holding { held_on }
import ./promises
import ./records { Assignment, Promise }
import ./state { State }
import ./truth

export mutation assign(
  staff: Staff,
  edit db: State,
  edit tx: Tx,
  promise_id: Text,
  owner_id: Text,
  dates: Dates,
) {
  claim if succeeds {
    (old db).promises.row(promise_id) is some(was)
      and db.promises.row(promise_id) is some(edited)
      and every person_id: Text {
        every day: Int {
          held_on(edited, person_id, day)
            == (held_on(was, person_id, day)
              or (person_id == owner_id and was.term.has(day) and dates.includes(day)))
        }
      }
  }

  var promise = access.promise_to_change(db, staff, promise_id)
  check_can_own(db, owner_id)
  add_assignment(edit promise, Assignment { id: tx.new_id(), owner_id, span: dates.span() })
  promises.save(edit db, edit tx, staff, promise_id, promise)
}

export mutation change_dates(
  staff: Staff,
  edit db: State,
  edit tx: Tx,
  promise_id: Text,
  assignment_id: Text,
  change: Edit<Dates>,
) -> Dates {
  var promise = access.promise_to_change(db, staff, promise_id)
  saved = take_assignment(edit promise, assignment_id)
  span = change.over(saved.span.dates()).span()
  if not db.is_here(saved.owner_id) and not saved.span.contains(span) {
    fail calls.invalid("{db.name_of(saved.owner_id)} has left, so can't be given more days.")
  }

  add_assignment(edit promise, Assignment { ..saved, span })
  promises.save(edit db, edit tx, staff, promise_id, promise)
  span.dates()
}

// Gives the rest of an assignment to someone else, from `first_day` on. Doing both halves in one
// change is what keeps a day from falling between the two owners.
export mutation hand_over(
  staff: Staff,
  edit db: State,
  edit tx: Tx,
  promise_id: Text,
  seen: Seen<Assignment>,
  owner_id: Text,
  first_day: Date,
) {
  spec day_one = first_day.day_number()
  claim if succeeds {
    (old db).promises.row(promise_id) is some(was)
      and db.promises.row(promise_id) is some(edited)
      and every day in seen.value.span.first..=seen.value.span.last {
        if was.term.has(day) {
          held_on(edited, if day < day_one { seen.value.owner_id } else { owner_id }, day)
        }
      }
  }

  // No day that had an owner is left without one.
  claim if succeeds {
    (old db).promises.row(promise_id) is some(was)
      and db.promises.row(promise_id) is some(edited)
      and every day: Int { truth.is_owned(edited, day) or not truth.is_owned(was, day) }
  }

  var promise = access.promise_to_change(db, staff, promise_id)
  saved = take_assignment(edit promise, seen.value.id)
  seen.check_unchanged(saved)
  check_can_own(db, owner_id)
  if owner_id == saved.owner_id { fail calls.invalid("Choose someone else to take over.") }

  (earlier, later) = saved.span.split_at(first_day.day_number()) else fail calls.invalid(
    "{db.name_of(saved.owner_id)} has {saved.span.text()}. Choose one of those days, other than the first.",
    field: "first_day",
  )

  promise.assignments.push(Assignment { ..saved, span: earlier })
  add_assignment(edit promise, Assignment { id: tx.new_id(), owner_id, span: later })
  promises.save(edit db, edit tx, staff, promise_id, promise)
}

export mutation remove(
  staff: Staff,
  edit db: State,
  edit tx: Tx,
  promise_id: Text,
  seen: Seen<Assignment>,
) {
  var promise = access.promise_to_change(db, staff, promise_id)
  seen.check_unchanged(take_assignment(edit promise, seen.value.id))
  promises.save(edit db, edit tx, staff, promise_id, promise)
}

pub fn check_can_own(db: State, person_id: Str) {
  person = db.people.get(person_id) else fail calls.invalid("Choose an owner from the list.")
  if person.has_left {
    fail calls.invalid("{person.name} has left, so choose someone else.")
  }
}

fn take_assignment(edit promise: Promise, id: Str) -> Assignment {
  position = promise.assignments.find_where(assignment => assignment.id == id)
    else fail calls.not_found("That assignment has been removed.")

  promise.assignments.remove(position)
}

fn add_assignment(edit promise: Promise, added: Assignment) {
  if added.span.overlap(promise.term) is none {
    fail calls.invalid("The promise isn't in force on those days. It runs {promise.term.text()}.")
  }

  promise.assignments.push(added)
  promise.assignments.sort_by(assignment => assignment.span.first)
}
