// Who held a promise on which days, which decides what each person may speak for.
import ../share/days { Day, Span }
import ./records { Assignment, Promise }

// Someone holds a promise on a day when it's in force and is assigned to them.
pub spec fn held_on(promise: Promise, person_id: Str, day: Int) -> Bool {
  promise.term.first <= day <= promise.term.last and any assignment in promise.assignments {
    assignment.owner_id == person_id and assignment.span.first <= day <= assignment.span.last
  }
}

// A span may run across several of a person's assignments, as long as no day lies between them.
pub fn first_day_not_held(promise: Promise, person_id: Str, span: Span) -> Day? {
  claim (result is none)
    == (every day in span.first..=span.last { held_on(promise, person_id, day) })
  claim if result is some(day) { span.has(day) and not held_on(promise, person_id, day) }

  var next = span.first
  loop {
    invariant span.has(next)
    invariant every day in span.first..next { held_on(promise, person_id, day) }

    if not promise.term.has(next) { return next }
    covering = promise.assignments.first_where(it => it.span.has(next) and it.owner_id == person_id)
      else return next

    held_until = min(covering.span.last, promise.term.last)
    if held_until >= span.last { return none }
    next = held_until + 1
  }
}

// Whether a statement's author held the promise on every day that they spoke for.
pub fn was_held(promise: Promise, author_id: Str, span: Span) -> Bool {
  claim result == (every day in span.first..=span.last { held_on(promise, author_id, day) })

  first_day_not_held(promise, author_id, span) is none
}

// The first day that an assignment of `edited` gives its owner, and that they didn't hold before.
pub fn first_day_gained(was: Promise, edited: Promise, assignment: Assignment) -> Day? {
  claim (result is none) == (every day in assignment.span.first..=assignment.span.last {
    not edited.term.has(day) or held_on(was, assignment.owner_id, day)
  })

  first_day_not_held(was, assignment.owner_id, try assignment.span.overlap(edited.term))
}

// The ids are sorted, so that two days with the same owners give the same list.
pub fn owners_on(promise: Promise, day: Int) -> List<Text> {
  claim every person_id: Text { result.has(person_id) == held_on(promise, person_id, day) }

  if not promise.term.has(day) { return [] }
  promise.assignments.filter(it => it.span.has(day)).map(it => it.owner_id).sorted()
}
