// What a screen has to say about a promise, in terms of the saved rows and nothing else. The claims
// on the board, the list of gaps and the spreadsheet all end here. None of this is built.
import ../share/days { Day, Span }
import ../share/segments { Kind, Named, Segment, Timing }
import ./access
import ./deadlines
import ./holding { held_on }
import ./records { Description, Promise, Verdict }
import ./state { State }

// Whether a statement that hasn't been withdrawn gives this verdict for the day.
pub spec fn is_said(db: State, promise_id: Str, verdict: Verdict, day: Int) -> Bool {
  any id: Text {
    access.on_record(db, promise_id, id) is some(statement)
      and statement.withdrawal is none
      and statement.verdict == verdict
      and statement.span.first <= day <= statement.span.last
  }
}

pub spec fn is_owned(promise: Promise, day: Int) -> Bool {
  any person_id: Text { held_on(promise, person_id, day) }
}

pub spec fn kind_on(db: State, id: Str, promise: Promise, today: Int, day: Int) -> Kind {
  if day >= today {
    return if is_owned(promise, day) { :upcoming } else { :vacant }
  }

  if is_said(db, id, :broken, day) { return :broken }
  if is_said(db, id, :kept, day) { return :kept }
  if is_said(db, id, :unknown, day) { return :unknown }
  if is_owned(promise, day) { :unanswered } else { :unowned }
}

pub spec fn are_same_words(one: Description, other: Description) -> Bool {
  one.title == other.title
    and one.wording == other.wording
    and one.clause == other.clause
    and records.is_same_contract(one.contract, other.contract)
}

// Whether the promise reads now as it did when that statement was made. Ids are given out in order,
// so its version then is the last with a lower id.
pub spec fn reads_as_when_made(db: State, id: Str, promise: Promise, statement_id: Str) -> Bool {
  any version_id: Text {
    db.versions.row((id, version_id)) is some(version)
      and version_id < statement_id
      and are_same_words(version.promise.description, promise.description)
      and every later_id: Text {
        if version_id < later_id < statement_id { db.versions.row((id, later_id)) is none }
      }
  }
}

// Whether a "kept" stands on the day whose author read the words that the promise has now.
pub spec fn is_kept_as_worded(db: State, id: Str, promise: Promise, day: Int) -> Bool {
  any statement_id: Text {
    access.on_record(db, id, statement_id) is some(statement)
      and statement.withdrawal is none
      and statement.verdict == :kept
      and statement.span.first <= day <= statement.span.last
      and reads_as_when_made(db, id, promise, statement_id)
  }
}

pub spec fn reworded_days(db: State, id: Str, promise: Promise, kind: Kind, span: Span) -> Int {
  if kind != :kept { return 0 }
  range_list(span.first, span.last + 1).count(day => not is_kept_as_worded(db, id, promise, day))
}

// A past day needs attention unless it was kept. One that's still to come does unless it has an
// owner who hasn't left.
pub spec fn needs_attention(db: State, id: Str, promise: Promise, today: Int, day: Int) -> Bool {
  if day < today {
    return is_said(db, id, :broken, day) or not is_said(db, id, :kept, day)
  }

  every person_id: Text {
    if held_on(promise, person_id, day) { db.people.row(person_id)?.has_left == true }
  }
}

// Whether someone who hasn't left held the promise on every day from `first` to `last`.
spec fn is_answerable(db: State, promise: Promise, first: Int, last: Int) -> Bool {
  any person_id: Text {
    db.people.row(person_id)?.has_left == false
      and every day in first..=last { held_on(promise, person_id, day) }
  }
}

// Whether the day is a gap that had closed when `later` began, or that nobody can answer for.
pub spec fn is_late(
  db: State,
  id: Str,
  promise: Promise,
  today: Int,
  day: Int,
  later: Int,
) -> Bool {
  if kind_on(db, id, promise, today, day) is not :unanswered | :unowned { return false }
  if not is_answerable(db, promise, day, day) { return true }
  promise.schedule.rhythm != :no_rhythm
    and day < later
    and not (deadlines.in_one_period(promise.schedule.rhythm, day, later)
      and is_answerable(db, promise, day, later))
}

pub spec fn is_overdue(db: State, id: Str, promise: Promise, today: Int, day: Int) -> Bool {
  is_late(db, id, promise, today, day, today - promise.schedule.grace)
}

// Whether a day that this person held is due or overdue.
pub spec fn is_behind(db: State, person_id: Str, today: Int) -> Bool {
  any id: Text {
    db.promises.row(id) is some(promise) and any day: Int {
      held_on(promise, person_id, day) and is_late(db, id, promise, today, day, today)
    }
  }
}

pub spec fn is_named(db: State, shown: Named) -> Bool {
  db.people.row(shown.id) is some(person)
    and shown.name == person.name
    and shown.has_left == person.has_left
}

// Whether these are just the people who held the promise on that day, under their own names.
pub spec fn are_owners_on(db: State, promise: Promise, day: Int, owners: [Named]) -> Bool {
  claim if result and owners.size > 0 { held_on(promise, owners[0].id, day) }

  (every owner in owners { is_named(db, owner) }) and every person_id: Text {
    held_on(promise, person_id, day) == any owner in owners { owner.id == person_id }
  }
}

pub spec fn is_timed(promise: Promise, today: Int, segment: Segment) -> Bool {
  if segment.kind is not :unanswered | :unowned { return segment.timing == Timing {} }
  deadlines.is_timing(promise, segment.owners, segment.span, today, segment.timing)
}

pub spec fn is_true(db: State, id: Str, promise: Promise, today: Int, segment: Segment) -> Bool {
  segment.reworded_days == reworded_days(db, id, promise, segment.kind, segment.span)
    and is_timed(promise, today, segment)
    and every day in segment.span.first..=segment.span.last {
      segment.kind == kind_on(db, id, promise, today, day)
        and are_owners_on(db, promise, day, segment.owners)
    }
}

// Whether each segment begins on the day after the one before it ends.
pub spec fn runs_over(timeline: [Segment], first: Int, last: Int) -> Bool {
  timeline.size > 0
    and timeline[0].span.first == first
    and timeline[timeline.size - 1].span.last == last
    and every i in 1..timeline.size { timeline[i].span.first == timeline[i - 1].span.last + 1 }
}

// Whether the segments have each day of the promise's term, once and in order, and all are true.
pub spec fn is_timeline(db: State, id: Str, today: Int, timeline: [Segment]) -> Bool {
  db.promises.row(id) is some(promise)
    and runs_over(timeline, promise.term.first, promise.term.last)
    and every segment in timeline { is_true(db, id, promise, today, segment) }
}

// No day falls between two segments, and none lies outside the term.
pub proof fn no_day_is_missed(timeline: [Segment], first: Int, last: Int) {
  require runs_over(timeline, first, last)
  claim every day in first..=last {
    any segment in timeline { segment.span.has(day) }
  }

  claim every segment in timeline { first <= segment.span.first and segment.span.last <= last }

  if timeline.size > 1 {
    no_day_is_missed(timeline[1..], timeline[1].span.first, last)
  }
}

// The harm, worded apart from the rest: a day is never shown as kept with no warning, unless
// someone has vouched for it under the words that the promise has now.
pub proof fn no_rewording_goes_unseen(
  db: State,
  id: Str,
  promise: Promise,
  today: Int,
  shown: Segment,
  day: Int,
) {
  require is_true(db, id, promise, today, shown)
  require shown.kind == :kept and shown.reworded_days == 0 and shown.span.has(day)
  claim is_kept_as_worded(db, id, promise, day)

  prove range_list(shown.span.first, shown.span.last + 1)[day - shown.span.first] == day
}

// A true segment counts a day as overdue, or as due, exactly when the saved rows make it so.
pub proof fn lateness_is_exact(
  db: State,
  id: Str,
  promise: Promise,
  today: Int,
  shown: Segment,
  day: Int,
) {
  require is_true(db, id, promise, today, shown) and shown.span.has(day)
  claim (day - shown.span.first < shown.timing.overdue_days)
    == is_overdue(db, id, promise, today, day)
  claim (day - shown.span.first < shown.timing.overdue_days + shown.timing.due_days)
    == is_late(db, id, promise, today, day, today)
}

// The harm: whatever the rhythm and the grace, a gap isn't overdue while its owner has had no day
// to answer in, and can't be put off for more than a quarter and 30 days.
pub proof fn deadlines_are_fair(db: State, id: Str, promise: Promise, today: Day, day: Day) {
  require kind_on(db, id, promise, today, day) is :unanswered | :unowned
  claim if day + 1 == today and is_answerable(db, promise, day, day) {
    not is_overdue(db, id, promise, today, day)
  }

  claim if promise.schedule.rhythm != :no_rhythm and today - day > 91 + 30 {
    is_overdue(db, id, promise, today, day)
  }
}
