// Joins a promise's statements and assignments into one timeline.
import ../share/days { Day, Span }
import ./coverage { covers }
import ./holding { held_on }
import ./records { Gist, Promise, Verdict }

pub type Status = kept | broken | unknown | gap

// Days in a row that have the same status and the same owners, of whom there may be none.
pub data Stretch { span: Span, status: Status, owner_ids: List<Text> }

// ## What a timeline has to say

pub spec fn is_said(statements: [Gist], verdict: Verdict, day: Int) -> Bool {
  any statement in statements {
    statement.stands()
      and statement.verdict == verdict
      and statement.span.first <= day <= statement.span.last
  }
}

spec fn status_on(statements: [Gist], day: Int) -> Status {
  if is_said(statements, :broken, day) { return :broken }
  if is_said(statements, :kept, day) { return :kept }
  if is_said(statements, :unknown, day) { :unknown } else { :gap }
}

pub spec fn is_accurate(stretch: Stretch, promise: Promise, statements: [Gist]) -> Bool {
  every day in stretch.span.first..=stretch.span.last {
    stretch.status == status_on(statements, day) and every person_id: Text {
      stretch.owner_ids.has(person_id) == held_on(promise, person_id, day)
    }
  }
}

// Each day from `first` to `last` is in exactly one of the stretches, and no other day is in any.
spec fn run_from(stretches: [Stretch], first: Int, last: Int) -> Bool {
  if stretches.is_empty() { return first > last }
  stretches[0].span.first == first
    and stretches[stretches.size - 1].span.last == last
    and every i in 1..stretches.size { stretches[i].span.first == stretches[i - 1].span.last + 1 }
}

// ## Working it out

// The timeline of the days before today on which the promise was in force.
pub fn past(promise: Promise, statements: [Gist], today: Day) -> List<Stretch> {
  claim run_from(result, promise.term.first, min(promise.term.last, today - 1))
  claim every stretch in result { is_accurate(stretch, promise, statements) }

  // Nobody is told that a day was kept unless someone has said so, and nobody has said otherwise.
  claim every stretch in result {
    every day in stretch.span.first..=stretch.span.last {
      stretch.status != :kept
        or (is_said(statements, :kept, day) and not is_said(statements, :broken, day))
    }
  }

  window = days.span_of(promise.term.first, min(promise.term.last, today - 1)) else return []
  stretches_in(window, promise, statements)
}

// Today and the days to come, which nobody can have spoken for. It's split where the owners change.
pub fn ahead(promise: Promise, today: Day) -> List<Stretch> {
  claim run_from(result, max(promise.term.first, today), promise.term.last)
  claim every stretch in result { is_accurate(stretch, promise, []) }

  window = days.span_of(max(promise.term.first, today), promise.term.last) else return []
  stretches_in(window, promise, [])
}

fn stretches_in(window: Span, promise: Promise, statements: [Gist]) -> List<Stretch> {
  proved require promise.term.first <= window.first and window.last <= promise.term.last
  claim run_from(result, window.first, window.last)
  claim every stretch in result { is_accurate(stretch, promise, statements) }

  evidence = Evidence(statements)
  var stretches = List<Stretch>(), next: Int = window.first
  while days.span_of(next, window.last) is some(rest) {
    invariant window.first <= next <= window.last + 1
    invariant run_from(stretches, window.first, next - 1)
    invariant every stretch in stretches { is_accurate(stretch, promise, statements) }

    stretch = first_stretch(rest, promise, evidence)
    next = stretch.span.last + 1
    extend(edit stretches, stretch)
  }

  stretches
}

// The days for which each verdict has been given.
data Evidence { broken: List<Span>, kept: List<Span>, unknown: List<Span> }

fn Evidence.new(statements: [Gist]) -> Evidence {
  claim every day: Int { result.status(day) == status_on(statements, day) }

  Evidence {
    broken: days_said(statements, :broken),
    kept: days_said(statements, :kept),
    unknown: days_said(statements, :unknown),
  }
}

fn days_said(statements: [Gist], verdict: Verdict) -> List<Span> {
  claim every day: Int { covers(result, day) == is_said(statements, verdict, day) }

  coverage.joined(statements.filter(it => it.stands() and it.verdict == verdict).map(it => it.span))
}

fn Evidence.status(self, day: Int) -> Status {
  if covers(@broken, day) { return :broken }
  if covers(@kept, day) { return :kept }
  if covers(@unknown, day) { :unknown } else { :gap }
}

// The stretch that `rest` begins with, which ends wherever a statement or an assignment might
// change the answer.
fn first_stretch(rest: Span, promise: Promise, evidence: Evidence) -> Stretch {
  proved require promise.term.first <= rest.first and rest.last <= promise.term.last
  claim result.span.first == rest.first and result.span.last <= rest.last
  claim every day in result.span.first..=result.span.last {
    result.status == evidence.status(day) and every person_id: Text {
      result.owner_ids.has(person_id) == held_on(promise, person_id, day)
    }
  }

  assigned = promise.assignments.map(assignment => assignment.span)
  last = min(
    min(
      coverage.last_day_alike(evidence.broken, rest),
      coverage.last_day_alike(evidence.kept, rest),
    ),
    min(coverage.last_day_alike(evidence.unknown, rest), coverage.last_day_alike(assigned, rest)),
  )

  Stretch {
    span: Span { first: rest.first, last },
    status: evidence.status(rest.first),
    owner_ids: holding.owners_on(promise, rest.first),
  }
}

// Adds the stretch that comes next, or lengthens the last one if nothing has changed.
fn extend(edit stretches: List<Stretch>, added: Stretch) {
  if stretches.last() is some(previous)
      and previous.status == added.status
      and previous.owner_ids == added.owner_ids {
    span = Span { first: previous.span.first, last: added.span.last }
    stretches[stretches.size - 1].span = span
  } else {
    stretches.push(added)
  }
}
