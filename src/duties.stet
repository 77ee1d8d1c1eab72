// What each owner can speak for, and which of those days are open. src/backlogs.stet counts them.
import format { Flat }
import server/backend { Now, User }
import ../share/days { Day, Span }
import ../share/paging { Position }
import ../share/segments { Kind, Segment }
import ./access
import ./backlogs { Portion }
import ./coverage
import ./deadlines
import ./dossiers { Dossier, Listing }
import ./holding
import ./records { Description, Promise }
import ./state { State }
import ./truth

pub data Due { span: Span, deadline: Day }

// One person's part in a promise. `held` is all the past days that they held it, and the other
// lists are among those. The last three are among the unanswered ones.
pub data Duty {
  key promise_id: Text,
  description: Description,
  held: List<Span>,
  unanswered: List<Span>,
  unknown: List<Span>,
  overdue: List<Span>,
  due: List<Due>,
  not_due_yet: List<Span>,
}

spec fn Duty.shows_overdue(self, db: State, person_id: Str, today: Day) -> Bool {
  db.promises.row(@promise_id) is some(promise) and every day: Int {
    coverage.covers(@overdue, day)
      == (holding.held_on(promise, person_id, day)
        and truth.is_overdue(db, @promise_id, promise, today, day))
  }
}

pub fn Duty.new(dossier: Dossier, person_id: Str) -> Duty {
  claim result.is_from(dossier, person_id)

  theirs = segments_held(dossier, person_id)
  Duty {
    promise_id: dossier.id,
    description: dossier.promise.description,
    held: spans_of(theirs, kind => kind.is_past()),
    unanswered: spans_of(theirs, kind => kind is :unanswered),
    unknown: spans_of(theirs, kind => kind is :unknown),
    overdue: coverage.joined(theirs.filter_map(segment => segment.overdue())),
    due: by_deadline(dossier.promise, theirs),
    not_due_yet: coverage.joined(theirs.filter_map(segment => segment.not_due_yet())),
  }
}

// A grace can outlast the next period, so one gap's due days may have several deadlines.
fn by_deadline(promise: Promise, timeline: [Segment]) -> List<Due> {
  var found = List<Due>()
  for segment in timeline {
    var rest = segment.due()
    while rest is some(span) {
      closing = deadlines.closing_day(promise, segment.owners, span.first)
      (last, deadline) = (min(closing, span.last), closing + promise.schedule.grace)
      if found.last() is some(previous)
          and previous.deadline == deadline
          and previous.span.last + 1 == span.first {
        found[found.size - 1].span.last = last
      } else {
        found.push(Due { span: Span { first: span.first, last }, deadline })
      }

      rest = days.span_of(last + 1, span.last)
    }
  }

  found
}

fn segments_held(dossier: Dossier, person_id: Str) -> List<Segment> {
  dossier.segments.filter(segment => segment.is_held_by(person_id))
}

fn spans_of(timeline: [Segment], counts: fn(Kind) -> Bool) -> List<Span> {
  coverage.joined(timeline.filter(segment => counts(segment.kind)).map(segment => segment.span))
}

// `timeline` has only the days that are the user's.
pub data Entry { duty: Duty, timeline: List<Segment> }

// The counts of days are of every page.
pub data Worklist {
  today: Day,
  entries: List<Entry>,
  days_waiting: Int,
  days_not_due_yet: Int,
  position: Flat<Position>,
}

const page_size = 10

// The promises that the user has held for at least a day. The most pressing come first.
export query worklist(user: User, db: State, now: Now, page: Int = 1) -> Worklist {
  claim succeeds
    and every entry in result.entries { access.is_entitled(db, user, entry.duty.promise_id) }
  claim succeeds
    and every entry in result.entries { entry.duty.shows_overdue(db, user.id, db.day_of(now)) }

  today = db.day_of(now)
  all = backlogs.by_promise(db, user, today)
  shown = paging.page_of(all.sorted_by(rank), page_size, page)
  Worklist {
    today,
    entries: shown.items.map(it => Entry(db, user, it.listing, today)),
    days_waiting: all.sum(it => it.backlog.waiting),
    days_not_due_yet: all.sum(it => it.not_due_yet),
    position: shown.position,
  }
}

// The lowest is the most pressing.
fn rank(portion: Portion) -> Int {
  if portion.backlog.overdue > 0 { return 0 }
  if portion.backlog.due > 0 { return 1 }
  if portion.backlog.waiting + portion.not_due_yet > 0 { 2 } else { 3 }
}

export query days_waiting(user: User, db: State, now: Now) -> Int {
  backlogs.by_promise(db, user, db.day_of(now)).sum(it => it.backlog.waiting)
}

fn Entry.new(db: State, user: User, listing: Listing, today: Day) -> Entry {
  proved require listing.is_true(db, user)
  claim succeeds
    and result.duty.promise_id == listing.id
    and result.duty.shows_overdue(db, user.id, today)

  dossier = dossiers.open(db, user, listing, today)
  duty = Duty(dossier, user.id)
  proof overdue_days_are_exact(db, dossier, user.id, today, duty)
  Entry { duty, timeline: segments_held(dossier, user.id) }
}

// ## For the proofs

spec fn Duty.is_from(self, dossier: Dossier, person_id: Str) -> Bool {
  @promise_id == dossier.id and every day: Int {
    coverage.covers(@overdue, day) == any segment in dossier.segments {
      (any owner in segment.owners { owner.id == person_id })
        and segment.overdue()?.has(day) == true
    }
  }
}

proof fn overdue_days_are_exact(
  db: State,
  dossier: Dossier,
  person_id: Str,
  today: Day,
  duty: Duty,
) {
  require dossier.is_true(db, today) and duty.is_from(dossier, person_id)
  claim duty.shows_overdue(db, person_id, today)

  truth.no_day_is_missed(dossier.segments, dossier.promise.term.first, dossier.promise.term.last)
  prove every segment in dossier.segments {
    every day in segment.span.first..=segment.span.last {
      (day - segment.span.first < segment.timing.overdue_days)
        == truth.is_overdue(db, dossier.id, dossier.promise, today, day)
    }
  } by {
    truth.lateness_is_exact(db, dossier.id, dossier.promise, today, segment, day)
  }
}
