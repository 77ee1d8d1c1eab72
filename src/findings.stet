// Every stretch that an administrator should look into, across all the promises.
import fields
import server/backend { Now, Staff, User }
import ../share/days { Day, Span }
import ../share/segments { Kind, Named, Segment }
import ./dossiers { Dossier }
import ./holding
import ./records { Promise, Verdict }
import ./roles
import ./state { State }
import ./truth

// `ahead` is for days from today on that have no owner, or only owners who have left.
pub type Concern = gaps | broken | unknown | ahead

pub data Finding {
  id: Text,
  concern: Concern,
  promise_id: Text,
  title: Text,
  contract: Text,
  kind: Kind,
  span: Span,
  day_count: Int?,  // none if it has no end
  overdue_days: Int,
  deadline: Day?,  // the earliest of its days'
  owner: Text,
  each_owner: List<Text>,  // the same names apart, to filter by
  vacancy: Vacancy?,       // if it has no owner
}

pub Finding is fields.Fields

// All the days in a row that have no owner, and who is on either side of them.
pub data Vacancy { span: Span, neighbors: Text }

// ## What the list has to say

// The list that a day of this kind belongs on, if any.
spec fn concern_for(kind: Kind, owners: [Named]) -> Concern? {
  match kind {
    :unanswered | :unowned => :gaps
    :broken => :broken
    :unknown => :unknown
    :kept => none
    :vacant => :ahead
    :upcoming => if any owner in owners { not owner.has_left } { none } else { :ahead }
  }
}

spec fn Finding.shows(self, promise: Promise, segment: Segment) -> Bool {
  @title == promise.description.title
    and records.is_same_contract(@contract, promise.description.contract)
    and @span == segment.span
    and @kind == segment.kind
    and @overdue_days == segment.timing.overdue_days
    and @deadline == segment.timing.deadline
    and concern_for(segment.kind, segment.owners) == @concern
    and @owner == segments.roll_call(segment.owners)
    and (@span.last == days.forever or @day_count == @span.last - @span.first + 1)
}

// Whether the finding says what a true segment of that promise's timeline does.
spec fn Finding.is_true(self, db: State, today: Day) -> Bool {
  db.promises.row(@promise_id) is some(promise)
    and promise.term.contains(@span)
    and any segment: Segment {
      @shows(promise, segment) and truth.is_true(db, @promise_id, promise, today, segment)
    }
}

// Whether each day that's a gap, broken, unknown or in need of an owner is in one of the findings.
spec fn are_complete(found: [Finding], db: State, id: Str, today: Day) -> Bool {
  db.promises.row(id) is some(promise) and every day in promise.term.first..=promise.term.last {
    if truth.needs_attention(db, id, promise, today, day) {
      any finding in found { finding.promise_id == id and finding.span.has(day) }
    }
  }
}

spec fn Finding.names_owners_on(self, db: State, promise: Promise, day: Int) -> Bool {
  (truth.is_owned(promise, day) or @owner == "Nobody") and every person_id: Text {
    if holding.held_on(promise, person_id, day) {
      db.people.row(person_id) is some(person) and @owner.contains(person.name)
    }
  }
}

// The harm, worded apart from the rest: a past day that nobody has spoken for is never missing from
// the gaps, and none of its owners goes unnamed.
pub proof fn no_gap_goes_unseen(
  staff: Staff,
  db: State,
  now: Now,
  id: Str,
  promise: Promise,
  day: Int,
) {
  require roles.is_administrator(staff.role) and db.promises.row(id) == promise
  require promise.term.has(day) and day < db.day_of(now)
  require every verdict: Verdict { not truth.is_said(db, id, verdict, day) }
  claim if list(staff, db, now) returns found {
    any it in found {
      it.promise_id == id
        and it.span.has(day)
        and it.concern is :gaps
        and it.names_owners_on(db, promise, day)
    }
  }

  if list(staff, db, now) returns found {
    prove are_complete(found, db, id, db.day_of(now))
    prove every it in found {
      if it.promise_id == id and it.span.has(day) {
        it.concern is :gaps and it.names_owners_on(db, promise, day)
      }
    } by {
      uncovered_day_is_a_gap(it, db, db.day_of(now), promise, day)
    }
  }
}

// ## Working it out

export query list(staff: Staff, db: State, now: Now) -> List<Finding> {
  claim succeeds and every finding in result { finding.is_true(db, db.day_of(now)) }
  claim succeeds
    and if roles.is_administrator(staff.role) {
      every id, _ in db.promises.contents() { are_complete(result, db, id, db.day_of(now)) }
    }

  today = db.day_of(now)
  all = dossiers.all(db, User.of_staff(staff), today)
  var found = List<Finding>()
  for done, dossier in all {
    invariant every finding in found { finding.is_true(db, today) }
    invariant every earlier in all[..done] { are_complete(found, db, earlier.id, today) }

    more = found_in(dossier)
    proof are_faithful(more, dossier, db, today)
    found.append(more)
  }

  found
}

fn found_in(dossier: Dossier) -> List<Finding> {
  proved require records.is_same_contract(dossier.contract, dossier.promise.description.contract)
  claim are_from(result, dossier)

  dossier.segments.filter_map(segment => finding(dossier, segment))
}

fn finding(dossier: Dossier, segment: Segment) -> Finding? {
  proved require records.is_same_contract(dossier.contract, dossier.promise.description.contract)
  claim (result is none) == (concern_for(segment.kind, segment.owners) is none)
  claim if result is some(found) {
    found.promise_id == dossier.id and found.shows(dossier.promise, segment)
  }

  Segment { span, kind, owners, timing, .. } = segment
  Finding {
    id: "{dossier.id} {span.first}",
    concern: try concern_of(kind, have_all_left: owners.all(owner => owner.has_left)),
    promise_id: dossier.id,
    title: dossier.promise.description.title,
    contract: dossier.contract,
    kind,
    span,
    day_count: if span.last == days.forever { none } else { span.day_count() },
    overdue_days: timing.overdue_days,
    deadline: timing.deadline,
    owner: segments.names_text(owners),
    each_owner: if owners.is_empty() { ["Nobody"] } else { owners.map(owner => owner.text()) },
    vacancy: if owners.is_empty() { Vacancy(dossier.segments, span) } else { none },
  }
}

fn Vacancy.new(timeline: [Segment], ownerless: Span) -> Vacancy {
  Vacancy {
    span: segments.vacancy_around(timeline, ownerless),
    neighbors: segments.neighbors_text(timeline, ownerless),
  }
}

table concern_of(kind: Kind, have_all_left: Bool) -> Concern? {
  :unanswered or :unowned | _     => :gaps
  :broken                 | _     => :broken
  :unknown                | _     => :unknown
  :vacant                 | _     => :ahead
  :upcoming               | true  => :ahead
  :upcoming               | false => none
  :kept                   | _     => none
}

// ## For the proofs

spec fn are_from(found: [Finding], dossier: Dossier) -> Bool {
  (every it in found {
    it.promise_id == dossier.id
      and any segment in dossier.segments { it.shows(dossier.promise, segment) }
  })
    and every segment in dossier.segments {
      concern_for(segment.kind, segment.owners) is none
        or any it in found { it.span == segment.span }
    }
}

proof fn are_faithful(found: [Finding], dossier: Dossier, db: State, today: Day) {
  require dossier.is_true(db, today) and are_from(found, dossier)
  claim every finding in found { finding.is_true(db, today) }
  claim are_complete(found, db, dossier.id, today)

  truth.no_day_is_missed(dossier.segments, dossier.promise.term.first, dossier.promise.term.last)
}

proof fn uncovered_day_is_a_gap(found: Finding, db: State, today: Day, promise: Promise, day: Int) {
  require found.is_true(db, today) and db.promises.row(found.promise_id) == promise
  require found.span.has(day) and day < today
  require every verdict: Verdict { not truth.is_said(db, found.promise_id, verdict, day) }
  claim found.concern is :gaps and found.names_owners_on(db, promise, day)
}
