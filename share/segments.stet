// A timeline as people are shown it.
import ./days { Day, Span }

// How someone is shown beside an assignment or a statement. It leaves out their email address.
pub data Named { key id: Text, name: Text, has_left: Bool }

pub fn Named.text(self) -> Text {
  if @has_left { "{@name} (left)" } else { @name }
}

// How a stretch's owners have to be written, as the claims put it.
pub spec fn roll_call(people: [Named]) -> Text {
  claim every person in people { result.contains(person.name) } by {
    prove marked(person).starts_with(person.name)
    prove people.map(marked).join(" and ").contains(marked(person))
  }

  if people.size == 0 { "Nobody" } else { people.map(marked).join(" and ") }
}

spec fn marked(person: Named) -> Text {
  if person.has_left { person.name + " (left)" } else { person.name }
}

pub fn names_text(people: [Named]) -> Text {
  claim result == roll_call(people)

  if people.is_empty() { "Nobody" } else { people.map(person => person.text()).join(" and ") }
}

// The last two are for today and the days to come.
pub table Kind | label: Str {
  kept         | "Kept"
  broken       | "Broken"
  unknown      | "Unknown"
  unanswered   | "Gap: no statement"
  unowned      | "Gap: no owner"
  upcoming     | "Still to come"
  vacant       | "No owner yet"
}

pub fn Kind.is_gap(self) -> Bool { self is :unanswered | :unowned }

pub fn Kind.is_past(self) -> Bool { self is not :upcoming | :vacant }

// A gap begins with its overdue days, and its due ones come next. If it has a deadline, which is
// that of its first day, the rest aren't due yet.
pub data Timing { overdue_days: Size = 0, due_days: Size = 0, deadline: Day? = none }

// `reworded_days` is how many of its days are kept under earlier words. Only a gap has any
// `timing`.
pub data Segment { span: Span, kind: Kind, owners: List<Named>, reworded_days: Int, timing: Timing }

pub fn Segment.text(self) -> Text {
  heading: Text = "{@span.text()} · {@kind.label}"
  if @owners.is_empty() { heading } else { "{heading} · {names_text(@owners)}" }
}

pub fn Segment.is_held_by(self, person_id: Str) -> Bool {
  @owners.any(owner => owner.id == person_id)
}

pub fn Segment.overdue(self) -> Span? {
  days.span_of(@span.first, @span.first + @timing.overdue_days - 1)
}

pub fn Segment.due(self) -> Span? {
  first = @span.first + @timing.overdue_days
  days.span_of(first, first + @timing.due_days - 1)
}

pub fn Segment.not_due_yet(self) -> Span? {
  if @timing.deadline is none { return none }
  days.span_of(@span.first + @timing.overdue_days + @timing.due_days, @span.last)
}

pub fn lateness_text(overdue: Int, due: Int) -> Text {
  "{days.count_text(overdue)} overdue and {due.with_commas()} due"
}

// Widens days that have no owner to all such days on either side, which may run on past today.
pub fn vacancy_around(timeline: [Segment], ownerless: Span) -> Span {
  owned = timeline.filter(segment => not segment.owners.is_empty()).map(segment => segment.span)
  (term_first, term_last) = (timeline[0].span.first, timeline[timeline.size - 1].span.last)
  Span {
    first: owned.last_where(span => span.last < ownerless.first).map(span => span.last + 1)
      else term_first,
    last: owned.first_where(span => span.first > ownerless.last).map(span => span.first - 1)
      else term_last,
  }
}

// Says who had the promise on either side of days that have no owner.
pub fn neighbors_text(timeline: [Segment], ownerless: Span) -> Text {
  vacancy = vacancy_around(timeline, ownerless)
  match (owners_text(timeline, vacancy.first - 1), owners_text(timeline, vacancy.last + 1)) {
    (some(earlier), some(later)) => "After {earlier}, before {later}"
    (some(earlier), none) => "After {earlier}"
    (none, some(later)) => "Before {later}"
    (none, none) => "Never assigned"
  }
}

fn owners_text(timeline: [Segment], day: Int) -> Text? {
  (try timeline.first_where(segment => segment.span.has(day))).owners
    .map(it => it.name)
    .join(" and ")
}
