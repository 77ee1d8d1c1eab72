// The rows that the server saves. A form shows the message that follows each `where`.
import unicode
import ../share/days { Day, Span }
import ../share/schedules { Schedule }
import ./roles { Role }

pub type Name = Text
  where not it.is_blank() and it.char_count() <= 100, "Enter a name of up to 100 characters."

pub type Title = Text
  where not it.is_blank() and it.char_count() <= 200, "Fill this in, with up to 200 characters."

pub type Clause = Text where it.char_count() <= 40, "Keep this to 40 characters."
pub type Prose = Text where it.char_count() <= 4_000, "Keep this to 4,000 characters."

// Two names have the same key if they differ only in case or spacing.
pub fn name_key(name: Str) -> Text { unicode.words(unicode.name_key(name)).join(" ") }

// Someone who has left keeps their row, since old assignments and statements still name them.
pub data Person {
  name: Name,
  has_left: Bool = false,
  reminded_on: Day? = none,   // when their last reminder was queued
  mailed_at: Moment? = none,  // when one last went out, which an outage can make later
}

// The daily round of reminders. `check_at` is when to see whether it's time for the next.
pub data Round { made_at: Moment?, check_at: Moment }

// What was promised, and where. `wording` is what the contract says.
pub data Description { title: Title, contract: Title, clause: Clause, wording: Prose }

// Promises are in the same contract if its name differs only in case or spacing.
pub fn contract_key(contract: Str) -> Text { name_key(contract) }

pub spec fn is_same_contract(one: Str, other: Str) -> Bool {
  one == other
    or (contract_key(one) returns _
      and contract_key(other) returns _
      and contract_key(one) == contract_key(other))
}

pub fn Description.reads_as(self, other: Description) -> Bool {
  @title == other.title
    and @clause == other.clause
    and @wording == other.wording
    and (@contract == other.contract or contract_key(@contract) == contract_key(other.contract))
}

// The name that each contract is shown under, by its key, which is the first of its spellings.
pub fn first_spellings(contracts: [Text]) -> Map<Text, Text> {
  claim every key, name in result { contract_key(name) returns _ and contract_key(name) == key }

  Map.of(contracts.reversed(), name => (contract_key(name), Text(name)))
}

pub data Assignment { key id: Text, owner_id: Text, span: Span }

// `term` is the days on which the promise is in force. An assignment only counts on those.
pub data Promise {
  description: Description,
  term: Span,
  assignments: List<Assignment> = [],
  schedule: Schedule = Schedule {},
}

pub fn Promise.is_assigned_to(self, person_id: Str) -> Bool {
  @assignments.any(assignment => assignment.owner_id == person_id)
}

// An assignment to days on which the promise is never in force would let its owner read the
// promise, without ever holding it.
pub fn Promise.is_idle(self, assignment: Assignment) -> Bool {
  assignment.span.overlap(@term) is none
}

// The first assignment that this edit of `was` leaves idle. One that already was may stay, since
// an earlier release allowed that, and two of them could otherwise never be removed.
pub fn Promise.newly_idle(self, was: Promise) -> Assignment? {
  claim (result is none) == (every assignment in @assignments {
    (any day: Int { assignment.span.has(day) and @term.has(day) })
      or (was.assignments.has(assignment) and was.is_idle(assignment))
  })

  @assignments.first_where(it => @is_idle(it) and not (was.assignments.has(it) and was.is_idle(it)))
}

// Finds someone who has two assignments to the same days, and those days.
pub fn Promise.first_double(self) -> (Text, Span)? {
  claim (result is none) == (every i, one in @assignments {
    every other in @assignments[..i] {
      one.owner_id != other.owner_id
        or one.span.last < other.span.first
        or other.span.last < one.span.first
    }
  })

  for i, one in @assignments {
    for other in @assignments[..i] {
      if one.owner_id == other.owner_id and one.span.overlap(other.span) is some(shared) {
        return (one.owner_id, shared)
      }
    }
  }

  none
}

// What a new promise is compared with, in place of an earlier version.
pub fn Promise.unassigned(self) -> Promise { Promise { ..self, assignments: [] } }

// A promise as one change left it.
pub data Version { by_id: Text, at: Moment, promise: Promise }

pub type Verdict = kept | broken | unknown

pub data Withdrawal { by_id: Text, at: Moment, reason: Title }

pub data Statement {
  author_id: Text,
  span: Span,
  verdict: Verdict,
  note: Prose,
  made_at: Moment,
  withdrawal: Withdrawal? = none,
}

// A statement counts until it's withdrawn.
pub fn Statement.stands(self) -> Bool { @withdrawal is none }

// A statement without its words. A company's notes can add up to more than a request has room for,
// so code that doesn't show them works from these.
pub data Gist {
  id: Text,
  author_id: Text,
  span: Span,
  verdict: Verdict,
  made_at: Moment,
  withdrawn_by_id: Text?,
}

pub fn Gist.stands(self) -> Bool { @withdrawn_by_id is none }

pub fn Statement.gist(self, id: Str) -> Gist {
  Gist {
    id,
    author_id: @author_id,
    span: @span,
    verdict: @verdict,
    made_at: @made_at,
    withdrawn_by_id: @withdrawal?.by_id,
  }
}

// ## The company's history

// Someone, and the name that they had at the time.
pub data Mention { id: Text, name: Text }

pub data Tenure { owner: Mention, span: Span }

pub data Deleted {
  promise_id: Text,
  title: Title,
  contract: Title,
  term: Span,
  owners: List<Tenure>,
}

// A change of term that took past days out of force. The title and contract are as it saved them.
pub data Shortened {
  promise_id: Text,
  title: Title,
  contract: Title,
  was: Span,
  now: Span,
  past_days_lost: Int,
}

pub type CompanyChange =
  | deletion(Deleted)
  | time_zone(was: Text, now: Text)
  | rename(person_id: Text, was: Name, now: Name)
  | invitation(person: Mention, email: Text, role: Role)
  | role_change(person: Mention, was: Role, now: Role)
  | shortening(Shortened)

pub data CompanyEvent { by: Mention, at: Moment, change: CompanyChange }

// The entry that an edit calls for, if it takes any past day from the term that the promise had.
pub fn shortening_of(promise_id: Str, was: Span, edited: Promise, today: Day) -> CompanyChange? {
  claim (result is none)
    == every day in was.first..=was.last { day >= today or edited.term.has(day) }

  past = try days.span_of(was.first, min(was.last, today - 1))
  past_days_lost = past.day_count() - (past.overlap(edited.term)?.day_count() else 0)
  if past_days_lost == 0 { return none }

  Description { title, contract, .. } = edited.description
  CompanyChange.shortening(Shortened {
    promise_id,
    title,
    contract,
    was,
    now: edited.term,
    past_days_lost,
  })
}
