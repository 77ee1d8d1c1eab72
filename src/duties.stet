// What each owner can speak for, and what's still waiting for them.
import server/backend { Now, User }
import ../share/days { Day, Span }
import ../share/segments { Kind, Segment }
import ./access
import ./coverage
import ./dossiers { Dossier }
import ./records { Description }
import ./state { State }

// One person's part in a promise. `held` is all the past days that they held it, and the other two
// lists are among those.
pub data Duty {
  key promise_id: Text,
  description: Description,
  held: List<Span>,
  unanswered: List<Span>,
  unknown: List<Span>,
}

pub fn Duty.new(dossier: Dossier, person_id: Str) -> Duty {
  theirs = segments_held(dossier, person_id)
  Duty {
    promise_id: dossier.id,
    description: dossier.promise.description,
    held: spans_of(theirs, kind => kind.is_past()),
    unanswered: spans_of(theirs, kind => kind is :unanswered),
    unknown: spans_of(theirs, kind => kind is :unknown),
  }
}

fn segments_held(dossier: Dossier, person_id: Str) -> List<Segment> {
  dossier.segments.filter(segment => segment.owners.any(owner => owner.id == person_id))
}

fn spans_of(timeline: [Segment], counts: fn(Kind) -> Bool) -> List<Span> {
  coverage.joined(timeline.filter(segment => counts(segment.kind)).map(segment => segment.span))
}

pub fn Duty.days_waiting(self) -> Int { @unanswered.sum(span => span.day_count()) }

// `timeline` has only the days that are the user's.
pub data Entry { duty: Duty, timeline: List<Segment> }

pub data Worklist { today: Day, entries: List<Entry>, days_waiting: Int }

// The promises that the user has held for at least a day. Those that are waiting come first.
export query worklist(user: User, db: State, now: Now) -> Worklist {
  claim succeeds
    and every entry in result.entries { access.is_entitled(db, user, entry.duty.promise_id) }

  today = db.day_of(now)
  entries = dossiers.assigned_to(db, user, user.id, today)
    .map(dossier => Entry {
      duty: Duty(dossier, user.id),
      timeline: segments_held(dossier, user.id),
    })
    .filter(entry => not entry.duty.held.is_empty())
    .sorted_by(entry => entry.duty.unanswered.is_empty())

  Worklist { today, days_waiting: entries.sum(entry => entry.duty.days_waiting()), entries }
}

export query days_waiting(user: User, db: State, now: Now) -> Int {
  worklist(user, db, now).days_waiting
}
