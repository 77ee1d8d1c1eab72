// Gathers what's known about a promise, for the screens to draw on.
import server/backend { User }
import ../share/days { Day }
import ../share/segments { Kind, Segment }
import ./access
import ./people
import ./records { Promise, Statement }
import ./state { State }
import ./timeline { Status, Stretch }

// `segments` covers the promise's whole term, with the days to come.
pub data Dossier {
  id: Text,
  promise: Promise,
  statements: List<(Text, Statement)>,
  segments: List<Segment>,
}

pub fn one(db: State, user: User, id: Str, today: Day) -> Dossier {
  gather(db, user, id, access.promise(db, user, id), today)
}

// Every promise that the user may see, by contract and then in the order that they were added.
pub fn all(db: State, user: User, today: Day) -> List<Dossier> {
  gather_each(db, user, access.promises(db, user), today)
}

// Those of them that a person is assigned to, for any dates.
pub fn assigned_to(db: State, user: User, person_id: Str, today: Day) -> List<Dossier> {
  theirs = access.promises(db, user).filter(((_, promise)) => promise.is_assigned_to(person_id))
  gather_each(db, user, theirs, today)
}

fn gather_each(db: State, user: User, promises: [(Text, Promise)], today: Day) -> List<Dossier> {
  var found = promises.map(((id, promise)) => gather(db, user, id, promise, today))
  found.sort_by(dossier => records.contract_key(dossier.promise.description.contract))
  found
}

fn gather(db: State, user: User, id: Str, promise: Promise, today: Day) -> Dossier {
  statements = access.statements(db, user, id)
  past = timeline.past(promise, statements.map(it => it.1), today)
  segments = past.map(stretch => segment(db, stretch, is_past: true))
    + timeline.ahead(promise, today).map(stretch => segment(db, stretch, is_past: false))

  Dossier { id, promise, statements, segments }
}

fn segment(db: State, stretch: Stretch, is_past: Bool) -> Segment {
  Segment {
    span: stretch.span,
    kind: kind_of(stretch.status, is_past, is_owned: not stretch.owner_ids.is_empty()),
    owners: stretch.owner_ids.map(id => people.named(db, id)).sorted_by(person => person.name),
  }
}

table kind_of(status: Status, is_past: Bool, is_owned: Bool) -> Kind {
  _        | false | true  => :upcoming
  _        | false | false => :vacant
  :kept    | true  | _     => :kept
  :broken  | true  | _     => :broken
  :unknown | true  | _     => :unknown
  :gap     | true  | true  => :unanswered
  :gap     | true  | false => :unowned
}
