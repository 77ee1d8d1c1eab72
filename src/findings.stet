// Every stretch that an administrator should look into, across all the promises.
import fields
import server/backend { Now, Staff, User }
import ../share/days { Span }
import ../share/segments { Kind, Segment }
import ./dossiers { Dossier }
import ./state { State }

// `ahead` is for days from today on that have no owner, or only owners who have left.
pub type Concern = gaps | broken | unknown | ahead

pub data Finding {
  id: Text,
  concern: Concern,
  promise_id: Text,
  title: Text,
  contract: Text,
  kind: Kind,
  span: Span,
  day_count: Int?,  // none if it has no end
  owner: Text,
  vacancy: Vacancy?,  // if it has no owner
}

pub Finding is fields.Fields

// All the days in a row that have no owner, and who is on either side of them.
pub data Vacancy { span: Span, neighbors: Text }

export query list(staff: Staff, db: State, now: Now) -> List<Finding> {
  dossiers.all(db, User.of_staff(staff), db.day_of(now)).flat_map(dossier => found_in(dossier))
}

fn found_in(dossier: Dossier) -> List<Finding> {
  dossier.segments.filter_map(segment => finding(dossier, segment))
}

fn finding(dossier: Dossier, segment: Segment) -> Finding? {
  Segment { span, kind, owners } = segment
  Finding {
    id: "{dossier.id} {span.first}",
    concern: try concern_of(kind, have_all_left: owners.all(owner => owner.has_left)),
    promise_id: dossier.id,
    title: dossier.promise.description.title,
    contract: dossier.promise.description.contract,
    kind,
    span,
    day_count: if span.last == days.forever { none } else { span.day_count() },
    owner: segments.names_text(owners),
    vacancy: if owners.is_empty() { Vacancy(dossier.segments, span) } else { none },
  }
}

fn Vacancy.new(timeline: [Segment], ownerless: Span) -> Vacancy {
  Vacancy {
    span: segments.vacancy_around(timeline, ownerless),
    neighbors: segments.neighbors_text(timeline, ownerless),
  }
}

table concern_of(kind: Kind, have_all_left: Bool) -> Concern? {
  :unanswered or :unowned | _     => :gaps
  :broken                 | _     => :broken
  :unknown                | _     => :unknown
  :vacant                 | _     => :ahead
  :upcoming               | true  => :ahead
  :upcoming               | false => none
  :kept                   | _     => none
}
