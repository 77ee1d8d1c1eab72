// All that's shown about one promise.
import server/backend { Now, User }
import ../share/days { Span }
import ../share/segments { Named, Segment }
import ./dossiers
import ./people
import ./records { Assignment, Description, Statement, Verdict }
import ./state { State }

pub data ShownAssignment { assignment: Assignment, owner: Named }

pub data ShownStatement {
  key id: Text,
  author: Named,
  span: Span,
  verdict: Verdict,
  note: Text,
  made_at: Moment,
}

pub data PromiseView {
  id: Text,
  description: Description,
  term: Span,
  assignments: List<ShownAssignment>,
  statements: List<ShownStatement>,
  segments: List<Segment>,
}

export query get(user: User, db: State, now: Now, id: Text) -> PromiseView {
  dossiers.Dossier { promise, statements, segments, .. } = dossiers.one(db, user, id, db.today(now))
  PromiseView {
    id,
    segments,
    description: promise.description,
    term: promise.term,
    assignments: promise.assignments.map(assignment => ShownAssignment {
      assignment,
      owner: people.named(db, assignment.owner_id),
    }),
    statements: statements.map(((statement_id, statement)) => shown(db, statement_id, statement)),
  }
}

fn shown(db: State, id: Str, statement: Statement) -> ShownStatement {
  Statement { author_id, span, verdict, note, made_at, .. } = statement
  ShownStatement { id, author: people.named(db, author_id), span, verdict, note, made_at }
}
