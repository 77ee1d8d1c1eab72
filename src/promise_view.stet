// All that's shown about one promise.
import server/backend { Now, User }
import ../share/days { Span }
import ./access
import ./people { Named }
import ./records { Assignment, Description, Statement, Verdict }
import ./state { State }
import ./timeline { Stretch }

pub data ShownAssignment { assignment: Assignment, owner: Named }

pub data ShownStatement {
  key id: Text,
  author: Named,
  span: Span,
  verdict: Verdict,
  note: Text,
  made_at: Moment,
}

pub data PromiseView {
  id: Text,
  description: Description,
  term: Span,
  assignments: List<ShownAssignment>,
  statements: List<ShownStatement>,
  past: List<Stretch>,
  ahead: List<Stretch>,
}

export query get(user: User, db: State, now: Now, id: Text) -> PromiseView {
  promise = access.promise(db, user, id)
  (statements, today) = (access.statements(db, user, id), db.today(now))
  PromiseView {
    id,
    past: timeline.past(promise, statements.map(it => it.1), today),
    ahead: timeline.ahead(promise, today),
    description: promise.description,
    term: promise.term,
    assignments: promise.assignments.map(assignment => ShownAssignment {
      assignment,
      owner: people.named(db, assignment.owner_id),
    }),
    statements: statements
      .map(((statement_id, statement)) => shown(db, statement_id, statement)),
  }
}

fn shown(db: State, id: Str, statement: Statement) -> ShownStatement {
  Statement { author_id, span, verdict, note, made_at, .. } = statement
  ShownStatement { id, author: people.named(db, author_id), span, verdict, note, made_at }
}
