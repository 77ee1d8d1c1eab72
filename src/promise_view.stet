// All that's shown about one promise.
import server/backend { Now, User }
import ../share/days { Day, Span }
import ../share/schedules { Schedule }
import ../share/segments { Kind, Named, Segment }
import ./access
import ./dossiers { Dossier }
import ./duties { Duty }
import ./history
import ./people
import ./records { Assignment, Description, Statement, Verdict }
import ./state { State }
import ./truth

pub data ShownAssignment { assignment: Assignment, owner: Named }

pub data ShownWithdrawal { by: Named, day: Day, reason: Text }

pub data ShownStatement {
  key id: Text,
  author: Named,
  span: Span,
  kind: Kind,
  note: Text,
  made_on: Day,
  withdrawal: ShownWithdrawal?,
  may_withdraw: Bool,
  is_reworded_since: Bool,
}

spec fn ShownStatement.is_true(self, db: State, promise_id: Str) -> Bool {
  access.on_record(db, promise_id, @id) is some(saved)
    and @author.id == saved.author_id
    and truth.is_named(db, @author)
    and @span == saved.span
    and @kind.name == saved.verdict.name
    and @note == saved.note
    and (@withdrawal is none) == (saved.withdrawal is none)
    and db.promises.row(promise_id) is some(promise)
    and @is_reworded_since != truth.reads_as_when_made(db, promise_id, promise, @id)
}

// The assignments come before the timeline, or src/access.tests doesn't find their ids.
pub data PromiseView {
  id: Text,
  today: Day,
  may_change: Bool,
  duty: Duty,  // the user's
  description: Description,
  term: Span,
  schedule: Schedule,
  assignments: List<ShownAssignment>,
  segments: List<Segment>,
  statements: List<ShownStatement>,
}

export query get(user: User, db: State, now: Now, id: Text) -> PromiseView {
  claim succeeds == (db.promises.row(id) is not none and access.is_entitled(db, user, id))
  claim if succeeds { truth.is_timeline(db, id, db.day_of(now), result.segments) }

  // Every statement stays visible, even one that's outranked or withdrawn.
  claim if succeeds {
    every key, _ in db.statements.contents() {
      if key.0 == id {
        any listed in result.statements { listed.id == key.1 }
      }
    }
  }

  claim if succeeds {
    every listed in result.statements { listed.is_true(db, id) }
  }

  // It offers just the withdrawals that would be accepted.
  claim if succeeds {
    every listed in result.statements {
      access.on_record(db, id, listed.id) is some(saved)
        and listed.may_withdraw == access.may_withdraw(db, id, user.id, user.role, saved)
    }
  }

  today = db.day_of(now)
  dossier = dossiers.one(db, user, id, today)
  Dossier { promise, segments, .. } = dossier
  statements = access.statements(db, user, id)
  vouched = access.days_vouched(db, user, id, user.id)
  compared = history.compare_words(db, user, id, promise)
  PromiseView {
    id,
    today,
    may_change: access.may_change_promises(user),
    duty: Duty(dossier, user.id),
    description: promise.description,
    term: promise.term,
    schedule: promise.schedule,
    segments,
    assignments: promise.assignments.map(assignment => ShownAssignment {
      assignment,
      owner: people.named(db, assignment.owner_id),
    }),
    statements: statements.map(((statement_id, statement)) => {
      shown(
        db,
        user,
        statement_id,
        statement,
        vouched,
        history.is_reworded_since(compared, statement_id),
      )
    }),
  }
}

fn shown(
  db: State,
  user: User,
  id: Str,
  statement: Statement,
  vouched: [Span],
  is_reworded_since: Bool,
) -> ShownStatement {
  ShownStatement {
    id,
    author: people.named(db, statement.author_id),
    span: statement.span,
    kind: kind_of(statement.verdict),
    note: statement.note,
    made_on: db.day_of(statement.made_at),
    withdrawal: statement.withdrawal.map(it => ShownWithdrawal {
      by: people.named(db, it.by_id),
      day: db.day_of(it.at),
      reason: it.reason,
    }),
    may_withdraw: access.withdrawal_refusal(user.id, user.role, statement, vouched) is none,
    is_reworded_since,
  }
}

table kind_of(verdict: Verdict) -> Kind {
  :kept    => :kept
  :broken  => :broken
  :unknown => :unknown
}
