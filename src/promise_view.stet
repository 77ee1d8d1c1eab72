// All that's shown about one promise.
import server/backend { User }
import ../share/days { Span }
import ./access
import ./people { Named }
import ./records { Assignment, Description }
import ./state { State }

pub data ShownAssignment { assignment: Assignment, owner: Named }

pub data PromiseView {
  id: Text,
  description: Description,
  term: Span,
  assignments: List<ShownAssignment>,
}

export query get(user: User, db: State, id: Text) -> PromiseView {
  promise = access.promise(db, user, id)
  PromiseView {
    id,
    description: promise.description,
    term: promise.term,
    assignments: promise.assignments.map(assignment => ShownAssignment {
      assignment,
      owner: people.named(db, assignment.owner_id),
    }),
  }
}
