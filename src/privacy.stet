// Proves that asking for someone else's promise by its id gets the same answer as if it had never
// existed. Nothing calls this code. The claims on the board and the worklist say that they leave
// such a promise out, and src/access.tests compares every other reply in two worlds.
import calls { Seen }
import server/backend { Now, Tx, User }
import ./history
import ./promise_view
import ./records { Description, Title }
import ./roles { Role }
import ./state { State }
import ./statements { CheckIn }
import ./withdrawals

type Outcome<T, E> = replied(T) | refused(E)

fn outcome<T, E>(call: fn() -> T fails E) -> Outcome<T, E> {
  :replied(call() catch refusal { return :refused(refusal) })
}

// Whether `db` has a promise with this id that isn't the user's, and `other` has none. This doesn't
// ask src/access.stet, or a mistake there would change the rule along with the code.
fn is_hidden(db: State, other: State, user: User, id: Str) -> Bool {
  user.role < Role.administrator.rank()
    and not other.promises.has(id)
    and db.promises.get(id) is some(promise)
    and promise.assignments.all(assignment => assignment.owner_id != user.id)
}

pub fn viewing_tells_nothing(
  db: State,
  other: State,
  user: User,
  now: Now,
  id: Text,
) -> ProofOnly<Bool> fails nothing {
  claim result

  if not is_hidden(db, other, user, id) { return proof_only(true) }
  if_hidden = outcome(() => promise_view.get(user, db, now, id))
  if_missing = outcome(() => promise_view.get(user, other, now, id))
  proof_only(identical(if_hidden, if_missing))
}

pub fn history_tells_nothing(db: State, other: State, user: User, id: Text) -> ProofOnly<Bool>
    fails nothing {
  claim result

  if not is_hidden(db, other, user, id) { return proof_only(true) }
  if_hidden = outcome(() => history.of_promise(user, db, id))
  if_missing = outcome(() => history.of_promise(user, other, id))
  proof_only(identical(if_hidden, if_missing))
}

// This holds whether the promise is deleted, someone else's or their own.
pub fn deleted_history_tells_nothing(
  db: State,
  other: State,
  user: User,
  id: Text,
) -> ProofOnly<Bool> fails nothing {
  claim result

  if user.role >= Role.administrator.rank() or other.promises.has(id) { return proof_only(true) }
  if_hidden = outcome(() => history.of_deleted(user, db, id))
  if_missing = outcome(() => history.of_deleted(user, other, id))
  proof_only(identical(if_hidden, if_missing))
}

pub fn checking_in_tells_nothing(
  edit db: State,
  edit other: State,
  user: User,
  edit tx: Tx,
  id: Text,
  seen: Seen<Description>,
  check_in: CheckIn,
) -> ProofOnly<Bool> fails nothing {
  claim result

  if not is_hidden(db, other, user, id) { return proof_only(true) }
  if_hidden = outcome(() => statements.make(user, edit db, edit tx, id, seen, check_in))
  if_missing = outcome(() => statements.make(user, edit other, edit tx, id, seen, check_in))
  proof_only(identical(if_hidden, if_missing))
}

pub fn withdrawing_tells_nothing(
  edit db: State,
  edit other: State,
  user: User,
  edit tx: Tx,
  id: Text,
  statement_id: Text,
  reason: Title,
) -> ProofOnly<Bool> fails nothing {
  claim result

  if not is_hidden(db, other, user, id) { return proof_only(true) }
  if_hidden = outcome(() => withdrawals.withdraw(user, edit db, edit tx, id, statement_id, reason))
  if_missing =
    outcome(() => withdrawals.withdraw(user, edit other, edit tx, id, statement_id, reason))
  proof_only(identical(if_hidden, if_missing))
}
