// Withdrawing a statement that was made by mistake. It stops counting, and stays on the record.
import calls
import server/backend { Tx, User }
import server/private_rows { Private }
import ./access
import ./records { Statement, Title, Withdrawal }
import ./state { State }

export mutation withdraw(
  user: User,
  edit db: State,
  edit tx: Tx,
  promise_id: Text,
  statement_id: Text,
  reason: Title,
) {
  claim succeeds
    == (access.is_entitled(old db, user, promise_id)
      and (old db).promises.row(promise_id) is not none
      and access.on_record(old db, promise_id, statement_id) is some(was)
      and access.withdrawal_refusal(old tx.user_id, old tx.role, was) is none)
  claim if succeeds {
    access.on_record(db, promise_id, statement_id)?.withdrawal?.reason == reason
  }

  saved = access.statement(db, user, promise_id, statement_id)
  if access.withdrawal_refusal(tx.user_id, tx.role, saved) is some(why) {
    fail calls.forbidden(why)
  }

  withdrawal = Withdrawal { by_id: tx.user_id, at: tx.now, reason }
  db.statements.put((promise_id, statement_id), Private(promise_id, Statement {
    ..saved,
    withdrawal,
  }))
}
