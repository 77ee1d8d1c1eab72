// Withdrawing a statement that was made by mistake. It stops counting, and stays on the record.
import calls
import server/backend { Tx, User }
import server/private_rows { Private }
import ./access
import ./records { Statement, Title, Withdrawal }
import ./state { State }

export mutation withdraw(
  user: User,
  edit db: State,
  edit tx: Tx,
  promise_id: Text,
  statement_id: Text,
  reason: Title,
) {
  claim succeeds
    == (access.is_entitled(old db, user, promise_id)
      and (old db).promises.row(promise_id) is not none
      and access.on_record(old db, promise_id, statement_id) is some(was)
      and access.may_withdraw(old db, promise_id, old tx.user_id, old tx.role, was))
  claim if succeeds {
    access.on_record(old db, promise_id, statement_id) is some(was)
      and access.on_record(db, promise_id, statement_id) is some(changed)
      and was == (Statement { ..changed, withdrawal: none })
      and changed.withdrawal == (Withdrawal { by_id: tx.user_id, at: tx.now, reason })
      and db.has_no_cover_up_with(promise_id, changed)
  }

  saved = access.statement(db, user, promise_id, statement_id)
  vouched = access.days_vouched(db, user, promise_id, tx.user_id)
  if access.withdrawal_refusal(tx.user_id, tx.role, saved, vouched) is some(why) {
    fail calls.forbidden(why)
  }

  withdrawn = Statement {
    ..saved,
    withdrawal: Withdrawal { by_id: tx.user_id, at: tx.now, reason },
  }

  proof access.no_shared_day_no_cover_up(db, promise_id, withdrawn)
  db.statements.put((promise_id, statement_id), Private(promise_id, withdrawn))
}
