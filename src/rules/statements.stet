// The rules about statements and their withdrawal.
part of state

fn are_fairly_made(before: State, after: State, tx: saved_state.Tx) -> Bool {
  after.statements.all_changes(before.statements, ((promise_id, _), was, row) => {
    was is not none
      or (row is some(added) and after.is_fairly_made(promise_id, added, tx.user_id, tx.now))
  })
}

fn are_only_withdrawn(before: State, after: State, tx: saved_state.Tx) -> Bool {
  after.statements.all_changes(before.statements, ((promise_id, _), was, row) => {
    old_row = was else return true
    row is some(new_row) and is_fair_withdrawal(promise_id, old_row, new_row, tx)
  })
}

fn is_nothing_covered_up(before: State, after: State) -> Bool {
  after.statements.all_changes(before.statements, ((promise_id, _), _, row) => {
    changed = row else return true
    after.is_in_no_cover_up(promise_id, changed)
  })
}

// ## What those ask

fn State.is_fairly_made(
  self,
  promise_id: Str,
  row: Private<Statement>,
  user_id: Str,
  now: Moment,
) -> Bool {
  statement = row.read(private_rows.read_as(promise_id)) else return false
  promise = @promises.get(promise_id) else return false
  statement.author_id == user_id
    and statement.made_at == now
    and statement.stands()
    and statement.span.last < @day_of(now)
    and holding.was_held(promise, statement.author_id, statement.span)
}

// Nothing but the withdrawal changes, and it's in the user's name. Authors withdraw their own
// statements unless those report a breach, and administrators withdraw other people's.
fn is_fair_withdrawal(
  promise_id: Str,
  old_row: Private<Statement>,
  new_row: Private<Statement>,
  tx: saved_state.Tx,
) -> Bool {
  reader = private_rows.read_as(promise_id)
  was = old_row.read(reader) else return false
  withdrawn = new_row.read(reader) else return false
  withdrawal = withdrawn.withdrawal else return false
  may_withdraw = if was.author_id == tx.user_id {
    was.verdict != :broken
  } else {
    roles.is_administrator(tx.role)
  }

  may_withdraw
    and was == (Statement { ..withdrawn, withdrawal: none })
    and withdrawal.by_id == tx.user_id
    and withdrawal.at == tx.now
}

// Whether one person has both withdrawn a report of a breach and vouched for a day of it.
fn is_cover_up(vouching: Statement, report: Statement) -> Bool {
  claim if result {
    any day: Int { vouching.span.has(day) and report.span.has(day) }
  }

  vouching.verdict == :kept
    and vouching.stands()
    and report.verdict == :broken
    and report.withdrawal?.by_id == vouching.author_id
    and vouching.span.overlap(report.span) is not none
}

pub spec fn State.has_no_cover_up_with(self, promise_id: Str, one: Statement) -> Bool {
  every id: Text {
    if @statements.row((promise_id, id)) is some(row)
        and row.read(private_rows.read_as(promise_id)) is some(other) {
      not is_cover_up(one, other) and not is_cover_up(other, one)
    }
  }
}

// This is only asked of a statement that has changed, since an earlier release allowed such pairs.
fn State.is_in_no_cover_up(self, promise_id: Str, row: Private<Statement>) -> Bool {
  claim result
    == (row.read(private_rows.read_as(promise_id)) is some(one)
      and @has_no_cover_up_with(promise_id, one))

  reader = private_rows.read_as(promise_id)
  changed = row.read(reader) else return false
  @statements.all().under(promise_id).keys().all(key => {
    @statements.read(key, other_row => {
      other = other_row.read(reader) else return true  // Another rule keeps out such rows.
      not is_cover_up(changed, other) and not is_cover_up(other, changed)
    }) == true
  })
}
