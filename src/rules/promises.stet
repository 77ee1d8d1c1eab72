// The rules about promises and their owners.
part of state

fn may_change_promises(before: State, after: State, tx: saved_state.Tx) -> Bool {
  after.promises.all_changes(before.promises, (_, _, _) => roles.is_administrator(tx.role))
}

fn are_edits_recorded(before: State, after: State, tx: saved_state.Tx) -> Bool {
  State { promises, versions, .. } = after
  each_adds_a_version = promises.all_changes(before.promises, (id, _, promise) => {
    promise is none or versions.count_under(id) > before.versions.count_under(id)
  })

  versions_only_grow = versions.all_changes(before.versions, ((id, _), was, version) => {
    was is none and version?.by_id == tx.user_id and version?.promise == promises.get(id)
  })

  each_adds_a_version and versions_only_grow
}

fn are_spoken_days_held(before: State, after: State) -> Bool {
  after.promises.all_changes(before.promises, (id, _, _) => after.backs_statements(id))
}

fn are_leavers_spared(before: State, after: State) -> Bool {
  after.promises.all_changes(before.promises, (_, was, row) => {
    edited = row else return true
    after.gives_leavers_nothing(was else edited.unassigned(), edited)
  })
}

fn are_assignments_in_force(before: State, after: State) -> Bool {
  after.promises.all_changes(before.promises, (_, was, row) => {
    edited = row else return true
    edited.newly_idle(was else edited.unassigned()) is none
  })
}

fn are_assigned_once(before: State, after: State) -> Bool {
  after.promises.all_changes(before.promises, (_, _, row) => row?.first_double() is none)
}

// ## What those ask

// Whether each statement that stands about this promise is for days that its author held. A promise
// that's gone can't have any statements at all.
fn State.backs_statements(self, promise_id: Str) -> Bool {
  claim if @promises.row(promise_id) is some(saved) {
    result == every key, row in @statements.contents() {
      if key.0 == promise_id {
        row.read(private_rows.read_as(promise_id)) is some(statement)
          and (not statement.stands()
            or holding.was_held(saved, statement.author_id, statement.span))
      }
    }
  }

  promise = @promises.get(promise_id) else return @statements.count_under(promise_id) == 0
  reader = private_rows.read_as(promise_id)
  @statements.all().under(promise_id).keys().all(key => {
    row = @statements.get(key) else return false
    statement = row.read(reader) else return false
    not statement.stands() or holding.was_held(promise, statement.author_id, statement.span)
  })
}

fn State.gives_leavers_nothing(self, was: Promise, edited: Promise) -> Bool {
  // No day is put in the name of someone who can't sign in to answer for it.
  claim if result {
    every person_id: Text {
      every day: Int {
        if holding.held_on(edited, person_id, day) and not holding.held_on(was, person_id, day) {
          @people.row(person_id) is some(person) and not person.has_left
        }
      }
    }
  }

  edited.assignments.all(assignment => {
    @is_here(assignment.owner_id) or holding.first_day_gained(was, edited, assignment) is none
  })
}
