// The rules about people.
part of state

// The administrator who is added at start-up adds their own row, and a job records reminders.
fn may_change_people(before: State, after: State, tx: saved_state.Tx) -> Bool {
  is_adding_own_row =
    after.people.all_changes(before.people, (id, was, _) => id == tx.user_id and was is none)
  is_just_reminding = tx.user_id == ""
    and after.people.all_changes(before.people, (_, was, row) => {
      (some(earlier), some(person)) = (was, row) else return false
      earlier == Person { ..person, reminded_on: earlier.reminded_on, mailed_at: earlier.mailed_at }
    })

  roles.is_administrator(tx.role) or is_adding_own_row or is_just_reminding
}

// Without someone's row, no timeline that names them could be worked out.
fn do_people_stay(before: State, after: State) -> Bool {
  after.people.all_changes(before.people, (_, _, row) => row is not none)
}

// An earlier release let people share a name, so one that stays as it was isn't tested.
fn are_names_distinct(before: State, after: State, tx: saved_state.Tx) -> Bool {
  after.people.all_changes(before.people, (id, was, row) => {
    person = row else return true
    was?.name == person.name or after.is_name_free(tx.members, id, person.name)
  })
}

fn are_reminded_once(before: State, after: State, tx: saved_state.Tx) -> Bool {
  after.people.all_changes(before.people, (id, was, row) => {
    if row?.reminded_on == was?.reminded_on { return true }
    today = before.day_of(tx.now)
    row?.reminded_on == today and not before.is_reminded_since(id, today)
  })
}
