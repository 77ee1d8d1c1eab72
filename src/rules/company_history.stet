// The rules about the company history.
part of state

fn are_changes_traced(before: State, after: State, tx: saved_state.Tx) -> Bool {
  State { time_zone, people, promises, .. } = after
  is_zone_traced = time_zone == before.time_zone
    or after.has_added(before, :time_zone(before.time_zone, time_zone))
  are_renames_traced = people.all_changes(before.people, (id, was, row) => {
    (some(earlier), some(person)) = (was, row) else return true
    person.name == earlier.name or after.has_added(before, :rename(id, earlier.name, person.name))
  })

  are_deletions_traced = promises.all_changes(before.promises, (id, was, row) => {
    (some(deleted), none) = (was, row) else return true
    after.has_added(before, before.deletion_of(id, deleted))
  })

  // Whoever doesn't add their own row has been invited.
  are_invitations_traced = people.all_changes(before.people, (id, was, _) => {
    was is not none or id == tx.user_id or after.has_added_invitation(before, id)
  })

  is_zone_traced and are_renames_traced and are_deletions_traced and are_invitations_traced
}

fn are_lost_days_traced(before: State, after: State, tx: saved_state.Tx) -> Bool {
  after.promises.all_changes(before.promises, (id, was, row) => {
    (some(earlier), some(edited)) = (was, row) else return true
    if edited.term == earlier.term { return true }
    entry = records.shortening_of(id, earlier.term, edited, before.day_of(tx.now)) else return true
    after.has_added(before, entry)
  })
}

// Unless this is inline, the prover loses track of it in a loop that adds entries.
inline fn are_entries_true(before: State, after: State, tx: saved_state.Tx) -> Bool {
  State { company_history, .. } = after
  company_history.all_changes(before.company_history, (number, was, row) => {
    was is none
      and 0 <= number < company_history.size()
      and row is some(event)
      and event.by == before.mention(tx.user_id)
      and event.at == tx.now
      and has_happened(before, after, tx.members, event)
  })
}

// ## What those ask

fn State.has_added(self, before: State, change: CompanyChange) -> Bool {
  not @company_history.all_changes(before.company_history, (_, _, row) => row?.change != change)
}

fn State.has_added_invitation(self, before: State, person_id: Str) -> Bool {
  not @company_history.all_changes(before.company_history, (_, _, row) => {
    not (row?.change is some(:invitation(person, _, _)) and person.id == person_id)
  })
}

// The rules can't see what an account's role was before.
fn has_happened(
  before: State,
  after: State,
  accounts: members.Members,
  event: CompanyEvent,
) -> Bool {
  match event.change {
    :deletion(it) => before.promises.has(it.promise_id) and not after.promises.has(it.promise_id)
    :time_zone(was, now) => was != now and before.time_zone == was and after.time_zone == now
    :rename(id, was, now) => was != now and before.name_of(id) == was and after.name_of(id) == now
    :invitation(person, _, _) =>
      not before.people.has(person.id) and after.people.get(person.id)?.name == person.name
    :role_change(person, was, now) =>
      was != now and accounts.new_roles().has(members.NewRole { id: person.id, role: now.rank() })
    :shortening(it) => before.promises.get(it.promise_id) is some(was)
      and after.promises.get(it.promise_id) is some(edited)
      and records.shortening_of(it.promise_id, was.term, edited, before.day_of(event.at))
        == event.change
  }
}
