// Finds the invitees who would join as administrators on the word of someone who has been removed
// as one. This is part of src/state.stet because it reads the company history, even at start-up,
// when there's no administrator to read it as.
part of state

pub fn State.invitees_to_demote(self, accounts: members.Members) -> List<Text> {
  accounts.list().items
    .filter(it => it.invited and roles.is_administrator(it.role) and @is_role_giver_removed(it.id))
    .map(it => it.id)
}

// Whether whoever last gave this person a role has since left, or been made an owner. It's false if
// the history doesn't say who that was, as for an invitation from before it had those.
fn State.is_role_giver_removed(self, person_id: Str) -> Bool {
  var demoted_since = Set<Text>()
  for row in @company_history.all().reversed() {
    event = row.value()
    match event.change {
      :invitation(person, _, _) | :role_change(person, _, _) if person.id == person_id =>
        return demoted_since.has(event.by.id) or not @is_here(event.by.id)
      :role_change(person, _, :owner) => demoted_since.add(person.id)
      else => {}
    }
  }

  false
}
