// The rules about the company's time zone.
part of state

fn may_change_zone(before: State, after: State, tx: saved_state.Tx) -> Bool {
  after.time_zone == before.time_zone or roles.is_administrator(tx.role)
}

// With any other, there would be no today to work out a timeline for.
fn is_zone_known(before: State, after: State) -> Bool {
  after.time_zone == before.time_zone or tzdata.load(after.time_zone) is not none
}
