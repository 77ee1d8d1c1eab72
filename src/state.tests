// These tests break each rule in `State.rules` on purpose. The mutations never do, so nothing else
// would notice if a rule were weakened or removed.
import ../share/days { span }
import ./records { Description }

fn insurance() -> Promise {
  description = Description { title: "Insure it", contract: "Lease", clause: "", wording: "" }
  Promise { description, term: span("2027-01-01") }
}

fn sample_state() -> State {
  var sample = State {}
  sample.people.insert("ann", Person { name: "Ann" })
  sample.promises.insert("p", insurance())
  sample
}

// Returns whether the rules let `user_id` make this edit to the sample, on 1 Mar 2027. Only "admin"
// is an administrator.
fn is_allowed(user_id: Str, make_edit: fn(edit State)) -> Bool {
  before = sample_state()
  role = if user_id == "admin" { Role.administrator } else { Role.owner }
  var after = copy before
  var tx = saved_state.fake_tx(user_id, days.date("2027-03-01").start_of_day(), role.rank())
  make_edit(edit after)
  saved_state.run_rules(before, after, edit tx)
  tx.broken_rule is none
}

test "only an administrator changes the time zone" {
  expect is_allowed("admin", current => { current.time_zone = "Asia/Tokyo" })
  expect not is_allowed("ann", current => { current.time_zone = "Asia/Tokyo" })
}

test "only an administrator changes people" {
  expect is_allowed(each("bo", "admin"), current => current.people.put("bo", Person { name: "Bo" }))
  expect not is_allowed("ann", current => current.people.put(each("ann", "bo"), Person {
    name: "Bo",
  }))
}

test "only an administrator changes a promise" {
  user_id = each("ann", "admin")
  expect is_allowed(user_id, current => current.promises.put("q", insurance()))
    == (user_id == "admin")
  expect is_allowed(user_id, current => current.promises.remove("p")) == (user_id == "admin")
}
