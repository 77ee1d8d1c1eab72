// These tests break each rule in `State.rules` on purpose. The mutations never do, so nothing else
// would notice if a rule were weakened or removed.
import tasks
import ../share/days { Span, span }
import ./helpers/states { tight, with_long_notes }
import ./records { Assignment, Description, Verdict, Withdrawal }

const now = days.date("2027-03-01").start_of_day()

// Ann holds this from 10 January on.
fn insurance(held: Span = span("2027-01-10")) -> Promise {
  description = Description { title: "Insure it", contract: "Lease", clause: "", wording: "" }
  assignment = Assignment { id: "a", owner_id: "ann", span: held }
  Promise { description, term: span("2027-01-01"), assignments: [assignment] }
}

fn said(author_id: Str, period: Span, verdict: Verdict = :kept) -> Statement {
  Statement { author_id, span: period, verdict, note: "", made_at: now }
}

fn withdrawn_by(by_id: Str, statement: Statement) -> Statement {
  Statement { ..statement, withdrawal: Withdrawal { by_id, at: now, reason: "A slip" } }
}

fn State.put_promise(edit self, by_id: Str, id: Str, promise: Promise) {
  @promises.put(id, promise)
  @versions.put((id, "{@versions.size()}"), Version { by_id, at: now, promise })
}

fn State.put_statement(edit self, id: Str, statement: Statement) {
  @statements.put(("p", id), Private("p", statement))
}

fn State.put_event(edit self, by_id: Str, change: CompanyChange, at: Moment = now) {
  @company_history.put(@company_history.size(), CompanyEvent { by: @mention(by_id), at, change })
}

fn State.move_to(edit self, by_id: Str, time_zone: Str) {
  @put_event(by_id, :time_zone(@time_zone, time_zone))
  @time_zone = time_zone
}

fn State.rename_ann(edit self, by_id: Str, name: records.Name) {
  @put_event(by_id, :rename("ann", "Ann", name))
  @people.put("ann", Person { name })
}

fn State.invite_bo(edit self, by_id: Str, name: records.Name) {
  @put_event(by_id, :invitation(Mention { id: "bo", name }, "bo@example.com", :owner))
  @people.put("bo", Person { name })
}

pub fn empty_state() -> State { State {} }

const late_january = span("2027-01-20", "2027-01-31")

fn sample_state() -> State {
  var sample = State {}
  sample.people.insert("ann", Person { name: "Ann" })
  sample.put_promise("admin", "p", insurance())
  sample.put_statement("kept", said("ann", late_january))
  sample.put_statement("broken", said("ann", late_january, :broken))
  sample.put_statement("withdrawn", withdrawn_by("ann", said("ann", late_january)))
  sample
}

// Returns whether the rules let `user_id` make this edit to the sample, on 1 Mar 2027. Only "admin"
// is an administrator.
fn is_allowed(user_id: Str, make_edit: fn(edit State)) -> Bool {
  is_allowed_from(sample_state(), user_id, make_edit)
}

fn is_allowed_from(before: State, user_id: Str, make_edit: fn(edit State)) -> Bool {
  role = if user_id == "admin" { Role.administrator } else { Role.owner }
  var after = copy before
  var tx = saved_state.fake_tx(user_id, now, role.rank())
  make_edit(edit after)
  saved_state.run_rules(before, after, edit tx)
  tx.broken_rule is none
}

test "only an administrator changes the time zone" {
  expect is_allowed("admin", current => current.move_to("admin", "Asia/Tokyo"))
  expect not is_allowed("ann", current => current.move_to("ann", "Asia/Tokyo"))
}

test "only an administrator changes people" {
  expect is_allowed("bo", current => current.people.put("bo", Person { name: "Bo" }))
  expect is_allowed("admin", current => current.invite_bo("admin", "Bo"))
  expect not is_allowed("ann", current => current.invite_bo("ann", "Bo"))
  expect not is_allowed("ann", current => current.people.put(each("ann", "bo"), Person {
    name: "Bo",
  }))

  expect not is_allowed("ann", current => current.rename_ann("ann", "Bo"))
}

fn may_remind(user_id: Str, was: Person, reminded_on: Day?, has_left: Bool = false) -> Bool {
  var before = sample_state()
  before.people.put("ann", was)
  is_allowed_from(before, user_id, current => {
    current.people.put("ann", Person { ..was, reminded_on, has_left })
  })
}

test "a change with no user records a reminder, and changes nothing else about a person" {
  (ann, today) = (Person { name: "Ann" }, days.day("2027-03-01"))
  expect may_remind("", ann, today)
  expect not may_remind("ann", ann, today) and not may_remind("", ann, today, has_left: true)
}

test "nobody is reminded twice in a day" {
  (ann, today) = (Person { name: "Ann" }, days.day("2027-03-01"))
  expect may_remind("admin", Person { ..ann, reminded_on: today - 1, mailed_at: now - 1s }, today)
  expect not may_remind("admin", Person { ..ann, reminded_on: today - 1, mailed_at: now }, today)
  expect not may_remind("admin", Person { ..ann, reminded_on: today + 1 }, today)
  expect not may_remind(
    "admin",
    Person { ..ann, reminded_on: today },
    each(none, today - 1, today + 1),
  )
}

test "only a known time zone is saved" {
  expect not is_allowed("admin", current => current.move_to("admin", "Mars/Olympus"))
}

test "a person's row is never removed" {
  expect not is_allowed("admin", current => current.people.remove("ann"))
}

test "nobody is given someone else's name" {
  name: records.Name = each("Ann", " aNN\u{a0}", "NOBODY")
  expect not is_allowed("admin", current => current.invite_bo("admin", name))
  expect is_allowed("admin", current => current.rename_ann("admin", "ANN"))
}

test "only an administrator changes a promise" {
  user_id = each("ann", "admin")
  expect is_allowed(user_id, current => current.put_promise(user_id, "q", insurance()))
    == (user_id == "admin")
  expect is_allowed(
    user_id,
    current => current.put_promise(user_id, "p", insurance(span("2027-01-01"))),
  ) == (user_id == "admin")
}

test "each edit of a promise stays in its history" {
  edited = insurance(span("2027-01-01"))
  expect not is_allowed("admin", current => current.promises.put("p", edited))
  expect not is_allowed("admin", current => current.put_promise("ann", "p", edited))
  expect not is_allowed("admin", current => current.versions.remove(("p", "0")))
  expect not is_allowed("admin", current => {
    current.put_promise("admin", "p", insurance())
    current.promises.put("p", edited)
  })
}

test "each deletion, invitation, rename and change of time zone is in the company's history" {
  expect not is_allowed("admin", current => current.people.put("bo", Person { name: "Bo" }))
  expect not is_allowed("admin", current => { current.time_zone = "Asia/Tokyo" })
  expect not is_allowed("admin", current => current.people.put("ann", Person { name: "ANN" }))

  var before = sample_state()
  before.put_promise("admin", "q", insurance())
  recorded: Promise? = each(none, insurance().unassigned(), insurance())
  expect (recorded == insurance()) == is_allowed_from(before, "admin", current => {
    if recorded is some(promise) { current.put_event("admin", before.deletion_of("q", promise)) }
    current.promises.remove("q")
  })
}

test "no past day leaves a promise's term without an entry in the company's history" {
  (term, lost) = each(
    (span("2027-01-02"), 1),
    (span("2027-01-01", "2027-02-27"), 1),
    (span("2027-01-01", "2027-02-28"), 0),
    (span("2026-01-01"), 0),
  )

  recorded: Int? = each(none, 0, 1, 2)
  expect (recorded == if lost > 0 { some(lost) } else { none }) == is_allowed("admin", current => {
    if recorded is some(past_days_lost) {
      current.put_event("admin", :shortening(records.Shortened {
        promise_id: "p",
        title: "Insure it",
        contract: "Lease",
        was: span("2027-01-01"),
        now: term,
        past_days_lost,
      }))
    }

    current.put_promise("admin", "p", Promise { ..insurance(), term })
  })
}

test "the company's history only grows, by what has just happened" {
  expect not is_allowed("admin", current => current.move_to("ann", "Asia/Tokyo"))
  expect not is_allowed("admin", current => current.move_to("admin", "UTC"))
  expect not is_allowed("admin", current => current.rename_ann("admin", "Ann"))
  expect not is_allowed("admin", current => {
    person = current.mention(each("ann", "bo"))
    current.put_event(
      "admin",
      each(:invitation(person, "", :owner), :role_change(person, :owner, :administrator)),
    )
  })

  expect not is_allowed("admin", current => {
    current.put_event("admin", sample_state().deletion_of("p", insurance()))
  })

  expect not is_allowed("admin", current => {
    current.put_event("admin", :time_zone("UTC", "Asia/Tokyo"), at: now - 1h)
    current.time_zone = "Asia/Tokyo"
  })

  var before = sample_state()
  before.move_to("admin", "Asia/Tokyo")
  expect not is_allowed_from(before, "admin", current => {
    current.company_history.remove(0)
    if each(false, true) { current.move_to("admin", "UTC") }
  })
}

fn may_say(user_id: Str, statement: Statement) -> Bool {
  is_allowed(user_id, current => current.put_statement("new", statement))
}

test "people speak only in their own name, for past days that they held" {
  expect may_say("ann", said("ann", span("2027-01-10", "2027-02-28")))
  expect not may_say(each("bo", "admin"), said("ann", late_january))
  expect not may_say("admin", said("admin", late_january))
  expect not may_say("ann", said("ann", span("2027-01-09", "2027-02-28")))
  expect not may_say("ann", said("ann", span("2027-01-10", "2027-03-01")))
  expect not may_say("ann", Statement { ..said("ann", late_january), made_at: now - 1h })
  expect not may_say("ann", withdrawn_by("admin", said("ann", late_january)))
  expect not is_allowed("ann", current => {
    current.statements.put(("p", "new"), Private("q", said("ann", late_january)))
  })
}

test "a statement is never edited or deleted" {
  user_id = each("ann", "admin")
  expect not is_allowed(user_id, current => current.statements.remove(("p", "kept")))
  expect not is_allowed(
    user_id,
    current => current.put_statement("kept", said("ann", late_january, :unknown)),
  )
}

fn may_change(user_id: Str, id: Str, statement: Statement) -> Bool {
  is_allowed(user_id, current => current.put_statement(id, statement))
}

test "a statement only changes by a fair withdrawal" {
  (kept, broken) = (said("ann", late_january), said("ann", late_january, :broken))
  expect may_change("ann", "kept", withdrawn_by("ann", kept))
  expect may_change("admin", "broken", withdrawn_by("admin", broken))
  expect not may_change("ann", "broken", withdrawn_by("ann", each(kept, broken)))
  expect not may_change("bo", "kept", withdrawn_by("bo", kept))
  expect not may_change("admin", "kept", withdrawn_by("ann", kept))
  expect not may_change("admin", "withdrawn", each(kept, withdrawn_by("admin", kept)))
  backdated = Withdrawal { by_id: "ann", at: now - 1h, reason: "A slip" }
  expect not may_change("ann", "kept", Statement { ..kept, withdrawal: backdated })
}

test "nobody vouches for a day of a breach that they withdrew" {
  (first, is_apart) = each(("2027-01-31", false), ("2027-02-01", true))
  steps: List<(Text, Statement)> = [
    ("new", said("admin", span(first, "2027-02-05"))),
    ("broken", withdrawn_by("admin", said("ann", late_january, :broken))),
  ]
  (earlier, later) = each((steps[0], steps[1]), (steps[1], steps[0]))

  var before = sample_state(), shared = insurance()
  shared.assignments.push(Assignment { id: "b", owner_id: "admin", span: shared.term })
  before.put_promise("admin", "p", shared)
  before.put_statement(earlier.0, earlier.1)
  expect is_allowed_from(before, "admin", current => current.put_statement(later.0, later.1))
    == is_apart
}

test "nobody loses a day that they have spoken for" {
  expect is_allowed("admin", current => current.put_promise("admin", "p", insurance(late_january)))
  expect not is_allowed(
    "admin",
    current => current.put_promise("admin", "p", insurance(span("2027-01-21"))),
  )
  expect not is_allowed("admin", current => current.put_promise("admin", "p", Promise {
    ..insurance(),
    term: span("2027-01-21"),
  }))

  expect not is_allowed("admin", current => current.promises.remove("p"))
}

test "checking that takes no room for notes" {
  db = with_long_notes(1, :kept, is_withdrawn: each(false, true))
  expect tasks.isolated(limits: tight, () => db.backs_statements("0"))
  added = Private("0", said("ann", late_january))
  expect tasks.isolated(limits: tight, () => db.is_in_no_cover_up("0", added))
}

test "someone who has left is given no more days" {
  (held, is_fewer) = each((span("2027-01-09"), false), (late_january, true))
  expect is_fewer == is_allowed("admin", current => {
    current.people.put("ann", Person { name: "Ann", has_left: true })
    current.put_promise("admin", "p", insurance(held))
  })

  expect not is_allowed("admin", current => {
    current.people.put("ann", Person { name: "Ann", has_left: true })
    current.put_promise("admin", "q", insurance(held))
  })
}

fn also_held(promise: Promise, id: Str, held: Span) -> Promise {
  added = Assignment { id, owner_id: "ann", span: held }
  Promise { ..promise, assignments: promise.assignments + [added] }
}

fn may_save(promise: Promise) -> Bool {
  is_allowed("admin", current => current.put_promise("admin", each("p", "q"), promise))
}

test "an assignment has a day that's in force" {
  expect may_save(also_held(insurance(), "b", span("2026-12-01", "2027-01-01")))
  expect not may_save(also_held(insurance(), "b", span("2026-12-01", "2026-12-31")))
}

test "idle assignments that an earlier release saved can be removed one at a time" {
  one_idle = also_held(insurance(), "b", span("2026-12-01", "2026-12-31"))
  two_idle = also_held(one_idle, "c", span("2026-11-01", "2026-11-30"))
  expect one_idle.newly_idle(two_idle) is none
  expect two_idle.newly_idle(one_idle)?.id == "c"
}

test "nobody is assigned to the same day twice" {
  expect may_save(also_held(insurance(), "b", span("2027-01-01", "2027-01-09")))
  expect not may_save(also_held(insurance(), "b", span("2027-01-01", "2027-01-10")))
}
