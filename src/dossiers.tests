// Saved rows only ever grow, and a request has a fixed amount of memory. These tests give a request
// far less than the rows take, so they fail for any code that holds all of them at once.
import tasks
import server/backend { fake_user }
import server/private_rows { Private }
import ../share/days { span }
import ../share/totals
import ./board
import ./duties
import ./history
import ./promise_view
import ./records { Assignment, Description, Person, Statement, Version, Withdrawal }
import ./state { empty_state }

const now = days.date("2027-03-01").start_of_day()
pub const tight = tasks.Limits { memory: 1 << 20 }

fn insurance() -> Promise {
  description = Description { title: "Insure it", contract: "Lease", clause: "", wording: "" }
  assignment = Assignment { id: "a", owner_id: "ann", span: span("2026-01-01") }
  Promise { description, term: span("2026-01-01"), assignments: [assignment] }
}

// Ann has made 400 statements, whose notes take over 6 MB, spread over this many promises.
pub fn with_long_notes(promise_count: Int, verdict: Verdict, is_withdrawn: Bool) -> State {
  var db = empty_state()
  db.people.insert("ann", Person { name: "Ann" })
  withdrawal = Withdrawal { by_id: "admin", at: now, reason: "A slip" }
  statement = Statement {
    author_id: "ann",
    span: span("2026-01-01", "2027-02-27"),
    verdict,
    note: "😀".repeat(4_000),
    made_at: now - 48h,
    withdrawal: if is_withdrawn { withdrawal } else { none },
  }

  for number in 0..400 {
    promise_id: Text = "{number % promise_count}"
    db.promises.put(promise_id, insurance())
    db.statements.insert((promise_id, "{number}"), Private(promise_id, statement))
  }

  db
}

test "working out timelines takes no room for notes" {
  (promise_count, is_withdrawn) = (each(1, 40), each(false, true))
  db = with_long_notes(promise_count, each(:kept, :broken, :unknown), is_withdrawn)
  (day_count, waiting) = tasks.isolated(limits: tight, () => {
    ann = fake_user("ann")
    (board.get(ann, db, now).totals.past_days(), duties.days_waiting(ann, db, now))
  })

  expect day_count == promise_count * 424
  expect waiting == promise_count * if is_withdrawn { 424 } else { 1 }
}

// Each of a promise's 200 versions is large, by its wording or by its assignments.
fn with_long_history(wording: records.Prose, assignment_count: Int) -> State {
  var db = empty_state(), promise = insurance()
  db.people.insert("ann", Person { name: "Ann" })
  promise.description.wording = wording
  promise.assignments = List.filled_by(assignment_count, i => {
    day = promise.term.first + i
    Assignment { id: "{i}", owner_id: "ann", span: days.Span { first: day, last: day } }
  })

  for number in 0..200 {
    promise.description.clause = "{number}"
    db.versions.insert(("p", number.zero_pad(3)), Version { by_id: "ann", at: now, promise })
  }

  db.promises.insert("p", promise)
  db
}

test "a promise's screen takes no room for all of its versions" {
  db = each(with_long_history("😀".repeat(4_000), 1), with_long_history("", 200))
  (clause, event_count) = tasks.isolated(limits: tight, () => {
    ann = fake_user("ann")
    (promise_view.get(ann, db, now, "p").description.clause, history.of_promise(ann, db, "p").size)
  })

  expect clause == "199" and event_count == 200
}

// Ann, Bo and Cy hold each of these weekly promises from Monday 10 January 2022, and Ann has said
// that each Monday to Friday was kept. So every weekend is an overdue gap.
pub fn with_check_ins(promise_count: Int, weeks: Int, wording: records.Prose = "") -> State {
  var db = empty_state(), promise = insurance()
  monday = days.day("2022-01-10")
  promise.description.wording = wording
  promise.term = days.Span { first: monday, last: monday + weeks * 7 - 1 }
  promise.schedule.rhythm = :weekly
  promise.assignments.clear()
  for name in ["Ann", "Bo", "Cy"] {
    db.people.insert(name.lower_ascii(), Person { name })
    promise.assignments.push(Assignment {
      id: name,
      owner_id: name.lower_ascii(),
      span: promise.term,
    })
  }

  for number in 0..promise_count {
    id = number.zero_pad(4)
    promise.description.title = "Promise {number}"
    db.promises.insert(id, promise)
    db.versions.insert((id, "0"), Version { by_id: "ann", at: now, promise })
    for week in 0..weeks {
      kept = days.Span { first: monday + week * 7, last: monday + week * 7 + 4 }
      statement = Statement { author_id: "ann", span: kept, verdict: :kept, note: "", made_at: now }
      db.statements.insert((id, "1-{week}"), Private(id, statement))
    }
  }

  db
}

// A request has room here for a page of timelines, and for a few numbers about every other promise.
pub const room_for_a_page = tasks.Limits { memory: 6 << 20 }

// Each has 6,000 gaps. They're given by the number of promises, and the weeks of each.
pub const large_companies: [(Int, Int)] = [(200, 30), (1_000, 6)]

test "no screen takes room for every promise's timeline, or miscounts a day" {
  (promise_count, weeks) = each(large_companies)
  (db, ann) = (with_check_ins(promise_count, weeks, each("", "😀".repeat(4_000))), fake_user("ann"))
  tasks.isolated(limits: room_for_a_page, () => {
    shown = board.get(ann, db, now, each("", "bo"), 2)
    expect shown.page_count == promise_count / 25
      and shown.contracts[0].rows[0].title == "Promise 25"
    expect shown.totals.unanswered == totals.Tally { day_count: 12_000, stretch_count: 6_000 }
    expect shown.totals.overdue_days == 12_000 and shown.totals.percent_kept() == 71
    expect duties.worklist(ann, db, now).days_waiting == 12_000
    expect duties.days_waiting(ann, db, now) == 12_000
  })
}
