// Companies that are too large to make by requests, and limits on the memory to work them out in.
import tasks
import server/private_rows { Private }
import ../../share/days { span }
import ../records {
  Assignment, Description, Person, Promise, Statement, Verdict, Version, Withdrawal,
}
import ../state { State, empty_state }

pub const first_of_march = days.date("2027-03-01").start_of_day()

pub const tight = tasks.Limits { memory: 1 << 20 }

// A request has room here for a page of timelines, and for a few numbers about every other promise.
pub const room_for_a_page = tasks.Limits { memory: 6 << 20 }

// Each has 6,000 gaps. They're given by the number of promises, and the weeks of each.
pub const large_companies: [(Int, Int)] = [(200, 30), (1_000, 6)]

fn insurance() -> Promise {
  description = Description { title: "Insure it", contract: "Lease", clause: "", wording: "" }
  assignment = Assignment { id: "a", owner_id: "ann", span: span("2026-01-01") }
  Promise { description, term: span("2026-01-01"), assignments: [assignment] }
}

// Ann has made 400 statements, whose notes take over 6 MB, spread over this many promises.
pub fn with_long_notes(promise_count: Int, verdict: Verdict, is_withdrawn: Bool) -> State {
  var db = empty_state()
  db.people.insert("ann", Person { name: "Ann" })
  withdrawal = Withdrawal { by_id: "admin", at: first_of_march, reason: "A slip" }
  statement = Statement {
    author_id: "ann",
    span: span("2026-01-01", "2027-02-27"),
    verdict,
    note: "😀".repeat(4_000),
    made_at: first_of_march - 48h,
    withdrawal: if is_withdrawn { withdrawal } else { none },
  }

  for number in 0..400 {
    promise_id: Text = "{number % promise_count}"
    db.promises.put(promise_id, insurance())
    db.statements.insert((promise_id, "{number}"), Private(promise_id, statement))
  }

  db
}

// Each of a promise's 200 versions is large, by its wording or by its assignments.
pub fn with_long_history(wording: records.Prose, assignment_count: Int) -> State {
  var db = empty_state(), promise = insurance()
  db.people.insert("ann", Person { name: "Ann" })
  promise.description.wording = wording
  promise.assignments = List.filled_by(assignment_count, i => {
    day = promise.term.first + i
    Assignment { id: "{i}", owner_id: "ann", span: days.Span { first: day, last: day } }
  })

  for number in 0..200 {
    promise.description.clause = "{number}"
    db.versions.insert(("p", number.zero_pad(3)), Version {
      by_id: "ann",
      at: first_of_march,
      promise,
    })
  }

  db.promises.insert("p", promise)
  db
}

// Ann, Bo and Cy hold each of these weekly promises from Monday 10 January 2022, and Ann has said
// that each Monday to Friday was kept. So every weekend is an overdue gap.
pub fn with_check_ins(promise_count: Int, weeks: Int, wording: records.Prose = "") -> State {
  var db = empty_state(), promise = insurance()
  monday = days.day("2022-01-10")
  promise.description.wording = wording
  promise.term = days.Span { first: monday, last: monday + weeks * 7 - 1 }
  promise.schedule.rhythm = :weekly
  promise.assignments.clear()
  for name in ["Ann", "Bo", "Cy"] {
    db.people.insert(name.lower_ascii(), Person { name })
    promise.assignments.push(Assignment {
      id: name,
      owner_id: name.lower_ascii(),
      span: promise.term,
    })
  }

  for number in 0..promise_count {
    id = number.zero_pad(4)
    promise.description.title = "Promise {number}"
    db.promises.insert(id, promise)
    db.versions.insert((id, "0"), Version { by_id: "ann", at: first_of_march, promise })
    for week in 0..weeks {
      kept = days.Span { first: monday + week * 7, last: monday + week * 7 + 4 }
      statement = Statement {
        author_id: "ann",
        span: kept,
        verdict: :kept,
        note: "",
        made_at: first_of_march,
      }

      db.statements.insert((id, "1-{week}"), Private(id, statement))
    }
  }

  db
}
