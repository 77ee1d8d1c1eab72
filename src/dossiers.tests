// Saved rows only ever grow, and a request has a fixed amount of memory. These tests give a request
// far less than the rows take, so they fail for any code that holds all of them at once.
import tasks
import server/backend { fake_user }
import ../share/totals
import ./board
import ./duties
import ./helpers/states {
  first_of_march, large_companies, room_for_a_page, tight, with_check_ins, with_long_history,
  with_long_notes,
}
import ./history
import ./promise_view

test "working out timelines takes no room for notes" {
  (promise_count, is_withdrawn) = (each(1, 40), each(false, true))
  db = with_long_notes(promise_count, each(:kept, :broken, :unknown), is_withdrawn)
  (day_count, waiting) = tasks.isolated(limits: tight, () => {
    ann = fake_user("ann")
    (
      board.get(ann, db, first_of_march).totals.past_days(),
      duties.days_waiting(ann, db, first_of_march),
    )
  })

  expect day_count == promise_count * 424
  expect waiting == promise_count * if is_withdrawn { 424 } else { 1 }
}

test "a promise's screen takes no room for all of its versions" {
  db = each(with_long_history("😀".repeat(4_000), 1), with_long_history("", 200))
  (clause, event_count) = tasks.isolated(limits: tight, () => {
    ann = fake_user("ann")
    (
      promise_view.get(ann, db, first_of_march, "p").description.clause,
      history.of_promise(ann, db, "p").size,
    )
  })

  expect clause == "199" and event_count == 200
}

test "no screen takes room for every promise's timeline, or miscounts a day" {
  (promise_count, weeks) = each(large_companies)
  (db, ann) = (with_check_ins(promise_count, weeks, each("", "😀".repeat(4_000))), fake_user("ann"))
  tasks.isolated(limits: room_for_a_page, () => {
    shown = board.get(ann, db, first_of_march, each("", "bo"), 2)
    expect shown.position.value.page_count == promise_count / 25
      and shown.contracts[0].rows[0].title == "Promise 25"
    expect shown.totals.unanswered == totals.Tally { day_count: 12_000, stretch_count: 6_000 }
    expect shown.totals.overdue_days == 12_000 and shown.totals.percent_kept() == 71
    expect duties.worklist(ann, db, first_of_march).days_waiting == 12_000
    expect duties.days_waiting(ann, db, first_of_march) == 12_000
  })
}
