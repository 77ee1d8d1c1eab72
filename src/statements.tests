import calls { ExportCall }
import tasks
import server/scenarios { TestClient, kill, start, wait }
import ../share/days { span }
import ./helpers/offices { open_office }
import ./helpers/requests { move_to }
import ./helpers/test_promises { TestPromise, add_promise }
import ./main { play }
import ./owners
import ./withdrawals

with scenarios

fn on_record(promise: TestPromise) -> List<Text> {
  promise.view().statements.map(it => "{it.author.name}: {it.kind.name} {it.span.text()}")
}

test "an owner speaks for the days that they held, even after handing over" {
  play(() => {
    (office, promise) = open_office()
    promise.assign(office.ann_id, span("2027-01-10", "2027-01-31"))
    promise.assign(office.bo_id, span("2027-02-01"))
    expect promise.say(office.ann, :kept, span("2027-01-09", "2027-01-31")) fails early
      and early.message
        == "You didn't hold this promise on 9 Jan 2027, so you can't speak for that day."
    expect promise.say(office.ann, :kept, span("2027-01-10", "2027-02-01")) fails late
      and late.message.contains("on 1 Feb 2027")
    promise.say(office.ann, :kept, span("2027-01-10", "2027-01-31"))
    expect on_record(promise) == ["Ann: kept 10–31 Jan 2027"]
  })
}

test "a statement may cross two assignments, but not a day between them" {
  play(() => {
    (office, promise) = open_office()
    promise.assign(office.ann_id, span("2027-01-01", "2027-01-10"))
    promise.assign(office.ann_id, span("2027-01-11", "2027-01-20"))
    promise.assign(office.ann_id, span("2027-01-22"))
    promise.say(office.ann, :kept, span("2027-01-05", "2027-01-15"))
    expect promise.say(office.ann, :kept, span("2027-01-15", "2027-01-25")) fails e
      and e.message.contains("on 21 Jan 2027")
  })
}

test "an assignment gives no right to speak for days before the promise was in force" {
  play(() => {
    (office, promise) = open_office()
    promise.assign(office.ann_id, span("2026-12-01"))
    expect promise.say(office.ann, :kept, span("2026-12-31", "2027-01-05")) fails e
      and e.message.contains("on 31 Dec 2026")
  })
}

test "neither an administrator nor another owner speaks for someone's days" {
  play(() => {
    (office, promise) = open_office()
    promise.assign(office.ann_id, span("2027-01-01"))
    january = span("2027-01-01", "2027-01-31")
    expect promise.say(office.admin, :kept, january) fails e and e.kind is :forbidden
    expect promise.say(office.bo, :kept, january) fails e and e.kind is :not_found
  })
}

// A scene starts just after 09:00 UTC on 1 March, when 28 February has an hour to go in Honolulu.
test "a day can be spoken for once it has ended in the company's time zone" {
  play(() => {
    (office, promise) = open_office()
    promise.assign(office.ann_id, span("2027-01-01"))
    expect promise.say(office.ann, :kept, span("2027-02-28", "2027-03-01")) fails e
      and e.message == "You can only speak for days that have passed, and today is 1 Mar 2027."

    move_to(office.admin, "Pacific/Honolulu")
    expect promise.say(office.ann, :kept, span("2027-02-28", "2027-02-28")) fails _
    wait(1h)
    promise.say(office.ann, :kept, span("2027-02-28", "2027-02-28"))
  })
}

test "days that an owner has spoken for can't be taken from them" {
  play(() => {
    (office, promise) = open_office()
    promise.assign(office.ann_id, span("2027-01-01"))
    promise.say(office.ann, :broken, span("2027-01-10", "2027-01-20"))
    refusal = "Ann has spoken for 10–20 Jan 2027, so has to keep those days unless that statement is withdrawn."
    expect promise.change_dates(0, span("2027-01-11")) fails e and e.message == refusal
    expect promise.hand_over(promise.assignment(0), office.bo_id, "2027-01-20") fails e
      and e.message == refusal
    removing = Server.owners.remove(promise.id, Seen.of(promise.assignment(0)))
    expect office.admin.send(removing) fails e and e.message == refusal
    promise.hand_over(promise.assignment(0), office.bo_id, "2027-01-21")
  })
}

test "an owner has room for a year of daily statements, and using it up stops nobody else" {
  set_time_limit(2m)
  play(() => {
    (office, promise) = open_office()
    other = add_promise(office.admin, "Heat it", span("2027-01-01"))

    promise.assign(office.ann_id, span("2027-01-01"))
    promise.assign(office.bo_id, span("2027-01-01"))
    other.assign(office.ann_id, span("2027-01-01"))
    january = span("2027-01-01", "2027-01-31")
    saying = promise.statement_call(:kept, january)
    first_id = office.ann.send(saying)
    for _ in 1..400 { _ = office.ann.send(saying) }

    office.ann.send(Server.withdrawals.withdraw(promise.id, first_id, "To make room"))
    promise.say(office.bo, :broken, january)
    other.say(office.ann, :kept, january)
    wait(23h)
    expect office.ann.send(saying) fails e
      and e.message.starts_with("You've made 400 statements about this promise in 24 hours")
    wait(1h)
    _ = office.ann.send(saying)
  })
}

test "when a check-in races a handover of the same days, exactly one of them happens" {
  play(() => {
    (office, promise) = open_office()
    promise.assign(office.ann_id, span("2027-01-01"))
    saying = promise.statement_call(:kept, span("2027-01-01", "2027-02-10"))
    handing_over = Server.owners.hand_over(
      promise.id,
      Seen.of(promise.assignment(0)),
      office.bo_id,
      days.date("2027-02-01"),
    )

    simulate(only: [], () => {
      replies = tasks.map_index(2, i => {
        if i == 0 { office.ann.post_call(saying) } else { office.admin.post_call(handing_over) }
      })

      expect replies.count(reply => reply.status() == 200) == 1
      expect on_record(promise).size + promise.owners().size == 2
    })
  })
}

test "a statement is saved once, even if the server crashes or its disk fails" {
  play(() => {
    (office, promise) = open_office()
    promise.assign(office.ann_id, span("2027-01-01"))
    saying = promise.statement_call(:broken, span("2027-01-05", "2027-01-06"))
    same_call = office.ann.with_header("idempotency-key", "first-check-in")
    _ = simulate(() => same_call.post_call(saying))
    _ = same_call.send(saying)
    kill()
    start([])
    expect on_record(promise) == ["Ann: broken 5–6 Jan 2027"]
  })
}
