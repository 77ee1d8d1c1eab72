import server/scenarios { checkpoint, kill, move_clock, power_loss, set_peer, start, wait }
import ../share/days { span }
import ./helpers/accounts { mails_to }
import ./helpers/offices { Office, monthly_office, open_office }
import ./helpers/requests { move_to }
import ./helpers/test_promises { add_promise }
import ./main { play }
import ./people
import ./reminders

with scenarios

// Lets the time pass until then, in UTC. A long wait would jump over 08:00, so this slows down
// for the start of every hour.
fn run_until(text: Str) {
  end = time.parse("2027-{text}:00Z") else panic("that isn't a time")
  loop {
    now = Moment.checked_from_ms(checkpoint().at) else panic("that isn't a time")
    if now >= end { return }
    next_hour = now + (1h - Duration.from_ms(now.ms() % 1h.ms()))
    move_clock(max(min(next_hour, end) - now - 1s, 0s))
    wait(4s)
  }
}

fn times(mails: [Text]) -> List<Text> { mails.map(mail => Text(mail.cut(' ').0)) }

test "an owner is mailed each week, and when more days fall due" {
  set_time_limit(2m)
  play(() => {
    (office, _) = monthly_office()
    since = checkpoint()
    run_until("03-02T07:59")
    expect mails_to("ann", since).is_empty()
    run_until("03-02T08:01")
    kill()
    start([])
    expect office.admin.send(Server.reminders.send(office.ann_id)) fails e
      and e.message == "Ann has already been reminded today."

    run_until("04-09T12:00")
    expect mails_to("ann", since) == [
      "03-02T08:00 You have 59 days to answer for, with 31 days overdue and 28 due.",
      "03-09T08:00 You have 59 days to answer for, with 59 days overdue and 0 due.",
      "03-16T08:00 You have 59 days to answer for, with 59 days overdue and 0 due.",
      "03-23T08:00 You have 59 days to answer for, with 59 days overdue and 0 due.",
      "03-30T08:00 You have 59 days to answer for, with 59 days overdue and 0 due.",
      "04-01T08:00 You have 90 days to answer for, with 59 days overdue and 31 due.",
      "04-08T08:00 You have 90 days to answer for, with 90 days overdue and 0 due.",
    ]
    expect since.outgoing_calls("MAIL").size == 7
    expect since.outgoing_calls("MAIL")
      .all(it => not it.contains("insured") and not it.contains("Depot"))
  })
}

test "a reminder by hand puts off the next automatic one" {
  play(() => {
    (office, _) = monthly_office()
    since = checkpoint()
    office.admin.send(Server.reminders.send(office.ann_id))
    run_until("03-09T12:00")
    expect times(mails_to("ann", since)) == ["03-01T09:00", "03-08T08:00"]
  })
}

test "an owner who has caught up isn't mailed until more days fall due" {
  set_time_limit(2m)
  play(() => {
    (office, promise) = monthly_office()
    since = checkpoint()
    run_until("03-03T12:00")
    promise.say(office.ann, :kept, span("2027-01-01", "2027-02-28"))
    run_until("04-02T12:00")
    expect times(mails_to("ann", since)) == ["03-02T08:00", "04-01T08:00"]
  })
}

type Excuse = no_rhythm | not_due_yet | answered | left

test "nobody is mailed who has left, or has no day that's due or overdue" {
  play(() => {
    (office, promise) = monthly_office()
    match each(Excuse.all) {
      :no_rhythm => promise.reschedule(:no_rhythm)
      :not_due_yet => promise.reschedule(:quarterly)
      :answered => {
        promise.say(office.ann, :unknown, span("2027-01-01", "2027-01-31"))
        promise.say(office.ann, :kept, span("2027-02-01", "2027-02-28"))
      }
      :left => {
        promise.reschedule(each(:monthly, :no_rhythm))
        office.admin.send(Server.people.set_disabled(office.ann_id, true))
      }
    }

    // Bo's mail shows that the round was made.
    another_promise(office, office.bo_id)
    since = checkpoint()
    run_until("03-02T12:00")
    expect mails_to("bo", since).size == 1 and since.outgoing_calls("MAIL").size == 1
  })
}

fn another_promise(office: Office, owner_id: Str) {
  other = add_promise(office.admin, "Heat it", span("2027-01-01"))
  other.assign(owner_id, span("2027-01-01"))
  other.reschedule(:monthly)
}

test "one mail covers every promise, at 08:00 company time or when the server next starts" {
  play(() => {
    (office, _) = monthly_office()
    another_promise(office, office.ann_id)
    since = checkpoint()
    move_to(office.admin, "Asia/Tokyo")

    // 66 hours on is noon in Tokyo on 4 March, and 59 is 05:00 there.
    (hours_down, mailed_at) = each((0, "03-01T23:00"), (66, "03-04T03:00"), (59, "03-03T23:00"))
    if hours_down > 0 {
      kill()
      wait(1h * hours_down)
      start([])
      wait(5s)
    }

    run_until("03-05T12:00")
    expect mails_to("ann", since)
      == ["{mailed_at} You have 118 days to answer for, with 62 days overdue and 56 due."]
  })
}

test "a reminder's days to answer for include those of a promise with no rhythm" {
  play(() => {
    (office, promise) = open_office()
    promise.assign(office.ann_id, span("2027-01-01"))
    another_promise(office, office.ann_id)
    since = checkpoint()

    // In Honolulu, the round of 1 March is still to come.
    (is_by_hand, sent_at) = each((true, "03-01T09:00"), (false, "03-01T18:00"))
    if is_by_hand {
      office.admin.send(Server.reminders.send(office.ann_id))
    } else {
      move_to(office.admin, "Pacific/Honolulu")
    }

    run_until("03-01T20:00")
    expect mails_to("ann", since)
      == ["{sent_at} You have 118 days to answer for, with 31 days overdue and 28 due."]
  })
}

test "the round is at 08:00 on the day that the clocks change, and after a move west" {
  play(() => {
    (office, promise) = monthly_office()
    since = checkpoint()
    move_to(office.admin, "America/New_York")
    run_until("03-07T00:00")
    promise.reschedule(:weekly)
    run_until("03-16T00:00")
    expect times(mails_to("ann", since)) == ["03-02T13:00", "03-08T13:00", "03-15T12:00"]
  })
}

test "a restart doesn't make a second round in a day" {
  play(() => {
    _ = monthly_office()
    since = checkpoint()
    if each(false, true) { power_loss() } else { kill() }
    start([])
    run_until("03-02T07:59")
    expect mails_to("ann", since).is_empty()
  })
}

test "an automatic mail that's held up is dropped once nothing is due" {
  play(() => {
    (_, promise) = monthly_office()
    since = checkpoint()
    set_peer("smtp", :down)
    run_until("03-02T08:01")
    is_excused = each(false, true)
    if is_excused { promise.reschedule(:no_rhythm) }
    set_peer("smtp", :ok)
    wait(30m)
    expect mails_to("ann", since).size == Int(not is_excused)
  })
}

test "whatever fails, the round and a reminder by hand make at most one mail" {
  set_time_limit(5m)
  play(() => {
    (office, _) = monthly_office()
    since = checkpoint()
    run_until("03-02T07:59")
    wait(55s)
    simulate(() => {
      wait(each(1s, 2s, 4s))
      _ = office.admin.post_call(Server.reminders.send(office.ann_id))
      wait(3s)
    })

    wait(30m)
    expect mails_to("ann", since).size <= 1
    expect office.admin.send(Server.reminders.list())[0].is_reminded_today
  })
}
