import tasks
import test_tabs { css }
import server/backend { fake_user }
import server/scenarios { Checkpoint, checkpoint, last_as_reply, move_clock, set_peer, wait }
import ../share/days { Span, span }
import ../share/schedules { Rhythm }
import ./duties
import ./helpers/accounts { id_of, mails_to }
import ./helpers/offices { empty_office, monthly_office, office_with_gaps, open_office }
import ./helpers/requests { move_to }
import ./helpers/states { large_companies, room_for_a_page, with_check_ins }
import ./helpers/test_promises { add_promise }
import ./main { play }
import ./people

with scenarios, test_tabs

test "an owner is reminded by mail, at most once a day" {
  play(() => {
    (office, _) = office_with_gaps()
    (tab, since) = (office.admin.open_tab("/gaps"), checkpoint())
    expect tab.texts(css(".awaited .lane-name > *"))
      == ["Bo", "9 days to answer for", "Ann", "1 day to answer for"]
    tab.click("Remind Bo")
    expect tab.is_visible("Reminded today") and not tab.is_visible("Remind Bo")
    expect office.admin.send(Server.reminders.send(office.bo_id)) fails e
      and e.message == "Bo has already been reminded today."

    tab.close()
    wait(1m)
    expect since.outgoing_calls("MAIL").size == 1
    body = last_as_reply(since.outgoing_calls("MAIL bo@example.com")).body
    expect body.contains("https://app.example/check-in") and not body.contains("insured")
    wait(24h)
    office.admin.send(Server.reminders.send(office.bo_id))
  })
}

test "nobody is reminded once they have answered or left, or by another owner" {
  play(() => {
    (office, promise) = office_with_gaps()
    expect office.ann.send(Server.reminders.send(office.bo_id)) fails e and e.kind is :forbidden
    promise.say(office.ann, :kept, span("2027-01-30", "2027-01-30"))
    office.admin.send(Server.people.set_disabled(office.bo_id, true))
    expect office.admin.send(Server.reminders.list()).is_empty()
    expect office.admin.send(Server.reminders.send(office.ann_id)) fails answered
      and answered.message == "Nothing is waiting for Ann any more."
    expect office.admin.send(Server.reminders.send(office.bo_id)) fails left
      and left.message == "Bo has left."
  })
}

test "inviting someone again doesn't allow a second reminder on the same day" {
  play(() => {
    (office, promise) = open_office()
    inviting = Server.people.invite("Cy", "cy@example.com", :owner)
    office.admin.send(inviting)
    cy_id = id_of(office.admin, "Cy")
    promise.assign(cy_id, span("2027-01-01"))
    office.admin.send(Server.reminders.send(cy_id))
    office.admin.send(inviting)
    expect office.admin.send(Server.reminders.send(cy_id)) fails e
      and e.message == "Cy has already been reminded today."
  })
}

test "a reminder that's held up isn't sent once its owner has left" {
  play(() => {
    (office, _) = office_with_gaps()
    set_peer("smtp", :down)
    office.admin.send(Server.reminders.send(office.ann_id))
    office.admin.send(Server.reminders.send(office.bo_id))
    wait(10s)
    office.admin.send(Server.people.set_disabled(office.bo_id, true))
    since = checkpoint()
    set_peer("smtp", :ok)
    wait(1h)
    expect since.outgoing_calls("MAIL ann@example.com").size == 1
    expect since.outgoing_calls("MAIL bo@example.com").is_empty()
  })
}

test "owners are offered with their overdue and due days, most overdue first" {
  play(() => {
    (office, promise) = monthly_office()
    promise.say(office.ann, :kept, span("2027-01-01", "2027-01-29"))
    bos = add_promise(office.admin, "Heat it", span("2027-01-01"))
    bos.assign(office.bo_id, span("2027-01-01", "2027-01-03"))
    bos.reschedule(:monthly)
    expect office.admin.open_tab("/gaps").texts(css(".awaited .lane-name > *")) == [
      "Bo", "3 days to answer for", "3 days overdue and 0 due",
      "Ann", "30 days to answer for", "2 days overdue and 28 due",
    ]
  })
}

test "counting the owners' days takes no room for every promise's timeline" {
  (promise_count, weeks) = each(large_companies)
  (db, today) = (with_check_ins(promise_count, weeks), days.day("2027-03-01"))
  tasks.isolated(limits: room_for_a_page, () => {
    expect awaited(fake_user("ann"), db, today).map(it => it.backlog.overdue)
      == [12_000, 12_000, 12_000]
    expect backlogs.of_owner(db, "bo", today).waiting == 12_000
  })
}

test "someone whose days aren't due yet isn't offered for reminding" {
  play(() => {
    (office, promise) = monthly_office()
    promise.reschedule(:quarterly)
    expect office.admin.send(Server.reminders.list()).is_empty()
    expect office.admin.send(Server.reminders.send(office.ann_id)) fails e and e.kind is :invalid
  })
}

test "a reminder about a promise with no rhythm gives the days to answer for" {
  play(() => {
    (office, promise) = open_office()
    promise.assign(office.ann_id, span("2027-01-01"))
    since = checkpoint()
    office.admin.send(Server.reminders.send(office.ann_id))
    wait(1m)
    expect mails_to("ann", since) == ["03-01T09:00 You have 59 days to answer for."]
    expect since.outgoing_calls("MAIL").all(mail => not mail.body.contains("due"))
  })
}

// Each is a promise's rhythm, and how many days Ann has held it.
type Held = List<(Rhythm, DaysHeld)> where it.size <= 3
type DaysHeld = Int where 1 <= it <= 120

test "a reminder's numbers are those on its owner's check-in screen" (held: Held) {
  play(() => {
    office = empty_office()
    for (rhythm, day_count) in held {
      term = Span { first: days.day("2027-03-01") - day_count, last: days.forever }
      promise = add_promise(office.admin, "Heat it", term)
      promise.assign(office.ann_id, term)
      promise.reschedule(rhythm)
    }

    (worklist, since) = (office.ann.send(Server.duties.worklist()), checkpoint())
    overdue = worklist.entries.sum(entry => days.total(entry.duty.overdue))
    due = worklist.entries.sum(entry => entry.duty.due.sum(it => it.span.day_count()))
    _ = office.admin.post_call(Server.reminders.send(office.ann_id))
    wait(1m)

    var expected: List<Int> = [worklist.days_waiting, overdue, due]
    if overdue + due == 0 { expected.truncate(min(worklist.days_waiting, 1)) }
    words = mails_to("ann", since).flat_map(mail => mail.words().map(word => Text(word)))
    expect words.filter_map(word => word.to_int()) == expected
  })
}

test "a mail gives the numbers as they are when it's sent, and is dropped if nothing is left" {
  play(() => {
    (office, promise) = monthly_office()
    (since, last_kept) = (checkpoint(), each("2027-01-30", "2027-02-28"))
    set_peer("smtp", :down)
    office.admin.send(Server.reminders.send(office.ann_id))
    wait(5s)
    promise.say(office.ann, :kept, span("2027-01-01", last_kept))
    set_peer("smtp", :ok)
    wait(20m)
    expected: List<Text> = if last_kept == "2027-01-30" {
      ["03-01T09:00 You have 29 days to answer for, with 1 day overdue and 28 due."]
    } else {
      []
    }

    expect mails_to("ann", since) == expected
  })
}

test "a mail that's held up overnight is the only one of the day that it goes out" {
  play(() => {
    (office, _) = office_with_gaps()
    (since, reminding) = (checkpoint(), Server.reminders.send(office.bo_id))
    set_peer("smtp", :down)
    office.admin.send(reminding)
    wait(5s)
    move_clock(24h)
    if each(false, true) { office.admin.send(reminding) }
    set_peer("smtp", :ok)
    wait(20m)
    expect office.admin.send(reminding) fails e
      and e.message == "Bo has already been reminded today."
    expect mails_to("bo", since).size == 1
  })
}

test "a change of time zone allows no second reminder" {
  play(() => {
    (office, _) = office_with_gaps()
    (time_zone, hours_later) = each(("Pacific/Honolulu", 0), ("Pacific/Kiritimati", 2))
    move_clock(1h * hours_later)
    office.admin.send(Server.reminders.send(office.bo_id))
    wait(5s)
    move_to(office.admin, time_zone)
    expect office.admin.send(Server.reminders.send(office.bo_id)) fails e
      and e.message == "Bo has already been reminded today."
  })
}

test "whatever fails, two administrators' reminders make at most one mail" {
  set_time_limit(5m)
  play(() => {
    (office, _) = monthly_office()
    (since, reminding) = (checkpoint(), Server.reminders.send(office.ann_id))
    simulate(() => {
      _ = tasks.map_index(2, _ => office.admin.post_call(reminding))
      wait(2s)
    })

    _ = office.admin.post_call(reminding)
    wait(30m)
    expect mails_to("ann", since).size <= 1
    expect office.admin.send(reminding) fails e and e.kind is :invalid
  })
}

test "a mail that the relay surely didn't take is tried again, and one that it may have isn't" {
  play(() => {
    (office, _) = monthly_office()
    since = checkpoint()
    set_peer("smtp", each(:down, :status(451), :status(421), :drop, :stall))
    office.admin.send(Server.reminders.send(office.ann_id))
    wait(3m)
    set_peer("smtp", :ok)
    wait(30m)
    expect mails_to("ann", since).size == 1
  })
}
