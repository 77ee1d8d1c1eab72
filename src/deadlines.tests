import test_tabs { css }
import server/backend { fake_user }
import server/private_rows { Private }
import server/scenarios { move_clock }
import ../share/days { day, span }
import ../share/schedules { Grace, Schedule }
import ../share/totals { Totals }
import ./backlogs
import ./board
import ./duties
import ./helpers/offices { monthly_office, open_office }
import ./helpers/sheet_rows { sheet_rows }
import ./helpers/test_promises { TestPromise }
import ./main { play }
import ./people
import ./records { Assignment, Description, Person, Statement }
import ./state { State, empty_state }
import ./withdrawals

with scenarios, test_tabs

// Each gap, with its overdue days, its due days and its earliest deadline.
fn gaps(promise: TestPromise) -> List<Text> {
  promise.view().segments.filter(it => it.kind.is_gap()).map(gap => {
    Timing { overdue_days, due_days, deadline } = gap.timing
    "{gap.span.text()}: {overdue_days}, {due_days}, {deadline.map(days.day_text) else "none"}"
  })
}

test "a month falls due when it ends, and is overdue once its grace has run out" {
  play(() => {
    (office, promise) = monthly_office()
    (days_later, gap, overdue, gap_days) = each(
      (0, "1 Jan – 28 Feb 2027: 31, 28, 5 Feb 2027", 31, 59),
      (4, "1 Jan – 4 Mar 2027: 31, 28, 5 Feb 2027", 31, 63),
      (5, "1 Jan – 5 Mar 2027: 59, 0, 5 Feb 2027", 59, 64),
    )

    move_clock(24h * days_later)
    expect gaps(promise) == [gap]
    board = office.admin.open_tab("/")
    expect board.texts(css(".lane .badge")) == ["{gap_days} days in gaps", "{overdue} days overdue"]
    for tab in [board, promise.open_as(office.ann)] {
      expect tab.texts(css(".stats .overdue dd")) == ["{overdue} days", "of {gap_days} in gaps"]
      expect tab.texts(css(".stats dd"))[0] == "0%"
    }

    expect sheet_rows(office.admin).map(row => row.overdue_days) == ["{overdue}"]
  })
}

test "a new rhythm applies at once to every day of the same gap" {
  play(() => {
    (_, promise) = monthly_office()
    promise.reschedule(:weekly)
    expect gaps(promise) == ["1 Jan – 28 Feb 2027: 52, 7, 8 Jan 2027"]
    promise.reschedule(:quarterly)
    expect gaps(promise) == ["1 Jan – 28 Feb 2027: 0, 0, 5 Apr 2027"]
    promise.reschedule(:no_rhythm)
    expect gaps(promise) == ["1 Jan – 28 Feb 2027: 0, 0, none"]
  })
}

type Ending = handover | end_of_term | second_assignment | shared | shared_with_leaver

test "days close early when their owners' unbroken holds all end" {
  play(() => {
    (office, promise) = monthly_office()
    promise.say(office.ann, :kept, span("2027-01-01", "2027-01-31"))
    ending = each(Ending.all)
    match ending {
      :end_of_term => promise.change("Insure it", span("2027-01-01", "2027-02-10"))
      :shared | :shared_with_leaver => {
        promise.change_dates(0, span("2027-01-01", "2027-02-10"))
        promise.assign(office.bo_id, span("2027-01-01"))
      }
      else => promise.hand_over(promise.assignment(0), office.bo_id, "2027-02-11")
    }

    if ending is :second_assignment { promise.assign(office.ann_id, span("2027-02-11")) }
    if ending is :shared_with_leaver {
      office.admin.send(Server.people.set_disabled(office.bo_id, true))
    }

    (early, bos) = ("1–10 Feb 2027: 10, 0, 15 Feb 2027", "11–28 Feb 2027: 0, 18, 5 Mar 2027")
    expected: List<Text> = match ending {
      :handover => [early, bos]
      :end_of_term => [early]
      :second_assignment | :shared => ["1–10 Feb 2027: 0, 10, 5 Mar 2027", bos]
      :shared_with_leaver => [early, "11–28 Feb 2027: 18, 0, none"]
    }

    expect gaps(promise) == expected
  })
}

test "a gap that nobody can answer for is overdue at once, whatever the rhythm" {
  play(() => {
    (office, promise) = open_office()
    promise.assign(office.ann_id, span("2027-01-03"))
    unowned: Text = "1–2 Jan 2027: 2, 0, none"
    expect gaps(promise) == [unowned, "3 Jan – 28 Feb 2027: 0, 0, none"]
    office.admin.send(Server.people.set_disabled(office.ann_id, true))
    promise.reschedule(each(Rhythm.all))
    expect gaps(promise) == [unowned, "3 Jan – 28 Feb 2027: 57, 0, none"]
    promise.reschedule(:no_rhythm)
    office.admin.send(Server.people.set_disabled(office.ann_id, false))
    expect Totals(promise.view().segments).overdue_days == 2
  })
}

test "only gaps are overdue, and a withdrawal brings back the old deadline" {
  play(() => {
    (office, promise) = monthly_office()
    first = office.ann.send(promise.statement_call(:unknown, span("2027-01-01", "2027-01-31")))
    promise.say(office.ann, :kept, span("2027-02-01", "2027-02-28"))
    expect promise.view().segments.all(it => it.timing == Timing {})
    office.ann.send(Server.withdrawals.withdraw(promise.id, first, "A slip"))
    expect gaps(promise) == ["1–31 Jan 2027: 31, 0, 5 Feb 2027"]
    promise.say(office.ann, :kept, span("2027-01-01", "2027-01-30"))
    expect gaps(promise) == ["31 Jan 2027: 1, 0, 5 Feb 2027"]
  })
}

test "periods follow the calendar, to both of its ends" {
  expect period_of(:weekly, day(each("2026-12-28", "2027-01-03")))
    == span("2026-12-28", "2027-01-03")
  expect period_of(:weekly, day("1969-12-31")) == span("1969-12-29", "1970-01-04")
  expect period_of(:monthly, day("2028-02-01")) == span("2028-02-01", "2028-02-29")
  expect period_of(:quarterly, day("2027-06-30")) == span("2027-04-01", "2027-06-30")
  expect period_of(:quarterly, day("2027-10-01")) == span("2027-10-01", "2027-12-31")
  expect period_of(:weekly, days.earliest) == span("0000-01-01", "0000-01-02")
  expect period_of(:weekly, days.forever) == span("9999-12-27")
}

// ## Against a model that goes a day at a time
// The scenes in src/routes.tests span nine days. This touches four quarters, and a leap day.

const day_zero = day("2027-09-20")

type Offset = Int where 0 <= it <= 200
type Ends = (Offset, Offset)
type Who = ann | bo | cy

fn between(ends: Ends) -> Span {
  Span { first: day_zero + min(ends.0, ends.1), last: day_zero + max(ends.0, ends.1) }
}

// Ann never leaves.
data World {
  term: Ends,
  posts: List<(Who, Ends)>,
  spoken: List<Ends>,
  has_bo_left: Bool,
  schedule: Schedule,
  today: Offset,
}

fn World.state(self) -> State {
  var db = empty_state()
  for who in Who.all {
    db.people.insert(who.name, Person { name: who.name, has_left: who is :bo and @has_bo_left })
  }

  db.promises.insert("p", Promise {
    description: Description { title: "Insure it", contract: "Lease", clause: "", wording: "" },
    term: between(@term),
    assignments: @posts.map(((who, ends)) => Assignment {
      id: "",
      owner_id: who.name,
      span: between(ends),
    }),
    schedule: @schedule,
  })

  for number, ends in @spoken {
    statement = Statement {
      author_id: "cy",
      span: between(ends),
      verdict: :unknown,
      note: "",
      made_at: Moment.epoch(),
    }

    db.statements.insert(("p", "{number}"), Private("p", statement))
  }

  db
}

fn World.holds(self, who: Who, on: Int) -> Bool {
  between(@term).has(on) and @posts.any(post => post.0 == who and between(post.1).has(on))
}

fn World.anns_gaps(self) -> List<Day> {
  List
    .filled_by(@today, i => Day(day_zero + i))
    .filter(on => @holds(:ann, on) and not @spoken.any(ends => between(ends).has(on)))
}

fn World.begins_a_period(self, on: Day) -> Bool {
  date = Date.from_day_number(on)
  match @schedule.rhythm {
    :no_rhythm => panic("there are no periods")
    :weekly => date.weekday() == 1
    :monthly => date.day == 1
    :quarterly => date.day == 1 and date.month is 1 | 4 | 7 | 10
  }
}

fn World.closing(self, on: Day) -> Day {
  var latest = on
  for who in Who.all.filter(it => @holds(it, on) and not (it is :bo and @has_bo_left)) {
    var last = on
    while @holds(who, last + 1) and not @begins_a_period(last + 1) { last += 1 }
    latest = max(latest, last)
  }

  latest
}

fn World.urgency(self, on: Day) -> Text? {
  if @schedule.rhythm is :no_rhythm { return none }
  (today, closing) = (day_zero + @today, @closing(on))
  deadline = closing + @schedule.grace
  if today <= closing { return "{on} not due yet" }
  if today <= deadline { "{on} due by {deadline}" } else { "{on} overdue" }
}

fn labeled(days_in: Span, label: Str) -> List<Text> {
  List.filled_by(days_in.day_count(), i => "{days_in.first + i} {label}")
}

test "each of an owner's days is as urgent as the model says" (drawn: World, is_long: Bool) {
  world = if is_long {
    World { ..drawn, term: (0, 200), posts: drawn.posts + [(:ann, drawn.term)] }
  } else {
    drawn
  }

  now = Date.from_day_number(day_zero + world.today).start_of_day()
  shown = duties.worklist(fake_user("ann"), world.state(), now).entries.flat_map(entry => {
    entry.duty.overdue.flat_map(it => labeled(it, "overdue"))
      + entry.duty.due.flat_map(it => labeled(it.span, "due by {it.deadline}"))
      + entry.duty.not_due_yet.flat_map(it => labeled(it, "not due yet"))
  })

  expect shown.sorted() == world.anns_gaps().filter_map(on => world.urgency(on))

  backlog = backlogs.of_owner(world.state(), "ann", day_zero + world.today)
  expect backlog.overdue == shown.count(line => line.contains("overdue"))
  expect backlog.due == shown.count(line => line.contains("due by"))
  expect backlog.waiting == world.anns_gaps().size - shown.count(line => line.contains("not due"))
  closed = world.anns_gaps().filter(on => world.urgency(on)?.contains("not due") == false)
  expect backlog.last_fell_due_on == closed.map(on => Day(world.closing(on) + 1)).max()
}

fn World.untimed_board(self) -> List<segments.Segment> {
  now = Date.from_day_number(day_zero + @today).start_of_day()
  rows = board.get(fake_user("ann"), @state(), now).contracts.flat_map(it => it.rows)
  rows.flat_map(row => row.segments).map(it => segments.Segment { ..it, timing: Timing {} })
}

test "no rhythm or grace changes a timeline, or splits a stretch" (world: World) {
  expect world.untimed_board() == World { ..world, schedule: Schedule {} }.untimed_board()
}
