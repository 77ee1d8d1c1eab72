// Plays generated changes on the real server and on a model that goes a day at a time, and compares
// what's accepted and what every screen is sent. The model is written from NOTES.md, and calls none
// of the server's code.
import calls { Edit, Seen }
import extra/data_table { Query }
import server/scenarios { TestClient, wait }
import ../share/days { Span }
import ../share/schedules { Grace, Rhythm, Schedule }
import ../share/segments { Segment }
import ./backlogs { Backlog }
import ./handovers
import ./helpers/accounts { id_of, signed_in }
import ./helpers/offices { Office, empty_office }
import ./helpers/requests { handover_call, history_of }
import ./helpers/sheet_rows { sheet_rows }
import ./helpers/test_promises { TestPromise, add_promise, details }
import ./main { play }
import ./owners
import ./promises { Details }
import ./records { Assignment, Clause, Description, Prose, Title, Verdict }
import ./reminders

with scenarios

// ## The model

// Day 0 is 23 February 2027, so a scene starts on day 6, which begins both a week and a month.
type NearDay = Int where 0 <= it <= 8
data Days { first: NearDay, last: NearDay } where first <= last

fn Days.has(self, day: Int) -> Bool { @first <= day <= @last }

table Who | called: Str {
  admin   | "Administrator"
  ann     | "Ann"
  bo      | "Bo"
}

// Two rows have the same meaning if they differ only in the contract's case and spacing.
table Words | meaning: Int | contract: Title | clause: Clause | wording: Prose {
  first     | 1            | "Depot lease"   | "7.2"          | ""
  respelled | 1            | "depot  LEASE"  | "7.2"          | ""
  moved     | 2            | "Depot lease"   | "7.3"          | ""
  raised    | 3            | "Depot lease"   | "7.2"          | "For 5m"
}

data Post { owner: Who, days: Days }
data Said { author: Who, verdict: Verdict, days: Days, meaning: Int, withdrawn_by: Who? = none }

data Pledge {
  title: Text,
  term: Days,
  words: Words = :first,
  rhythm: Rhythm = :no_rhythm,
  grace: Grace = 5,
  posts: List<Post> = [],
  said: List<Said> = [],
}

fn Said.stands(self) -> Bool { @withdrawn_by is none }

fn Pledge.holds(self, who: Who, day: Int) -> Bool {
  @term.has(day) and @posts.any(post => post.owner == who and post.days.has(day))
}

fn Pledge.holds_all(self, who: Who, period: Days) -> Bool {
  every_day().all(day => not period.has(day) or @holds(who, day))
}

fn Pledge.is_covered_up(self, who: Who, day: Int) -> Bool {
  about = @said.filter(it => it.days.has(day))
  about.any(it => it.verdict is :broken and it.withdrawn_by == who)
    and about.any(it => it.verdict is :kept and it.author == who and it.stands())
}

fn every_day() -> List<Int> { List.filled_by(9, day => day) }

data Model { pledges: List<Pledge>, today: Int = 6, gone: List<Who> = [] }

fn Model.allows(self, was: Pledge, next: Pledge) -> Bool {
  next.posts.all(post => every_day().any(day => post.days.has(day) and next.term.has(day)))
    and next.said.all(it => not it.stands() or next.holds_all(it.author, it.days))
    and every_day().all(day => {
      Who.all.all(who => next.posts.count(it => it.owner == who and it.days.has(day)) <= 1)
        and not Who.all.any(who => next.is_covered_up(who, day))
        and @gone.all(who => was.holds(who, day) or not next.holds(who, day))
    })
}

fn Model.status(self, pledge: Pledge, day: Int) -> Str {
  is_owned = Who.all.any(who => pledge.holds(who, day))
  if day >= @today {
    return if is_owned { "Still to come" } else { "No owner yet" }
  }

  verdicts = pledge.said.filter(it => it.stands() and it.days.has(day)).map(it => it.verdict)
  if verdicts.has(:broken) { return "Broken" }
  if verdicts.has(:kept) { return "Kept" }
  if verdicts.has(:unknown) { return "Unknown" }
  if is_owned { "Gap: no statement" } else { "Gap: no owner" }
}

fn Model.is_reworded(self, pledge: Pledge, day: Int) -> Bool {
  vouching = pledge.said.filter(it => it.stands() and it.verdict is :kept and it.days.has(day))
  @status(pledge, day) == "Kept" and vouching.all(it => it.meaning != pledge.words.meaning)
}

fn Model.is_gap(self, pledge: Pledge, day: Int) -> Bool { @status(pledge, day).starts_with("Gap") }

// The last day of the period that a day is in. Day 5 is Sunday 28 February, and day 36 is 31 March.
table period_end(rhythm: Rhythm, is_in_february: Bool) -> Int? {
  :no_rhythm             | _     => none
  :weekly or :monthly    | true  => 5
  :weekly                | false => 12
  :monthly or :quarterly | _     => 36
}

fn Model.answerers(self, pledge: Pledge, day: Int) -> List<Who> {
  Who.all.filter(who => pledge.holds(who, day) and not @gone.has(who))
}

fn Model.deadline(self, pledge: Pledge, day: Int) -> Int? {
  if not @is_gap(pledge, day) { return none }
  end = try period_end(pledge.rhythm, day <= 5)
  closings = @answerers(pledge, day).map(who => {
    var closing = day
    while closing < end and pledge.holds(who, closing + 1) { closing += 1 }
    closing
  })

  (try closings.max()) + pledge.grace
}

fn Model.urgency(self, pledge: Pledge, day: Int) -> Str {
  if @is_gap(pledge, day) and @answerers(pledge, day).is_empty() { return "overdue" }
  deadline = @deadline(pledge, day) else return ""
  if @today <= deadline - pledge.grace { return "not due yet" }
  if @today <= deadline { "due" } else { "overdue" }
}

// A line for each day of each promise that `counts` accepts.
fn Model.lines(self, counts: fn(Pledge, Int) -> Bool) -> List<Text> {
  var lines = List<Text>()
  for pledge in @pledges {
    for day in every_day().filter(it => pledge.term.has(it) and counts(pledge, it)) {
      names = Who.all
        .filter(who => pledge.holds(who, day))
        .map(who => "{who.called}{if @gone.has(who) { " (left)" } else { "" }}")
      owner: Text = if names.is_empty() { "Nobody" } else { names.join(" and ") }
      lines.push("{pledge.title}, day {day}: {@status(pledge, day)}, {owner}")
    }
  }

  lines
}

fn Model.concern(self, pledge: Pledge, day: Int) -> Text {
  status = @status(pledge, day)
  if day < @today {
    return if status.starts_with("Gap") { "gaps" } else { status.lower_ascii() }
  }

  if Who.all.any(who => pledge.holds(who, day) and not @gone.has(who)) { "" } else { "ahead" }
}

// ## The server

const day_zero = days.day("2027-02-23")

fn Days.span(self) -> Span { Span { first: day_zero + @first, last: day_zero + @last } }

fn lines_of(title: Str, span: Span, status: Str, owner: Str) -> List<Text> {
  List.filled_by(
    span.day_count(),
    i => "{title}, day {span.first + i - day_zero}: {status}, {owner}",
  )
}

fn drawn(title: Str, timeline: [Segment]) -> List<Text> {
  timeline.flat_map(it => lines_of(title, it.span, it.kind.label, segments.names_text(it.owners)))
}

fn board_of(client: TestClient) -> List<Text> {
  rows = client.send(Server.board.get()).contracts.flat_map(contract => contract.rows)
  rows.flat_map(row => drawn(row.title, row.segments))
}

fn Office.client(self, who: Who) -> TestClient {
  match who {
    :admin => copy @admin
    :ann => copy @ann
    :bo => copy @bo
  }
}

fn Office.id(self, who: Who) -> Text {
  match who {
    :admin => id_of(@admin, "admin")
    :ann => @ann_id
    :bo => @bo_id
  }
}

fn TestPromise.saved(self, office: Office, post: Post) -> Assignment {
  assignments = @view().assignments.map(it => it.assignment)
  copy assignments.first_where(
    it => it.owner_id == office.id(post.owner) and it.span == post.days.span()
  ) else panic("that assignment is missing")
}

fn TestPromise.save(self, pledge: Pledge) {
  Pledge { title, words, term, rhythm, grace, .. } = pledge
  description = Description {
    title: Title(title),
    contract: words.contract,
    clause: words.clause,
    wording: words.wording,
  }

  schedule = Schedule { rhythm, grace }
  edited = Edit.of(@details(), Details { description, term: term.span().dates(), schedule })
  _ = @admin.send(Server.promises.change(@id, edited))
}

fn Model.pledge(self, title: Str) -> Pledge {
  copy @pledges.first_where(it => it.title == title) else panic("there's no such promise")
}

fn days_in(span: Span) -> List<Int> { every_day().filter(day => span.has(day_zero + day)) }

fn Model.reworded_days(self, title: Str, span: Span) -> Int {
  days_in(span).count(day => @is_reworded(@pledge(title), day))
}

fn Model.timing(self, title: Str, span: Span) -> segments.Timing {
  pledge = @pledge(title)
  segments.Timing {
    overdue_days: days_in(span).count(day => @urgency(pledge, day) == "overdue"),
    due_days: days_in(span).count(day => @urgency(pledge, day) == "due"),
    deadline: days_in(span)
      .filter_map(day => @deadline(pledge, day))
      .min()
      .map(it => days.Day(day_zero + it)),
  }
}

fn compare_for_administrator(admin: TestClient, model: Model) {
  expect board_of(admin) == model.lines((_, _) => true)

  for concern in findings.Concern.all {
    found = admin.send(Server.findings.list(concern, Query { sort: "contract" }))
    expect found.rows.flat_map(it => lines_of(it.title, it.span, it.kind.label, it.owner))
      == model.lines((pledge, day) => model.concern(pledge, day) == concern.name)
    expect (found.list_sizes.get(concern) else 0) == found.rows.size
    for finding in found.rows {
      timing = model.timing(finding.title, finding.span)
      expect finding.overdue_days == timing.overdue_days and finding.deadline == timing.deadline
    }
  }

  rows = sheet_rows(admin)
  expect rows.flat_map(it => lines_of(it.title, days.span(it.first, it.last), it.status, it.owner))
    == model.lines((_, day) => day < model.today)

  for row in rows {
    span = days.span(row.first, row.last)
    expect row.reworded_days.to_int() == model.reworded_days(row.title, span)
    expect row.overdue_days.to_int() == Int(model.timing(row.title, span).overdue_days)
  }

  for row in admin.send(Server.board.get()).contracts.flat_map(contract => contract.rows) {
    expect row.segments.all(it => it.reworded_days == model.reworded_days(row.title, it.span))
    expect row.segments.all(it => it.timing == model.timing(row.title, it.span))
  }
}

// Of the changes below, only one that takes past days from a promise adds an entry.
fn compare_history(entries: [Text], earlier: [Text], was: Pledge, model: Model) {
  term = model.pledge(was.title).term
  lost = every_day().count(day => day < model.today and was.term.has(day) and not term.has(day))
  expect entries[min(lost, 1)..] == earlier
  if lost > 0 {
    expect entries[0].contains("from {was.term.span().text()} to {term.span().text()}.")
    expect entries[0].contains("“{was.title}”") and entries[0].contains(" {lost} past day")
  }
}

fn compare_for_owner(office: Office, who: Who, model: Model) {
  open =
    model.lines((it, day) => it.holds(who, day) and model.status(it, day) == "Gap: no statement")
  [overdue, due, not_due_yet] = ["overdue", "due", "not due yet"].map(
    urgency => model.lines(
      (it, day) => it.holds(who, day) and model.urgency(it, day) == urgency
    ).size
  ) else panic("there are three")
  fell_due = model.pledges.flat_map(pledge => {
    every_day()
      .filter(day => pledge.holds(who, day) and model.urgency(pledge, day) is "overdue" | "due")
      .filter_map(day => model.deadline(pledge, day))
      .map(deadline => days.Day(day_zero + deadline - pledge.grace + 1))
  })

  backlog = Backlog {
    waiting: open.size - not_due_yet,
    overdue,
    due,
    last_fell_due_on: fell_due.max(),
  }

  awaited =
    office.admin.send(Server.reminders.list()).first_where(it => it.name == who.called)?.backlog
  if model.gone.has(who) {
    expect awaited is none
    return
  }

  owner = office.client(who)
  expect board_of(owner)
    == model.lines((it, _) => who is :admin or it.posts.any(post => post.owner == who))
  worklist = owner.send(Server.duties.worklist())
  expect worklist.days_waiting == backlog.waiting
  expect awaited == if backlog.waiting > 0 { some(backlog) } else { none }
  asked = worklist.entries.flat_map(entry => {
    entry.duty.unanswered.flat_map(span => lines_of(entry.duty.description.title, span, "", ""))
  })

  expect asked.map(line => Text(line.cut(':').0)).sorted()
    == open.map(line => Text(line.cut(':').0)).sorted()
}

// ## Changes

// A longer one would seldom run out in a scene.
type ShortGrace = Int where 1 <= it <= 4

// A u8 picks one of the promise's assignments or statements.
type Change =
  | assign(Who, Days)
  | change_dates(u8, Days)
  | hand_over(u8, Who, NearDay)
  | hand_over_all(Who, Who, NearDay)
  | remove(u8)
  | change_term(Days)
  | reword(Words)
  | reschedule(Rhythm, ShortGrace)
  | say(Who, Verdict, Days)
  | say_own_days(u8, Verdict)
  | withdraw(u8, Who)
  | leave_or_return(Who)
  | next_day

// Sends the change, and expects it to be accepted just if the model says so. Returns the promise as
// it then has to be.
fn settle(
  model: Model,
  was: Pledge,
  next: Pledge,
  is_valid: Bool,
  send: fn() fails calls.CallError,
) -> Pledge {
  is_allowed = is_valid and model.allows(was, next)
  send() catch refusal {
    expect not is_allowed and refusal.kind is :invalid | :forbidden | :not_found | :signed_out
    return was
  }

  expect is_allowed
  next
}

fn changed(
  office: Office,
  promise: TestPromise,
  model: Model,
  was: Pledge,
  change: Change,
) -> Pledge {
  var next = copy was
  match change {
    :assign(owner, period) => {
      next.posts.push(Post { owner, days: period })
      settle(
        model,
        was,
        next,
        not model.gone.has(owner),
        () => promise.assign(office.id(owner), period.span()),
      )
    }
    :change_dates(pick, period) if was.posts.size > 0 => {
      post = next.posts.remove(Int(pick) % was.posts.size)
      next.posts.push(Post { ..post, days: period })
      is_shorter = post.days.has(period.first) and post.days.has(period.last)
      dates = Edit.of(post.days.span().dates(), period.span().dates())
      settle(model, was, next, is_shorter or not model.gone.has(post.owner), () => {
        _ = office.admin.send(
          Server.owners.change_dates(promise.id, promise.saved(office, post).id, dates)
        )
      })
    }
    :hand_over(pick, heir, day) if was.posts.size > 0 => {
      post = next.posts.remove(Int(pick) % was.posts.size)
      is_valid =
        post.days.first < day <= post.days.last and heir != post.owner and not model.gone.has(heir)
      if is_valid {
        next.posts.push(Post { ..post, days: Days { ..post.days, last: day - 1 } })
        next.posts.push(Post { owner: heir, days: Days { ..post.days, first: day } })
      }

      first_day = Days { first: day, last: day }.span().dates().first
      settle(
        model,
        was,
        next,
        is_valid,
        () => promise.hand_over(promise.saved(office, post), office.id(heir), "{first_day}"),
      )
    }
    :remove(pick) if was.posts.size > 0 => {
      seen = Seen.of(promise.saved(office, next.posts.remove(Int(pick) % was.posts.size)))
      settle(
        model,
        was,
        next,
        true,
        () => office.admin.send(Server.owners.remove(promise.id, seen)),
      )
    }
    :change_term(term) => {
      next.term = term
      settle(model, was, next, true, () => promise.save(next))
    }
    :reword(words) => {
      next.words = words
      settle(model, was, next, true, () => promise.save(next))
    }
    :reschedule(rhythm, grace) => {
      (next.rhythm, next.grace) = (rhythm, grace)
      settle(model, was, next, true, () => promise.save(next))
    }
    :say(author, verdict, period) => {
      next.said.push(Said { author, verdict, days: period, meaning: was.words.meaning })
      settle(model, was, next, period.last < model.today and not model.gone.has(author), () => {
        _ = office.client(author).send(promise.statement_call(verdict, period.span()))
      })
    }
    :say_own_days(pick, verdict) if was.posts.size > 0 => {
      post = was.posts[Int(pick) % was.posts.size]
      changed(office, promise, model, was, :say(post.owner, verdict, post.days))
    }
    :withdraw(pick, by) if was.said.size > 0 => {
      position = Int(pick) % was.said.size
      said = was.said[position]
      next.said[position].withdrawn_by = by
      may_withdraw = (by is :admin and by != said.author)
        or (by == said.author and said.verdict != :broken and not model.gone.has(said.author))
      settle(model, was, next, said.stands() and may_withdraw, () => {
        id = copy promise.view().statements[position].id
        office.client(by).send(Server.withdrawals.withdraw(promise.id, id, "A slip"))
      })
    }
    else => next
  }
}

fn Pledge.handed_over(self, giver: Who, heir: Who, first: NearDay) -> Pledge {
  var next = Pledge { ..self, posts: [] }
  for post in @posts {
    has_days_to_move =
      every_day().any(day => day >= first and post.days.has(day) and @term.has(day))
    if post.owner != giver or not has_days_to_move {
      next.posts.push(post)
      continue
    }

    if post.days.first < first {
      next.posts.push(Post { ..post, days: Days { ..post.days, last: first - 1 } })
    }

    next.posts.push(Post {
      owner: heir,
      days: Days { ..post.days, first: max(first, post.days.first) },
    })
  }

  next
}

// Unlike the other changes, this is to both promises.
fn hand_over_all(office: Office, edit model: Model, giver: Who, heir: Who, first: NearDay) {
  first_day = Days { first, last: first }.span().dates().first
  moving = model.lines((pledge, day) => day >= first and pledge.holds(giver, day))
  listed = office.admin.send(Server.handovers.plan(office.id(giver), first_day)).moves
    .flat_map(move => move.spans.flat_map(span => lines_of(move.title, span, "", "")))
  expect listed.map(line => Text(line.cut(':').0)) == moving.map(line => Text(line.cut(':').0))

  next = model.pledges.map(pledge => pledge.handed_over(giver, heir, first))
  is_allowed = heir != giver
    and not model.gone.has(heir)
    and not moving.is_empty()
    and next.all(pledge => model.allows(model.pledge(pledge.title), pledge))
  handing = handover_call(office.admin, office.id(giver), office.id(heir), "{first_day}")
  expect office.admin.post_call(handing).status() == if is_allowed { 200 } else { 400 }
  if is_allowed { model.pledges = next }
}

// Each is a change to the first promise or the second.
type Steps = List<(Bool, Change)> where it.size <= 24

test "the server agrees with a model that goes a day at a time" (steps: Steps) {
  set_time_limit(2m)
  play(() => {
    var office = empty_office()
    term = Days { first: 1, last: 7 }
    var model = Model {
      pledges: [Pledge { title: "Insure it", term }, Pledge { title: "Guard it", term }],
    }

    added = model.pledges.map(pledge => add_promise(office.admin, pledge.title, term.span()))
    opening: List<(Bool, Change)> = [
      (true, :assign(:ann, Days { first: 0, last: 3 })),
      (true, :assign(:bo, Days { first: 3, last: 5 })),
      (true, :say(:ann, :kept, Days { first: 2, last: 2 })),
      (false, :assign(:ann, Days { first: 2, last: 8 })),
      (false, :assign(:admin, Days { first: 2, last: 5 })),
      (false, :say(:ann, :broken, Days { first: 3, last: 4 })),
      (true, :reschedule(:monthly, 2)),
      (false, :reschedule(:weekly, 1)),
    ]

    for (is_first, change) in opening + steps {
      which = if is_first { 0 } else { 1 }
      (was, earlier_entries) = (copy model.pledges[which], history_of(office.admin))
      match change {
        :next_day => {
          wait(24h)
          model.today += 1
        }
        :leave_or_return(:admin) => {}  // Nobody can mark themselves as left.
        :leave_or_return(who) => leave_or_return(edit office, edit model, who)
        :hand_over_all(giver, heir, first) => hand_over_all(office, edit model, giver, heir, first)
        else =>
          model.pledges[which] = changed(office, added[which], model, model.pledges[which], change)
      }

      compare_history(history_of(office.admin), earlier_entries, was, model)
      compare_for_administrator(office.admin, model)
      for who in Who.all { compare_for_owner(office, who, model) }
    }
  })
}

fn leave_or_return(edit office: Office, edit model: Model, who: Who) {
  is_leaving = not model.gone.has(who)
  office.admin.send(Server.people.set_disabled(office.id(who), is_leaving))
  if is_leaving {
    model.gone.push(who)
    return
  }

  model.gone.retain(other => other != who)
  if who is :ann { office.ann = signed_in("Ann") } else { office.bo = signed_in("Bo") }
}
