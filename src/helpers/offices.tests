// The companies that scenes start from. A scene begins on Monday 1 March 2027.
import calls { Edit, ExportCall, Seen }
import test_tabs { BrowserTab }
import time { Date }
import server/scenarios { TestClient }
import ../../share/days { Span, date, span }
import ../../share/schedules { Grace, Rhythm, Schedule }
import ../owners
import ../people
import ../promise_view
import ../promises { Details }
import ../records { Assignment, Clause, Description, Prose, Title, Verdict }
import ../statements { CheckIn }
import ./accounts { invited, signed_in }
import ./requests { add_promise, details }

// An administrator, two owners, and a promise that has been in force since 1 Jan 2027. A scene
// starts on 1 Mar 2027.
pub data Office {
  admin: TestClient,
  ann: TestClient,
  ann_id: Text,
  bo: TestClient,
  bo_id: Text,
  promise_id: Text,
}

// The same people, before there's any promise.
pub fn empty_office() -> Office {
  (admin, (ann, ann_id), (bo, bo_id)) = (signed_in("admin"), invited("Ann"), invited("Bo"))
  Office { admin, ann, ann_id, bo, bo_id, promise_id: "" }
}

pub fn open_office() -> Office {
  office = empty_office()
  Office {
    ..office,
    promise_id: add_promise(office.admin, "Keep the site insured", span("2027-01-01")),
  }
}

// Ann holds all of a monthly promise with 5 days of grace, and has said nothing.
pub fn monthly_office() -> Office {
  office = open_office()
  office.assign(office.ann_id, span("2027-01-01"))
  reschedule(office, :monthly)
  office
}

// The 59 days of January and February, with a single day between Ann and Bo. Of those, 43 are kept,
// 3 broken, 2 unknown, 10 have no statement from their owner, and 1 had no owner.
pub fn office_with_gaps() -> Office {
  office = open_office()
  office.assign(office.ann_id, span("2027-01-01", "2027-01-30"))
  office.assign(office.bo_id, span("2027-02-01", "2027-03-05"))
  say(office, office.ann, :kept, span("2027-01-01", "2027-01-29"), "Certificate on file")
  say(office, office.ann, :broken, span("2027-01-10", "2027-01-12"), "The premium bounced")
  say(office, office.bo, :unknown, span("2027-02-01", "2027-02-04"))
  say(office, office.bo, :kept, span("2027-02-03", "2027-02-19"))
  office
}

// Ann holds all 27 from 1 February. Bo shares the last, which began two months sooner with no
// owner.
pub fn office_with_pages() -> Office {
  var office = empty_office()
  for number in 1..=27 {
    first = if number == 27 { "2026-12-01" } else { "2027-02-01" }
    office.promise_id = add_promise(office.admin, "Site {number}", span(first))
    office.assign(office.ann_id, span("2027-02-01"))
  }

  office.assign(office.bo_id, span("2027-02-01"))
  office
}

// A promise that was in force for March 2026, all of which Ann held. The administrator is Dee.
pub fn march_office() -> Office {
  var office = empty_office()
  office.admin = invited("Dee", :administrator).0
  office.promise_id = add_promise(office.admin, "Keep the site insured", march(1, 31))
  office.assign(office.ann_id, march(1, 31))
  office
}

pub fn march(first: Int, last: Int) -> Span {
  span("2026-03-{first.zero_pad(2)}", "2026-03-{last.zero_pad(2)}")
}

// A realistic year, for checking the layout and for taking pictures. Returns the office with its
// most eventful promise.
pub fn busy_office() -> Office {
  (admin, (ann, ann_id), (bo, bo_id)) = (signed_in("admin"), invited("Annika"), invited("Boris"))
  (cy, cy_id) = invited("Cyrus")
  office = Office { admin, ann, ann_id, bo, bo_id, promise_id: "" }

  insured = office.with_promise(
    "Harbour Road depot lease",
    "7.2",
    "Keep the site insured",
    span("2026-01-01"),
  )
  insured.assign(ann_id, span("2026-01-01", "2026-08-31"))
  insured.assign(bo_id, span("2026-09-21"))
  say(insured, ann, :kept, span("2026-01-01", "2026-06-30"), "Policy PL-20931 is on file.")
  say(
    insured,
    ann,
    :broken,
    span("2026-05-11", "2026-05-19"),
    "The premium bounced, and cover lapsed until it was paid.",
  )
  say(insured, ann, :kept, span("2026-07-02", "2026-08-31"), "Renewed on 2 July.")
  say(insured, bo, :unknown, span("2026-09-21", "2026-10-15"), "I wasn't given the policy.")
  say(insured, bo, :kept, span("2026-10-16", "2027-01-31"))

  alarms = office.with_promise(
    "Harbour Road depot lease",
    "9.1",
    "Keep the fire alarms under a maintenance contract",
    span("2026-01-01"),
  )
  alarms.assign(ann_id, span("2026-01-01"))
  say(alarms, ann, :kept, span("2026-01-01", "2027-02-28"))

  data_home = office.with_promise(
    "Northwind services agreement",
    "14.3",
    "Hold customer data only in the EU",
    span("2026-06-01", "2029-05-31"),
  )
  data_home.assign(cy_id, span("2026-06-01", "2026-12-14"))
  data_home.assign(ann_id, span("2026-12-16", "2027-03-19"))
  say(data_home, cy, :kept, span("2026-06-01", "2026-10-31"))
  say(data_home, ann, :kept, span("2026-12-16", "2027-01-15"))
  office.admin.send(Server.people.set_disabled(cy_id, true))

  _ = office.with_promise(
    "Northwind services agreement",
    "12.4",
    "Staff the help desk on working days",
    span("2027-01-04"),
  )
  insured
}

pub fn Office.with_promise(
  self,
  contract: Title,
  clause: Clause,
  title: Title,
  term: Span,
) -> Office {
  wording = "The Company shall do so at all times during the Term, at its own cost, and shall produce evidence of it within five working days of a request."
  details = Details {
    description: Description { title, contract, clause, wording },
    term: term.dates(),
    schedule: Schedule { rhythm: :monthly, grace: 5 },
  }

  Office { ..self, promise_id: @admin.send(Server.promises.add(details)) }
}

// ## What a scene does with the promise

pub fn Office.view(self) -> promise_view.PromiseView {
  @admin.send(Server.promise_view.get(@promise_id))
}

pub fn Office.details(self) -> Details {
  shown = @view()
  Details { description: shown.description, term: shown.term.dates(), schedule: shown.schedule }
}

pub fn Office.assignment(self, position: Int) -> Assignment {
  copy @view().assignments[position].assignment
}

pub fn Office.owners(self) -> List<Text> {
  @view().assignments.map(it => "{it.owner.name}: {it.assignment.span.text()}")
}

pub fn Office.open_promise(self, client: TestClient) -> BrowserTab {
  client.open_tab("/promises/{@promise_id}")
}

pub fn change_promise(office: Office, title: Title, term: Span) {
  was = office.details()
  edited = Edit.of(was, Details { ..details(title, term), schedule: was.schedule })
  _ = office.admin.send(Server.promises.change(office.promise_id, edited))
}

pub fn reschedule(office: Office, rhythm: Rhythm, grace: Grace = 5) {
  was = office.details()
  edited = Edit.of(was, Details { ..was, schedule: Schedule { rhythm, grace } })
  _ = office.admin.send(Server.promises.change(office.promise_id, edited))
}

pub fn Office.assign(self, owner_id: Str, held: Span) {
  @admin.send(Server.owners.assign(@promise_id, owner_id, held.dates()))
}

pub fn Office.change_dates(self, position: Int, held: Span) {
  saved = @assignment(position)
  change = Edit.of(saved.span.dates(), held.dates())
  _ = @admin.send(Server.owners.change_dates(@promise_id, saved.id, change))
}

pub fn Office.hand_over(self, seen: Assignment, owner_id: Str, first_day: Str) {
  @admin.send(Server.owners.hand_over(@promise_id, Seen.of(seen), owner_id, date(first_day)))
}

// Returns the call that says `verdict` of these days, about the promise as it's worded now.
pub fn statement_call(
  office: Office,
  verdict: Verdict,
  period: Span,
  note: Prose = "",
) -> ExportCall<Text> {
  (first, last) = (Date.from_day_number(period.first), Date.from_day_number(period.last))
  check_in = CheckIn { first, last, verdict, note }
  Server.statements.make(office.promise_id, Seen.of(office.view().description), check_in)
}

pub fn say(office: Office, owner: TestClient, verdict: Verdict, period: Span, note: Prose = "") {
  _ = owner.send(statement_call(office, verdict, period, note))
}
