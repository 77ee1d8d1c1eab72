// The companies that scenes start from. A scene begins on Monday 1 March 2027.
import calls { Edit, ExportCall, Seen }
import server/scenarios { TestClient }
import ../../share/days { Span, date, span }
import ../../share/schedules { Grace, Rhythm, Schedule }
import ../people
import ../promises { Details }
import ../records { Assignment, Clause, Description, Prose, Title, Verdict }
import ./accounts { invited, signed_in }
import ./test_promises { TestPromise, add_promise }

// An administrator and two owners.
pub data Office { admin: TestClient, ann: TestClient, ann_id: Text, bo: TestClient, bo_id: Text }

pub fn empty_office() -> Office {
  (admin, (ann, ann_id), (bo, bo_id)) = (signed_in("admin"), invited("Ann"), invited("Bo"))
  Office { admin, ann, ann_id, bo, bo_id }
}

// It has one promise, which has been in force since 1 January and has no owner.
pub fn open_office() -> (Office, TestPromise) {
  office = empty_office()
  (office, add_promise(office.admin, "Keep the site insured", span("2027-01-01")))
}

// Ann holds all of a monthly promise with 5 days of grace, and has said nothing.
pub fn monthly_office() -> (Office, TestPromise) {
  (office, promise) = open_office()
  promise.assign(office.ann_id, span("2027-01-01"))
  promise.reschedule(:monthly)
  (office, promise)
}

// The 59 days of January and February, with a single day between Ann and Bo. Of those, 43 are kept,
// 3 broken, 2 unknown, 10 have no statement from their owner, and 1 had no owner.
pub fn office_with_gaps() -> (Office, TestPromise) {
  (office, promise) = open_office()
  promise.assign(office.ann_id, span("2027-01-01", "2027-01-30"))
  promise.assign(office.bo_id, span("2027-02-01", "2027-03-05"))
  promise.say(office.ann, :kept, span("2027-01-01", "2027-01-29"), "Certificate on file")
  promise.say(office.ann, :broken, span("2027-01-10", "2027-01-12"), "The premium bounced")
  promise.say(office.bo, :unknown, span("2027-02-01", "2027-02-04"))
  promise.say(office.bo, :kept, span("2027-02-03", "2027-02-19"))
  (office, promise)
}

// Ann holds all 27 promises from 1 February. Bo shares the last, which began two months sooner with
// no owner.
pub fn office_with_pages() -> (Office, List<TestPromise>) {
  office = empty_office()
  var sites = List<TestPromise>()
  for number in 1..=27 {
    first = if number == 27 { "2026-12-01" } else { "2027-02-01" }
    site = add_promise(office.admin, "Site {number}", span(first))
    site.assign(office.ann_id, span("2027-02-01"))
    sites.push(site)
  }

  sites[26].assign(office.bo_id, span("2027-02-01"))
  (office, sites)
}

// A promise that was in force for March 2026, all of which Ann held. The administrator is Dee.
pub fn march_office() -> (Office, TestPromise) {
  office = Office { ..empty_office(), admin: invited("Dee", :administrator).0 }
  promise = add_promise(office.admin, "Keep the site insured", march(1, 31))
  promise.assign(office.ann_id, march(1, 31))
  (office, promise)
}

pub fn march(first: Int, last: Int) -> Span {
  span("2026-03-{first.zero_pad(2)}", "2026-03-{last.zero_pad(2)}")
}

// A realistic year, for checking the layout and for taking pictures. Returns the office with its
// most eventful promise.
pub fn busy_office() -> (Office, TestPromise) {
  (admin, (ann, ann_id), (bo, bo_id)) = (signed_in("admin"), invited("Annika"), invited("Boris"))
  (cy, cy_id) = invited("Cyrus")
  office = Office { admin, ann, ann_id, bo, bo_id }

  insured = add_clause(
    admin,
    "Harbour Road depot lease",
    "7.2",
    "Keep the site insured",
    span("2026-01-01"),
  )
  insured.assign(ann_id, span("2026-01-01", "2026-08-31"))
  insured.assign(bo_id, span("2026-09-21"))
  insured.say(ann, :kept, span("2026-01-01", "2026-06-30"), "Policy PL-20931 is on file.")
  insured.say(
    ann,
    :broken,
    span("2026-05-11", "2026-05-19"),
    "The premium bounced, and cover lapsed until it was paid.",
  )
  insured.say(ann, :kept, span("2026-07-02", "2026-08-31"), "Renewed on 2 July.")
  insured.say(bo, :unknown, span("2026-09-21", "2026-10-15"), "I wasn't given the policy.")
  insured.say(bo, :kept, span("2026-10-16", "2027-01-31"))

  alarms = add_clause(
    admin,
    "Harbour Road depot lease",
    "9.1",
    "Keep the fire alarms under a maintenance contract",
    span("2026-01-01"),
  )
  alarms.assign(ann_id, span("2026-01-01"))
  alarms.say(ann, :kept, span("2026-01-01", "2027-02-28"))

  data_home = add_clause(
    admin,
    "Northwind services agreement",
    "14.3",
    "Hold customer data only in the EU",
    span("2026-06-01", "2029-05-31"),
  )
  data_home.assign(cy_id, span("2026-06-01", "2026-12-14"))
  data_home.assign(ann_id, span("2026-12-16", "2027-03-19"))
  data_home.say(cy, :kept, span("2026-06-01", "2026-10-31"))
  data_home.say(ann, :kept, span("2026-12-16", "2027-01-15"))
  office.admin.send(Server.people.set_disabled(cy_id, true))

  _ = add_clause(
    admin,
    "Northwind services agreement",
    "12.4",
    "Staff the help desk on working days",
    span("2027-01-04"),
  )
  (office, insured)
}

// Adds a monthly promise that has realistic wording.
pub fn add_clause(
  admin: TestClient,
  contract: Title,
  clause: Clause,
  title: Title,
  term: Span,
) -> TestPromise {
  wording = "The Company shall do so at all times during the Term, at its own cost, and shall produce evidence of it within five working days of a request."
  details = Details {
    description: Description { title, contract, clause, wording },
    term: term.dates(),
    schedule: Schedule { rhythm: :monthly, grace: 5 },
  }

  TestPromise { id: admin.send(Server.promises.add(details)), admin }
}
