// A company with a realistic year behind it, for checking the layout and for taking pictures.
import test_tabs { css }
import server/scenarios { TestClient }
import ../share/days { Span, span }
import ../share/schedules { Schedule }
import ./account { signed_in }
import ./handovers { open_dialog, show_list }
import ./main { play }
import ./owners { Office, open_office }
import ./people { invited }
import ./promises { Details }
import ./records { Clause, Description, Title }
import ./statements { say }

with scenarios, test_tabs

fn Office.with_promise(self, contract: Title, clause: Clause, title: Title, term: Span) -> Office {
  wording = "The Company shall do so at all times during the Term, at its own cost, and shall produce evidence of it within five working days of a request."
  details = Details {
    description: Description { title, contract, clause, wording },
    term: term.dates(),
    schedule: Schedule { rhythm: :monthly, grace: 5 },
  }

  Office { ..self, promise_id: @admin.send(Server.promises.add(details)) }
}

// Returns the office with its most eventful promise.
pub fn busy_office() -> Office {
  (admin, (ann, ann_id), (bo, bo_id)) = (signed_in("admin"), invited("Annika"), invited("Boris"))
  (cy, cy_id) = invited("Cyrus")
  office = Office { admin, ann, ann_id, bo, bo_id, promise_id: "" }

  insured = office.with_promise(
    "Harbour Road depot lease",
    "7.2",
    "Keep the site insured",
    span("2026-01-01"),
  )
  insured.assign(ann_id, span("2026-01-01", "2026-08-31"))
  insured.assign(bo_id, span("2026-09-21"))
  say(insured, ann, :kept, span("2026-01-01", "2026-06-30"), "Policy PL-20931 is on file.")
  say(
    insured,
    ann,
    :broken,
    span("2026-05-11", "2026-05-19"),
    "The premium bounced, and cover lapsed until it was paid.",
  )
  say(insured, ann, :kept, span("2026-07-02", "2026-08-31"), "Renewed on 2 July.")
  say(insured, bo, :unknown, span("2026-09-21", "2026-10-15"), "I wasn't given the policy.")
  say(insured, bo, :kept, span("2026-10-16", "2027-01-31"))

  alarms = office.with_promise(
    "Harbour Road depot lease",
    "9.1",
    "Keep the fire alarms under a maintenance contract",
    span("2026-01-01"),
  )
  alarms.assign(ann_id, span("2026-01-01"))
  say(alarms, ann, :kept, span("2026-01-01", "2027-02-28"))

  data_home = office.with_promise(
    "Northwind services agreement",
    "14.3",
    "Hold customer data only in the EU",
    span("2026-06-01", "2029-05-31"),
  )
  data_home.assign(cy_id, span("2026-06-01", "2026-12-14"))
  data_home.assign(ann_id, span("2026-12-16", "2027-03-19"))
  say(data_home, cy, :kept, span("2026-06-01", "2026-10-31"))
  say(data_home, ann, :kept, span("2026-12-16", "2027-01-15"))
  office.admin.send(Server.people.set_disabled(cy_id, true))

  _ = office.with_promise(
    "Northwind services agreement",
    "12.4",
    "Staff the help desk on working days",
    span("2027-01-04"),
  )
  insured
}

test "every screen fits a phone and a tablet" {
  set_time_limit(2m)
  play(() => {
    (office, width) = (busy_office(), each(390, 800))
    owners_tab = office.ann.open_tab("/check-in")
    owners_tab.resize(width, 800)
    expect not owners_tab.overflows_horizontally(css("html"))

    tab = office.admin.open_tab("/")
    tab.resize(width, 800)
    addresses: List<Text> = [
      "/",
      "/promises/{office.promise_id}",
      "/check-in",
      "/gaps",
      "/people",
      "/history",
      "/settings",
      "/account",
    ]
    for address in addresses {
      tab.visit(address)
      expect not tab.overflows_horizontally(css("html"))
    }

    handing_over = open_dialog(office.admin, "Annika")
    handing_over.resize(width, 800)
    show_list(handing_over, "Boris", "2026-01-01")
    expect not handing_over.overflows_horizontally(css(".moves"))
  })
}

test "no run of clicks and typing makes the page panic" {
  set_time_limit(5m)
  play(() => {
    office = busy_office()
    tab = each(office.admin, office.ann).open_tab(each("/", "/promises/{office.promise_id}"))
    tab.run_random_steps(60)
  })
}

test "a promise may run from the calendar's first day to its last" {
  play(() => {
    office =
      open_office().with_promise("Deed", "", "Mend the wall", span("0001-01-01", "9999-12-30"))
    office.assign(office.ann_id, span("0001-01-02"))
    tab = office.open_promise(office.ann)
    expect tab.texts(css(".gaps strong")) == ["1 Jan 1", "2 Jan 1 – 28 Feb 2027"]
    expect 1 <= tab.count(css(".tick")) <= 8
  })
}
