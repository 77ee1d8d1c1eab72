import tasks
import test_tabs { BrowserTab, css }
import server/backend { fake_user }
import server/scenarios { checkpoint, wait }
import ../share/days { span }
import ../share/schedules { Rhythm }
import ./helpers/accounts { mails_to, signed_in }
import ./helpers/offices {
  busy_office, empty_office, monthly_office, office_with_gaps, office_with_pages, open_office,
}
import ./helpers/states { large_companies, room_for_a_page, with_check_ins }
import ./helpers/tabs { gap_rows, pick_owner }
import ./helpers/test_promises { add_promise }
import ./main { play }
import ./people
import ./reminders

with scenarios, test_tabs

test "every gap is listed with who owned it then, including the day when nobody did" {
  play(() => {
    tab = office_with_gaps().0.admin.open_tab("/gaps")
    expect tab.texts(css("[role=tab]"))
      == ["Gaps (3)", "Broken (1)", "Unknown (1)", "Needs an owner (1)"]
    expect gap_rows(tab) == [
      "30 Jan 2027 | 1 | Gap: no statement | Ann",
      "31 Jan 2027 | 1 | Gap: no owner | Nobody After Ann, before Bo",
      "20–28 Feb 2027 | 9 | Gap: no statement | Bo",
    ]
    tab.click("Broken (1)")
    expect gap_rows(tab) == ["10–12 Jan 2027 | 3 | Broken | Ann"]
    tab.click("Unknown (1)")
    expect gap_rows(tab) == ["1–2 Feb 2027 | 2 | Unknown | Bo"]
    tab.click("Needs an owner (1)")
    expect gap_rows(tab) == ["6 Mar 2027 onward | No end | No owner yet | Nobody After Bo"]
  })
}

test "gaps of different promises that begin on the same day are each listed" {
  play(() => {
    (office, promise) = open_office()
    promise.assign(office.ann_id, span("2027-01-01"))
    _ = add_promise(office.admin, "Test the alarms", span("2027-01-01", "2027-01-01"))
    tab = office.admin.open_tab("/gaps")
    expect tab.texts(css("tbody a")) == ["Keep the site insured", "Test the alarms"]
    expect gap_rows(tab) == [
      "1 Jan – 28 Feb 2027 | 59 | Gap: no statement | Ann",
      "1 Jan 2027 | 1 | Gap: no owner | Nobody Never assigned",
    ]
  })
}

test "a promise's own screen lists its gaps too" {
  play(() => {
    (office, promise) = office_with_gaps()
    tab = promise.open_as(office.admin)
    expect tab.texts(css(".gaps strong, .gaps small")) == [
      "30 Jan 2027",
      "1 day · No statement from Ann",
      "31 Jan 2027",
      "1 day · No owner · After Ann, before Bo",
      "20–28 Feb 2027",
      "9 days · No statement from Bo",
    ]
    expect tab.is_visible("Assign 31 Jan 2027")
    expect not promise.open_as(office.ann).is_visible("Assign 31 Jan 2027")
  })
}

test "assigning days that nobody owned leaves them a gap, now in that owner's name" {
  play(() => {
    tab = open_office().0.admin.open_tab("/gaps")
    expect gap_rows(tab) == ["1 Jan – 28 Feb 2027 | 59 | Gap: no owner | Nobody Never assigned"]
    tab.click("Assign Keep the site insured, 1 Jan – 28 Feb 2027")
    pick_owner(tab, "Owner", "Bo")
    tab.click(css("dialog button", text: "Assign"))
    expect gap_rows(tab) == ["1 Jan – 28 Feb 2027 | 59 | Gap: no statement | Bo"]
    expect tab.is_visible("Needs an owner (0)")
  })
}

test "a gap is split where its owners change, and someone who has left needs replacing" {
  play(() => {
    (office, promise) = open_office()
    promise.assign(office.ann_id, span("2027-01-02", "2027-01-31"))
    promise.assign(office.bo_id, span("2027-01-30"))
    office.admin.send(Server.people.set_disabled(office.bo_id, true))
    tab = office.admin.open_tab("/gaps")
    expect gap_rows(tab) == [
      "1 Jan 2027 | 1 | Gap: no owner | Nobody Before Ann",
      "2–29 Jan 2027 | 28 | Gap: no statement | Ann",
      "30–31 Jan 2027 | 2 | Gap: no statement | Ann and Bo (left)",
      "1–28 Feb 2027 | 28 | Gap: no statement | Bo (left)",
    ]
    tab.click("Needs an owner (1)")
    expect gap_rows(tab) == ["1 Mar 2027 onward | No end | Still to come | Bo (left)"]
  })
}

test "the list is only for administrators, and says when it's empty" {
  play(() => {
    expect signed_in("admin")
      .open_tab("/gaps")
      .is_visible("There are no gaps. Every past day has a statement.")
    ann = office_with_gaps().0.ann
    expect not ann.open_tab("/").is_visible(css("nav a", text: "Gaps"))
    expect ann.send(Server.findings.list()) fails e and e.kind is :forbidden
  })
}

test "filtering by a contract keeps its gaps, however its name was typed" {
  play(() => {
    admin = open_office().0.admin
    _ = add_promise(admin, "Heat it", span("2027-02-01"), "depot  LEASE")
    tab = admin.open_tab("/gaps")
    tab.click("Filter by Contract")
    tab.click("Depot lease (2)")
    expect tab.texts(css("tbody a")) == ["Keep the site insured", "Heat it"]
  })
}

test "filtering by an owner keeps the gaps that they shared" {
  play(() => {
    (office, promise) = open_office()
    promise.assign(office.ann_id, span("2027-01-01", "2027-01-31"))
    promise.assign(office.bo_id, span("2027-01-20"))
    tab = office.admin.open_tab("/gaps")
    tab.click("Filter by Owner then")
    tab.click("Ann (2)")
    expect gap_rows(tab) == [
      "1–19 Jan 2027 | 19 | Gap: no statement | Ann",
      "20–31 Jan 2027 | 12 | Gap: no statement | Ann and Bo",
    ]
  })
}

fn january_2026(first: Int = 1, last: Int = 31) -> Span {
  span("2026-01-{first.zero_pad(2)}", "2026-01-{last.zero_pad(2)}")
}

// Insurance's gaps are Ann's 10 days, 10 that she shared with Bo, and his 11. Permit's are 5 days
// with no owner, and Bo's 26.
fn gaps_of_two_contracts() -> BrowserTab {
  office = empty_office()
  insurance = add_promise(office.admin, "Insurance", january_2026(), "Depot")

  insurance.assign(office.ann_id, january_2026(1, 20))
  insurance.assign(office.bo_id, january_2026(11, 31))
  permit = add_promise(office.admin, "Permit", january_2026(), "Yard")

  permit.assign(office.bo_id, january_2026(6, 31))
  office.admin.open_tab("/gaps")
}

// The contract filter's choices, and then the owner filter's.
fn choices(tab: BrowserTab) -> List<Text> {
  tab.texts(css("[popover] label")).filter(label => label.ends_with(")"))
}

test "each filter's counts go by the other filter, and the tab's count by neither" {
  play(() => {
    tab = gaps_of_two_contracts()
    tab.click("Filter by Contract")
    tab.click("Yard (2)")
    tab.click("Filter by Owner then")
    tab.click("Bo (1)")
    expect tab.texts(css("tbody a")) == ["Permit"]
    expect gap_rows(tab) == ["6–31 Jan 2026 | 26 | Gap: no statement | Bo"]
    expect choices(tab) == ["Ann (0)", "Bo (1)", "Nobody (1)"]
    tab.click("Filter by Contract (1)")
    expect choices(tab) == ["Depot (2)", "Yard (1)"]
    expect tab.is_visible("Gaps (5)")
  })
}

test "a search finds a gap by its number of days, and needs every word" {
  play(() => {
    tab = gaps_of_two_contracts()
    tab.type("Search", "26")
    expect tab.texts(css("tbody a")) == ["Permit"]
    expect gap_rows(tab) == ["6–31 Jan 2026 | 26 | Gap: no statement | Bo"]
    tab.type("Search", "10 ann")
    expect tab.texts(css("tbody a")) == ["Insurance", "Insurance"]
    expect gap_rows(tab) == [
      "1–10 Jan 2026 | 10 | Gap: no statement | Ann",
      "11–20 Jan 2026 | 10 | Gap: no statement | Ann and Bo",
    ]
  })
}

test "an owner is reminded of all their gaps, which are filtered and found as “left” once they have" {
  play(() => {
    office = empty_office()
    for (owner_id, rhythm) in [
      (office.ann_id, Rhythm.no_rhythm),
      (office.bo_id, Rhythm.no_rhythm),
      (office.bo_id, Rhythm.monthly),
    ] {
      added = add_promise(office.admin, "Heat it", january_2026())
      added.assign(owner_id, january_2026())
      added.reschedule(rhythm)
    }

    since = checkpoint()
    office.admin.send(Server.reminders.send(office.bo_id))
    wait(1m)
    expect mails_to("bo", since)
      == ["03-01T09:00 You have 62 days to answer for, with 31 days overdue and 0 due."]

    office.admin.send(Server.people.set_disabled(office.bo_id, true))
    tab = office.admin.open_tab("/gaps")
    tab.click("Filter by Owner then")
    expect choices(tab) == ["Ann (1)", "Bo (left) (2)"]
    tab.type("Search", "left")
    expect gap_rows(tab)
      == List.filled(2, Text("1–31 Jan 2026 | 31 | Gap: no statement | Bo (left)"))
  })
}

// Two days of January, in either order.
type Ends = (DayOfJanuary, DayOfJanuary)
type DayOfJanuary = Int where 1 <= it <= 31

test "whoever is filtered or searched for, the rows are all of those that name them" (
  anns: Ends,
  bos: Ends,
) {
  play(() => {
    (office, promise) = open_office()
    for (owner_id, (one, other)) in [(office.ann_id, anns), (office.bo_id, bos)] {
      (first, last) = (min(one, other).zero_pad(2), max(one, other).zero_pad(2))
      promise.assign(owner_id, span("2027-01-{first}", "2027-01-{last}"))
    }

    tab = office.admin.open_tab("/gaps")
    all = gap_rows(tab)
    for name in ["Ann", "Bo", "Nobody"] {
      theirs = all.filter(row => names_in(row).has(name))
      tab.visit("/gaps")
      tab.click("Filter by Owner then")
      tab.click("{name} ({theirs.size})")
      expect gap_rows(tab) == theirs
    }

    tab.visit("/gaps")
    tab.type("Search", "Ann")
    expect gap_rows(tab) == all.filter(row => names_in(row).has("Ann"))
  })
}

// "Nobody" is followed by who is on either side.
fn names_in(row: Str) -> List<Str> {
  cell = (row.cut_last('|').1 else "").trim()
  if cell.starts_with("Nobody") { ["Nobody"] } else { cell.split_text(" and ").list() }
}

test "the gaps can be sorted by their first owner, and ties stay in order of date" {
  play(() => {
    (office, promise) = open_office()
    promise.assign(office.bo_id, span("2027-01-02", "2027-01-31"))
    promise.assign(office.ann_id, span("2027-01-20"))
    tab = office.admin.open_tab("/gaps")
    tab.click("Owner then")
    expect gap_rows(tab).map(row => names_in(row).join("+")) == ["Ann+Bo", "Ann", "Bo", "Nobody"]
  })
}

// Each row's dates, days overdue and earliest deadline.
fn deadline_rows(tab: BrowserTab) -> List<Text> {
  tab.texts(css("tbody td:nth-child(2), tbody td:nth-child(6), tbody td:nth-child(7)"))
    .chunks(3)
    .map(cells => cells.join(" | "))
}

test "each gap gives its overdue days and earliest deadline, and the rest can be filtered out" {
  play(() => {
    (office, promise) = monthly_office()
    promise.change_dates(0, span("2027-01-03"))
    promise.hand_over(promise.assignment(0), office.bo_id, "2027-02-27")
    tab = office.admin.open_tab("/gaps")
    all: List<Text> = [
      "1–2 Jan 2027 | 2 | None",
      "3 Jan – 26 Feb 2027 | 29 | 5 Feb 2027",
      "27–28 Feb 2027 | 0 | 5 Mar 2027",
    ]
    expect deadline_rows(tab) == all
    tab.click("Only with overdue days")
    expect deadline_rows(tab) == all[..2] and tab.is_visible("Gaps (3)")
    tab.click("Only with overdue days")
    expect deadline_rows(tab) == all
  })
}

test "a filter that leaves no gaps doesn't say that there are none" {
  play(() => {
    (office, promise) = monthly_office()
    promise.reschedule(:quarterly)
    tab = office.admin.open_tab("/gaps")
    expect deadline_rows(tab) == ["1 Jan – 28 Feb 2027 | 0 | 5 Apr 2027"]
    tab.click("Only with overdue days")
    expect deadline_rows(tab).is_empty() and not tab.screen().contains("There are no gaps")
  })
}

test "the filter for overdue days hides nothing on the other lists" {
  play(() => {
    (office, promise) = monthly_office()
    promise.say(office.ann, :broken, span("2027-01-05", "2027-01-06"))
    tab = office.admin.open_tab("/gaps")
    tab.click("Only with overdue days")
    tab.click("Broken (1)")
    expect gap_rows(tab) == ["5–6 Jan 2027 | 2 | Broken | Ann"]
      and not tab.is_visible("Days overdue")
  })
}

test "a long list comes in pages, and its counts, search, filters and order cover them all" {
  play(() => {
    tab = office_with_pages().0.admin.open_tab("/gaps")
    expect tab.is_visible("Gaps (28)") and gap_rows(tab).size == 25
    expect gap_rows(tab)[0]
      == "1 Dec 2026 – 31 Jan 2027 | 62 | Gap: no owner | Nobody Before Ann and Bo"
    tab.click(css("nav button", text: "2"))
    expect tab.texts(css("tbody a")) == ["Site 25", "Site 26", "Site 27"]

    tab.click("Promise")
    tab.click("Promise")
    expect tab.texts(css("tbody a"))[..3] == ["Site 27", "Site 27", "Site 26"]
    tab.type("Search", "SITE 7")
    expect tab.texts(css("tbody a")) == ["Site 27", "Site 27", "Site 17", "Site 7"]
    tab.click("Filter by Owner then")
    expect tab.texts(css("[popover] label"))[..3] == ["Ann (3)", "Bo (1)", "Nobody (1)"]
    tab.click("Bo (1)")
    expect gap_rows(tab) == ["1–28 Feb 2027 | 28 | Gap: no statement | Ann and Bo"]
    expect tab.is_visible("Gaps (28)")
  })
}

type SortedBy = title | contract | span | day_count | kind | each_owner | overdue_days | deadline

// The names and titles in `busy_office` sort as their bytes do.
fn sort_key(row: Finding, by: SortedBy) -> (Text, Int)? {
  match by {
    :title => (row.title, 0)
    :contract => (row.contract, 0)
    :span => ("", row.span.first)
    :day_count => ("", try row.day_count)
    :kind => ("", Int(row.kind))
    :each_owner => (row.owner, 0)
    :overdue_days => ("", row.overdue_days)
    :deadline => ("", try row.deadline)
  }
}

test "in any order and with any size of page, each row is on one page, and blanks go last" {
  play(() => {
    admin = busy_office().0.admin
    for concern in [Concern.gaps, Concern.ahead] {
      all = admin.send(Server.findings.list(concern, Query { sort: "contract" })).rows
      for by in SortedBy.all {
        for (sign, page_size) in [("", 2), ("-", 3)] {
          query = Query { sort: "{sign}{by.name}", page_size }
          paged = List
            .filled_by(all.size.ceil_div(page_size), i => query.with_page(i + 1))
            .flat_map(it => admin.send(Server.findings.list(concern, it)).rows)
          var expected = copy all
          expected.sort_with((one, other) => match (sort_key(one, by), sort_key(other, by)) {
            (some(a), some(b)) => if sign == "" { a < b } else { b < a }
            (a, _) => a is not none
          })

          expect paged == expected and all.size > 1
        }
      }
    }
  })
}

test "the list takes no room for every gap's words, and its last page ends with the last gap" {
  (promise_count, weeks) = each(large_companies)
  db = with_check_ins(promise_count, weeks, "😀".repeat(4_000))
  found = tasks.isolated(limits: room_for_a_page, () => {
    locate_and_describe(fake_user("ann"), db, days.day("2027-03-01"), :gaps, Query {
      search: "cy",
      page: 240,
    })
  })

  expect found.match_count == 6_000 and found.rows.size == 25
  expect found.rows[24].title == "Promise {promise_count - 1}"
    and found.rows[24].span.last == days.day("2022-01-10") + weeks * 7 - 1
}
