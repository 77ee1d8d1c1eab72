import test_tabs { BrowserTab, becomes_true, css }
import extra/data_table { Query }
import server/scenarios { wait }
import ../share/days { span }
import ./findings
import ./helpers/accounts { invited, signed_in }
import ./helpers/offices { office_with_gaps, office_with_pages, open_office }
import ./helpers/sheet_rows { sheet_rows }
import ./helpers/tabs { marks, turn_to }
import ./helpers/test_promises { add_promise }
import ./main { play }
import ./promises
import ./records

with scenarios, test_tabs

test "the board draws each stretch where it belongs, and adds up the days" {
  play(() => {
    tab = office_with_gaps().0.admin.open_tab("/")
    tab.click("90 days")
    expect marks(tab, ".track") == [
      "1–9 Jan 2027 · Kept · Ann",
      "10–12 Jan 2027 · Broken · Ann",
      "13–29 Jan 2027 · Kept · Ann",
      "30 Jan 2027 · Gap: no statement · Ann",
      "31 Jan 2027 · Gap: no owner",
      "1–2 Feb 2027 · Unknown · Bo",
      "3–19 Feb 2027 · Kept · Bo",
      "20–28 Feb 2027 · Gap: no statement · Bo",
      "1–5 Mar 2027 · Still to come · Bo",
      "6 Mar 2027 onward · No owner yet",
    ]

    // The 100 days from 1 December are drawn, so each is 1% wide.
    expect tab.attribute(css(".mark.kind-broken"), "style") == "left: 40%; width: 3%;"
    expect tab.attribute(css(".mark.kind-vacant"), "style") == "left: 95%; width: 5%;"
    expect tab.attribute(css(".today-line"), "style") == "left: 90%;"
    expect tab.attribute(css(".tick", text: "Feb"), "style") == "left: 62%;"
    expect tab.texts(css(".stats dd")) == [
      "72%", "43 of 59 days so far", "10 days", "in 2 stretches", "1 day", "in 1 stretch",
      "3 days", "in 1 stretch", "2 days", "in 1 stretch", "1 day", "of 11 in gaps",
    ]
    expect tab.texts(css(".lane .badge"))
      == ["11 days in gaps", "1 day overdue", "3 days broken", "2 days unknown"]
    expect tab.texts(css(".lane-name small")) == ["Bo"]
  })
}

test "a gap of one day can be seen among twenty years, even on a phone" {
  play(() => {
    (office, _) = open_office()
    promise = add_promise(office.admin, "Pay the rent", span("2007-03-01"))
    promise.assign(office.ann_id, span("2007-03-01"))
    promise.say(office.ann, :kept, span("2007-03-01", "2015-06-09"))
    promise.say(office.ann, :kept, span("2015-06-11", "2027-02-28"))
    tab = office.ann.open_tab("/?zoom=all_time")
    tab.resize(390, 800)
    expect tab.bounding_box(css(".mark.kind-unanswered")).width >= 4.0
    expect tab.texts(css(".stats dd"))[0] == "99%"
    expect not tab.overflows_horizontally(css("html"))
  })
}

test "an open board follows a check-in, and gains a gap when the next day ends" {
  play(() => {
    (office, promise) = open_office()
    promise.assign(office.ann_id, span("2027-01-01"))
    tab = office.admin.open_tab("/")
    promise.say(office.ann, :kept, span("2027-01-01", "2027-02-28"))
    expect becomes_true(5s, () => tab.texts(css(".lane .badge")) == ["No gaps"])
    tab.hide()
    wait(15h)
    tab.show()
    expect becomes_true(5s, () => tab.texts(css(".lane .badge")) == ["1 day in gaps"])
  })
}

test "promises are grouped by contract, however it's typed, and can be searched for" {
  play(() => {
    admin = office_with_gaps().0.admin
    _ = add_promise(admin, "Guard the gate", span("2027-04-01"), "Yard licence")
    _ = add_promise(admin, "Heat it", span("2026-01-01", "2026-12-31"), "depot LEASE ")
    tab = admin.open_tab("/")
    expect tab.texts(css(".chart h2")) == ["Depot lease", "Yard licence"]
    expect tab.texts(css(".lane-name small")) == ["Bo", "Ended 31 Dec 2026", "Starts 1 Apr 2027"]
    tab.click("All time")
    expect tab.texts(css(".tick"))[0] == "2026"
    tab.type("Search", "ann")
    expect tab.texts(css(".lane-name a")) == ["Keep the site insured"]
    tab.type("Search", "zebra")
    expect tab.is_visible("No promise matches that search.")
  })
}

table Spelling | typed: records.Title | is_yard: Bool {
  plain        | "Depot lease"        | false
  shouted      | "DEPOT LEASE"        | false
  spaced       | " Depot\u{a0} lease" | false
  accented     | "Yard café"          | true
  combined     | "yard cafe\u{301}"   | true
}

type Spellings = List<Spelling> where it.size <= 6

test "every list of promises gives a contract the name that it was first given" (used: Spellings) {
  play(() => {
    admin = signed_in("admin")
    for spelling in used {
      _ = add_promise(admin, "Heat it", span("2027-01-01", "2027-01-31"), spelling.typed)
    }

    expected = used
      .sorted_by(it => it.is_yard)
      .map(spelling => Text(used.first_where(it => it.is_yard == spelling.is_yard)?.typed else ""))
    contracts = admin.send(Server.board.get()).contracts
    expect contracts.flat_map(it => List.filled(it.rows.size, it.name)) == expected
    expect admin.send(Server.promises.contracts()).sorted() == contracts.map(it => it.name).sorted()
    expect admin.send(Server.findings.list()).rows.map(it => it.contract) == expected
    expect sheet_rows(admin).map(row => row.contract) == expected
  })
}

test "the totals count every promise's whole term, whatever is drawn or searched for" {
  play(() => {
    admin = office_with_gaps().0.admin
    _ = add_promise(admin, "Heat it", span("2025-01-01", "2025-01-31"), "Depot  lease")
    tab = admin.open_tab("/")
    expect tab.texts(css(".chart h2")) == ["Depot lease"]
    tab.click("90 days")
    tab.type("Search", each("", "heat", "insured"))
    expect tab.texts(css(".stats dd"))[..6]
      == ["47%", "43 of 90 days so far", "10 days", "in 2 stretches", "32 days", "in 2 stretches"]
  })
}

test "a long board comes in pages, and its totals, its scale and its search cover them all" {
  play(() => {
    (office, _) = office_with_pages()
    tab = each(office.admin, office.ann).open_tab("/?zoom=all_time")
    figures = tab.texts(css(".stats dd"))
    expect figures[..6]
      == ["0%", "0 of 818 days so far", "756 days", "in 27 stretches", "62 days", "in 1 stretch"]
    expect tab.texts(css(".lane-name a")) == List.filled_by(25, i => Text("Site {i + 1}"))
    expect tab.texts(css(".tick"))[0] == "Dec"

    turn_to(tab, 2)
    expect tab.texts(css(".chart h2, .lane-name a")) == ["Depot lease", "Site 26", "Site 27"]
    expect tab.texts(css(".stats dd")) == figures

    tab.type("Search", "site")
    expect tab.count(css(".lane-name a")) == 25
    tab.type("Search", "BO")
    expect tab.texts(css(".lane-name a")) == ["Site 27"] and tab.count(css("#pages")) == 0
    expect tab.texts(css(".stats dd")) == figures

    tab.visit(each("/?page=9", "/?page=9007199254740991"))
    expect tab.texts(css(".lane-name a")) == ["Site 26", "Site 27"]
  })
}

fn sites(first: Int, last: Int) -> List<Text> {
  List.filled_by((last - first) / 2 + 1, i => Text("Site {first + 2 * i}"))
}

test "a contract that runs over a page is named on both, and a page past the gaps' end is their last" {
  play(() => {
    admin = signed_in("admin")
    for number in 1..=30 {
      contract: records.Title = if number % 2 == 1 { "Yard" } else { "Depot" }
      _ = add_promise(admin, "Site {number}", span("2026-01-01", "2026-01-31"), contract)
    }

    tab = admin.open_tab("/")
    (lanes, overdue) = (css(".chart h2, .lane-name a"), css(".stats .overdue dd"))
    expect tab.texts(lanes) == [Text("Depot")] + sites(2, 30) + [Text("Yard")] + sites(1, 19)
    expect tab.texts(overdue)[0] == "930 days"
    turn_to(tab, 2)
    expect tab.texts(lanes) == [Text("Yard")] + sites(21, 29)
    expect tab.texts(overdue)[0] == "930 days"

    tab.visit("/gaps?page=9")
    expect tab.texts(css("tbody a")) == sites(21, 29) and tab.screen().contains("26–30 of 30")
    past_the_end = admin.send(Server.findings.list(:gaps, Query { page: 9 }))
    expect past_the_end.rows.map(it => it.title) == sites(21, 29) and past_the_end.match_count == 30
  })
}

test "an empty board says what happens next" {
  play(() => {
    expect signed_in("admin").open_tab("/").has_text(css(".empty"), "Start by adding a promise")
    expect invited("Ann").0.open_tab("/").is_visible("No promise has been assigned to you yet.")
  })
}
