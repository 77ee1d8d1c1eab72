// Checks of every screen, mostly on a company with a realistic year behind it.
import test_tabs { css }
import server/scenarios { TestClient }
import ../share/days { Span, span }
import ./helpers/offices { add_clause, busy_office, open_office }
import ./helpers/tabs { open_dialog, show_list }
import ./main { play }

with scenarios, test_tabs

test "every screen fits a phone and a tablet" {
  set_time_limit(2m)
  play(() => {
    ((office, promise), width) = (busy_office(), each(390, 800))
    owners_tab = office.ann.open_tab("/check-in")
    owners_tab.resize(width, 800)
    expect not owners_tab.overflows_horizontally(css("html"))

    tab = office.admin.open_tab("/")
    tab.resize(width, 800)
    addresses: List<Text> = [
      "/",
      "/promises/{promise.id}",
      "/check-in",
      "/gaps",
      "/people",
      "/history",
      "/settings",
      "/account",
    ]
    for address in addresses {
      tab.visit(address)
      expect not tab.overflows_horizontally(css("html"))
    }

    handing_over = open_dialog(office.admin, "Annika")
    handing_over.resize(width, 800)
    show_list(handing_over, "Boris", "2026-01-01")
    expect not handing_over.overflows_horizontally(css(".moves"))
  })
}

test "no run of clicks and typing makes the page panic" {
  set_time_limit(5m)
  play(() => {
    (office, promise) = busy_office()
    tab = each(office.admin, office.ann).open_tab(each("/", "/promises/{promise.id}"))
    tab.run_random_steps(60)
  })
}

test "a promise may run from the calendar's first day to its last" {
  play(() => {
    (office, _) = open_office()
    promise =
      add_clause(office.admin, "Deed", "", "Mend the wall", span("0001-01-01", "9999-12-30"))
    promise.assign(office.ann_id, span("0001-01-02"))
    tab = promise.open_as(office.ann)
    expect tab.texts(css(".gaps strong")) == ["1 Jan 1", "2 Jan 1 – 28 Feb 2027"]
    expect 1 <= tab.count(css(".tick")) <= 8
  })
}
