// Steps to take on the page, and ways to read it.
import test_tabs { BrowserTab, css }
import server/scenarios { TestClient }

pub fn sign_in_by_form(tab: BrowserTab, name: Str, password: Str) {
  tab.type("Email", "{name}@example.com")
  tab.type("Password", password)
  tab.click("Sign in")
}

pub fn pick_owner(tab: BrowserTab, field: Str, name: Str) {
  tab.type(field, name)
  tab.click("{name} ({name.lower_ascii()}@example.com)")
}

pub fn turn_to(tab: BrowserTab, page: Int) { tab.click(css("#pages button", text: "{page}")) }

// The label of each mark in `track`, from left to right.
pub fn marks(tab: BrowserTab, track: Str) -> List<Text> {
  List.filled_by(tab.count(css("{track} .mark")), i => {
    tab.attribute(css("{track} .mark:nth-child({i + 1})"), "aria-label") else ""
  })
}

// The dates, days, status and owner of each row on the Gaps screen.
pub fn gap_rows(tab: BrowserTab) -> List<Text> {
  tab.texts(css("tbody td:nth-child(n+2):nth-child(-n+5)"))
    .chunks(4)
    .map(cells => cells.join(" | "))
}

pub fn open_dialog(admin: TestClient, name: Str) -> BrowserTab {
  tab = admin.open_tab("/people")
  tab.click("Change {name.lower_ascii()}@example.com")
  tab.click("Hand over promises…")
  tab
}

pub fn show_list(tab: BrowserTab, new_owner: Str, first_day: Str) {
  pick_owner(tab, "New owner", new_owner)
  tab.type("Their first day", first_day)
  tab.click("Show what will move")
}
