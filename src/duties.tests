import test_tabs { BrowserTab, css }
import server/scenarios { move_clock, wait }
import ../share/days { span }
import ../share/schedules { Rhythm }
import ./helpers/offices {
  empty_office, march_office, monthly_office, office_with_gaps, office_with_pages, open_office,
}
import ./helpers/tabs { marks, turn_to }
import ./helpers/test_promises { add_promise }
import ./main { play }

with scenarios, test_tabs

fn listed(tab: BrowserTab) -> List<Text> { tab.texts(css(".duty li strong")) }

test "an owner is asked for just their own open days, and can answer for part of them" {
  play(() => {
    (office, promise) = office_with_gaps()
    tab = office.bo.open_tab("/")
    expect tab.texts(css("nav .badge")) == ["9"]
    tab.click("Check in now")
    expect tab.is_visible("You have 9 days to answer for. Each is a gap until you do.")
    expect listed(tab) == ["20–28 Feb 2027", "1–2 Feb 2027"]
    expect marks(tab, ".track").map(label => label.ends_with("Bo")) == [true, true, true, true]

    tab.click("Check in 20–28 Feb 2027")
    expect tab.is_visible("You can speak for 1–28 Feb 2027.")
    tab.type("Last day", "2027-02-27")
    tab.click("Kept")
    tab.click("Put on the record")
    expect listed(tab) == ["28 Feb 2027", "1–2 Feb 2027"]

    tab.click("Check in 28 Feb 2027")
    tab.click("Broken")
    tab.type("Note", "The policy ran out")
    tab.click("Put on the record")
    tab.click("Settle 1–2 Feb 2027")
    tab.click("Kept")
    tab.click("Put on the record")
    expect tab.is_visible("Nothing is waiting for you.") and listed(tab).is_empty()
    expect tab.count(css("nav .badge")) == 0
    expect promise.view().segments.any(it => it.text() == "28 Feb 2027 · Broken · Bo")
  })
}

test "a mistake is explained, and what was typed stays" {
  play(() => {
    (office, promise) = office_with_gaps()
    tab = promise.open_as(office.ann)
    tab.click(css("button", text: "Check in"))
    tab.type("Note", "All in order")
    tab.click("Put on the record")
    expect tab.count(css(".verdicts .field-error")) == 1

    tab.click("Kept")
    tab.type("Last day", "2027-01-31")
    tab.click("Put on the record")
    expect tab.is_visible(
      "You didn't hold this promise on 31 Jan 2027, so you can't speak for that day."
    )
    expect tab.value("Note") == "All in order" and promise.view().statements.size == 4
  })
}

test "a statement is made once, whatever the network does" {
  play(() => {
    (office, promise) = office_with_gaps()
    tab = office.ann.open_tab("/check-in")
    tab.click("Check in 30 Jan 2027")
    tab.click("Kept")
    tab.set_network(each(:lost_request(1), :lost_reply(1), :repeat(5s)))
    tab.click("Put on the record")
    wait(45s)
    expect promise.view().statements.size == 5 and tab.is_visible("Nothing is waiting for you.")
  })
}

test "a form that was opened before a handover can't speak for the days that were handed over" {
  play(() => {
    (office, promise) = open_office()
    promise.assign(office.ann_id, span("2027-01-01"))
    tab = office.ann.open_tab("/check-in")
    tab.click("Check in 1 Jan – 28 Feb 2027")
    tab.click("Kept")
    promise.hand_over(promise.assignment(0), office.bo_id, "2027-02-01")
    wait(5s)
    tab.click("Put on the record")
    expect tab.has_text(css("dialog"), "You didn't hold this promise on 1 Feb 2027")
  })
}

test "days that two people share wait for both, until either speaks" {
  play(() => {
    (office, promise) = open_office()
    promise.assign(office.ann_id, span("2027-01-01", "2027-01-31"))
    promise.assign(office.bo_id, span("2027-01-25"))
    expect listed(office.ann.open_tab("/check-in")) == ["1–31 Jan 2027"]
    promise.say(office.bo, :kept, span("2027-01-25", "2027-01-29"))
    expect listed(office.ann.open_tab("/check-in")) == ["1–24 Jan 2027", "30–31 Jan 2027"]
  })
}

test "someone with no past days isn't offered a check-in" {
  play(() => {
    (office, promise) = open_office()
    promise.assign(office.ann_id, span("2027-03-01"))
    expect not promise.open_as(each(office.ann, office.admin))
      .is_visible(css("button", text: "Check in"))
    expect office.ann.open_tab("/check-in").has_text(css(".empty"), "for a whole day")
  })
}

fn urgencies(tab: BrowserTab) -> List<Text> { tab.texts(css(".urgency")) }

test "an owner is told which days are overdue, due or not due yet, and the badge leaves out the last" {
  play(() => {
    (office, _) = monthly_office()
    (january, february) = ("1–31 Jan 2027 Overdue", "1–28 Feb 2027 Due by 5 Mar 2027")
    expect urgencies(office.ann.open_tab("/check-in")) == [january, february]

    move_clock(24h * 4)
    tab = office.ann.open_tab("/check-in")
    expect listed(tab) == ["1 Jan – 4 Mar 2027"] and tab.texts(css("nav .badge")) == ["59"]
    expect urgencies(tab) == [january, february, "1–4 Mar 2027 Not due yet"]
    expect tab.texts(css("hgroup p")) == [
      "You have 59 days to answer for. Each is a gap until you do.",
      "You can also check in early for 4 days.",
    ]

    tab.visit("/")
    expect tab.has_text(css(".banner"), "You have 59 days to answer for.")
  })
}

test "days that aren't due yet give no badge, and days with no rhythm count as before" {
  play(() => {
    (office, promise) = monthly_office()
    promise.reschedule(:quarterly)
    tab = office.ann.open_tab("/check-in")
    expect urgencies(tab) == ["1 Jan – 28 Feb 2027 Not due yet"]
      and tab.count(css("nav .badge")) == 0
    expect tab.is_visible("Nothing is due yet.") and tab.is_visible("Check in 1 Jan – 28 Feb 2027")
    promise.reschedule(:no_rhythm)
    tab.reload()
    expect urgencies(tab).is_empty() and tab.texts(css("nav .badge")) == ["59"]
  })
}

test "due days are listed under each of their deadlines, and not by who shared them" {
  play(() => {
    (office, promise) = monthly_office()
    promise.assign(office.bo_id, span("2027-02-24", "2027-02-25"))
    promise.reschedule(:weekly, grace: 15)
    expect urgencies(office.ann.open_tab("/check-in")) == [
      "1 Jan – 7 Feb 2027 Overdue",
      "8–14 Feb 2027 Due by 1 Mar 2027",
      "15–21 Feb 2027 Due by 8 Mar 2027",
      "22–28 Feb 2027 Due by 15 Mar 2027",
    ]
  })
}

test "promises with overdue days come first, and then those with due ones" {
  play(() => {
    office = empty_office()
    added: List<(records.Title, Rhythm, Text)> = [
      ("Answered", :monthly, "2027-01-01"),
      ("Not due yet", :quarterly, "2027-01-01"),
      ("No rhythm", :no_rhythm, "2027-01-01"),
      ("Due", :monthly, "2027-02-01"),
      ("Overdue", :monthly, "2027-01-01"),
    ]
    for (title, rhythm, first) in added {
      promise = add_promise(office.admin, title, span(first))
      promise.assign(office.ann_id, span(first))
      promise.reschedule(rhythm)
      if title == "Answered" { promise.say(office.ann, :kept, span(first, "2027-02-28")) }
    }

    expect cards(office.ann.open_tab("/check-in"))
      == ["Overdue", "Due", "Not due yet", "No rhythm", "Answered"]
  })
}

fn cards(tab: BrowserTab) -> List<Text> { tab.texts(css(".duty .lane-name a")) }

test "many duties come in pages, with the most pressing first and the days of all of them counted" {
  play(() => {
    (office, sites) = office_with_pages()
    sites[26].reschedule(:weekly)
    sites[25].reschedule(:quarterly)
    tab = office.ann.open_tab("/check-in")
    var seen = List<Text>()
    for page in 1..=3 {
      turn_to(tab, page)
      seen.append(cards(tab))
      expect tab.texts(css("nav .badge, hgroup p")) == [
        "728",
        "You have 728 days to answer for. Each is a gap until you do.",
        "You can also check in early for 28 days.",
      ]
    }

    expect seen == List.filled_by(27, i => Text("Site {if i == 0 { 27 } else { i }}"))
  })
}

test "a check-in stays open if someone else's moves its card to another page" {
  play(() => {
    (office, sites) = office_with_pages()
    promise = sites[26]
    promise.reschedule(:weekly)
    tab = office.ann.open_tab("/check-in")
    tab.click("Speak for other days of Site 27")
    tab.click("Broken")
    tab.type("Note", "It lapsed")
    promise.say(office.bo, :kept, span("2027-02-01", "2027-02-28"))
    wait(5s)
    expect not cards(tab).has("Site 27") and tab.value("Note") == "It lapsed"
    tab.click("Put on the record")
    expect promise.view().statements.map(it => it.note) == ["", "It lapsed"]
  })
}

fn typed(tab: BrowserTab) -> (Text, Text, Bool, Text) {
  (tab.value("First day"), tab.value("Last day"), tab.is_checked("Broken"), tab.value("Note"))
}

test "Escape asks before it discards a note" {
  play(() => {
    (office, promise) = march_office()
    tab = office.ann.open_tab("/check-in")
    tab.click("Check in 1–31 Mar 2026")
    tab.type("First day", "2026-03-10")
    tab.type("Last day", "2026-03-12")
    tab.click("Broken")
    tab.type("Note", "The premium bounced")
    tab.press("escape")
    expect tab.is_visible("Discard your note?")
    tab.click("Keep it")
    expect typed(tab) == ("2026-03-10", "2026-03-12", true, "The premium bounced")

    tab.press("escape")
    tab.click("Discard it")
    expect tab.count(css("dialog")) == 0 and promise.view().statements.is_empty()
    expect not tab.screen().contains("bounced")

    tab.click("Check in 1–31 Mar 2026")
    expect typed(tab) == ("2026-03-01", "2026-03-31", false, "")
    tab.press("escape")
    expect tab.count(css("dialog")) == 0
  })
}

type Gesture = write | erase | escape | keep | discard | cancel
type Gestures = List<Gesture> where it.size <= 12

// Makes the gestures in a check-in, which is opened again whenever it has closed.
fn expect_no_note_lost(is_on_promise: Bool, gestures: [Gesture]) -> BrowserTab {
  (office, promise) = march_office()
  tab = if is_on_promise { promise.open_as(office.ann) } else { office.ann.open_tab("/check-in") }

  var is_open = false, is_asking = false, has_note = false
  for gesture in gestures {
    if gesture != :escape and is_asking != (gesture is :keep | :discard) { continue }
    if not is_open {
      tab.click(css("button", text: "Check in"))
      (is_open, has_note) = (true, false)
    }

    match gesture {
      :write | :erase => {
        has_note = gesture is :write
        tab.type("Note", if has_note { "It lapsed" } else { " \n" })
      }
      :escape => tab.press("escape")
      :keep => tab.click("Keep it")
      :discard => tab.click("Discard it")
      :cancel => tab.click("Cancel")
    }

    is_open = if gesture is :escape { has_note } else { gesture is not :discard | :cancel }

    // After several Escapes in a row, a browser gives the next to both dialogs, which asks again.
    is_asking = gesture is :escape and has_note and (not is_asking or tab.is_visible("Keep it"))
    expect tab.count(css("dialog[open]")) == Int(is_open) + Int(is_asking)
    if is_open and has_note and not is_asking { expect tab.value("Note") == "It lapsed" }
  }

  tab
}

test "a note only goes when its writer discards it or cancels" (
  is_on_promise: Bool,
  gestures: Gestures,
) {
  play(() => { _ = expect_no_note_lost(is_on_promise, gestures) })
}

// A real browser closes a dialog by itself if Escape is refused twice in a row. Asking for a size
// is what makes this run in one.
test "a note outlasts any number of Escapes in a real browser" {
  play(() => {
    tab = expect_no_note_lost(
      true,
      [Gesture.write] + List.filled(6, Gesture.escape) + [Gesture.keep],
    )
    expect tab.bounding_box("Note").height > 0.0
  })
}
