import test_tabs { BrowserTab, css }
import server/scenarios { TestClient }
import ../share/days { date, span }
import ./board
import ./helpers/offices { open_office }
import ./helpers/tabs { pick_owner }
import ./main { play }
import ./people
import ./promise_view

with scenarios, test_tabs

test "an owner sees a promise only while they have an assignment to it" {
  play(() => {
    (office, promise) = open_office()
    reading = Server.promise_view.get(promise.id)
    promise.assign(office.ann_id, span("2027-01-01", "2027-01-31"))
    expect office.ann.send(reading).description.title == "Keep the site insured"
    expect office.ann.send(Server.board.get()).contracts.size == 1
    expect office.bo.send(reading) fails e and e.kind is :not_found
    expect office.bo.send(Server.board.get()).contracts.is_empty()

    office.admin.send(Server.owners.remove(promise.id, Seen.of(promise.assignment(0))))
    expect office.ann.send(reading) fails e and e.kind is :not_found
  })
}

test "two people may share a day, but nobody is assigned to one twice" {
  play(() => {
    (office, promise) = open_office()
    promise.assign(office.bo_id, span("2027-01-25"))
    promise.assign(office.ann_id, span("2027-01-01", "2027-01-31"))
    expect promise.owners() == ["Ann: 1–31 Jan 2027", "Bo: 25 Jan 2027 onward"]
    expect promise.assign(office.ann_id, span("2027-01-31")) fails e
      and e.message == "Ann already owns this for 31 Jan 2027."
  })
}

test "an assignment needs someone who is here, and a day when the promise is in force" {
  play(() => {
    (office, promise) = open_office()
    expect promise.assign("nobody", span("2027-01-01")) fails e
      and e.message == "Choose an owner from the list."
    expect promise.assign(office.ann_id, span("2026-01-01", "2026-12-31")) fails e
      and e.message == "The promise isn't in force on those days. It runs 1 Jan 2027 onward."
    office.admin.send(Server.people.set_disabled(office.bo_id, true))
    expect promise.assign(office.bo_id, span("2027-01-01")) fails e
      and e.message == "Bo has left, so choose someone else."
  })
}

test "neither a shorter term nor a handover leaves an assignment with no day in force" {
  play(() => {
    (office, promise) = open_office()
    promise.assign(office.ann_id, span("2026-12-01", "2027-01-31"))
    expect promise.hand_over(promise.assignment(0), office.bo_id, "2027-01-01") fails handing
      and handing.message
        == "Ann's assignment for 1–31 Dec 2026 would have no day on which the promise is in force. Change or remove it first."
    expect promise.change("Insure it", span("2027-02-01")) fails cutting
      and cutting.message.starts_with("Ann's assignment for 1 Dec 2026 – 31 Jan 2027 would")

    promise.hand_over(promise.assignment(0), office.bo_id, "2027-01-02")
    promise.change("Insure it", span("2027-01-01", "2027-01-02"))
  })
}

test "someone who has left is given no more days, but can give some up" {
  play(() => {
    (office, promise) = open_office()
    promise.assign(office.ann_id, span("2027-01-10", "2027-02-01"))
    office.admin.send(Server.people.set_disabled(office.ann_id, true))
    for longer in [
      span("2027-01-10"), span("2027-01-09", "2027-02-01"), span("2027-01-20", "2027-02-02"),
    ] {
      expect promise.change_dates(0, longer) fails e
        and e.message == "Ann has left, so can't be given more days."
    }

    promise.change_dates(0, span("2027-01-10", "2027-01-31"))
    promise.hand_over(promise.assignment(0), office.bo_id, "2027-01-20")
    expect promise.hand_over(promise.assignment(1), office.ann_id, "2027-01-25") fails e
      and e.message == "Ann has left, so choose someone else."
    expect promise.owners() == ["Ann: 10–19 Jan 2027", "Bo: 20–31 Jan 2027"]

    office.admin.send(Server.people.set_disabled(office.ann_id, false))
    promise.change_dates(0, span("2027-01-10"))
  })
}

test "renewing a promise puts no gap in the name of someone who has left" {
  play(() => {
    (office, promise) = open_office()
    promise.change("Insure it", span("2027-01-01", "2027-01-31"))
    promise.assign(office.ann_id, span("2027-01-01"))
    office.admin.send(Server.people.set_disabled(office.ann_id, true))
    expect promise.change("Insure it", span("2027-01-01")) fails e
      and e.message == "Ann has left, so can't be given 1 Feb 2027. Shorten their assignment first."

    promise.change_dates(0, span("2027-01-01", "2027-01-31"))
    promise.change("Insure it", span("2027-01-01"))
    expect promise.view().segments[1].text() == "1–28 Feb 2027 · Gap: no owner"
  })
}

test "a handover leaves no day between the two owners" {
  play(() => {
    (office, promise) = open_office()
    promise.assign(office.ann_id, span("2027-01-01", "2027-06-30"))
    for outside in ["2027-01-01", "2027-07-01"] {
      expect promise.hand_over(promise.assignment(0), office.bo_id, outside) fails e
        and e.message
          == "Ann has 1 Jan – 30 Jun 2027. Choose one of those days, other than the first."
    }

    promise.hand_over(promise.assignment(0), office.bo_id, "2027-03-01")
    expect promise.owners() == ["Ann: 1 Jan – 28 Feb 2027", "Bo: 1 Mar – 30 Jun 2027"]
  })
}

test "an assignment isn't handed over or removed from a screen that's out of date" {
  play(() => {
    (office, promise) = open_office()
    promise.assign(office.ann_id, span("2027-01-01"))
    stale = promise.assignment(0)
    promise.change_dates(0, span("2027-01-10"))
    expect promise.hand_over(stale, office.bo_id, "2027-03-01") fails e
      and e.code == "changed_elsewhere"
    expect office.admin.send(Server.owners.remove(promise.id, Seen.of(stale))) fails e
      and e.code == "changed_elsewhere"
    expect promise.owners() == ["Ann: 10 Jan 2027 onward"]
  })
}

test "an owner can't change who owns what, even their own assignment" {
  play(() => {
    (office, promise) = open_office()
    promise.assign(office.ann_id, span("2027-02-01"))
    tab = promise.open_as(office.ann)
    expect tab.is_visible("Owners") and tab.count(css(".owners button")) == 0
    as_ann = promise.by(office.ann)
    expect as_ann.assign(office.ann_id, span("2027-01-01", "2027-01-31")) fails e
      and e.kind is :forbidden
    expect as_ann.change_dates(0, span("2027-01-01")) fails e and e.kind is :forbidden
    expect as_ann.hand_over(promise.assignment(0), office.bo_id, "2027-03-01") fails e
      and e.kind is :forbidden
    removing = Server.owners.remove(promise.id, Seen.of(promise.assignment(0)))
    expect office.ann.send(removing) fails e and e.kind is :forbidden
  })
}

test "an administrator assigns, hands over, changes dates and removes, through the page" {
  play(() => {
    (office, promise) = open_office()
    tab = promise.open_as(office.admin)
    listed = css(".owners li strong, .owners li small")
    tab.click("Assign an owner")
    pick_owner(tab, "Owner", "Ann")
    tab.click("Assign")
    expect tab.texts(listed) == ["Ann", "1 Jan 2027 onward"]

    tab.click("Change Ann, 1 Jan 2027 onward")
    tab.click("Hand over…")
    pick_owner(tab, "New owner", "Bo")
    tab.click(css("button", text: "Hand over"))
    expect tab.texts(listed) == ["Ann", "1 Jan – 28 Feb 2027", "Bo", "1 Mar 2027 onward"]

    tab.click("Change Ann, 1 Jan – 28 Feb 2027")
    tab.click("Change dates…")
    tab.type("Last day", "2027-02-20")
    tab.click("Save")
    tab.click("Assign an owner")
    expect (tab.value("First day"), tab.value("Last day")) == ("2027-02-21", "2027-02-28")
    tab.click("Cancel")

    tab.click("Change Bo, 1 Mar 2027 onward")
    tab.click("Remove…")
    tab.click("Remove")
    expect tab.texts(listed) == ["Ann", "1 Jan – 20 Feb 2027"]
  })
}
