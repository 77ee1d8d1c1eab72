import calls { Seen }
import tasks
import test_tabs { BrowserTab, css }
import time { Date }
import server/scenarios { TestClient, kill, start, wait }
import ../share/days { span }
import ./helpers/accounts { id_of, invited, signed_in }
import ./helpers/offices { Office, empty_office, march_office, open_office }
import ./helpers/requests { give_name, history_of, move_to }
import ./helpers/sheet_rows { sheet_rows }
import ./helpers/test_promises { TestPromise }
import ./main { play }
import ./owners
import ./people
import ./board
import ./findings
import ./history
import ./duties
import ./reminders

with scenarios, test_tabs

// A scene starts just after 09:00 UTC, which is 23:00 on the day before in Honolulu.
test "today is the date in the company's time zone" {
  play(() => {
    tab = signed_in("admin").open_tab("/settings")
    expect tab.texts(css(".today")) == ["It's 1 Mar 2027 in UTC."]
    tab.type("Time zone", "honol")
    tab.click("Pacific/Honolulu")
    tab.click("Save")
    expect tab.texts(css(".today")) == ["It's 28 Feb 2027 in Pacific/Honolulu."]
  })
}

test "only an administrator sets the time zone, and only to a real one" {
  play(() => {
    expect move_to(signed_in("admin"), "Mars/Olympus") fails e
      and e.message == "Choose a time zone from the list."
    moving = Server.company.set_time_zone(Edit.of(some("UTC"), some("Asia/Tokyo")))
    expect invited("ann").0.send(moving) fails e and e.kind is :forbidden
  })
}

// The last past day on the board, the promise's screen, the gaps, the spreadsheet and Ann's
// worklist.
fn last_days(office: Office, promise: TestPromise, last_list: findings.Concern) -> List<Text> {
  row = copy office.admin.send(Server.board.get()).contracts[0].rows[0]
  spans = [
    row.segments.last_where(it => it.kind.is_past())?.span,
    promise.view().segments.last_where(it => it.kind.is_past())?.span,
    office.admin.send(Server.findings.list(last_list)).rows.last()?.span,
    office.ann.send(Server.duties.worklist()).entries[0].duty.held.last(),
  ]

  last_in_sheet = sheet_rows(office.admin).last()?.last else ""
  spans.map(it => "{Date.from_day_number(it?.last else 0)}") + [last_in_sheet]
}

test "if the time zone moves today back, a day that was spoken for waits until it ends again" {
  play(() => {
    (office, promise) = open_office()
    promise.assign(office.ann_id, span("2027-01-01"))
    promise.say(office.ann, :broken, span("2027-02-28", "2027-02-28"))
    move_to(office.admin, "Pacific/Honolulu")
    expect last_days(office, promise, :gaps) == List.filled(5, Text("2027-02-27"))
    expect promise.view().statements.size == 1
    wait(1h)
    expect last_days(office, promise, :broken) == List.filled(5, Text("2027-02-28"))
  })
}

test "days waiting for a reminder are counted in the company's time zone" {
  play(() => {
    (office, promise) = open_office()
    promise.assign(office.ann_id, span("2027-02-28"))
    move_to(office.admin, "Pacific/Honolulu")
    expect office.admin.send(Server.reminders.list()).is_empty()
    expect office.admin.send(Server.reminders.send(office.ann_id)) fails e
      and e.message == "Nothing is waiting for Ann any more."
    wait(1h)
    expect office.admin.send(Server.reminders.list()).map(it => it.backlog.waiting) == [1]
  })
}

// ## The company's history

fn history_lines(tab: BrowserTab) -> List<Text> { tab.texts(css(".history p, .history small")) }

test "a deletion, a change of time zone and a rename each leave a trace for administrators" {
  play(() => {
    (office, promise) = march_office()
    (dee, (eve, _)) = (office.admin, invited("Eve", :administrator))
    deleting = promise.open_as(dee)
    deleting.click("Delete")
    deleting.click("Delete it")
    deleting.close()
    wait(5m)
    move_to(dee, "Pacific/Kiritimati")
    move_to(dee, "UTC")
    wait(15h)
    give_name(dee, "Ann", "Ann Lee")
    expect give_name(dee, "Dee", "Eve") fails e and e.kind is :invalid
    if each(false, true) {
      kill()
      start([])
    }

    tab = eve.open_tab("/")
    tab.click("History")
    expect history_lines(tab) == [
      "Renamed “Ann” to “Ann Lee”.",
      "Dee, on 2 Mar 2027 at 00:05 UTC",
      "Changed the time zone from Pacific/Kiritimati to UTC.",
      "Dee, on 1 Mar 2027 at 09:05 UTC",
      "Changed the time zone from UTC to Pacific/Kiritimati.",
      "Dee, on 1 Mar 2027 at 09:05 UTC",
      "Deleted “Keep the site insured” from “Depot lease”. Its term was 1–31 Mar 2026.",
      "Ann (now Ann Lee) had 1–31 Mar 2026.",
      "Dee, on 1 Mar 2027 at 09:00 UTC",
      "Invited Eve, at eve@example.com, as an administrator.",
      "Administrator, on 1 Mar 2027 at 09:00 UTC",
      "Invited Dee, at dee@example.com, as an administrator.",
      "Administrator, on 1 Mar 2027 at 09:00 UTC",
      "Invited Bo, at bo@example.com, as an owner.",
      "Administrator, on 1 Mar 2027 at 09:00 UTC",
      "Invited Ann (now Ann Lee), at ann@example.com, as an owner.",
      "Administrator, on 1 Mar 2027 at 09:00 UTC",
    ]
    expect not office.ann.open_tab("/").is_visible("History")
    expect office.ann.open_tab("/history").is_visible("Go to the board")
    expect office.ann.send(Server.company.history(1)) fails e and e.kind is :forbidden
  })
}

test "a request that's refused, or changes nothing, adds nothing to the history" {
  play(() => {
    admin = signed_in("admin")
    move_to(admin, "UTC")
    expect move_to(admin, "Mars/Olympus") fails e and e.kind is :invalid
    give_name(admin, "admin", "Administrator")
    expect admin.send(Server.people.set_role(id_of(admin, "admin"), :owner)) fails own
      and own.kind is :forbidden
    expect admin.send(Server.people.invite("Nobody", "cy@example.com", :owner)) fails named
      and named.kind is :invalid
    expect admin.open_tab("/history").is_visible("There have been none so far.")

    for _ in 0..2 {
      admin.send(Server.people.invite("Cy", "cy@example.com", :owner))
    }

    admin.send(Server.people.invite_again(id_of(admin, "Cy")))
    admin.send(Server.people.set_role(id_of(admin, "Cy"), :owner))
    expect history_of(admin) == ["Administrator: Invited Cy, at cy@example.com, as an owner."]
  })
}

test "inviting someone again under another name is a rename" {
  play(() => {
    admin = signed_in("admin")
    admin.send(Server.people.invite("Cy", "cy@example.com", :owner))
    expect admin.send(Server.people.invite("administrator", "cy@example.com", :owner)) fails e
      and e.kind is :invalid
    admin.send(Server.people.invite("Cyrus", "cy@example.com", :owner))
    expect history_of(admin) == [
      "Administrator: Renamed “Cy” to “Cyrus”.",
      "Administrator: Invited Cy (now Cyrus), at cy@example.com, as an owner.",
    ]
  })
}

test "every way to change a role is recorded, and so is an invitation after a canceled one" {
  play(() => {
    admin = signed_in("admin")
    admin.send(Server.people.invite("Cy", "cy@example.com", :owner))
    admin.send(Server.people.invite("Cy", "cy@example.com", :administrator))
    admin.send(Server.people.set_role(id_of(admin, "Cy"), :owner))
    admin.send(Server.people.withdraw(id_of(admin, "Cy")))
    admin.send(Server.people.invite("Cy", "cy@example.com", :administrator))
    expect history_of(admin) == [
      "Administrator: Invited Cy, at cy@example.com, as an administrator.",
      "Administrator: Changed the role of Cy from administrator to owner.",
      "Administrator: Changed the role of Cy from owner to administrator.",
      "Administrator: Invited Cy, at cy@example.com, as an owner.",
    ]
  })
}

test "an invitation, a promotion and a deletion are recorded, and the last leads to the promise's history" {
  play(() => {
    ((office, insurance), (dee, _)) = (open_office(), invited("Dee", :administrator))
    promise = insurance.by(dee)
    promise.assign(office.ann_id, span("2027-01-01"))
    earlier = history_of(dee)
    dee.send(Server.people.invite("Fay", "fay@example.com", :owner))
    dee.send(Server.people.invite_again(id_of(dee, "Fay")))
    dee.send(Server.people.set_role(id_of(dee, "Fay"), :administrator))
    dee.send(Server.owners.remove(promise.id, Seen.of(promise.assignment(0))))
    tab = promise.open_as(dee)
    tab.click("Delete")
    tab.click("Delete it")
    added: List<Text> = [
      "Dee: Deleted “Keep the site insured” from “Depot lease”. Its term was 1 Jan 2027 onward. It had no owner.",
      "Dee: Changed the role of Fay from owner to administrator.",
      "Dee: Invited Fay, at fay@example.com, as an owner.",
    ]
    expect history_of(dee) == added + earlier

    tab.click("History")
    tab.click("Its history")
    expect tab.texts(css("h1")) == ["Keep the site insured"]
    expect history_lines(tab) == [
      "Removed Ann, who had 1 Jan 2027 onward.",
      "Dee, on 1 Mar 2027",
      "Assigned Ann for 1 Jan 2027 onward.",
      "Dee, on 1 Mar 2027",
      "Added “Keep the site insured”, for 1 Jan 2027 onward.",
      "Administrator, on 1 Mar 2027",
    ]

    refusal = "There's no such promise, or it isn't assigned to you."
    for address in [tab.address(), "/history/promises/never"] {
      expect office.ann.open_tab(address).texts(css("h1")) == [refusal]
    }

    expect dee.send(Server.history.of_deleted("never")) fails e and e.message == refusal
  })
}

test "moving a promise's first day past its gaps is recorded, and a refused move isn't" {
  play(() => {
    ((office, insurance), (dee, _)) = (open_office(), invited("Dee", :administrator))
    promise = insurance.by(dee)
    promise.assign(id_of(dee, "Dee"), span("2027-01-01"))
    promise.say(dee, :kept, span("2027-02-01", "2027-02-28"))
    earlier = history_of(dee)
    expect promise.change("Keep the site insured", span("2027-02-02")) fails e
      and e.kind is :invalid
    expect history_of(dee) == earlier

    promise.change("Keep the site insured", span("2027-02-01"))
    expect history_of(dee)[1..] == earlier
    expect history_lines(dee.open_tab("/history"))[..2] == [
      "Changed the term of “Keep the site insured”, in “Depot lease”, from 1 Jan 2027 onward to 1 Feb 2027 onward. That took 31 past days out of force.",
      "Dee, on 1 Mar 2027 at 09:00 UTC",
    ]
    expect office.ann.send(Server.company.history(1)) fails hidden and hidden.kind is :forbidden
  })
}

test "only a change of term that takes past days is recorded, and its entry outlasts the promise" {
  play(() => {
    (office, promise) = open_office()
    earlier = history_of(office.admin)
    promise.change("Licence", span("2027-01-01", "2027-02-28"))
    expect history_of(office.admin) == earlier

    promise.change("Permit", span("2027-01-11", "2027-02-20"))
    promise.change("Consent", span("2027-01-01"))
    added: List<Text> = [
      "Administrator: Changed the term of “Permit”, in “Depot lease”, from 1 Jan – 28 Feb 2027 to 11 Jan – 20 Feb 2027. That took 18 past days out of force.",
    ]
    expect history_of(office.admin) == added + earlier

    tab = promise.open_as(office.admin)
    tab.click("Delete")
    tab.click("Delete it")
    kill()
    start([])
    expect history_of(office.admin)[1..] == added + earlier
  })
}

test "the past days that a change of term takes are the company's" {
  play(() => {
    (office, promise) = open_office()
    move_to(office.admin, "Pacific/Honolulu")
    promise.change("Permit", span("2027-01-01", "2027-02-27"))
    expect history_of(office.admin)[0].contains("Changed the time zone")
    promise.change("Permit", span("2027-06-01"))
    expect history_of(office.admin)[0].ends_with("That took 58 past days out of force.")
  })
}

test "a promise that's still there isn't shown as deleted" {
  play(() => {
    (office, promise) = open_office()
    expect office.admin.send(Server.history.of_deleted(promise.id)) fails e and e.kind is :not_found
  })
}

test "borrowing a colleague's name puts nothing down to them" {
  play(() => {
    (_, promise) = open_office()
    (dee, _) = invited("Dee", :administrator)
    give_name(dee, "admin", "Pat")
    give_name(dee, "Dee", "Administrator")
    tab = promise.open_as(dee)
    tab.click("Delete")
    tab.click("Delete it")
    give_name(dee, "Dee", "Dee")
    expect history_of(dee) == [
      "Administrator (now Dee): Renamed “Administrator” to “Dee”.",
      "Administrator (now Dee): Deleted “Keep the site insured” from “Depot lease”. Its term was 1 Jan 2027 onward. It had no owner.",
      "Dee: Renamed “Dee” to “Administrator”.",
      "Dee: Renamed “Administrator” to “Pat”.",
      "Administrator (now Pat): Invited Dee, at dee@example.com, as an administrator.",
      "Administrator (now Pat): Invited Bo, at bo@example.com, as an owner.",
      "Administrator (now Pat): Invited Ann, at ann@example.com, as an owner.",
    ]
  })
}

test "when two people are given one name at once, just one of them gets it" {
  play(() => {
    office = empty_office()
    renames = [
      Server.people.rename(office.ann_id, Edit.of("Ann", "Pat")),
      Server.people.rename(office.bo_id, Edit.of("Bo", "PAT")),
    ]
    earlier_count = history_of(office.admin).size
    simulate(only: [], () => {
      statuses = tasks.map_index(2, i => office.admin.post_call(renames[i]).status())
      expect statuses.sorted() == [200, 400] and history_of(office.admin).size == earlier_count + 1
    })
  })
}

test "older entries are on later pages" {
  play(() => {
    admin = signed_in("admin")
    for number in 1..=51 { give_name(admin, "admin", "Pat {number}") }
    tab = admin.open_tab("/history")
    expect tab.count(css(".history li")) == 50
    expect history_lines(tab)[0] == "Renamed “Pat 50” to “Pat 51”."
    tab.click(css("button", text: "2"))
    expect tab.texts(css(".history p")) == ["Renamed “Administrator” to “Pat 1”."]
    expect admin.send(Server.company.history(3)) == HistoryPage { entries: [], page_count: 2 }
  })
}
