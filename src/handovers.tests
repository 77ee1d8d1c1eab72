import calls { ExportCall }
import tasks
import test_tabs { BrowserTab, becomes_true, css }
import server/saved_state
import server/scenarios { TestClient, anonymous, checkpoint, kill, start, wait }
import ../share/days { date, span }
import ./board
import ./company
import ./duties
import ./findings
import ./helpers/accounts { invited, signed_in }
import ./helpers/offices { Office, empty_office }
import ./helpers/requests { handover_call, move_to }
import ./helpers/tabs { open_dialog, show_list }
import ./helpers/test_promises { TestPromise, add_promise, details }
import ./history
import ./main { play }
import ./owners
import ./people
import ./withdrawals

with scenarios, test_tabs

// Dee is the administrator, Bo holds nothing, and Ann has said that January was kept on each of the
// three promises.
data Firm {
  office: Office,
  cy_id: Text,
  insurance: TestPromise,
  alarms: TestPromise,
  permit: TestPromise,
}

fn open_firm() -> Firm {
  office = Office { ..empty_office(), admin: invited("Dee", :administrator).0 }
  cy_id = invited("Cy").1
  insurance = monthly(office, "Insurance", span("2027-01-01"), span("2027-01-01"))
  alarms = monthly(office, "Alarms", span("2027-01-01"), span("2027-01-01", "2027-06-30"))
  alarms.assign(cy_id, span("2027-07-01"))
  permit = monthly(office, "Permit", span("2027-01-01", "2027-01-31"), span("2027-01-01"))
  for it in [insurance, alarms, permit] {
    it.say(office.ann, :kept, span("2027-01-01", "2027-01-31"))
  }

  Firm { office, cy_id, insurance, alarms, permit }
}

// Adds a monthly promise, and assigns it to Ann.
fn monthly(office: Office, title: records.Title, term: Span, anns: Span) -> TestPromise {
  added = add_promise(office.admin, title, term)
  added.reschedule(:monthly)
  added.assign(office.ann_id, anns)
  added
}

// In force from April, and Ann's for April and June.
fn add_audit(office: Office) -> TestPromise {
  audit = monthly(office, "Audit", span("2027-04-01"), span("2027-04-01", "2027-04-30"))
  audit.assign(office.ann_id, span("2027-06-01", "2027-06-30"))
  audit
}

fn anns_list(office: Office, first_day: Str) -> List<Move> {
  office.admin.send(Server.handovers.plan(office.ann_id, date(first_day))).moves
}

fn listed(office: Office, first_day: Str) -> List<Text> {
  anns_list(office, first_day).map(move => "{move.title}: {days.list_text(move.spans)}")
}

fn ann_to_bo(office: Office, first_day: Str) {
  office.admin.send(handover_call(office.admin, office.ann_id, office.bo_id, first_day))
}

fn events(promise: TestPromise) -> List<history.Event> {
  promise.admin.send(Server.history.of_promise(promise.id))
}

fn rows(client: TestClient) -> List<board.BoardRow> {
  List
    .filled_by(client.send(Server.board.get()).position.value.page_count, i => i + 1)
    .flat_map(page => client.send(Server.board.get("", page)).contracts)
    .flat_map(contract => contract.rows)
}

fn titles(client: TestClient) -> List<Text> { rows(client).map(row => Text(row.title)).sorted() }

// Every promise's owners, and how long its history is.
fn everything(office: Office) -> List<(List<Text>, Int)> {
  rows(office.admin).map(row => {
    one = TestPromise { id: row.id, admin: office.admin }
    (one.owners(), Int(events(one).size))
  })
}

// Gives the reason, once it has checked that nothing changed.
fn refusal_of(office: Office, call: ExportCall<()>) -> Text {
  was = everything(office)
  office.admin.send(call) catch refusal {
    expect everything(office) == was
    return refusal.message
  }

  panic("it wasn't refused")
}

// How many of the owner's days are due by 5 March.
fn days_due(owner: TestClient) -> Int {
  due = owner.send(Server.duties.worklist()).entries.flat_map(entry => entry.duty.due)
  expect due.all(it => it.deadline == days.day("2027-03-05"))
  due.sum(it => it.span.day_count())
}

// ## The list

test "the list has each promise that's held from the first day on, with those days" {
  play(() => {
    office = open_firm().office
    expect listed(office, "2027-03-15")
      == ["Insurance: 15 Mar 2027 onward", "Alarms: 15 Mar – 30 Jun 2027"]
    expect listed(office, "2027-01-31").last() == "Permit: 31 Jan 2027"
    expect listed(office, "2027-02-01").size == 2

    audit = add_audit(office)
    expect listed(office, "2027-03-15").last() == "Audit: 1–30 Apr 2027 and 1–30 Jun 2027"
    expect listed(office, "2027-04-30").last() == "Audit: 30 Apr 2027 and 1–30 Jun 2027"
    expect listed(office, "2027-07-01") == ["Insurance: 1 Jul 2027 onward"]

    audit.assign(office.ann_id, span("2027-05-01", "2027-05-31"))
    expect listed(office, "2027-03-15").last() == "Audit: 1 Apr – 30 Jun 2027"
  })
}

test "the list gives a contract under its first spelling" {
  play(() => {
    office = empty_office()
    _ = add_promise(office.admin, "Insurance", span("2027-01-01"))
    alarms = add_promise(office.admin, "Alarms", span("2027-01-01"), "depot  LEASE")
    alarms.assign(office.ann_id, span("2027-01-01"))
    expect anns_list(office, "2027-03-15").map(move => move.contract) == ["Depot lease"]
  })
}

test "only an administrator sees the list, even of their own promises" {
  play(() => {
    office = open_firm().office
    listing = Server.handovers.plan(office.ann_id, date("2027-03-15"))
    expect each(office.ann, office.bo).send(listing) fails owner and owner.kind is :forbidden
    expect anonymous().send(listing) fails visitor and visitor.kind is :signed_out
  })
}

// ## Handing over

test "the days from the first day on go to the new owner, and each promise's history says so" {
  play(() => {
    Firm { office, insurance, alarms, permit, .. } = open_firm()
    (since, permit_events) = (checkpoint(), events(permit))
    company_history = office.admin.send(Server.company.history(1))
    ann_to_bo(office, "2027-03-15")
    expect insurance.owners() == ["Ann: 1 Jan – 14 Mar 2027", "Bo: 15 Mar 2027 onward"]
    expect alarms.owners()
      == ["Ann: 1 Jan – 14 Mar 2027", "Bo: 15 Mar – 30 Jun 2027", "Cy: 1 Jul 2027 onward"]
    expect permit.owners() == ["Ann: 1 Jan 2027 onward"] and events(permit) == permit_events

    expect events(insurance)[0].by == "Dee"
      and events(insurance)[0].changes == [
        "Changed Ann's dates from 1 Jan 2027 onward to 1 Jan – 14 Mar 2027.",
        "Assigned Bo for 15 Mar 2027 onward.",
      ]
    expect events(alarms)[0].by == "Dee"
      and events(alarms)[0].changes == [
        "Changed Ann's dates from 1 Jan – 30 Jun 2027 to 1 Jan – 14 Mar 2027.",
        "Assigned Bo for 15 Mar – 30 Jun 2027.",
      ]

    expect titles(office.bo) == ["Alarms", "Insurance"]
    expect days_due(office.ann) == 56
    wait(1h)
    expect since.outgoing_calls("").is_empty()
    expect office.admin.send(Server.company.history(1)) == company_history
  })
}

// The overdue days under each owner, and how many promises need an owner.
fn arrears(office: Office) -> (List<Text>, Int) {
  found = office.admin.send(Server.findings.list()).rows
  overdue = found.filter(it => it.overdue_days > 0).map(it => "{it.owner}: {it.overdue_days}")
  (overdue, office.admin.send(Server.findings.list(:ahead)).rows.size)
}

test "someone who has left hands over from a day that has passed" {
  play(() => {
    Firm { office, insurance, .. } = open_firm()
    office.admin.send(Server.people.set_disabled(office.ann_id, true))
    expect arrears(office) == (["Ann (left): 28", "Ann (left): 28"], 2)

    ann_to_bo(office, "2027-02-11")
    expect arrears(office) == (["Ann (left): 10", "Ann (left): 10"], 0)
    expect days_due(office.bo) == 36
    insurance.say(office.bo, :kept, span("2027-02-11", "2027-02-28"))
    expect insurance.say(office.bo, :kept, span("2027-02-10", "2027-02-10")) fails e
      and e.message
        == "You didn't hold this promise on 10 Feb 2027, so you can't speak for that day."
  })
}

test "an assignment that starts on or after the first day moves whole" {
  play(() => {
    office = open_firm().office
    audit = add_audit(office)
    ann_to_bo(office, each("2027-03-15", "2027-04-01"))
    expect audit.owners() == ["Bo: 1–30 Apr 2027", "Bo: 1–30 Jun 2027"]
    expect audit.view().segments[1].text() == "1–31 May 2027 · No owner yet"
    expect titles(office.ann) == ["Alarms", "Insurance", "Permit"]
    expect events(audit)[0].by == "Dee"
      and events(audit)[0].changes == [
        "Removed Ann, who had 1–30 Apr 2027.",
        "Removed Ann, who had 1–30 Jun 2027.",
        "Assigned Bo for 1–30 Apr 2027.",
        "Assigned Bo for 1–30 Jun 2027.",
      ]
  })
}

test "an assignment that ends on the first day gives up that day" {
  play(() => {
    office = open_firm().office
    audit = add_audit(office)
    ann_to_bo(office, "2027-04-30")
    expect audit.owners() == ["Ann: 1–29 Apr 2027", "Bo: 30 Apr 2027", "Bo: 1–30 Jun 2027"]
  })
}

test "an assignment that ends before the first day is left alone" {
  play(() => {
    Firm { office, insurance, alarms, permit, .. } = open_firm()
    others = [alarms, permit, add_audit(office)]
    was = others.map(it => (it.owners(), events(it)))
    ann_to_bo(office, "2027-07-01")
    expect insurance.owners() == ["Ann: 1 Jan – 30 Jun 2027", "Bo: 1 Jul 2027 onward"]
    expect others.map(it => (it.owners(), events(it))) == was
  })
}

test "an assignment keeps a last day that's past the term" {
  play(() => {
    office = empty_office()
    lease = monthly(office, "Lease", span("2027-01-01", "2027-03-31"), span("2027-01-01"))
    ann_to_bo(office, "2027-03-15")
    expect lease.owners() == ["Ann: 1 Jan – 14 Mar 2027", "Bo: 15 Mar 2027 onward"]
  })
}

test "an earlier release's assignment with no day in force stays where it is" {
  june = Assignment { id: "a", owner_id: "ann", span: span("2027-06-01", "2027-06-30") }
  idle = Assignment { id: "b", owner_id: "ann", span: span("2027-08-01") }
  description = details("Audit", june.span).description
  was = Promise { description, term: june.span, assignments: [june, idle] }
  var tx = saved_state.fake_tx("dee", date("2027-03-01").start_of_day(), 0)
  edited = handed_over(edit tx, was, "ann", "bo", days.day("2027-03-15"))
  expect edited.assignments[0].owner_id == "bo" and edited.assignments[1..] == [idle]
}

test "someone who shared the old owner's days shares them with the new one" {
  play(() => {
    Firm { office, insurance, cy_id, .. } = open_firm()
    insurance.assign(cy_id, span("2027-01-01"))
    ann_to_bo(office, "2027-03-15")
    expect insurance.owners()
      == ["Ann: 1 Jan – 14 Mar 2027", "Cy: 1 Jan 2027 onward", "Bo: 15 Mar 2027 onward"]
  })
}

// ## Refusals

test "a handover needs someone else who is here, and something to move" {
  play(() => {
    Firm { office, cy_id, .. } = open_firm()
    Office { admin, ann_id, bo_id, .. } = office
    admin.send(Server.people.set_disabled(bo_id, true))
    expect refusal_of(office, handover_call(admin, ann_id, ann_id, "2027-03-15"))
      == "Choose someone else to take over."
    expect refusal_of(office, handover_call(admin, ann_id, bo_id, "2027-03-15"))
      == "Bo has left, so choose someone else."
    expect refusal_of(office, handover_call(admin, ann_id, "nobody", "2027-03-15"))
      == "Choose an owner from the list."
    expect refusal_of(office, handover_call(admin, bo_id, cy_id, "2027-03-15"))
      == "Bo holds no promise from 15 Mar 2027 on, so there's nothing to move."
    expect admin.send(handover_call(admin, "nobody", cy_id, "2027-03-15")) fails e
      and e.kind is :not_found
  })
}

test "an owner can't hand over even their own promises" {
  play(() => {
    office = open_firm().office
    was = everything(office)
    handing = handover_call(office.admin, office.ann_id, office.bo_id, "2027-03-15")
    expect each(office.ann, office.bo).send(handing) fails e and e.kind is :forbidden
    expect everything(office) == was
  })
}

// In each of these, Insurance comes first and could have moved.
test "a promise that can't move is named, and stops the others" {
  play(() => {
    Firm { office, alarms, .. } = open_firm()
    handing = handover_call(office.admin, office.ann_id, office.bo_id, "2027-02-11")
    spoken = office.ann.send(alarms.statement_call(:unknown, span("2027-02-01", "2027-02-11")))
    expect refusal_of(office, handing)
      == "“Alarms” in “Depot lease” can't be handed over. Ann has spoken for 1–11 Feb 2027, so has to keep those days unless that statement is withdrawn."

    office.admin.send(Server.withdrawals.withdraw(alarms.id, spoken, "A slip"))
    alarms.assign(office.bo_id, span("2027-06-30"))
    expect refusal_of(office, handing)
      == "“Alarms” in “Depot lease” can't be handed over. Bo already owns this for 30 Jun 2027."

    alarms.change_dates(1, span("2027-07-01"))
    audit = monthly(office, "Audit", span("2027-04-01"), span("2027-01-01"))
    expect refusal_of(
      office,
      handover_call(office.admin, office.ann_id, office.bo_id, "2027-02-11"),
    )
      == "“Audit” in “Depot lease” can't be handed over. Ann's assignment for 1 Jan – 10 Feb 2027 would have no day on which the promise is in force. Change or remove it first."

    audit.change_dates(0, span("2027-04-01"))
    ann_to_bo(office, "2027-02-11")
    expect titles(office.bo) == ["Alarms", "Audit", "Insurance"]
  })
}

type Meddling = add_one | shorten | remove_one | retitle | end_the_term

test "a list that's out of date is refused" {
  play(() => {
    Firm { office, alarms, .. } = open_firm()
    audit = add_audit(office)
    stale = handover_call(office.admin, office.ann_id, office.bo_id, "2027-03-15")
    match each(Meddling.all) {
      :add_one => _ = monthly(office, "Guard", span("2027-04-01"), span("2027-04-01"))
      :shorten => alarms.change_dates(0, span("2027-01-01", "2027-06-29"))
      :remove_one => office.admin.send(Server.owners.remove(audit.id, Seen.of(audit.assignment(1))))
      :retitle => alarms.change("Sprinklers", span("2027-01-01"))
      :end_the_term => audit.change("Audit", span("2027-04-01", "2027-06-29"))
    }

    expect refusal_of(office, stale)
      == "The list has changed, so nothing was moved. Check it again."
  })
}

test "a change that isn't in the list stops nothing, and isn't undone" {
  play(() => {
    Firm { office, alarms, .. } = open_firm()
    handing = handover_call(office.admin, office.ann_id, office.bo_id, "2027-03-15")
    alarms.change_dates(1, span("2027-08-01"))
    office.admin.send(handing)
    expect alarms.owners()
      == ["Ann: 1 Jan – 14 Mar 2027", "Bo: 15 Mar – 30 Jun 2027", "Cy: 1 Aug 2027 onward"]
  })
}

// ## Crashes, races and size

test "whatever fails, every promise moves or none does" {
  set_time_limit(5m)
  play(() => {
    Firm { office, insurance, alarms, .. } = open_firm()
    audit = add_audit(office)
    was = everything(office)
    handing = handover_call(office.admin, office.ann_id, office.bo_id, "2027-03-15")
    var is_confirmed = false
    simulate(() => {
      is_confirmed = office.admin.post_call(handing).end is :status(200)
    })

    if not is_confirmed and everything(office) == was { return }
    expect insurance.owners() == ["Ann: 1 Jan – 14 Mar 2027", "Bo: 15 Mar 2027 onward"]
    expect alarms.owners()
      == ["Ann: 1 Jan – 14 Mar 2027", "Bo: 15 Mar – 30 Jun 2027", "Cy: 1 Jul 2027 onward"]
    expect audit.owners() == ["Bo: 1–30 Apr 2027", "Bo: 1–30 Jun 2027"]
    expect everything(office).map(it => it.1)
      == [was[0].1 + 1, was[1].1 + 1, was[2].1, was[3].1 + 1]
  })
}

test "when two administrators hand over at once, one new owner gets everything" {
  play(() => {
    Firm { office, cy_id, insurance, alarms, .. } = open_firm()
    admins = [copy office.admin, signed_in("admin")]
    handings = [
      handover_call(admins[0], office.ann_id, office.bo_id, "2027-03-15"),
      handover_call(admins[1], office.ann_id, cy_id, "2027-03-15"),
    ]

    simulate(only: [], () => {
      statuses = tasks.map_index(2, i => admins[i].post_call(handings[i]).status())
      expect statuses.count(status => status == 200) == 1
      winner = if statuses[0] == 200 { "Bo" } else { "Cy" }
      expect insurance.owners()[1..] == ["{winner}: 15 Mar 2027 onward"]
      expect alarms.owners()[1..] == ["{winner}: 15 Mar – 30 Jun 2027", "Cy: 1 Jul 2027 onward"]
    })
  })
}

test "a check-in and a handover of its days can't both go through" {
  play(() => {
    Firm { office, alarms, .. } = open_firm()
    saying = alarms.statement_call(:kept, span("2027-02-01", "2027-02-28"))
    handing = handover_call(office.admin, office.ann_id, office.bo_id, "2027-02-11")
    simulate(only: [], () => {
      statuses = tasks.map_index(2, i => {
        (if i == 0 {
          office.ann.post_call(saying)
        } else {
          office.admin.post_call(handing)
        }).status()
      })

      is_said = statuses[0] == 200
      expect statuses == if is_said { [200, 400] } else { [403, 200] }
      expect titles(office.bo).size == if is_said { 0 } else { 2 }
    })
  })
}

test "502 promises move at once, and stay moved after a restart" {
  set_time_limit(5m)
  play(() => {
    office = open_firm().office
    for number in 0..500 {
      added = monthly(office, "Insurance {number}", span("2027-01-01"), span("2027-01-01"))
      added.say(office.ann, :kept, span("2027-01-01", "2027-01-31"))
    }

    tab = open_dialog(office.admin, "Ann")
    show_list(tab, "Bo", "2027-03-01")
    tab.click("Hand over")
    expect tab.is_visible("502 promises went to Bo.")

    kill()
    start([])
    bos = office.admin.send(Server.handovers.plan(office.bo_id, date("2027-01-01"))).moves
    expect bos.size == 502 and bos.all(move => move.spans[0].first == days.day("2027-03-01"))
    expect titles(office.bo).size == 502 and listed(office, "2027-03-01").is_empty()
  })
}

// ## The dialog

fn shown(tab: BrowserTab) -> List<Text> { tab.texts(css(".moves strong, .moves span")) }

test "an administrator sees the list, changes the day, and confirms" {
  play(() => {
    Firm { office, alarms, .. } = open_firm()
    if each(false, true) {
      office.admin.send(Server.people.set_disabled(office.ann_id, true))
    }

    tab = open_dialog(office.admin, "Ann")
    show_list(tab, "Bo", "2027-07-01")
    expect shown(tab) == ["Insurance", "1 Jul 2027 onward"]

    tab.click("Back")
    expect tab.value("Their first day") == "2027-07-01" and tab.is_focused("New owner")
    tab.type("Their first day", "2027-03-15")
    tab.click("Show what will move")
    expect tab.is_visible("From 15 Mar 2027, Bo takes over these days of 2 promises.")
    expect shown(tab) == ["Insurance", "15 Mar 2027 onward", "Alarms", "15 Mar – 30 Jun 2027"]
    expect tab.texts(css(".moves small")) == ["Depot lease", "Depot lease"]
    expect tab.is_focused(css(".moves")) and titles(office.bo).is_empty()

    tab.click("Hand over")
    expect tab.is_visible("2 promises went to Bo.") and tab.count(css("dialog[open]")) == 0
    expect alarms.owners()
      == ["Ann: 1 Jan – 14 Mar 2027", "Bo: 15 Mar – 30 Jun 2027", "Cy: 1 Jul 2027 onward"]
  })
}

test "the form suggests the company's today, even for the administrator's own promises" {
  play(() => {
    admin = signed_in("admin")
    expect open_dialog(admin, "admin").value("Their first day") == "2027-03-01"
    move_to(admin, "Pacific/Honolulu")
    expect open_dialog(admin, "admin").value("Their first day") == "2027-02-28"
  })
}

test "the form starts afresh after a handover, or one that was canceled" {
  play(() => {
    tab = open_dialog(open_firm().office.admin, "Ann")
    show_list(tab, "Bo", "2027-03-15")
    tab.click(each("Hand over", "Cancel"))
    if each(false, true) { tab.reload() }
    tab.click(each("Change ann@example.com", "Change cy@example.com"))
    tab.click("Hand over promises…")
    expect (tab.value("New owner"), tab.value("Their first day")) == ("", "2027-03-01")
  })
}

test "the dialog says when there's nothing to move, or why a promise can't" {
  play(() => {
    office = open_firm().office
    bos = open_dialog(office.admin, "Bo")
    show_list(bos, "Cy", "2027-03-15")
    expect bos.is_visible("Bo holds no promise from 15 Mar 2027 on, so there's nothing to move.")
    expect bos.is_disabled("Hand over")

    anns = open_dialog(office.admin, "Ann")
    show_list(anns, "Bo", "2027-01-31")
    anns.click("Hand over")
    expect anns.has_text(css(".form-error"), "“Insurance” in “Depot lease” can't be handed over.")
    expect shown(anns).size == 6 and titles(office.bo).is_empty()
  })
}

// The page refuses it if the new list has already come, and otherwise the server does.
test "a list that went out of date is replaced, and confirming again moves it all" {
  play(() => {
    (office, other_admin) = (open_firm().office, signed_in("admin"))
    tab = open_dialog(office.admin, "Ann")
    show_list(tab, "Bo", "2027-03-15")
    has_come = each(false, true)
    if not has_come { tab.set_network(:offline) }
    _ = monthly(
      Office { ..office, admin: other_admin },
      "Guard",
      span("2027-04-01"),
      span("2027-04-01"),
    )
    wait(5s)
    expect shown(tab).size == if has_come { 6 } else { 4 }

    tab.click("Hand over")
    tab.set_network(:ok)
    wait(10s)
    why = if has_come { "this has changed since you opened it" } else { "The list has changed" }
    expect tab.has_text(css(".form-error"), why) and titles(office.bo).is_empty()
    expect shown(tab)[4..] == ["Guard", "1 Apr 2027 onward"]
    tab.click("Hand over")
    expect tab.is_visible("3 promises went to Bo.")
    expect titles(office.bo) == ["Alarms", "Guard", "Insurance"]
  })
}

test "a handover is made once, whatever the network does" {
  play(() => {
    Firm { office, insurance, .. } = open_firm()
    (tab, event_count) = (open_dialog(office.admin, "Ann"), events(insurance).size)
    show_list(tab, "Bo", "2027-03-15")
    tab.set_network(each(:lost_reply(1), :late_request(5s)))
    tab.click("Hand over")
    expect becomes_true(30s, () => tab.is_visible("2 promises went to Bo."))
    wait(10s)
    expect events(insurance).size == event_count + 1
  })
}
