import tasks
import test_tabs { css }
import server/scenarios { TestClient, anonymous, kill, start }
import ../share/days { Span, span }
import ../share/schedules { Grace, Rhythm }
import ../share/totals { Totals }
import ./board
import ./helpers/accounts { invited, signed_in }
import ./helpers/offices { open_office }
import ./helpers/test_promises { TestPromise, add_promise, details }
import ./history
import ./main { play }
import ./owners
import ./findings

with scenarios, test_tabs

test "an administrator adds a promise, after being told that its dates are backward" {
  play(() => {
    tab = signed_in("admin").open_tab("/")
    tab.click("Add a promise")
    tab.type("What's promised", "Keep the site insured")
    tab.type("Contract", "Depot lease")
    tab.type("First day", "2027-01-01")
    tab.type("Last day", "2026-12-31")
    tab.click("Add")
    expect tab.is_visible("The last day can't be before the first.")
    tab.type("Last day", "")
    tab.click("Add")
    expect tab.has_text(css("main"), "Keep the site insured")
    expect tab.is_visible("1 Jan – 28 Feb 2027 · Gap: no owner")
  })
}

test "nobody else can add a promise" {
  play(() => {
    adding = Server.promises.add(details("Insure it", span("2027-01-01")))
    (ann, _) = invited("ann")
    expect not ann.open_tab("/").is_visible("Add a promise")
    expect ann.send(adding) fails e and e.kind is :forbidden
    expect anonymous().send(adding) fails e and e.kind is :signed_out
  })
}

test "a promise is added once, even if it's sent again after the server is killed" {
  play(() => {
    admin = signed_in("admin")
    same_call = admin.with_header("idempotency-key", "k1")
    id = add_promise(same_call, "Insure it", span("2027-01-01")).id
    kill()
    start([])
    expect add_promise(same_call, "Insure it", span("2027-01-01")).id == id
    expect admin.send(Server.board.get()).contracts[0].rows.size == 1
  })
}

fn TestPromise.contents(self) -> Contents {
  Contents { details: @details(), assignments: @view().assignments.map(it => it.assignment) }
}

test "a contract that's already in use is suggested" {
  play(() => {
    tab = open_office().0.admin.open_tab("/")
    tab.click("Add a promise")
    tab.type("Contract", "dep")
    tab.click(css("[role=option]", text: "Depot lease"))
    expect tab.value("Contract") == "Depot lease"
  })
}

test "two administrators' edits are both kept" {
  play(() => {
    (_, promise) = open_office()
    tab = promise.open_as(invited("Cy", :administrator).0)
    tab.click("Edit")
    tab.type("Last day", "2027-01-31")
    promise.change("Keep the depot insured", span("2027-01-01"))
    tab.click("Save")
    expect tab.has_text(css("dialog"), "changed")
    tab.click("Save")
    expect promise.details() == details("Keep the depot insured", span("2027-01-01", "2027-01-31"))
  })
}

test "a promise can't be cut short to hide a breach, or deleted once it's been spoken of" {
  play(() => {
    (office, promise) = open_office()
    promise.assign(office.ann_id, span("2027-01-01"))
    promise.say(office.ann, :broken, span("2027-02-10", "2027-02-12"))
    expect promise.change("Insure it", span("2027-01-01", "2027-02-11")) fails cut
      and cut.message.contains("Ann has spoken for 10–12 Feb 2027")
    expect not promise.open_as(office.admin).is_visible("Delete")
    expect office.admin.send(
      Server.promises.delete(promise.id, Seen.of(promise.contents()))
    ) fails e and e.message.contains("it stays on the record")
  })
}

test "a promise isn't deleted from a screen that's out of date" {
  play(() => {
    (office, promise) = open_office()
    deleting = Server.promises.delete(promise.id, Seen.of(promise.contents()))
    promise.change("Keep the depot insured", span("2027-01-01"))
    expect office.admin.send(deleting) fails e and e.code == "changed_elsewhere"
  })
}

test "a promise isn't deleted along with an owner who was assigned after it was shown" {
  play(() => {
    (office, promise) = open_office()
    tab = promise.open_as(invited("Cy", :administrator).0)
    tab.click("Delete")
    promise.assign(office.ann_id, span("2027-01-01"))
    tab.click("Delete it")
    expect promise.owners() == ["Ann: 1 Jan 2027 onward"]
  })
}

type Meanwhile = reword | change_term | reschedule | assign | change_dates | hand_over | remove

test "any edit stops a deletion that was asked for before it, until that's asked for again" {
  play(() => {
    (office, promise) = open_office()
    promise.assign(office.ann_id, span("2027-01-01"))
    tab = promise.open_as(invited("Cy", :administrator).0)
    tab.click("Delete")
    match each(Meanwhile.all) {
      :reword => promise.change("Insure it", span("2027-01-01"))
      :change_term => promise.change("Keep the site insured", span("2027-01-02"))
      :reschedule => promise.reschedule(:weekly)
      :assign => promise.assign(office.bo_id, span("2027-01-01"))
      :change_dates => promise.change_dates(0, span("2027-01-02"))
      :hand_over => promise.hand_over(promise.assignment(0), office.bo_id, "2027-02-01")
      :remove => office.admin.send(Server.owners.remove(promise.id, Seen.of(promise.assignment(0))))
    }

    // In five seconds the edit reaches the screen, behind the question.
    scenarios.wait(each(0s, 5s))
    tab.click("Delete it")
    expect office.admin.send(Server.board.get()).contracts.size == 1
    scenarios.wait(1s)
    tab.click("Delete")
    tab.click("Delete it")
    expect office.admin.send(Server.board.get()).contracts.is_empty()
  })
}

test "when a check-in races the promise's deletion, exactly one of them happens" {
  play(() => {
    (office, promise) = open_office()
    promise.assign(office.ann_id, span("2027-01-01"))
    saying = promise.statement_call(:broken, span("2027-01-05", "2027-01-06"))
    deleting = Server.promises.delete(promise.id, Seen.of(promise.contents()))
    simulate(only: [], () => {
      replies = tasks.map_index(2, i => {
        if i == 0 { office.ann.post_call(saying) } else { office.admin.post_call(deleting) }
      })

      is_said = replies[0].status() == 200
      expect replies.map(reply => reply.status()) == if is_said { [200, 400] } else { [404, 200] }
      expect office.admin.send(Server.findings.list(:broken)).rows.any(it => it.concern is :broken)
        == is_said
    })
  })
}

test "only an administrator edits or deletes a promise" {
  play(() => {
    (office, promise) = open_office()
    promise.assign(office.ann_id, span("2027-01-01"))
    owners_tab = promise.open_as(office.ann)
    expect not owners_tab.is_visible("Edit") and not owners_tab.is_visible("Delete")
    expect promise.by(office.ann).change("Relax", span("2027-01-01")) fails editing
      and editing.kind is :forbidden
    expect office.ann.send(Server.promises.delete(promise.id, Seen.of(promise.contents()))) fails e
      and e.kind is :forbidden

    tab = promise.open_as(office.admin)
    tab.click("Delete")
    tab.click("Delete it")
    expect tab.address() == "/" and tab.has_text(css(".empty"), "Start by adding a promise")
  })
}

test "an owner doesn't vouch for words that changed after they read them" {
  play(() => {
    (office, promise) = open_office()
    promise.assign(office.ann_id, span("2027-01-01"))
    stale = promise.statement_call(:kept, span("2027-01-01", "2027-01-31"))
    promise.change("Keep the site insured and guarded", span("2027-01-01"))
    expect office.ann.send(stale) fails e and e.message.contains("has just been reworded")
  })
}

// ## Rhythm and grace

fn changes(promise: TestPromise) -> List<Text> {
  promise.admin.send(Server.history.of_promise(promise.id)).flat_map(event => event.changes)
}

test "a new promise is monthly with 5 days of grace, unless the form is changed" {
  play(() => {
    tab = signed_in("admin").open_tab("/")
    tab.click("Add a promise")
    tab.type("What's promised", "Keep the site insured")
    tab.type("Contract", "Depot lease")
    tab.type("First day", "2027-01-01")
    tab.click("Add")
    expect tab.texts(css(".schedule")) == ["Monthly check-ins, with 5 days of grace"]

    tab.click("Edit")
    tab.type("Check-in rhythm", "weekly")
    tab.type("Days of grace", each("0", "31"))
    tab.click("Save")
    expect tab.is_visible("Enter from 1 to 30 days.")
    tab.type("Days of grace", "1")
    tab.click("Save")
    expect tab.texts(css(".schedule")) == ["Weekly check-ins, with 1 day of grace"]
    tab.click(css("summary"))
    expect tab.texts(css(".history li p")) == [
      "Changed the rhythm from monthly to weekly.",
      "Changed the grace from 5 to 1 day.",
      "Added “Keep the site insured”, for 1 Jan 2027 onward.",
      "Monthly check-ins, with 5 days of grace.",
    ]
  })
}

test "editing a promise that has no rhythm doesn't give it one" {
  play(() => {
    (office, promise) = open_office()
    tab = promise.open_as(office.admin)
    tab.click("Edit")
    tab.type("Clause", "7.3")
    tab.click("Save")
    expect promise.view().description.clause == "7.3"
      and promise.view().schedule.rhythm is :no_rhythm
  })
}

test "each change of rhythm is in the history, and none is a rewording" {
  play(() => {
    (office, promise) = open_office()
    promise.assign(office.ann_id, span("2027-01-01"))
    promise.reschedule(:monthly)
    promise.say(office.ann, :kept, span("2027-01-01", "2027-01-31"))
    tab = office.ann.open_tab("/check-in")
    tab.click("Check in 1–28 Feb 2027")
    tab.click("Kept")
    for rhythm in [Rhythm.weekly, Rhythm.quarterly, Rhythm.no_rhythm] { promise.reschedule(rhythm) }
    expect changes(promise)[..3] == [
      "Changed the rhythm from quarterly to none.",
      "Changed the rhythm from weekly to quarterly.",
      "Changed the rhythm from monthly to weekly.",
    ]

    scenarios.wait(each(0s, 5s))
    tab.click("Put on the record")
    expect promise.view().statements.map(it => it.is_reworded_since) == [false, false]
    expect Totals(promise.view().segments).rewording_text() is none
  })
}

test "the server takes a grace of 1 to 30 days, and only from an administrator" {
  play(() => {
    (office, promise) = open_office()
    promise.assign(office.ann_id, span("2027-01-01"))
    (grace, status) = each((0, 400), (1, 200), (30, 200), (31, 400))
    was = promise.details()
    edited = Edit.of(was, Details { ..was, schedule: Schedule { rhythm: :weekly, grace: 17 } })
    changing = Server.promises.change(promise.id, edited)
    expect office.ann.send(changing) fails e and e.kind is :forbidden

    body = office.admin.new_call(changing).body.replace(`"grace":17`, "\"grace\":{grace}")
    expect office.admin.post("/_calls/promises/change", body).status() == status
    expect promise.view().schedule.grace == if status == 200 { grace } else { 5 }
  })
}
