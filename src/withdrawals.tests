import tasks
import test_tabs { css }
import server/scenarios
import ../share/days { span }
import ../share/totals { Totals }
import ./helpers/accounts { id_of, invited }
import ./helpers/offices { Office, march, march_office, office_with_gaps, open_office }
import ./helpers/tabs { marks }
import ./helpers/test_promises { TestPromise }
import ./main { play }
import ./promise_view

with scenarios, test_tabs

test "a withdrawn statement stays listed with its reason, and its days are a gap again" {
  play(() => {
    (office, promise) = office_with_gaps()
    tab = promise.open_as(office.bo)
    tab.click("Withdraw kept, 3–19 Feb 2027")
    tab.type("Reason", "Wrong policy")
    tab.click(css("dialog button", text: "Withdraw"))
    expect tab.texts(css(".withdrawn strong")) == ["3–19 Feb 2027"]
    expect tab.texts(css(".withdrawn .remark")) == ["Withdrawn by Bo on 1 Mar 2027: Wrong policy"]
    expect marks(tab, ".joined")[5..7]
      == ["1–4 Feb 2027 · Unknown · Bo", "5–28 Feb 2027 · Gap: no statement · Bo"]
    expect tab.count(css(".owner-lane .mark.kind-kept")) == 1
  })
}

// The statements are Ann's kept and broken, and then Bo's unknown and kept.
test "the page offers each person just the withdrawals that the server allows" {
  play(() => {
    (office, promise) = office_with_gaps()
    (client, allowed) = each(
      (office.ann, [true, false, false, false]),
      (office.bo, [false, false, true, true]),
      (office.admin, [true, true, true, true]),
    )

    expect promise.open_as(client).count(css(".statements li button")) == allowed.count(it => it)
    for i, statement in client.send(Server.promise_view.get(promise.id)).statements {
      withdrawing = Server.withdrawals.withdraw(promise.id, statement.id, "A slip")
      expect statement.may_withdraw == allowed[i]
      expect (client.send(withdrawing) fails _) != allowed[i]
      expect client.send(withdrawing) fails again and again.kind is :forbidden
    }
  })
}

test "not even an administrator withdraws their own report of a breach" {
  play(() => {
    ((office, promise), (cy, cy_id)) = (open_office(), invited("Cy", :administrator))
    promise.assign(cy_id, span("2027-01-01"))
    promise.say(cy, :broken, span("2027-01-01", "2027-01-05"))
    withdrawing = Server.withdrawals.withdraw(promise.id, promise.view().statements[0].id, "Oops")
    expect cy.send(withdrawing) fails e and e.message.contains("another administrator")
    expect office.bo.send(withdrawing) fails hidden and hidden.kind is :not_found

    office.admin.send(withdrawing)
    promise.change_dates(0, span("2027-02-01"))
    expect promise.view().segments[0].text() == "1–31 Jan 2027 · Gap: no owner"
  })
}

fn withdrawal_call(promise: TestPromise, position: Int) -> calls.ExportCall<()> {
  Server.withdrawals.withdraw(promise.id, promise.view().statements[position].id, "A slip")
}

// Ann has said that 10 to 12 March were broken, and Dee has assigned herself March.
fn office_with_breach() -> (Office, TestPromise) {
  (office, promise) = march_office()
  promise.say(office.ann, :broken, march(10, 12))
  promise.assign(id_of(office.admin, "Dee"), march(1, 31))
  (office, promise)
}

test "an administrator who has vouched for a breach's days leaves its withdrawal to another" {
  play(() => {
    (office, promise) = office_with_breach()
    (dee, (eve, _)) = (office.admin, invited("Eve", :administrator))
    promise.say(dee, :kept, march(1, 31))
    expect dee.send(withdrawal_call(promise, 0)) fails e
      and e.message
        == "You've said that 10 Mar 2026 was kept, so it takes another administrator to withdraw this breach."
    expect Totals(promise.view().segments).percent_kept() == 90

    button = "Withdraw broken, 10–12 Mar 2026"
    expect not promise.open_as(dee).is_visible(button)
    expect promise.open_as(eve).is_visible(button)
    eve.send(withdrawal_call(promise, 0))
    expect Totals(promise.view().segments).percent_kept() == 100
  })
}

test "a “kept” that's for other days, or has been withdrawn, doesn't stop a breach's withdrawal" {
  play(() => {
    (office, promise) = office_with_breach()
    (dee, is_withdrawn) = (office.admin, each(false, true))
    promise.say(dee, :kept, march(1, if is_withdrawn { 31 } else { 9 }))
    if is_withdrawn { dee.send(withdrawal_call(promise, 1)) }
    expect dee.send(withdrawal_call(promise, 0)) succeeds
  })
}

test "whoever withdrew a breach can't vouch for its days, though another owner can" {
  play(() => {
    (office, promise) = office_with_breach()
    dee = office.admin
    dee.send(withdrawal_call(promise, 0))
    for (period, day) in [(march(1, 31), 10), (march(12, 13), 12)] {
      expect promise.say(dee, :kept, period) fails e
        and e.message
          == "You withdrew a report that this was broken on {day} Mar 2026, so you can't say that it was kept that day."
    }

    promise.say(dee, :kept, march(1, 9))
    promise.say(dee, :kept, march(13, 31))
    expect Totals(promise.view().segments).percent_kept() == 90
    expect promise.view().segments.filter(it => it.kind.is_gap()).map(it => it.text())
      == ["10–12 Mar 2026 · Gap: no statement · Ann and Dee"]

    promise.say(dee, :unknown, march(10, 12))
    promise.say(office.ann, :kept, march(10, 12))
    expect Totals(promise.view().segments).percent_kept() == 100
    promise.say(dee, :broken, march(10, 12))
  })
}

test "when someone's “kept” races their withdrawal of a breach, exactly one of them happens" {
  play(() => {
    (office, promise) = office_with_breach()
    (saying, withdrawing) =
      (promise.statement_call(:kept, march(1, 31)), withdrawal_call(promise, 0))
    simulate(only: [], () => {
      replies = tasks.map_index(2, i => {
        if i == 0 { office.admin.post_call(saying) } else { office.admin.post_call(withdrawing) }
      })

      is_said = replies[0].status() == 200
      expect replies.map(reply => reply.status()) == if is_said { [200, 403] } else { [403, 200] }
      expect Totals(promise.view().segments).percent_kept() == if is_said { 90 } else { 0 }
    })
  })
}
