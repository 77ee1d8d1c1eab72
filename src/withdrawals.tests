import test_tabs { css }
import server/scenarios
import ../share/days { span }
import ./board { marks, office_with_gaps }
import ./main { play }
import ./owners { open_office }
import ./people { invited }
import ./statements { say }
import ./promise_view

with scenarios, test_tabs

test "a withdrawn statement stays listed with its reason, and its days are a gap again" {
  play(() => {
    office = office_with_gaps()
    tab = office.open_promise(office.bo)
    tab.click("Withdraw kept, 3–19 Feb 2027")
    tab.type("Reason", "Wrong policy")
    tab.click(css("dialog button", text: "Withdraw"))
    expect tab.texts(css(".withdrawn strong")) == ["3–19 Feb 2027"]
    expect tab.texts(css(".withdrawn .remark")) == ["Withdrawn by Bo on 1 Mar 2027: Wrong policy"]
    expect marks(tab, ".joined")[5..7]
      == ["1–4 Feb 2027 · Unknown · Bo", "5–28 Feb 2027 · Gap: no statement · Bo"]
    expect tab.count(css(".owner-lane .mark.kind-kept")) == 1
  })
}

// The statements are Ann's kept and broken, and then Bo's unknown and kept.
test "the page offers each person just the withdrawals that the server allows" {
  play(() => {
    office = office_with_gaps()
    (client, allowed) = each(
      (office.ann, [true, false, false, false]),
      (office.bo, [false, false, true, true]),
      (office.admin, [true, true, true, true]),
    )

    expect office.open_promise(client).count(css(".statements li button"))
      == allowed.count(it => it)
    for i, statement in client.send(Server.promise_view.get(office.promise_id)).statements {
      withdrawing = Server.withdrawals.withdraw(office.promise_id, statement.id, "A slip")
      expect statement.may_withdraw == allowed[i]
      expect (client.send(withdrawing) fails _) != allowed[i]
      expect client.send(withdrawing) fails again and again.kind is :forbidden
    }
  })
}

test "not even an administrator withdraws their own report of a breach" {
  play(() => {
    (office, (cy, cy_id)) = (open_office(), invited("Cy", :administrator))
    office.assign(cy_id, span("2027-01-01"))
    say(office, cy, :broken, span("2027-01-01", "2027-01-05"))
    withdrawing =
      Server.withdrawals.withdraw(office.promise_id, office.view().statements[0].id, "Oops")
    expect cy.send(withdrawing) fails e and e.message.contains("another administrator")
    expect office.bo.send(withdrawing) fails hidden and hidden.kind is :not_found

    office.admin.send(withdrawing)
    office.change_dates(0, span("2027-02-01"))
    expect office.view().segments[0].text() == "1–31 Jan 2027 · Gap: no owner"
  })
}
