import test_tabs { css, open_tab }
import server/scenarios { TestClient, anonymous, checkpoint, start, wait }
import ../share/days { span }
import ./account
import ./helpers/accounts { id_of, invited, mailed_code, signed_in }
import ./helpers/offices { march_office, open_office }
import ./helpers/requests { give_name }
import ./main { play }
import ./people
import ./reset
import ./roles { Role }

test "an administrator invites another, demotes them, and disables them" with scenarios, test_tabs {
  play(() => {
    (office, since) = (signed_in("admin").open_tab("/"), checkpoint())
    office.click("People")
    office.click("Invite someone")
    office.type("Their name", "ann")
    office.type("Their email", "ann@example.com")
    office.type("Their role", "administrator")
    office.click("Invite")
    anonymous().send(Server.reset.set_password(mailed_code("ann", since), "a-password"))

    ann = signed_in("ann")
    expect ann.send(Server.people.list()).size == 2
    office.click("Change ann@example.com")
    office.click("Make an owner")
    expect ann.send(Server.people.list()) fails e and e.kind is :forbidden
    office.click("Change ann@example.com")
    office.click("Mark as left, and sign out")
    expect ann.send(Server.people.list()) fails e and e.kind is :signed_out
    expect office.texts(css("tbody .status")) == ["Active", "Has left"]
  })
}

test "an owner can't invite anyone, or give themselves a role" with scenarios {
  play(() => {
    (ann, ann_id) = invited("ann")
    inviting = Server.people.invite("cy", "cy@example.com", :owner)
    expect ann.send(inviting) fails e and e.kind is :forbidden
    expect ann.send(Server.people.set_role(ann_id, :administrator)) fails e and e.kind is :forbidden
  })
}

test "an admin can disable another, even the first, but not themselves" with scenarios {
  play(() => {
    ((ann, ann_id), first) = (invited("ann", :administrator), signed_in("admin"))
    ann.send(Server.people.set_disabled(id_of(ann, "admin"), true))
    expect first.send(Server.people.list()) fails e and e.kind is :signed_out
    expect ann.send(Server.people.set_disabled(ann_id, true)) fails e and e.kind is :forbidden
  })
}

test "an administrator corrects a name, which its owner can't do" with scenarios, test_tabs {
  play(() => {
    (ann, ann_id) = invited("Ann")
    expect ann.send(Server.people.rename(ann_id, Edit.of("Ann", "Bo"))) fails e
      and e.kind is :forbidden
    tab = signed_in("admin").open_tab("/people")
    tab.click("Change ann@example.com")
    tab.click("Rename…")
    tab.type("Their name", "Ann Lee")
    tab.click("Save")
    expect ann.send(Server.account.me()).name == "Ann Lee"
  })
}

test "an invitee can be given days, and is still named if the invitation is canceled"
    with scenarios, test_tabs {
  play(() => {
    (office, promise) = open_office()
    office.admin.send(Server.people.invite("Cy", "cy@example.com", :owner))
    promise.assign(id_of(office.admin, "Cy"), span("2027-01-01"))
    tab = office.admin.open_tab("/people")
    tab.click("Change cy@example.com")
    tab.click("Send the invitation again")
    expect tab.is_visible("A new link is on its way to cy@example.com.")
    tab.click("Change cy@example.com")
    tab.click("Cancel the invitation")
    expect tab.texts(css("tbody strong")) == ["Administrator", "Ann", "Bo"]
    expect promise.view().segments[0].text()
      == "1 Jan – 28 Feb 2027 · Gap: no statement · Cy (left)"
  })
}

test "an invitation doesn't bring back someone who has left" with scenarios {
  play(() => {
    (office, promise) = open_office()
    inviting = Server.people.invite("Cy", "cy@example.com", :owner)
    office.admin.send(inviting)
    cy_id = id_of(office.admin, "Cy")
    if each(true, false) {
      office.admin.send(Server.people.set_disabled(cy_id, true))
      expect office.admin.send(inviting) fails _
    } else {
      office.admin.send(Server.people.withdraw(cy_id))
      expect office.admin.send(Server.people.set_disabled(cy_id, false)) fails _
      office.admin.send(inviting)
    }

    expect promise.assign(cy_id, span("2027-01-01")) fails e
      and e.message == "Cy has left, so choose someone else."
  })
}

test "sending an invitation again doesn't undo a demotion" with scenarios, test_tabs {
  play(() => {
    (admin, (di, _)) = (signed_in("admin"), invited("Di", :administrator))
    admin.send(Server.people.invite("Cy", "cy@example.com", :administrator))
    tab = di.open_tab("/people")
    tab.click("Change cy@example.com")
    admin.send(Server.people.set_role(id_of(admin, "Cy"), :owner))
    tab.click("Send the invitation again")
    expect admin.send(Server.people.list()).last()?.role == Role.owner
  })
}

type Meanwhile = nothing | rename | promote | leave | cancel | accept

test "sending an invitation again changes no account, whatever has happened since it was shown"
    with scenarios, test_tabs {
  play(() => {
    (admin, (di, _), since) = (signed_in("admin"), invited("Di", :administrator), checkpoint())
    admin.send(Server.people.invite("Cy", "cy@example.com", :owner))
    (cy_id, code) = (id_of(admin, "Cy"), mailed_code("Cy", since))
    tab = di.open_tab("/people")
    tab.click("Change cy@example.com")
    meanwhile = each(Meanwhile.all)
    match meanwhile {
      :nothing => {}
      :rename => _ = admin.send(Server.people.rename(cy_id, Edit.of("Cy", "Cyrus")))
      :promote => admin.send(Server.people.set_role(cy_id, :administrator))
      :leave => admin.send(Server.people.set_disabled(cy_id, true))
      :cancel => admin.send(Server.people.withdraw(cy_id))
      :accept => anonymous().send(Server.reset.set_password(code, "a-password"))
    }

    (accounts, pressed) = (admin.send(Server.people.list()), checkpoint())
    tab.click("Send the invitation again")
    wait(20s)
    expect admin.send(Server.people.list()) == accounts
    is_still_invited = meanwhile is :nothing | :rename | :promote
    expect pressed.outgoing_calls("MAIL cy@example.com").size == Int(is_still_invited)
  })
}

test "nobody is given the name of someone else, even one who has left" with scenarios {
  play(() => {
    (office, _) = march_office()
    dee = office.admin
    if each(false, true) { dee.send(Server.people.set_disabled(office.ann_id, true)) }
    expect give_name(dee, "Dee", " ann ") fails e
      and e.message == "Someone else already has that name."
    expect give_name(dee, "Dee", "nobody") fails e
      and e.message == "“Nobody” is for days that have no owner, so choose another name."
    expect dee.send(Server.people.invite("ANN", "other@example.com", :owner)) fails e
      and e.message == "Someone else already has that name."
    give_name(dee, "Ann", "ANN")
    expect dee.send(Server.people.list()).map(it => Text(it.name))
      == ["Administrator", "ANN", "Bo", "Dee"]
  })
}

test "an invitation holds its name until it's canceled" with scenarios, test_tabs {
  play(() => {
    admin = signed_in("admin")
    admin.send(Server.people.invite("Cy", "cu@example.com", :owner))
    (tab, since) = (admin.open_tab("/people"), checkpoint())
    tab.click("Invite someone")
    tab.type("Their name", "Cy")
    tab.type("Their email", "cy@example.com")
    tab.click("Invite")
    expect tab.is_visible("Someone else already has that name.")
    wait(20s)
    expect since.outgoing_calls("MAIL cy@example.com").is_empty()

    admin.send(Server.people.withdraw(id_of(admin, "cu")))
    tab.click("Invite")
    expect admin.send(Server.people.list()).map(it => it.email)
      == ["admin@example.com", "cy@example.com"]
  })
}

test "an administrator who is added at start-up gets the first free name" with scenarios {
  play(() => {
    give_name(signed_in("admin"), "admin", "ADMINISTRATOR")
    start(["ADMIN_EMAIL=second@example.com"])
    start(["ADMIN_EMAIL=third@example.com"])
    give_name(signed_in("admin"), "admin", "Pat")
    start(["ADMIN_EMAIL=fourth@example.com"])
    expect signed_in("admin").send(Server.people.list()).map(it => Text(it.name))
      == ["Pat", "Administrator 2", "Administrator 3", "Administrator"]
  })
}
