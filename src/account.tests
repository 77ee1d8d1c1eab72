import sim
import test_tabs { BrowserTab, css, open_tab }
import time
import server/scenarios {
  Checkpoint, Reply, TestClient, anonymous, as_user, becomes_true, checkpoint, last_as_reply,
}
import ../share/days { Span, span }
import ./duties
import ./helpers/accounts { id_of, invited, signed_in }
import ./helpers/offices { open_office }
import ./helpers/tabs { sign_in_by_form }
import ./main { cramped_main, play, usual_settings }
import ./people
import ./statements

test "signing in takes the right password, which its owner can change" with scenarios, test_tabs {
  play(() => {
    (_, tab) = (invited("ann"), open_tab("/"))
    sign_in_by_form(tab, "ann", "a-wrong-one")
    expect tab.is_visible("Those details don't match an account.")
    sign_in_by_form(tab, "ann", "a-password")
    tab.visit("/account")
    tab.type("Current password", "a-password")
    tab.type("New password", "another-password")
    tab.click("Change password")
    expect tab.is_visible("Your password has been changed.")
  })
}

test "a request to join is refused, mails nothing and adds nobody" with scenarios, test_tabs {
  play(() => {
    (since, code) = (checkpoint(), each(none, some(Text("k7qm-2x9d-ht4b"))))
    joining = Server.account.join("Zed", "zed@example.com", "a-password", code)
    expect anonymous().send(joining) fails e
      and e.kind is :forbidden
      and e.message == "You need an invitation to join."
    scenarios.wait(1m)
    expect since.outgoing_calls("MAIL").is_empty()
    expect anonymous().send(Server.account.sign_in("zed@example.com", "a-password")) fails _
    people_tab = signed_in("admin").open_tab("/people")
    expect people_tab.texts(css("tbody strong")) == ["Administrator"]
  })
}

test "someone whose timelines are too large to work out can still open their account and sign out"
    with scenarios, test_tabs {
  scenarios.run(cramped_main, settings: usual_settings(), () => {
    (office, promise) = open_office()
    for number in 0..40 {
      name: Text = "{number}{"😀".repeat(90)}"
      office.admin.send(Server.people.invite(name, "{number}@example.com", :owner))
      promise.assign(id_of(office.admin, "{number}"), span("2027-01-01"))
    }

    promise.assign(office.ann_id, span("2027-01-01"))
    description = promise.view().description
    for day in days.day("2027-01-01")..days.day("2027-03-01") by 2 {
      date = time.Date.from_day_number(day)
      check_in = statements.CheckIn { first: date, last: date, verdict: :kept, note: "" }
      _ = office.ann.send(Server.statements.make(promise.id, calls.Seen.of(description), check_in))
    }

    sim.allow_panics(1_000)  // A request that runs out of memory counts as one.
    expect office.ann.post_call(Server.duties.days_waiting()).status() == 507
    tab = office.ann.open_tab(each("/", "/check-in", "/account"))
    if tab.address() != "/account" {
      expect tab.is_visible("Something went wrong.") and tab.is_visible("Sign out")
      tab.click("Your account")
    }

    tab.type("Current password", "a-password")
    tab.type("New password", "another-password")
    tab.click("Change password")
    expect tab.is_visible("Your password has been changed.")
    tab.click("Your menu")
    tab.click("Sign out")
    expect tab.is_visible("Sign in")
  })
}
