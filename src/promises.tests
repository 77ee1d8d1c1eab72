import test_tabs { css }
import server/scenarios { TestClient, anonymous, kill, start }
import ../share/days { Span, span }
import ./account { signed_in }
import ./board
import ./main { play }
import ./people { invited }
import ./records { Title }

with scenarios, test_tabs

pub fn details(title: Title, term: Span, contract: Title = "Depot lease") -> Details {
  Details {
    description: Description { title, contract, clause: "7.2", wording: "" },
    term: term.dates(),
  }
}

pub fn add_promise(admin: TestClient, title: Title, term: Span) -> Text {
  admin.send(Server.promises.add(details(title, term)))
}

test "an administrator adds a promise, after being told that its dates are backward" {
  play(() => {
    tab = signed_in("admin").open_tab("/")
    tab.click("Add a promise")
    tab.type("What's promised", "Keep the site insured")
    tab.type("Contract", "Depot lease")
    tab.type("First day", "2027-01-01")
    tab.type("Last day", "2026-12-31")
    tab.click("Add")
    expect tab.is_visible("The last day can't be before the first.")
    tab.type("Last day", "")
    tab.click("Add")
    expect tab.has_text(css("main"), "Keep the site insured")
    expect tab.is_visible("1 Jan – 28 Feb 2027 · Gap: no owner")
  })
}

test "nobody else can add a promise" {
  play(() => {
    adding = Server.promises.add(details("Insure it", span("2027-01-01")))
    (ann, _) = invited("ann")
    expect not ann.open_tab("/").is_visible("Add a promise")
    expect ann.send(adding) fails e and e.kind is :forbidden
    expect anonymous().send(adding) fails e and e.kind is :signed_out
  })
}

test "a promise is added once, even if it's sent again after the server is killed" {
  play(() => {
    admin = signed_in("admin")
    same_call = admin.with_header("idempotency-key", "k1")
    id = add_promise(same_call, "Insure it", span("2027-01-01"))
    kill()
    start([])
    expect add_promise(same_call, "Insure it", span("2027-01-01")) == id
    expect admin.send(Server.board.get()).contracts[0].rows.size == 1
  })
}
