// Scenes run the real main on a simulated network, disk and clock.
import test_tabs { css, open_tab }
import server/scenarios
import ./helpers/accounts { invited, signed_in }  // so that stet eval has them
import ./helpers/tabs { gap_rows, pick_owner, sign_in_by_form }

// Starts the server and runs a scene. Put any settings that the server needs here, as in "LIMIT=5".
pub fn play(scene: fn()) { scenarios.run(main, settings: usual_settings(), scene) }

// This gives each request so little memory that a few dozen stretches can be too many.
pub fn cramped_main() -> u8 {
  serve(http.Config { ..routes.config(), memory: 1 << 20 }) catch _ { return 1 }
  0
}

pub fn usual_settings() -> List<Text> {
  [
    "ADMIN_EMAIL=admin@example.com",
    "ADMIN_PASSWORD=a-password",
    "SMTP={scenarios.mail_relay_address("smtp")}",
    "MAIL_FROM=app@example.com",
    "SITE_URL=https://app.example",
  ]
}

test "a server with no settings starts, and says how to add its administrator"
    with scenarios, test_tabs {
  scenarios.run(main, () => { expect open_tab("/").has_text(css(".alert"), "ADMIN_EMAIL") })
}

test "a server that has an administrator just asks visitors to sign in" with scenarios, test_tabs {
  play(() => {
    tab = open_tab("/gaps")
    expect tab.is_visible("Sign in") and tab.count(css(".alert")) == 0
  })
}

test "the example in README.md shows the day that fell between two owners"
    with scenarios, test_tabs {
  play(() => {
    tab = open_tab("/")
    sign_in_by_form(tab, "admin", "a-password")
    tab.click("People")
    for name in ["Ann", "Bo"] {
      tab.click("Invite someone")
      tab.type("Their name", name)
      tab.type("Their email", "{name.lower_ascii()}@example.com")
      tab.click("Invite")
    }

    tab.click("Board")
    tab.click("Add a promise")
    tab.type("What's promised", "Keep the site insured")
    tab.type("Contract", "Depot lease")
    tab.type("First day", "2026-01-01")
    tab.type("Last day", "2026-01-31")
    tab.click("Add")
    for (name, first, last) in [("Ann", "01", "15"), ("Bo", "17", "31")] {
      tab.click("Assign an owner")
      pick_owner(tab, "Owner", name)
      tab.type("First day", "2026-01-{first}")
      tab.type("Last day", "2026-01-{last}")
      tab.click(css("dialog button", text: "Assign"))
    }

    tab.click(css("nav a", text: "Gaps"))
    expect gap_rows(tab) == [
      "1–15 Jan 2026 | 15 | Gap: no statement | Ann",
      "16 Jan 2026 | 1 | Gap: no owner | Nobody After Ann, before Bo",
      "17–31 Jan 2026 | 15 | Gap: no statement | Bo",
    ]
  })
}
