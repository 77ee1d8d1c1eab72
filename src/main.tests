// Scenes run the real main on a simulated network, disk and clock.
import test_tabs { css, open_tab }
import server/scenarios
import ./helpers/accounts { invited, signed_in }  // so that stet eval has them

// Starts the server and runs a scene. Put any settings that the server needs here, as in "LIMIT=5".
pub fn play(scene: fn()) { scenarios.run(main, settings: usual_settings(), scene) }

// This gives each request so little memory that a few dozen stretches can be too many.
pub fn cramped_main() -> u8 {
  serve(http.Config { ..routes.config(), memory: 1 << 20 }) catch _ { return 1 }
  0
}

pub fn usual_settings() -> List<Text> {
  [
    "ADMIN_EMAIL=admin@example.com",
    "ADMIN_PASSWORD=a-password",
    "SMTP={scenarios.mail_relay_address("smtp")}",
    "MAIL_FROM=app@example.com",
    "SITE_URL=https://app.example",
  ]
}

test "a server with no settings starts, and says how to add its administrator"
    with scenarios, test_tabs {
  scenarios.run(main, () => { expect open_tab("/").has_text(css(".alert"), "ADMIN_EMAIL") })
}

test "a server that has an administrator just asks visitors to sign in" with scenarios, test_tabs {
  play(() => {
    tab = open_tab("/gaps")
    expect tab.is_visible("Sign in") and tab.count(css(".alert")) == 0
  })
}
