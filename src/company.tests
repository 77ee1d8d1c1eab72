import test_tabs { css }
import server/scenarios { TestClient }
import ./account { signed_in }
import ./main { play }
import ./people { invited }

with scenarios, test_tabs

pub fn move_to(admin: TestClient, time_zone: Str) {
  was = admin.send(Server.company.settings()).time_zone
  _ = admin.send(Server.company.set_time_zone(Edit.of(some(was), some(Text(time_zone)))))
}

// A scene starts just after 09:00 UTC, which is 23:00 on the day before in Honolulu.
test "today is the date in the company's time zone" {
  play(() => {
    tab = signed_in("admin").open_tab("/settings")
    expect tab.texts(css(".today")) == ["It's 1 Mar 2027 in UTC."]
    tab.type("Time zone", "honol")
    tab.click("Pacific/Honolulu")
    tab.click("Save")
    expect tab.texts(css(".today")) == ["It's 28 Feb 2027 in Pacific/Honolulu."]
  })
}

test "only an administrator sets the time zone, and only to a real one" {
  play(() => {
    expect move_to(signed_in("admin"), "Mars/Olympus") fails e
      and e.message == "Choose a time zone from the list."
    moving = Server.company.set_time_zone(Edit.of(some("UTC"), some("Asia/Tokyo")))
    expect invited("ann").0.send(moving) fails e and e.kind is :forbidden
  })
}
