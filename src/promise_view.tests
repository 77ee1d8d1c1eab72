import test_tabs { css }
import server/scenarios
import ../share/days { span }
import ./helpers/accounts { invited }
import ./helpers/offices { office_with_gaps, open_office }
import ./helpers/tabs { marks }
import ./main { play }

with scenarios, test_tabs

test "where statements overlap, both are drawn and listed, and the outranked one says so" {
  play(() => {
    tab = office_with_gaps().0.bo.open_tab("/")
    tab.click("Keep the site insured")
    expect tab.texts(css("hgroup p"))
      == ["Depot lease, clause 7.2 · In force 1 Jan 2027 onward", "No check-in rhythm"]
    expect tab.texts(css(".statement strong"))
      == ["3–19 Feb 2027", "1–4 Feb 2027", "10–12 Jan 2027", "1–29 Jan 2027"]
    expect tab.texts(css(".statement .kind-label")) == ["Kept", "Unknown", "Broken", "Kept"]
    expect tab.texts(css(".statement .muted")) == ["17 days", "4 days", "3 days", "29 days"]
    expect tab.texts(css(".statement .remark"))
      == ["Outranked by “kept” for 3–4 Feb 2027", "Outranked by “broken” for 10–12 Jan 2027"]

    anns_lane = ".joined + .owner-lane"
    expect marks(tab, "{anns_lane} .track:nth-child(1)") == ["1–30 Jan 2027 · Held by Ann"]
    expect marks(tab, "{anns_lane} .track:nth-child(2)") == ["1–29 Jan 2027 · Ann says kept"]
    expect marks(tab, "{anns_lane} .track:nth-child(3)") == ["10–12 Jan 2027 · Ann says broken"]
    expect tab.texts(css(".owners small")) == ["1–30 Jan 2027", "1 Feb – 5 Mar 2027"]
  })
}

test "statements that share just one day are drawn apart, and each says when it was made" {
  play(() => {
    (office, promise) = open_office()
    promise.assign(office.ann_id, span("2027-01-01"))
    promise.say(office.ann, :broken, span("2027-01-01", "2027-01-10"))
    scenarios.wait(48h)
    promise.say(office.ann, :kept, span("2027-01-10", "2027-01-20"))
    tab = promise.open_as(office.admin)
    expect marks(tab, ".owner-lane .track:nth-child(3)") == ["10–20 Jan 2027 · Ann says kept"]
    expect tab.texts(css(".statement small")) == ["Ann, on 3 Mar 2027", "Ann, on 1 Mar 2027"]
  })
}

test "looking up a day gives its status, its owner and just its statements" {
  play(() => {
    tab = office_with_gaps().0.admin.open_tab("/")
    answer = css(".day-answer > :not(button)")
    tab.click("10–12 Jan 2027 · Broken · Ann")
    expect tab.texts(answer) == ["10 Jan 2027", "Broken", "Held by Ann"]
    expect tab.texts(css(".statement .prose")) == ["The premium bounced", "Certificate on file"]

    tab.type("Look up a day", "2027-01-31")
    expect tab.texts(answer) == ["31 Jan 2027", "Gap: no owner"]
    expect tab.is_visible("Nobody has spoken for that day.")
    tab.type("Look up a day", "2026-12-31")
    expect tab.is_visible("The promise isn't in force on that day.")
    tab.click("Show every day")
    expect tab.count(css(".statement")) == 4
  })
}

test "someone who follows a link to a promise that isn't theirs is told so" {
  play(() => {
    address = "/promises/{office_with_gaps().1.id}"
    expect invited("Cy").0
      .open_tab(address)
      .is_visible("There's no such promise, or it isn't assigned to you.")
  })
}
