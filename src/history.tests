import calls { Edit, Seen }
import test_tabs { css }
import server/scenarios { wait }
import ../share/days { span }
import ./helpers/offices { Office, march, march_office, open_office }
import ./helpers/sheet_rows { sheet_rows }
import ./helpers/test_promises { TestPromise }
import ./main { play }
import ./owners
import ./promises { Details }

with scenarios, test_tabs

test "each change to a promise or its owners is in its history, newest first" {
  play(() => {
    (office, promise) = open_office()
    promise.assign(office.ann_id, span("2027-01-01"))
    promise.hand_over(promise.assignment(0), office.bo_id, "2027-02-01")
    wait(24h)
    office.admin.send(Server.owners.remove(promise.id, Seen.of(promise.assignment(1))))
    promise.change("Insure the depot", span("2027-01-05"))

    tab = promise.open_as(office.ann)
    tab.click(css("summary"))
    expect tab.texts(css(".history li p")) == [
      "Changed the title, which was “Keep the site insured”.",
      "Changed the term from 1 Jan 2027 onward to 5 Jan 2027 onward.",
      "Removed Bo, who had 1 Feb 2027 onward.",
      "Changed Ann's dates from 1 Jan 2027 onward to 1–31 Jan 2027.",
      "Assigned Bo for 1 Feb 2027 onward.",
      "Assigned Ann for 1 Jan 2027 onward.",
      "Added “Keep the site insured”, for 1 Jan 2027 onward.",
    ]
    expect tab.texts(css(".history small"))[1..3]
      == ["Administrator, on 2 Mar 2027", "Administrator, on 1 Mar 2027"]
    expect office.bo.send(Server.history.of_promise(promise.id)) fails e and e.kind is :not_found
  })
}

test "a statement that was made about other words is marked" {
  play(() => {
    (office, promise) = open_office()
    promise.assign(office.ann_id, span("2027-01-01"))
    promise.say(office.ann, :kept, span("2027-01-01", "2027-01-31"))
    promise.change("Keep the site insured and guarded", span("2027-01-01"))
    promise.say(office.ann, :kept, span("2027-02-01", "2027-02-28"))
    tab = promise.open_as(office.admin)
    expect tab.texts(css(".statement:has(.remark) strong")) == ["1–31 Jan 2027"]
    expect tab.texts(css(".remark"))
      == ["Made before the promise was reworded. Its history has the old words."]
  })
}

test "each part of a description keeps its old words, and only a new meaning marks a statement" {
  play(() => {
    (office, promise) = open_office()
    promise.assign(office.ann_id, span("2027-01-01"))
    first = Description { ..promise.view().description, wording: "For £1m" }
    redescribe(promise, first)
    promise.say(office.ann, :kept, span("2027-01-01", "2027-01-31"))
    (second, change, is_marked) = each(
      (
        Description { ..first, wording: "For £5m" },
        "Changed the wording, which was “For £1m”.",
        true,
      ),
      (
        Description { ..first, contract: "Yard lease" },
        "Changed the contract, which was “Depot lease”.",
        true,
      ),
      (
        Description { ..first, contract: "DEPOT lease" },
        "Changed the contract, which was “Depot lease”.",
        false,
      ),
      (Description { ..first, clause: "7.3" }, "Changed the clause, which was “7.2”.", true),
    )

    redescribe(promise, second)
    events = office.ann.send(Server.history.of_promise(promise.id))
    expect events[0].changes == [change] and events[1].changes == ["Added the wording."]
    expect promise.view().statements[0].is_reworded_since == is_marked
  })
}

fn redescribe(promise: TestPromise, description: Description) {
  was = Details { description: promise.view().description, term: promise.view().term.dates() }
  edited = Edit.of(was, Details { ..was, description })
  _ = promise.admin.send(Server.promises.change(promise.id, edited))
}

// Each row's status, and its days under earlier words.
fn sheet_marks(office: Office) -> List<Text> {
  sheet_rows(office.admin).map(row => "{row.status} {row.reworded_days}")
}

fn marked(promise: TestPromise) -> List<Bool> {
  promise.view().statements.map(it => it.is_reworded_since)
}

test "days that were kept under earlier words stay kept, and are marked until they're vouched for again" {
  play(() => {
    (office, promise) = march_office()
    first = Description { ..promise.view().description, wording: "Cover of 1m" }
    redescribe(promise, first)
    promise.say(office.ann, :kept, march(1, 31))
    redescribe(promise, Description { ..first, wording: "Cover of 5m" })
    (board, screen) = (office.admin.open_tab("/"), promise.open_as(office.ann))
    expect board.texts(css(".lane .badge")) == ["No gaps", "31 days kept under earlier words"]
    vouched_for = css(".stats > :first-child dd")
    for tab in [board, screen] {
      expect tab.texts(vouched_for)
        == ["100%", "31 of 31 days so far", "31 days kept under earlier words"]
    }

    expect sheet_marks(office) == ["Kept 31"]
    promise.say(office.ann, :kept, march(1, 10))
    expect sheet_marks(office) == ["Kept 21"]
    promise.say(office.ann, :broken, march(30, 31))
    expect sheet_marks(office) == ["Kept 19", "Broken 0"]

    redescribe(promise, first)
    expect sheet_marks(office) == ["Kept 0", "Broken 0"] and marked(promise) == [false, true, true]
    wait(5s)
    expect board.texts(css(".lane .badge")) == ["No gaps", "2 days broken"]
    expect screen.texts(vouched_for) == ["93%", "29 of 31 days so far"]
  })
}

test "a contract's case and spacing mark nothing, but a new clause does" {
  play(() => {
    (office, promise) = march_office()
    promise.say(office.ann, :kept, march(1, 31))
    redescribe(promise, Description { ..promise.view().description, contract: "depot  LEASE" })
    expect marked(promise) == [false] and sheet_marks(office) == ["Kept 0"]
    redescribe(promise, Description { ..promise.view().description, clause: "7.3" })
    expect marked(promise) == [true] and sheet_marks(office) == ["Kept 31"]
  })
}
