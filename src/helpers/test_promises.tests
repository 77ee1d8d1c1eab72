// A promise on a scene's server, and what the scene can do with it.
import calls { Edit, ExportCall, Seen }
import test_tabs { BrowserTab }
import time { Date }
import server/scenarios { TestClient }
import ../../share/days { Span, date }
import ../../share/schedules { Grace, Rhythm, Schedule }
import ../owners
import ../promise_view
import ../promises { Details }
import ../records { Assignment, Description, Prose, Title, Verdict }
import ../statements { CheckIn }

// `admin` is who reads and changes it, where a method takes no other client.
pub data TestPromise { id: Text, admin: TestClient }

pub fn details(title: Title, term: Span, contract: Title = "Depot lease") -> Details {
  Details {
    description: Description { title, contract, clause: "7.2", wording: "" },
    term: term.dates(),
  }
}

pub fn add_promise(
  admin: TestClient,
  title: Title,
  term: Span,
  contract: Title = "Depot lease",
) -> TestPromise {
  TestPromise { id: admin.send(Server.promises.add(details(title, term, contract))), admin }
}

// The same promise, read and changed by someone else.
pub fn TestPromise.by(self, client: TestClient) -> TestPromise {
  TestPromise { id: @id, admin: client }
}

pub fn TestPromise.view(self) -> promise_view.PromiseView {
  @admin.send(Server.promise_view.get(@id))
}

pub fn TestPromise.details(self) -> Details {
  shown = @view()
  Details { description: shown.description, term: shown.term.dates(), schedule: shown.schedule }
}

pub fn TestPromise.assignment(self, position: Int) -> Assignment {
  copy @view().assignments[position].assignment
}

pub fn TestPromise.owners(self) -> List<Text> {
  @view().assignments.map(it => "{it.owner.name}: {it.assignment.span.text()}")
}

pub fn TestPromise.open_as(self, client: TestClient) -> BrowserTab {
  client.open_tab("/promises/{@id}")
}

pub fn TestPromise.change(self, title: Title, term: Span) {
  was = @details()
  edited = Edit.of(was, Details { ..details(title, term), schedule: was.schedule })
  _ = @admin.send(Server.promises.change(@id, edited))
}

pub fn TestPromise.reschedule(self, rhythm: Rhythm, grace: Grace = 5) {
  was = @details()
  edited = Edit.of(was, Details { ..was, schedule: Schedule { rhythm, grace } })
  _ = @admin.send(Server.promises.change(@id, edited))
}

pub fn TestPromise.assign(self, owner_id: Str, held: Span) {
  @admin.send(Server.owners.assign(@id, owner_id, held.dates()))
}

pub fn TestPromise.change_dates(self, position: Int, held: Span) {
  saved = @assignment(position)
  change = Edit.of(saved.span.dates(), held.dates())
  _ = @admin.send(Server.owners.change_dates(@id, saved.id, change))
}

pub fn TestPromise.hand_over(self, seen: Assignment, owner_id: Str, first_day: Str) {
  @admin.send(Server.owners.hand_over(@id, Seen.of(seen), owner_id, date(first_day)))
}

// Returns the call that says `verdict` of these days, about the promise as it's worded now.
pub fn TestPromise.statement_call(
  self,
  verdict: Verdict,
  period: Span,
  note: Prose = "",
) -> ExportCall<Text> {
  (first, last) = (Date.from_day_number(period.first), Date.from_day_number(period.last))
  check_in = CheckIn { first, last, verdict, note }
  Server.statements.make(@id, Seen.of(@view().description), check_in)
}

pub fn TestPromise.say(self, owner: TestClient, verdict: Verdict, period: Span, note: Prose = "") {
  _ = owner.send(@statement_call(verdict, period, note))
}
