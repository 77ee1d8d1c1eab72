// Handing over all of a person's promises at once, as when they change jobs or leave.
import time { Date }
import server/backend { Staff }
import ../share/days { Day, Span }
import ./coverage
import ./records { Assignment, Promise }
import ./state { State }

// A promise, and its days that will go to the new owner.
pub data Move { key promise_id: Text, title: Text, contract: Text, spans: List<Span> }

// In the order that the promises were added.
export query list(_: Staff, db: State, old_owner_id: Text, first_day: Date) -> List<Move> {
  all = db.promises.all().to_list()
  names = records.first_spellings(all.map(it => Text(it.1.description.contract)))
  all.filter_map(((promise_id, promise)) => {
    spans = promise.assignments.filter_map(
      it => days_to_move(promise.term, it, old_owner_id, first_day.day_number())
    )
    if spans.is_empty() { return none }

    contract = names.get(records.contract_key(promise.description.contract))
      else panic("each contract has a first spelling")
    Move { promise_id, title: promise.description.title, contract, spans: coverage.joined(spans) }
  })
}

// An assignment may run on past the promise's term, but nobody holds those days.
fn days_to_move(term: Span, assignment: Assignment, old_owner_id: Str, first: Day) -> Span? {
  if assignment.owner_id != old_owner_id { return none }
  (try assignment.span.overlap(term)).overlap(Span { first, last: days.forever })
}
