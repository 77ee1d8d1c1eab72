// Handing over all of a person's promises at once, as when they change jobs or leave.
import calls { Seen }
import codec
import json { Json }
import sha256
import time { Date }
import server/backend { Staff, Tx }
import ../share/days { Day, Span }
import ./access
import ./coverage
import ./owners
import ./promises
import ./records { Assignment, Promise }
import ./state { State }

// A promise, and its days that will go to the new owner.
pub data Move { key promise_id: Text, title: Text, contract: Text, spans: List<Span> }

pub Move is Json

// The page confirms the list by its `digest`, since a long one wouldn't fit in a request.
pub data Plan { moves: List<Move>, digest: Text }

export query plan(_: Staff, db: State, old_owner_id: Text, first_day: Date) -> Plan {
  moves = moves_from(db, old_owner_id, first_day.day_number())
  Plan { digest: codec.hex(sha256.sha256(json.encode(moves))), moves }
}

// In the order that the promises were added.
fn moves_from(db: State, old_owner_id: Str, first: Day) -> List<Move> {
  all = db.promises.all().to_list()
  names = records.first_spellings(all.map(it => Text(it.1.description.contract)))
  all.filter_map(((promise_id, promise)) => {
    spans =
      promise.assignments.filter_map(it => days_to_move(promise.term, it, old_owner_id, first))
    if spans.is_empty() { return none }

    contract = names.get(records.contract_key(promise.description.contract))
      else panic("each contract has a first spelling")
    Move { promise_id, title: promise.description.title, contract, spans: coverage.joined(spans) }
  })
}

// `seen` is the digest of the list that was confirmed. This is one change to the store, so a
// refusal or a crash partway through saves none of it.
export mutation hand_over(
  staff: Staff,
  edit db: State,
  edit tx: Tx,
  old_owner_id: Text,
  new_owner_id: Text,
  first_day: Date,
  seen: Seen<Text>,
) {
  if not db.people.has(old_owner_id) { fail calls.not_found() }
  if new_owner_id == old_owner_id { fail calls.invalid("Choose someone else to take over.") }
  owners.check_can_own(db, new_owner_id)

  first = first_day.day_number()
  Plan { moves, digest } = plan(staff, db, old_owner_id, first_day)
  seen.check_unchanged(digest, "The list has changed, so nothing was moved. Check it again.")
  if moves.is_empty() {
    fail calls.invalid(
      "{db.name_of(old_owner_id)} holds no promise from {days.day_text(first)} on, so there's nothing to move."
    )
  }

  for move in moves {
    was = access.promise_to_change(db, staff, move.promise_id)
    promise = handed_over(edit tx, was, old_owner_id, new_owner_id, first)
    promises.save(edit db, edit tx, staff, move.promise_id, promise) catch refusal {
      fail calls.invalid(
        "“{move.title}” in “{move.contract}” can't be handed over. {refusal.message}"
      )
    }
  }
}

// Even an assignment that moves whole gets a new id, which is how the history tells owners apart.
fn handed_over(
  edit tx: Tx,
  was: Promise,
  old_owner_id: Str,
  new_owner_id: Str,
  first: Day,
) -> Promise {
  var assignments = List<Assignment>()
  for saved in was.assignments {
    if days_to_move(was.term, saved, old_owner_id, first) is none {
      assignments.push(saved)
    } else if saved.span.split_at(first) is some((earlier, later)) {
      assignments.push(Assignment { ..saved, span: earlier })
      assignments.push(Assignment { id: tx.new_id(), owner_id: new_owner_id, span: later })
    } else {
      assignments.push(Assignment { id: tx.new_id(), owner_id: new_owner_id, span: saved.span })
    }
  }

  assignments.sort_by(assignment => assignment.span.first)
  Promise { ..was, assignments }
}

// An assignment may run on past the promise's term, but nobody holds those days.
fn days_to_move(term: Span, assignment: Assignment, old_owner_id: Str, first: Day) -> Span? {
  if assignment.owner_id != old_owner_id { return none }
  (try assignment.span.overlap(term)).overlap(Span { first, last: days.forever })
}
