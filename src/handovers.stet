// Handing over all of a person's promises at once, as when they change jobs or leave.
import calls { Seen }
import codec
import json { Json }
import sha256
import time { Date }
import server/backend { Staff, Tx }
import ../share/days { Day, Span }
import ./access
import ./coverage
import ./holding { held_on }
import ./owners
import ./promises
import ./records { Assignment, Promise }
import ./state { State }

// A promise, and its days that will go to the new owner.
pub data Move { key promise_id: Text, title: Text, contract: Text, spans: List<Span> }

pub Move is Json

// The page confirms the list by its `digest`, since a long one wouldn't fit in a request.
pub data Plan { moves: List<Move>, digest: Text }

export query plan(_: Staff, db: State, old_owner_id: Text, first_day: Date) -> Plan {
  claim succeeds and is_exact(db, result.moves, old_owner_id, first_day.day_number())

  moves = moves_from(db, old_owner_id, first_day.day_number())
  Plan { digest: codec.hex(sha256.sha256(json.encode(moves))), moves }
}

// In the order that the promises were added.
fn moves_from(db: State, old_owner_id: Str, first: Day) -> List<Move> {
  claim is_exact(db, result, old_owner_id, first)

  all = db.promises.all().to_list()
  names = records.first_spellings(all.map(it => Text(it.1.description.contract)))
  var moves = List<Move>()
  for done, (promise_id, promise) in all {
    invariant every move in moves { move.is_true(db, old_owner_id, first) }
    invariant every move in moves {
      any entry in all[..done] { entry.0 == move.promise_id }
    }

    invariant every entry in all[..done] {
      if has_days_to_move(entry.1, old_owner_id, first) { has_move(moves, entry.0) }
    }

    invariant are_distinct(moves)

    spans = spans_to_move(promise, old_owner_id, first)
    if spans.is_empty() { continue }

    contract = names.get(records.contract_key(promise.description.contract))
      else panic("each contract has a first spelling")
    moves.push(Move { promise_id, title: promise.description.title, contract, spans })
  }

  moves
}

fn spans_to_move(promise: Promise, old_owner_id: Str, first: Day) -> List<Span> {
  claim every day: Int {
    coverage.covers(result, day) == (day >= first and held_on(promise, old_owner_id, day))
  }

  claim result.is_empty() != has_days_to_move(promise, old_owner_id, first)

  spans = coverage.joined(
    promise.assignments.filter_map(it => days_to_move(promise.term, it, old_owner_id, first))
  )
  prove if spans.first() is some(span) { coverage.covers(spans, span.first) }
  spans
}

// `seen` is the digest of the list that was confirmed. This is one change to the store, so a
// refusal or a crash partway through saves none of it.
export mutation hand_over(
  staff: Staff,
  edit db: State,
  edit tx: Tx,
  old_owner_id: Text,
  new_owner_id: Text,
  first_day: Date,
  seen: Seen<Text>,
) {
  // Just the promises in the list that was confirmed are saved, each with a version by this user.
  claim if succeeds {
    plan(staff, old db, old_owner_id, first_day) returns confirmed
      and seen.value == confirmed.digest
      and not confirmed.moves.is_empty()
      and saves_only(old db, db, tx.user_id, confirmed.moves)
  }

  // Each promise that has days to move is handed over, and any other stays as it was.
  claim if succeeds {
    every id: Text {
      is_handed_over(
        (old db).promises.row(id),
        db.promises.row(id),
        old_owner_id,
        new_owner_id,
        first_day.day_number(),
      )
    }
  }

  // No day that had an owner is left without one, and no third person's days change.
  claim if succeeds {
    every id, was in (old db).promises.contents() {
      db.promises.row(id) is some(edited) and every person_id: Text {
        every day: Int {
          (not held_on(was, person_id, day)
              or held_on(edited, person_id, day)
              or held_on(edited, new_owner_id, day))
            and (person_id == old_owner_id
              or person_id == new_owner_id
              or held_on(edited, person_id, day) == held_on(was, person_id, day))
        }
      }
    }
  }

  claim if succeeds {
    new_owner_id != old_owner_id and (old db).is_here(new_owner_id)
  }

  if not db.people.has(old_owner_id) { fail calls.not_found() }
  if new_owner_id == old_owner_id { fail calls.invalid("Choose someone else to take over.") }
  owners.check_can_own(db, new_owner_id)

  first = first_day.day_number()
  Plan { moves, digest } = plan(staff, db, old_owner_id, first_day)
  seen.check_unchanged(digest, "The list has changed, so nothing was moved. Check it again.")
  if moves.is_empty() {
    fail calls.invalid(
      "{db.name_of(old_owner_id)} holds no promise from {days.day_text(first)} on, so there's nothing to move."
    )
  }

  for done, move in moves {
    invariant every id: Text {
      if has_move(moves[..done], id) {
        is_handed_over(
          (old db).promises.row(id),
          db.promises.row(id),
          old_owner_id,
          new_owner_id,
          first,
        )
      } else {
        identical(db.promises.row(id), (old db).promises.row(id))
      }
    }

    invariant saves_only(old db, db, tx.user_id, moves[..done])

    spec so_far = db
    hand_over_one(edit db, edit tx, staff, move, old_owner_id, new_owner_id, first)
    proof one_more_save(old db, so_far, db, tx.user_id, moves, done)
  }
}

fn hand_over_one(
  edit db: State,
  edit tx: Tx,
  staff: Staff,
  move: Move,
  old_owner_id: Str,
  new_owner_id: Str,
  first: Day,
) {
  proved require old_owner_id != new_owner_id
  claim if succeeds {
    (old db).promises.row(move.promise_id) is some(saved)
      and db.promises.row(move.promise_id) is some(edited)
      and has_moved(saved, edited, old_owner_id, new_owner_id, first)
      and saves_only(old db, db, tx.user_id, [move])
  }

  was = access.promise_to_change(db, staff, move.promise_id)
  promise = handed_over(edit tx, was, old_owner_id, new_owner_id, first)
  promises.save(edit db, edit tx, staff, move.promise_id, promise) catch refusal {
    fail calls.invalid(
      "“{move.title}” in “{move.contract}” can't be handed over. {refusal.message}"
    )
  }
}

// Even an assignment that moves whole gets a new id, which is how the history tells owners apart.
fn handed_over(
  edit tx: Tx,
  was: Promise,
  old_owner_id: Str,
  new_owner_id: Str,
  first: Day,
) -> Promise {
  claim if old_owner_id != new_owner_id {
    has_moved(was, result, old_owner_id, new_owner_id, first)
  }

  var assignments = List<Assignment>()
  for saved in was.assignments {
    if days_to_move(was.term, saved, old_owner_id, first) is none {
      assignments.push(saved)
    } else if saved.span.split_at(first) is some((earlier, later)) {
      assignments.push(Assignment { ..saved, span: earlier })
      assignments.push(Assignment { id: tx.new_id(), owner_id: new_owner_id, span: later })
    } else {
      assignments.push(Assignment { id: tx.new_id(), owner_id: new_owner_id, span: saved.span })
    }
  }

  assignments.sort_by(assignment => assignment.span.first)
  Promise { ..was, assignments }
}

// An assignment may run on past the promise's term, but nobody holds those days.
fn days_to_move(term: Span, assignment: Assignment, old_owner_id: Str, first: Day) -> Span? {
  if assignment.owner_id != old_owner_id { return none }
  (try assignment.span.overlap(term)).overlap(Span { first, last: days.forever })
}

// ## What the claims say

spec fn has_days_to_move(promise: Promise, old_owner_id: Str, first: Int) -> Bool {
  any day: Int { day >= first and held_on(promise, old_owner_id, day) }
}

spec fn Move.is_true(self, db: State, old_owner_id: Str, first: Int) -> Bool {
  db.promises.row(@promise_id) is some(promise)
    and @title == promise.description.title
    and has_days_to_move(promise, old_owner_id, first)
    and every day: Int {
      coverage.covers(@spans, day) == (day >= first and held_on(promise, old_owner_id, day))
    }
}

spec fn has_move(moves: [Move], id: Str) -> Bool {
  any move in moves { move.promise_id == id }
}

spec fn are_distinct(moves: [Move]) -> Bool {
  every i, move in moves {
    every earlier in moves[..i] { earlier.promise_id != move.promise_id }
  }
}

// Whether the list has just the promises that have days to move, once each, with just those days.
spec fn is_exact(db: State, moves: [Move], old_owner_id: Str, first: Int) -> Bool {
  (every move in moves { move.is_true(db, old_owner_id, first) })
    and are_distinct(moves)
    and every id, promise in db.promises.contents() {
      if has_days_to_move(promise, old_owner_id, first) { has_move(moves, id) }
    }
}

spec fn has_moved(
  was: Promise,
  edited: Promise,
  old_owner_id: Str,
  new_owner_id: Str,
  first: Int,
) -> Bool {
  edited.description == was.description
    and edited.term == was.term
    and edited.schedule == was.schedule
    and every person_id: Text {
      every day: Int {
        held_on(edited, person_id, day)
          == if day >= first and held_on(was, old_owner_id, day) {
            person_id == new_owner_id
              or (person_id != old_owner_id and held_on(was, person_id, day))
          } else {
            held_on(was, person_id, day)
          }
      }
    }
}

spec fn is_handed_over(
  row: Promise?,
  new_row: Promise?,
  old_owner_id: Str,
  new_owner_id: Str,
  first: Int,
) -> Bool {
  if row is some(was) and has_days_to_move(was, old_owner_id, first) {
    new_row is some(edited) and has_moved(was, edited, old_owner_id, new_owner_id, first)
  } else {
    new_row == row
  }
}

// ## For the proofs
// `State.rules` compares the start of a change with its end, and this one saves many promises.

spec fn is_fairly_edited(before: State, after: State, id: Str) -> Bool {
  before.promises.row(id) is some(was)
    and after.promises.row(id) is some(edited)
    and after.versions.count_in(:under(id)) > before.versions.count_in(:under(id))
    and promises.backs_statements(after, id, edited)
    and edited.newly_idle(was) is none
    and edited.first_double() is none
}

spec fn is_new_version(before: State, after: State, user_id: Str, key: (Text, Text)) -> Bool {
  before.versions.row(key) is none
    and after.versions.row(key) is some(version)
    and version.by_id == user_id
    and after.promises.row(key.0) == version.promise
}

// Whether just these promises were saved, in the user's name and as the rules ask.
spec fn saves_only(before: State, after: State, user_id: Str, moves: [Move]) -> Bool {
  identical(after.statements, before.statements)
    and (every id: Text {
      if has_move(moves, id) {
        is_fairly_edited(before, after, id)
      } else {
        identical(after.promises.row(id), before.promises.row(id))
          and after.versions.count_in(:under(id)) == before.versions.count_in(:under(id))
      }
    })
    and every key: (Text, Text) {
      identical(after.versions.row(key), before.versions.row(key))
        or (has_move(moves, key.0) and is_new_version(before, after, user_id, key))
    }
}

proof fn one_more_save(
  before: State,
  so_far: State,
  after: State,
  user_id: Str,
  moves: [Move],
  done: Size,
) {
  require done < moves.size and are_distinct(moves)
  require saves_only(before, so_far, user_id, moves[..done])
  require saves_only(so_far, after, user_id, [moves[done]])
  claim saves_only(before, after, user_id, moves[..done + 1])
}
