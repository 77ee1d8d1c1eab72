// Who may see and do what. Queries and mutations get their rows from these functions, and don't
// test the user themselves. An export that takes `Staff` is only for administrators.
import calls
import server/backend { Staff, User }
import server/private_rows
import ../share/days { Span }
import ./coverage
import ./records { Gist, Promise, Statement, Verdict, Version }
import ./roles
import ./state { State }

// Who may see a promise and what has been said about it, as the claims below put it.
pub spec fn is_entitled(db: State, user: User, promise_id: Str) -> Bool {
  user.role >= roles.Role.administrator.rank()
    or (db.promises.row(promise_id) is some(saved)
      and any assignment in saved.assignments { assignment.owner_id == user.id })
}

pub spec fn entitled_ids(db: State, user: User) -> [Text] {
  db.promises.entries().filter(entry => is_entitled(db, user, entry.0)).map(entry => entry.0)
}

fn may_see(user: User, saved: Promise) -> Bool {
  roles.is_administrator(user.role) or saved.is_assigned_to(user.id)
}

// The id of every promise that the user may see, in the order that they were added.
pub fn promise_ids(db: State, user: User) -> List<Text> {
  claim result == entitled_ids(db, user)

  db.promises.all().keys().filter(id => db.promises.read(id, it => may_see(user, it)) == true)
}

// A promise that's hidden from the user gets the same answer as one that doesn't exist.
pub fn promise(db: State, user: User, id: Str) -> Promise {
  claim succeeds == (db.promises.row(id) is not none and is_entitled(db, user, id))
  claim if succeeds { db.promises.row(id) == result }

  if db.promises.get(id) is some(saved) and may_see(user, saved) { return saved }
  fail calls.not_found(no_such_promise)
}

const no_such_promise = "There's no such promise, or it isn't assigned to you."

// A promise as it stood when it was deleted, which only an administrator may see.
pub fn deleted_promise(db: State, user: User, id: Str) -> Promise {
  claim if succeeds {
    user.role >= roles.Role.administrator.rank() and db.promises.row(id) is none
  }

  if db.promises.has(id) { fail calls.not_found(no_such_promise) }
  last_id = version_ids(db, user, id).last() else fail calls.not_found(no_such_promise)
  version(db, user, id, last_id).promise
}

// The ids of a promise's versions, oldest first. Each version has all of the assignments so far, so
// together they may be more than a request has room for.
pub fn version_ids(db: State, user: User, promise_id: Str) -> List<Text> {
  claim succeeds == is_entitled(db, user, promise_id)
  claim if succeeds {
    every id in result { db.versions.row((promise_id, id)) is not none }
  }

  claim if succeeds {
    every key, _ in db.versions.contents() {
      if key.0 == promise_id { result.has(key.1) }
    }
  }

  claim if succeeds {
    every i, id in result {
      every earlier in result[..i] { earlier < id }
    }
  }

  if not roles.is_administrator(user.role) { _ = promise(db, user, promise_id) }
  db.versions.all().under(promise_id).keys().map(key => key.1)
}

pub fn version(db: State, user: User, promise_id: Str, id: Str) -> Version {
  claim succeeds
    == (is_entitled(db, user, promise_id) and db.versions.row((promise_id, id)) is not none)
  claim if succeeds { db.versions.row((promise_id, id)) == result }

  is_assigned = db.promises.read(promise_id, saved => saved.is_assigned_to(user.id)) == true
  if not is_assigned and not roles.is_administrator(user.role) { fail calls.not_found() }
  db.versions.get((promise_id, id)) else fail calls.not_found()
}

pub fn may_change_promises(user: User) -> Bool { roles.is_administrator(user.role) }

pub fn promise_to_change(db: State, _staff: Staff, id: Str) -> Promise {
  db.promises.get(id) else fail calls.not_found("That promise has been deleted.")
}

// ## Statements
// These are private rows, and only `statements`, `gists` and `statement` can read one for a user.

// The statement that's saved under these ids, as the claims put it.
pub spec fn on_record(db: State, promise_id: Str, id: Str) -> Statement? {
  (try db.statements.row((promise_id, id))).read(private_rows.read_as(promise_id))
}

// Whether `listed` has each statement about the promise, once, and nothing else.
pub spec fn is_whole_record(db: State, promise_id: Str, listed: [(Text, Statement)]) -> Bool {
  (every (id, statement) in listed { on_record(db, promise_id, id) == statement })
    and (every key, _ in db.statements.contents() {
      if key.0 == promise_id {
        on_record(db, promise_id, key.1) is some(statement) and listed.has((key.1, statement))
      }
    })
    and every i, entry in listed {
      every earlier in listed[..i] { earlier.0 != entry.0 }
    }
}

// The statements about a promise, with their ids, oldest first.
pub fn statements(db: State, user: User, promise_id: Str) -> List<(Text, Statement)> {
  claim succeeds == is_entitled(db, user, promise_id)
  claim if succeeds { is_whole_record(db, promise_id, result) }

  if not roles.is_administrator(user.role) { _ = promise(db, user, promise_id) }
  reader = private_rows.read_as(promise_id)
  db.statements.all().under(promise_id).to_list().map(((key, row)) => {
    (key.1, row.read(reader) else panic("a statement belongs to its promise"))
  })
}

pub spec fn are_all_gists(db: State, promise_id: Str, listed: [Gist]) -> Bool {
  (every gist in listed { on_record(db, promise_id, gist.id)?.gist(gist.id) == gist })
    and every key, _ in db.statements.contents() {
      if key.0 == promise_id {
        on_record(db, promise_id, key.1) is some(saved) and listed.has(saved.gist(key.1))
      }
    }
}

// The same without their words. This copies no note.
pub fn gists(db: State, user: User, promise_id: Str) -> List<Gist> {
  claim succeeds == is_entitled(db, user, promise_id)
  claim if succeeds { are_all_gists(db, promise_id, result) }

  if not roles.is_administrator(user.role) { _ = promise(db, user, promise_id) }
  gists_for_no_user(db, promise_id)
}

// Reminders are worked out when nobody is signed in. src/main.stet keeps this from other uses.
pub fn gists_for_no_user(db: State, promise_id: Str) -> List<Gist> {
  claim are_all_gists(db, promise_id, result)

  reader = private_rows.read_as(promise_id)
  db.statements.all().under(promise_id).keys().map(key => {
    gist = db.statements.read(key, row => row.read(reader)?.gist(key.1))
      else panic("a walk's keys have rows")
    gist else panic("a statement belongs to its promise")
  })
}

pub fn statement(db: State, user: User, promise_id: Str, id: Str) -> Statement {
  claim if succeeds {
    is_entitled(db, user, promise_id) and on_record(db, promise_id, id) == result
  }

  _ = promise(db, user, promise_id)
  row = db.statements.get((promise_id, id)) else fail calls.not_found()
  row.read(private_rows.read_as(promise_id)) else panic("a statement belongs to its promise")
}

// ## Withdrawals
// Nobody both withdraws a report of a breach and vouches for a day of it, in either order.

pub spec fn has_vouched(db: State, promise_id: Str, person_id: Str, day: Int) -> Bool {
  any id: Text {
    on_record(db, promise_id, id) is some(saved)
      and saved.author_id == person_id
      and saved.verdict == :kept
      and saved.withdrawal is none
      and saved.span.has(day)
  }
}

pub spec fn has_cleared(db: State, promise_id: Str, person_id: Str, day: Int) -> Bool {
  any id: Text {
    on_record(db, promise_id, id) is some(saved)
      and saved.verdict == :broken
      and saved.withdrawal?.by_id == person_id
      and saved.span.has(day)
  }
}

pub spec fn may_withdraw(
  db: State,
  promise_id: Str,
  person_id: Str,
  rank: Int,
  saved: Statement,
) -> Bool {
  if saved.withdrawal is not none { return false }
  if saved.author_id == person_id { return saved.verdict != :broken }
  rank >= roles.Role.administrator.rank()
    and (saved.verdict != :broken or every day in saved.span.first..=saved.span.last {
      not has_vouched(db, promise_id, person_id, day)
    })
}

// The days on which this person's own "kept" stands.
pub fn days_vouched(db: State, user: User, promise_id: Str, person_id: Str) -> List<Span> {
  claim succeeds == is_entitled(db, user, promise_id)
  claim if succeeds {
    every day: Int {
      coverage.covers(result, day) == has_vouched(db, promise_id, person_id, day)
    }
  }

  own = gists(db, user, promise_id)
    .filter(it => it.author_id == person_id and it.verdict == :kept and it.stands())
  coverage.joined(own.map(it => it.span))
}

// The days of the breaches whose reports this person has withdrawn.
pub fn days_cleared(db: State, user: User, promise_id: Str, person_id: Str) -> List<Span> {
  claim succeeds == is_entitled(db, user, promise_id)
  claim if succeeds {
    every day: Int {
      coverage.covers(result, day) == has_cleared(db, promise_id, person_id, day)
    }
  }

  gists(db, user, promise_id)
    .filter(it => it.verdict == :broken and it.withdrawn_by_id == person_id)
    .map(it => it.span)
}

// Returns why this person may not withdraw the statement, or none if they may. The promise's screen
// asks this too, so that it offers only what the server would allow.
pub fn withdrawal_refusal(person_id: Str, rank: Int, saved: Statement, vouched: [Span]) -> Text? {
  if not saved.stands() { return "That statement has already been withdrawn." }
  refusal = withdrawal_rules(
    saved.verdict,
    is_author: saved.author_id == person_id,
    is_administrator: roles.is_administrator(rank),
  )

  if refusal is some(why) { return Text(why) }
  if saved.verdict != :broken { return none }
  day = try coverage.first_covered(vouched, saved.span)
  "You've said that {days.day_text(day)} was kept, so it takes another administrator to withdraw this breach."
}

// The first row that matches wins.
table withdrawal_rules(verdict: Verdict, is_author: Bool, is_administrator: Bool) -> Str? {
  :broken | true  | true  => "You reported this breach, so it takes another administrator to withdraw it."
  :broken | true  | false => "You reported this breach, so it takes an administrator to withdraw it."
  _       | false | false => "That's someone else's statement."
  _       | _     | _     => none
}

// ## For the proofs

// The mutations ask about each day, and `State.rules` about each pair of statements.
pub proof fn no_shared_day_no_cover_up(db: State, promise_id: Str, one: Statement) {
  require if one.verdict == :kept and one.stands() {
    every day in one.span.first..=one.span.last {
      not has_cleared(db, promise_id, one.author_id, day)
    }
  }

  require if one.verdict == :broken and one.withdrawal is some(withdrawal) {
    every day in one.span.first..=one.span.last {
      not has_vouched(db, promise_id, withdrawal.by_id, day)
    }
  }

  claim db.has_no_cover_up_with(promise_id, one)
}
