// Checking in: an owner's statement that a promise was kept, broken or unknown over some days.
import calls { Seen }
import time { Date }
import server/backend { Tx, User }
import server/private_rows { Private }
import ../share/days { Dates, Day, Span }
import ./access
import ./coverage
import ./holding
import ./records { Description, Gist, Promise, Prose, Statement, Verdict }
import ./state { State }

pub data CheckIn { first: Date, last: Date, verdict: Verdict, note: Prose }

// How many statements one person may make about one promise in 24 hours. Each stays on its screen
// for good, so a flood of them would put that out of use. This has room for a year of daily ones.
const daily_limit = 400

spec fn made_lately(db: State, user: User, promise_id: Str, person_id: Str, now: Moment) -> Int {
  if access.gists(db, user, promise_id) returns said {
    said.count(it => it.author_id == person_id and it.made_at > now - 24h)
  } else {
    0
  }
}

// `seen` is the promise as the owner read it, so that they can't vouch for words that have changed.
// Returns the new statement's id.
export mutation make(
  user: User,
  edit db: State,
  edit tx: Tx,
  promise_id: Text,
  seen: Seen<Description>,
  check_in: CheckIn,
) -> Text {
  spec first = check_in.first.day_number()
  spec last = check_in.last.day_number()
  spec may_speak = (old db).promises.row(promise_id) is some(saved)
    and access.is_entitled(old db, user, promise_id)
    and seen.value == saved.description
    and first <= last
    and last < (old db).day_of(old tx.now)
    and every day in first..=last { holding.held_on(saved, old tx.user_id, day) }
  spec has_room = made_lately(old db, user, promise_id, old tx.user_id, old tx.now) < daily_limit
  spec covers_up = check_in.verdict == :kept
    and any day in first..=last { access.has_cleared(old db, promise_id, old tx.user_id, day) }

  claim succeeds == (may_speak and has_room and not covers_up)

  // What's saved is what was typed.
  claim if succeeds {
    (old db).statements.row((promise_id, result)) is none
      and access.on_record(db, promise_id, result) is some(added)
      and added.span.first == first
      and added.span.last == last
      and added.verdict == check_in.verdict
      and added.note == check_in.note
      and added.author_id == tx.user_id
      and added.made_at == tx.now
      and added.stands()
      and db.has_no_cover_up_with(promise_id, added)
  }

  promise = access.promise(db, user, promise_id)
  seen.check_unchanged(
    promise.description,
    "The promise has just been reworded. Read it again before you check in.",
  )

  span = Dates { first: check_in.first, last: check_in.last }.span()
  check_may_speak(promise, tx.user_id, span, db.day_of(tx.now))
  if check_in.verdict == :kept {
    check_may_vouch(access.days_cleared(db, user, promise_id, tx.user_id), span)
  }

  check_has_room(access.gists(db, user, promise_id), tx.user_id, tx.now)
  statement = Statement {
    author_id: tx.user_id,
    span,
    verdict: check_in.verdict,
    note: check_in.note,
    made_at: tx.now,
  }

  proof access.no_shared_day_no_cover_up(db, promise_id, statement)
  id = tx.new_id()
  db.statements.insert((promise_id, id), Private(promise_id, statement))
  id
}

// The rules would all hold if every statement were refused, so this claims exactly when one isn't.
fn check_may_speak(promise: Promise, person_id: Str, span: Span, today: Day) {
  claim succeeds == (every day in span.first..=span.last {
    day < today and holding.held_on(promise, person_id, day)
  })

  if span.last >= today {
    fail calls.invalid(
      "You can only speak for days that have passed, and today is {days.day_text(today)}."
    )
  }

  if holding.first_day_not_held(promise, person_id, span) is some(day) {
    fail calls.forbidden(
      "You didn't hold this promise on {days.day_text(day)}, so you can't speak for that day."
    )
  }
}

fn check_may_vouch(cleared: [Span], span: Span) {
  claim succeeds == every day in span.first..=span.last { not coverage.covers(cleared, day) }

  if coverage.first_covered(cleared, span) is some(day) {
    fail calls.forbidden(
      "You withdrew a report that this was broken on {days.day_text(day)}, so you can't say that it was kept that day."
    )
  }
}

fn check_has_room(said: [Gist], person_id: Str, now: Moment) {
  if said.count(it => it.author_id == person_id and it.made_at > now - 24h) >= daily_limit {
    fail calls.invalid(
      "You've made {daily_limit} statements about this promise in 24 hours, which is the most allowed. Try again tomorrow."
    )
  }
}
