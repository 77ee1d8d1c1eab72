// Gathers what's known about a promise, for the screens to draw on.
import server/backend { User }
import ../share/days { Day, Span }
import ../share/segments { Kind, Segment, Timing }
import ./access
import ./coverage
import ./deadlines
import ./history
import ./holding
import ./people
import ./records { Gist, Promise, Verdict }
import ./state { State }
import ./timeline { Status, Stretch }
import ./truth

// `segments` covers the promise's whole term, with the days to come. In a list of dossiers, those
// of one contract have the same `contract`, however each promise spells it.
pub data Dossier { id: Text, contract: Text, promise: Promise, segments: List<Segment> }

pub spec fn Dossier.is_true(self, db: State, today: Day) -> Bool {
  db.promises.row(@id) == @promise
    and records.is_same_contract(@contract, @promise.description.contract)
    and truth.is_timeline(db, @id, today, @segments)
}

pub fn one(db: State, user: User, id: Str, today: Day) -> Dossier {
  claim succeeds == (db.promises.row(id) is not none and access.is_entitled(db, user, id))
  claim if succeeds { result.id == id and result.is_true(db, today) }

  promise = access.promise(db, user, id)
  gather(db, user, id, promise.description.contract, promise, today)
}

// All that's kept of a promise while a request goes through the others.
pub data Listing { id: Text, title: Text, contract: Text }

pub spec fn Listing.is_true(self, db: State, user: User) -> Bool {
  access.is_entitled(db, user, @id)
    and db.promises.row(@id) is some(promise)
    and @title == promise.description.title
    and records.is_same_contract(@contract, promise.description.contract)
}

// Every promise that the user may see, by contract and then in the order that they were added.
// Their dossiers together may be more than a request has room for, so `open` one at a time.
pub fn listings(db: State, user: User) -> List<Listing> {
  claim every it in result { it.is_true(db, user) }
  claim is_permutation(result.map(it => it.id), access.entitled_ids(db, user))
  claim every id, _ in db.promises.contents() {
    if access.is_entitled(db, user, id) {
      any it in result { it.id == id }
    }
  }

  as_typed = access.promise_ids(db, user).map(id => {
    db.promises.read(id, it => Listing {
      id,
      title: it.description.title,
      contract: it.description.contract,
    }) else panic("a walk's keys have rows")
  })

  names = records.first_spellings(as_typed.map(it => it.contract))
  var found = as_typed.map(it => Listing {
    ..it,
    contract: names.get(records.contract_key(it.contract))
      else panic("each contract has a first spelling"),
  })

  prove found.map(it => it.id) == access.entitled_ids(db, user)
  found.sort_by(it => records.contract_key(it.contract))
  found
}

pub fn open(db: State, user: User, listing: Listing, today: Day) -> Dossier {
  proved require listing.is_true(db, user)
  claim succeeds and result.id == listing.id and result.is_true(db, today)

  gather(db, user, listing.id, listing.contract, access.promise(db, user, listing.id), today)
}

// The gaps that a person held, for their reminder. That can't open a dossier, which takes a user to
// read the promise's statements and versions.
pub fn gaps_held(
  db: State,
  id: Str,
  promise: Promise,
  said: [Gist],
  person_id: Str,
  today: Day,
) -> List<Segment> {
  proved require access.are_all_gists(db, id, said)
  claim every gap in result {
    truth.is_true(db, id, promise, today, gap) and any owner in gap.owners { owner.id == person_id }
  }

  past_of(db, id, promise, said, today)
    .filter(stretch => stretch.status is :gap and stretch.owner_ids.has(person_id))
    .map(stretch => segment(db, promise, stretch, [], today, is_past: true))
}

fn gather(db: State, user: User, id: Str, contract: Str, promise: Promise, today: Day) -> Dossier {
  proved require db.promises.row(id) == promise
  proved require records.is_same_contract(contract, promise.description.contract)
  claim succeeds == access.is_entitled(db, user, id)
  claim if succeeds { result.id == id and result.is_true(db, today) }

  said = access.gists(db, user, id)
  compared = history.compare_words(db, user, id, promise)
  as_worded = days_kept_as_worded(said, compared)
  Dossier { id, contract, promise, segments: segments_of(db, id, promise, said, as_worded, today) }
}

// The days that have a standing "kept" under the words that the promise has now.
fn days_kept_as_worded(said: [Gist], compared: [(Text, Bool)]) -> List<Span> {
  claim every day: Int {
    coverage.covers(result, day) == any it in said {
      it.stands()
        and it.verdict == :kept
        and it.span.has(day)
        and not history.is_reworded_since(compared, it.id)
    }
  }

  vouching = said.filter(
    it => it.stands() and it.verdict == :kept and not history.is_reworded_since(compared, it.id)
  )
  coverage.joined(vouching.map(it => it.span))
}

fn segments_of(
  db: State,
  id: Str,
  promise: Promise,
  said: [Gist],
  as_worded: [Span],
  today: Day,
) -> List<Segment> {
  proved require db.promises.row(id) == promise
  proved require access.are_all_gists(db, id, said)
  proved require every day: Int {
    coverage.covers(as_worded, day) == truth.is_kept_as_worded(db, id, promise, day)
  }

  claim truth.is_timeline(db, id, today, result)

  past = past_of(db, id, promise, said, today)
  ahead = timeline.ahead(promise, today)
  prove every stretch in ahead { stretch.span.first >= today }
  prove every stretch in past { lists_an_owner_if_owned(stretch, promise) } by {
    owned_days_list_an_owner(stretch, promise, said)
  }

  prove every stretch in ahead { lists_an_owner_if_owned(stretch, promise) } by {
    owned_days_list_an_owner(stretch, promise, [])
  }

  earlier = past.map(stretch => segment(db, promise, stretch, as_worded, today, is_past: true))
  later = ahead.map(stretch => segment(db, promise, stretch, as_worded, today, is_past: false))
  prove every it in earlier {
    it.reworded_days == truth.reworded_days(db, id, promise, it.kind, it.span)
  } by {
    uncovered_days_are_reworded(db, id, promise, as_worded, it.span)
  }

  prove every it in earlier { truth.is_true(db, id, promise, today, it) }
  prove every it in later { truth.is_true(db, id, promise, today, it) }
  earlier + later
}

// A dossier and a reminder both start from this, whose claims tie the gists to the saved rows.
fn past_of(db: State, id: Str, promise: Promise, said: [Gist], today: Day) -> List<Stretch> {
  proved require access.are_all_gists(db, id, said)
  claim result == timeline.past(promise, said, today)
  claim every stretch in result { stretch.span.last < today }
  claim every verdict: Verdict {
    every day: Int {
      timeline.is_said(said, verdict, day) == truth.is_said(db, id, verdict, day)
    }
  }

  timeline.past(promise, said, today)
}

fn segment(
  db: State,
  promise: Promise,
  stretch: Stretch,
  as_worded: [Span],
  today: Day,
  is_past: Bool,
) -> Segment {
  proved require every id: Text {
    if stretch.owner_ids.has(id) { holding.was_held(promise, id, stretch.span) }
  }

  claim result.span == stretch.span and truth.is_timed(promise, today, result)
  claim result.kind == kind_of(stretch.status, is_past, not stretch.owner_ids.is_empty())
  claim every id: Text {
    stretch.owner_ids.has(id) == any owner in result.owners { owner.id == id }
  }

  claim every owner in result.owners { truth.is_named(db, owner) }
  claim result.reworded_days
    == if result.kind == :kept {
      range_list(stretch.span.first, stretch.span.last + 1)
        .count(day => not coverage.covers(as_worded, day))
    } else {
      0
    }

  kind = kind_of(stretch.status, is_past, is_owned: not stretch.owner_ids.is_empty())
  owners = stretch.owner_ids.map(id => people.named(db, id)).sorted_by(person => person.name)
  Segment {
    span: stretch.span,
    kind,
    timing: if kind.is_gap() {
      deadlines.timing(promise, owners, stretch.span, today)
    } else {
      Timing {}
    },
    owners,
    reworded_days: if kind is :kept {
      coverage.count_uncovered(as_worded, stretch.span)
    } else {
      0
    },
  }
}

table kind_of(status: Status, is_past: Bool, is_owned: Bool) -> Kind {
  _        | false | true  => :upcoming
  _        | false | false => :vacant
  :kept    | true  | _     => :kept
  :broken  | true  | _     => :broken
  :unknown | true  | _     => :unknown
  :gap     | true  | true  => :unanswered
  :gap     | true  | false => :unowned
}

// ## For the proofs

spec fn lists_an_owner_if_owned(stretch: Stretch, promise: Promise) -> Bool {
  every day in stretch.span.first..=stretch.span.last {
    truth.is_owned(promise, day) == (stretch.owner_ids.size > 0)
  }
}

proof fn owned_days_list_an_owner(stretch: Stretch, promise: Promise, said: [Gist]) {
  require timeline.is_accurate(stretch, promise, said)
  claim lists_an_owner_if_owned(stretch, promise)

  if stretch.owner_ids.size > 0 { prove stretch.owner_ids.has(stretch.owner_ids[0]) }
}

proof fn uncovered_days_are_reworded(
  db: State,
  id: Str,
  promise: Promise,
  as_worded: [Span],
  span: Span,
) {
  require every day: Int {
    coverage.covers(as_worded, day) == truth.is_kept_as_worded(db, id, promise, day)
  }

  claim truth.reworded_days(db, id, promise, :kept, span)
    == range_list(span.first, span.last + 1).count(day => not coverage.covers(as_worded, day))
}
