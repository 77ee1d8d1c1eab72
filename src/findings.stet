// Every stretch that an administrator should look into, across all the promises.
//
// A request has no room for every row in full, so a page is made in two steps. `locate_all` goes
// through the promises, and keeps just the `Place` of each row that's asked for. `describe_all`
// then makes a `Finding` for each place on the one page.
import fields
import extra/data_table { FilterOption, Query }
import server/backend { Now, Staff, User }
import ../share/days { Day, Span }
import ../share/paging
import ../share/segments { Kind, Named, Segment }
import ./access
import ./dossiers { Dossier, Listing }
import ./holding
import ./records { Promise, Verdict }
import ./roles
import ./sifting { Choices, Order, Sieve }
import ./state { State }
import ./truth

// `ahead` is for days from today on that have no owner, or only owners who have left.
pub type Concern = gaps | broken | unknown | ahead

pub data Finding {
  id: Text,
  concern: Concern,
  promise_id: Text,
  title: Text,
  contract: Text,
  kind: Kind,
  span: Span,
  day_count: Int?,  // none if it has no end
  overdue_days: Int,
  deadline: Day?,  // the earliest of its days'
  owner: Text,
  vacancy: Vacancy?,  // if it has no owner
}

pub Finding is fields.Fields

// All the days in a row that have no owner, and who is on either side of them.
pub data Vacancy { span: Span, neighbors: Text }

// One page of one list, and the concern and query that it answers. All the rest is about every
// page.
pub data Findings {
  concern: Concern,
  query: Query,
  rows: List<Finding>,
  match_count: Size,
  list_sizes: Map<Concern, Int>,
  contracts: List<FilterOption>,
  owners: List<FilterOption>,
}

// ## What the list has to say

// The list that a day of this kind belongs on, if any.
spec fn concern_for(kind: Kind, owners: [Named]) -> Concern? {
  match kind {
    :unanswered | :unowned => :gaps
    :broken => :broken
    :unknown => :unknown
    :kept => none
    :vacant => :ahead
    :upcoming => if any owner in owners { not owner.has_left } { none } else { :ahead }
  }
}

spec fn Finding.shows(self, promise: Promise, segment: Segment) -> Bool {
  @title == promise.description.title
    and records.is_same_contract(@contract, promise.description.contract)
    and @span == segment.span
    and @kind == segment.kind
    and @overdue_days == segment.timing.overdue_days
    and @deadline == segment.timing.deadline
    and concern_for(segment.kind, segment.owners) == @concern
    and @owner == segments.roll_call(segment.owners)
    and (@span.last == days.forever or @day_count == @span.last - @span.first + 1)
}

// Whether the finding says what a true segment of that promise's timeline does.
spec fn Finding.is_true(self, db: State, today: Day) -> Bool {
  db.promises.row(@promise_id) is some(promise)
    and promise.term.contains(@span)
    and any segment: Segment {
      @shows(promise, segment) and truth.is_true(db, @promise_id, promise, today, segment)
    }
}

// The list that a day has to be on, if any.
spec fn concern_on(db: State, id: Str, promise: Promise, today: Day, day: Int) -> Concern? {
  if not truth.needs_attention(db, id, promise, today, day) { return none }
  concern_for(truth.kind_on(db, id, promise, today, day), [])
}

// Whether each of the promise's days that belongs on that list is in one of the places.
spec fn are_complete(
  places: [Place],
  concern: Concern,
  db: State,
  listings: [Listing],
  at: Int,
  today: Day,
) -> Bool {
  id = listings[at].id
  db.promises.row(id) is some(promise) and every day in promise.term.first..=promise.term.last {
    if concern_on(db, id, promise, today, day) == concern {
      any place in places { place.listing_index == at and place.span.has(day) }
    }
  }
}

spec fn Finding.is_at(self, listings: [Listing], place: Place) -> Bool {
  listings.get(place.listing_index)?.id == @promise_id and @span == place.span
}

spec fn Finding.names_owners_on(self, db: State, promise: Promise, day: Int) -> Bool {
  (truth.is_owned(promise, day) or @owner == "Nobody") and every person_id: Text {
    if holding.held_on(promise, person_id, day) {
      db.people.row(person_id) is some(person) and @owner.contains(person.name)
    }
  }
}

// Each day that's a gap, broken, unknown or in need of an owner is on one of its list's pages,
// which have 25 rows unless the query says otherwise.
pub proof fn no_day_is_left_out(
  staff: Staff,
  db: State,
  now: Now,
  id: Str,
  promise: Promise,
  day: Int,
  concern: Concern,
) {
  require roles.is_administrator(staff.role) and db.promises.row(id) == promise
  require promise.term.has(day) and concern_on(db, id, promise, db.day_of(now), day) == concern
  claim if list(staff, db, now, concern, Query {}) returns first {
    any page in 1..=first.match_count.ceil_div(25) {
      if list(staff, db, now, concern, Query { page }) returns found {
        any it in found.rows { it.promise_id == id and it.span.has(day) }
      }
    }
  }

  (user, today) = (User.of_staff(staff), db.day_of(now))
  listings = dossiers.listings(db, user)
  prove any listing in listings { listing.id == id }
  if locate_all(db, user, listings, today, concern, Query {}) returns all {
    prove any place in all.places {
      listings[place.listing_index].id == id and place.span.has(day)
    }

    prove every at, place in all.places {
      if list(staff, db, now, concern, Query { page: at / 25 + 1 }) returns found {
        any it in found.rows { it.is_at(listings, place) }
      }
    }
  }
}

// The harm, worded apart from the rest: a past day that nobody has spoken for is never missing from
// the gaps, and none of its owners goes unnamed.
pub proof fn no_gap_goes_unseen(
  staff: Staff,
  db: State,
  now: Now,
  id: Str,
  promise: Promise,
  day: Int,
) {
  require roles.is_administrator(staff.role) and db.promises.row(id) == promise
  require promise.term.has(day) and day < db.day_of(now)
  require every verdict: Verdict { not truth.is_said(db, id, verdict, day) }
  claim if list(staff, db, now, :gaps, Query {}) returns first {
    any page in 1..=first.match_count.ceil_div(25) {
      if list(staff, db, now, :gaps, Query { page }) returns found {
        any it in found.rows {
          it.promise_id == id
            and it.span.has(day)
            and it.concern is :gaps
            and it.names_owners_on(db, promise, day)
        }
      }
    }
  }

  no_day_is_left_out(staff, db, now, id, promise, day, :gaps)
  prove every it: Finding {
    if it.is_true(db, db.day_of(now)) and it.promise_id == id and it.span.has(day) {
      it.concern is :gaps and it.names_owners_on(db, promise, day)
    }
  } by {
    uncovered_day_is_a_gap(it, db, db.day_of(now), promise, day)
  }
}

// ## Making a page

export query list(
  staff: Staff,
  db: State,
  now: Now,
  concern: Concern = :gaps,
  query: Query = Query {},
) -> Findings {
  claim succeeds and every row in result.rows { row.is_true(db, db.day_of(now)) }

  locate_and_describe(User.of_staff(staff), db, db.day_of(now), concern, query)
}

fn locate_and_describe(
  user: User,
  db: State,
  today: Day,
  concern: Concern,
  query: Query,
) -> Findings {
  claim succeeds and every row in result.rows { row.is_true(db, today) }

  // The rows are this page's part of one list, which is the same whichever page is asked for.
  spec unpaged = Query { ..query, page: 1 }
  spec listed = dossiers.listings(db, user)
  claim succeeds
    and locate_all(db, user, listed, today, concern, unpaged) returns all
    and result.match_count == all.places.size
    and every at, place in all.places {
      if at / query.limit() + 1 == query.page {
        any row in result.rows { row.is_at(listed, place) }
      }
    }

  listings = dossiers.listings(db, user)
  Located { places, list_sizes, choices } =
    take locate_all(db, user, listings, today, concern, Query { ..query, page: 1 })
  shown = paging.page_of(places, query.limit(), query.page).items
  Findings {
    concern,
    query,
    rows: describe_all(db, user, listings, today, shown),
    match_count: places.size,
    list_sizes,
    contracts: choices.contract_options(),
    owners: choices.owner_options(),
  }
}

// ## Step 1: locating the rows

// Which promise and days a row is about, and what it's sorted by.
data Place { listing_index: Size, span: Span, sort_key: List<Int> }

data Located { places: List<Place>, list_sizes: Map<Concern, Int>, choices: Choices }

// Finds every row that the query asks for, in its order.
fn locate_all(
  db: State,
  user: User,
  listings: [Listing],
  today: Day,
  concern: Concern,
  query: Query,
) -> Located {
  proved require every it in listings { it.is_true(db, user) }
  spec asks_for_all = query.search == "" and query.filter == ""
  claim succeeds and every place in result.places { place.listing_index < listings.size }
  claim succeeds and every at in 0..listings.size {
    if asks_for_all {
      are_complete(result.places, concern, db, listings, at, today)
    }
  }

  (sieve, order) = (Sieve(query), Order(db, listings, query))
  var places = List<Place>(), list_sizes = Map<Concern, Int>(), choices = Choices()
  for listing_index, listing in listings {
    invariant every place in places { place.listing_index < listings.size }
    invariant every at in 0..listing_index {
      if asks_for_all { are_complete(places, concern, db, listings, at, today) }
    }

    dossier = dossiers.open(db, user, listing, today)
    for its_concern in dossier.segments.filter_map(concern_of) {
      list_sizes.get_or_insert(its_concern, 0) += 1
    }

    more = locate_in_promise(dossier, listing_index, listing, concern, sieve, order, edit choices)
    proof are_faithful(more, concern, db, listings, listing_index, dossier, today)
    places.append(more)
  }

  places.sort_by(place => place.sort_key[..])
  Located { places, list_sizes, choices }
}

fn locate_in_promise(
  dossier: Dossier,
  listing_index: Size,
  listing: Listing,
  concern: Concern,
  sieve: Sieve,
  order: Order,
  edit choices: Choices,
) -> List<Place> {
  claim every place in result { place.listing_index == listing_index }
  claim if sieve.is_open() { are_from(result, concern, dossier.segments) }

  var places = List<Place>()
  for done, segment in dossier.segments {
    invariant every place in places { place.listing_index == listing_index }
    invariant if sieve.is_open() { are_from(places, concern, dossier.segments[..done]) }

    if concern_of(segment) != concern { continue }
    fit = sieve.fit(listing, segment) else continue
    choices.count(listing, fit)
    if fit.passes() {
      places.push(Place {
        listing_index,
        span: segment.span,
        sort_key: order.key(listing, segment),
      })
    }
  }

  places
}

fn concern_of(segment: Segment) -> Concern? {
  claim result == concern_for(segment.kind, segment.owners)

  concern_rules(segment.kind, have_all_left: segment.owners.all(owner => owner.has_left))
}

table concern_rules(kind: Kind, have_all_left: Bool) -> Concern? {
  :unanswered or :unowned | _     => :gaps
  :broken                 | _     => :broken
  :unknown                | _     => :unknown
  :vacant                 | _     => :ahead
  :upcoming               | true  => :ahead
  :upcoming               | false => none
  :kept                   | _     => none
}

// ## Step 2: describing the rows of one page

// This opens each of their promises just once.
fn describe_all(
  db: State,
  user: User,
  listings: [Listing],
  today: Day,
  places: [Place],
) -> List<Finding> {
  proved require every it in listings { it.is_true(db, user) }
  claim succeeds and every row in result { row.is_true(db, today) }
  claim succeeds and every place in places {
    any row in result { row.is_at(listings, place) }
  }

  var found = Map<(Size, Span), Finding>()
  for listing_index in Set.of(places.map(place => place.listing_index)) {
    invariant every key, row in found {
      row.is_true(db, today) and listings.get(key.0)?.id == row.promise_id and row.span == key.1
    }

    spans = places.filter(place => place.listing_index == listing_index).map(place => place.span)
    for row in describe_in_promise(db, user, listings[listing_index], today, spans) {
      invariant every key, earlier in found {
        earlier.is_true(db, today)
          and listings.get(key.0)?.id == earlier.promise_id
          and earlier.span == key.1
      }

      found[(listing_index, row.span)] = row
    }
  }

  places.map(
    it => found.get((it.listing_index, it.span))
      else panic("a place is one of its promise's findings")
  )
}

fn describe_in_promise(
  db: State,
  user: User,
  listing: Listing,
  today: Day,
  spans: [Span],
) -> List<Finding> {
  proved require listing.is_true(db, user)
  claim succeeds and every row in result { row.is_true(db, today) and row.promise_id == listing.id }

  dossier = dossiers.open(db, user, listing, today)
  proof truth.no_day_is_missed(
    dossier.segments, dossier.promise.term.first, dossier.promise.term.last,
  )
  dossier.segments
    .filter(it => spans.has(it.span))
    .filter_map(segment => describe(dossier, segment))
}

fn describe(dossier: Dossier, segment: Segment) -> Finding? {
  proved require records.is_same_contract(dossier.contract, dossier.promise.description.contract)
  claim (result is none) == (concern_for(segment.kind, segment.owners) is none)
  claim if result is some(found) {
    found.promise_id == dossier.id and found.shows(dossier.promise, segment)
  }

  Segment { span, kind, owners, timing, .. } = segment
  Finding {
    id: "{dossier.id} {span.first}",
    concern: try concern_of(segment),
    promise_id: dossier.id,
    title: dossier.promise.description.title,
    contract: dossier.contract,
    kind,
    span,
    day_count: span.length(),
    overdue_days: timing.overdue_days,
    deadline: timing.deadline,
    owner: segments.names_text(owners),
    vacancy: if owners.is_empty() { Vacancy(dossier.segments, span) } else { none },
  }
}

fn Vacancy.new(timeline: [Segment], ownerless: Span) -> Vacancy {
  Vacancy {
    span: segments.vacancy_around(timeline, ownerless),
    neighbors: segments.neighbors_text(timeline, ownerless),
  }
}

// ## For the proofs

spec fn are_from(places: [Place], concern: Concern, timeline: [Segment]) -> Bool {
  every segment in timeline {
    concern_for(segment.kind, segment.owners) != concern
      or any place in places { place.span == segment.span }
  }
}

proof fn are_faithful(
  places: [Place],
  concern: Concern,
  db: State,
  listings: [Listing],
  at: Size,
  dossier: Dossier,
  today: Day,
) {
  require dossier.is_true(db, today) and listings.get(at)?.id == dossier.id
  require every place in places { place.listing_index == at }
  claim if are_from(places, concern, dossier.segments) {
    are_complete(places, concern, db, listings, at, today)
  }

  truth.no_day_is_missed(dossier.segments, dossier.promise.term.first, dossier.promise.term.last)
}

proof fn uncovered_day_is_a_gap(found: Finding, db: State, today: Day, promise: Promise, day: Int) {
  require found.is_true(db, today) and db.promises.row(found.promise_id) == promise
  require found.span.has(day) and day < today
  require every verdict: Verdict { not truth.is_said(db, found.promise_id, verdict, day) }
  claim found.concern is :gaps and found.names_owners_on(db, promise, day)
}
