// The board, which has the timeline of every promise that a user may see, a page at a time.
import format { Flat }
import text_search
import server/backend { Now, User }
import ../share/days { Day, Span }
import ../share/paging { Position }
import ../share/segments { Kind, Segment }
import ../share/totals { Totals }
import ./access
import ./dossiers { Dossier, Listing }
import ./state { State }
import ./truth

pub data BoardRow { key id: Text, title: Text, term: Span, segments: List<Segment> }
pub data Contract { key name: Text, rows: List<BoardRow> }

// `totals` and `first_day` are of every promise, whatever is searched for. The latter is none if
// there aren't any.
pub data Board {
  today: Day,
  totals: Totals,
  first_day: Day?,
  contracts: List<Contract>,
  position: Flat<Position>,
}

const page_size = 25

spec fn BoardRow.is_true(self, db: State, user: User, today: Day) -> Bool {
  access.is_entitled(db, user, @id)
    and db.promises.row(@id) is some(promise)
    and @title == promise.description.title
    and @term == promise.term
    and truth.is_timeline(db, @id, today, @segments)
}

spec fn has_row(contracts: [Contract], id: Str) -> Bool {
  any contract in contracts {
    any row in contract.rows { row.id == id }
  }
}

// How many days of that kind the promise's timeline has.
spec fn days_of(db: State, user: User, listing: Listing, today: Day, kind: Kind) -> Int {
  if listing.is_true(db, user) and dossiers.open(db, user, listing, today) returns it {
    totals.days_of(it.segments, kind)
  } else {
    0
  }
}

export query get(user: User, db: State, now: Now, search: Text = "", page: Int = 1) -> Board {
  claim succeeds and result.today == db.day_of(now)
  claim succeeds and every contract in result.contracts {
    every row in contract.rows { row.is_true(db, user, result.today) }
  }

  // With no search, each promise is on its page, which is among those offered and has no others.
  spec listings = dossiers.listings(db, user)
  claim succeeds and every at, listing in listings {
    if search == "" and at / page_size + 1 == page {
      page <= result.position.value.page_count
        and has_row(result.contracts, listing.id)
        and result.contracts.sum(it => it.rows.size)
          == min(page_size, listings.size - (page - 1) * page_size)
    }
  }

  // Whatever the page or the search, the totals count each past day of every promise once.
  claim succeeds and every kind: Kind {
    if kind.is_past() {
      result.totals.days(kind) == listings.sum(it => days_of(db, user, it, result.today, kind))
    }
  }

  today = db.day_of(now)
  all = summaries(db, user, today, search)
  matching = all.filter(it => it.is_match).map(it => it.listing)
  prove every it in matching { it.is_true(db, user) }
  prove if search == "" { matching == listings }
  shown = paging.page_of(matching, page_size, page)
  Board {
    today,
    totals: total_of(all),
    first_day: all.map(it => it.first_day).min(),
    contracts: contracts_of(db, user, today, shown.items),
    position: shown.position,
  }
}

// What's needed of a promise, whichever page it's on.
data Summary { listing: Listing, totals: Totals, first_day: Day, is_match: Bool }

fn summaries(db: State, user: User, today: Day, search: Str) -> List<Summary> {
  claim succeeds and result.map(it => it.listing) == dossiers.listings(db, user)
  claim succeeds and every it in result {
    it.listing.is_true(db, user) and (it.is_match or search != "")
  }

  claim succeeds and every it in result {
    every kind: Kind {
      if kind.is_past() {
        it.totals.days(kind) == days_of(db, user, it.listing, today, kind)
      }
    }
  }

  dossiers.listings(db, user).map(it => Summary(db, user, it, today, search))
}

fn total_of(all: [Summary]) -> Totals {
  claim every kind: Kind { result.days(kind) == all.sum(it => it.totals.days(kind)) }

  var sum = Totals {}
  for done, summary in all {
    invariant every kind: Kind {
      sum.days(kind) == all[..done].sum(it => it.totals.days(kind))
    }

    sum = sum.plus(summary.totals)
  }

  sum
}

fn Summary.new(db: State, user: User, listing: Listing, today: Day, search: Str) -> Summary {
  proved require listing.is_true(db, user)
  claim succeeds and result.listing == listing and (result.is_match or search != "")
  claim succeeds and every kind: Kind {
    if kind.is_past() {
      result.totals.days(kind) == days_of(db, user, listing, today, kind)
    }
  }

  dossier = dossiers.open(db, user, listing, today)
  Summary {
    listing,
    totals: Totals(dossier.segments),
    first_day: dossier.promise.term.first,
    is_match: search == "" or text_search.contains(searched_text(dossier), search),
  }
}

fn searched_text(dossier: Dossier) -> Text {
  owners = dossier.segments.flat_map(segment => segment.owners.map(owner => owner.name))
  "{dossier.contract} {dossier.promise.description.title} {owners.join(" ")}"
}

// The listings come in order of contract, each under its one name, so a new name starts a group.
fn contracts_of(db: State, user: User, today: Day, listings: [Listing]) -> List<Contract> {
  proved require every it in listings { it.is_true(db, user) }
  claim succeeds and every it in listings { has_row(result, it.id) }
  claim succeeds and result.sum(it => it.rows.size) == listings.size
  claim succeeds and every contract in result {
    every row in contract.rows { row.is_true(db, user, today) }
  }

  var contracts = List<Contract>()
  for done, listing in listings {
    invariant every it in listings[..done] { has_row(contracts, it.id) }
    invariant contracts.sum(it => it.rows.size) == done
    invariant every contract in contracts {
      every row in contract.rows { row.is_true(db, user, today) }
    }

    if contracts.last()?.name != listing.contract {
      contracts.push(Contract { name: listing.contract, rows: [] })
    }

    contracts[contracts.size - 1].rows.push(row_of(dossiers.open(db, user, listing, today)))
  }

  contracts
}

fn row_of(dossier: Dossier) -> BoardRow {
  Dossier { id, promise, segments, .. } = dossier
  BoardRow { id, title: promise.description.title, term: promise.term, segments }
}
