// The days that are waiting for an owner. The badge, the check-in screen's heading, the owners to
// remind and their mail all get their numbers here, and `Backlog.add` does the counting for each.
//
// Three functions go through the promises, because they differ in who is asking:
// - `by_promise` is for an owner, who may open only their own promises, and needs each apart.
// - `by_owner` is for an administrator, and opens each promise once however many own it.
// - `of_owner` is for a reminder, which may have no user. It reads statements on nobody's right, so
//   no query may use it, and src/main.stet lists what does.
import server/backend { User }
import ../share/days { Day }
import ../share/segments { Segment }
import ./access
import ./deadlines
import ./dossiers { Listing }
import ./records { Promise }
import ./state { State }
import ./truth

// These count the days of an owner's gaps. `waiting` is their "days to answer for", which leaves
// out those that aren't due yet.
pub data Backlog {
  waiting: Int = 0,
  overdue: Int = 0,
  due: Int = 0,
  last_fell_due_on: Day? = none,  // the latest date on which one of the due or overdue ones did
}

fn Backlog.add(edit self, promise: Promise, gap: Segment) {
  @waiting += gap.span.day_count() - days_not_due_yet(gap)
  @overdue += gap.timing.overdue_days
  @due += gap.timing.due_days

  closed = gap.due() else (gap.overdue() else return)
  fell_due_on = deadlines.closing_day(promise, gap.owners, closed.last) + 1
  @last_fell_due_on = max(fell_due_on, @last_fell_due_on else fell_due_on)
}

fn days_not_due_yet(gap: Segment) -> Int { gap.not_due_yet()?.day_count() else 0 }

// What one promise adds to an owner's backlog, and the days of it that will in time.
pub data Portion { listing: Listing, backlog: Backlog, not_due_yet: Int }

// Has each promise that the user has held for at least a day, even if nothing is waiting on it.
pub fn by_promise(db: State, user: User, today: Day) -> List<Portion> {
  claim succeeds and every it in result { it.listing.is_true(db, user) }

  var portions = List<Portion>()
  for listing in dossiers.listings(db, user) {
    if not is_assigned(db, listing.id, user.id) { continue }
    dossier = dossiers.open(db, user, listing, today)
    if not dossier.segments.any(it => it.kind.is_past() and it.is_held_by(user.id)) { continue }

    var backlog = Backlog {}, not_due_yet = 0
    for gap in dossier.segments {
      if gap.kind is not :unanswered or not gap.is_held_by(user.id) { continue }
      backlog.add(dossier.promise, gap)
      not_due_yet += days_not_due_yet(gap)
    }

    portions.push(Portion { listing, backlog, not_due_yet })
  }

  portions
}

// Has each owner of a gap, by their id, apart from those who have left and so can't answer.
pub fn by_owner(db: State, user: User, today: Day) -> Map<Text, Backlog> {
  var found = Map<Text, Backlog>()
  for listing in dossiers.listings(db, user) {
    dossier = dossiers.open(db, user, listing, today)
    for gap in dossier.segments.filter(segment => segment.kind is :unanswered) {
      for owner in gap.owners.filter(it => not it.has_left) {
        found.get_or_insert(owner.id, Backlog {}).add(dossier.promise, gap)
      }
    }
  }

  found
}

// Nobody is said to be behind who isn't.
spec fn Backlog.is_fair(self, db: State, owner_id: Str, today: Day) -> Bool {
  (@overdue == 0 and @due == 0 and @last_fell_due_on is none)
    or truth.is_behind(db, owner_id, today)
}

// This asks for no user, so it gives only counts.
pub fn of_owner(db: State, owner_id: Str, today: Day) -> Backlog {
  claim result.is_fair(db, owner_id, today)

  var backlog = Backlog {}
  for id in db.promises.all().keys() {
    invariant backlog.is_fair(db, owner_id, today)

    if not is_assigned(db, id, owner_id) { continue }
    promise = db.promises.get(id) else panic("a walk's keys have rows")
    said = access.gists_for_no_user(db, id)
    for gap in dossiers.gaps_held(db, id, promise, said, owner_id, today) {
      invariant backlog.is_fair(db, owner_id, today)

      proof truth.lateness_is_exact(db, id, promise, today, gap, gap.span.first)
      backlog.add(promise, gap)
    }
  }

  backlog
}

// This doesn't copy the promise.
fn is_assigned(db: State, promise_id: Str, owner_id: Str) -> Bool {
  db.promises.read(promise_id, it => it.is_assigned_to(owner_id)) == true
}
