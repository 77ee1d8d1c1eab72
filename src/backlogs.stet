// How far behind an owner is, across all their promises.
import ../share/days { Day }
import ../share/segments { Segment }
import ./deadlines
import ./dossiers
import ./records { Promise }
import ./state { State }
import ./truth

// These count the days of their gaps. `waiting` leaves out those that aren't due yet.
pub data Backlog {
  waiting: Int = 0,
  overdue: Int = 0,
  due: Int = 0,
  last_fell_due_on: Day? = none,  // the latest date on which one of the due or overdue ones did
}

pub fn Backlog.add(edit self, promise: Promise, gap: Segment) {
  @waiting += gap.span.day_count() - (gap.not_due_yet()?.day_count() else 0)
  @overdue += gap.timing.overdue_days
  @due += gap.timing.due_days

  closed = gap.due() else (gap.overdue() else return)
  fell_due_on = deadlines.closing_day(promise, gap.owners, closed.last) + 1
  @last_fell_due_on = max(fell_due_on, @last_fell_due_on else fell_due_on)
}

// Nobody is said to be behind who isn't.
spec fn Backlog.is_fair(self, db: State, owner_id: Str, today: Day) -> Bool {
  (@overdue == 0 and @due == 0 and @last_fell_due_on is none)
    or truth.is_behind(db, owner_id, today)
}

// This asks for no user, so it gives only counts, and only reminders may use it.
pub fn of_owner(db: State, owner_id: Str, today: Day) -> Backlog {
  claim result.is_fair(db, owner_id, today)

  var backlog = Backlog {}
  for id in db.promises.all().keys() {
    invariant backlog.is_fair(db, owner_id, today)

    if db.promises.read(id, it => it.is_assigned_to(owner_id)) != true { continue }
    promise = db.promises.get(id) else panic("a walk's keys have rows")
    for gap in dossiers.gaps_held(db, id, promise, owner_id, today) {
      invariant backlog.is_fair(db, owner_id, today)

      proof truth.lateness_is_exact(db, id, promise, today, gap, gap.span.first)
      backlog.add(promise, gap)
    }
  }

  backlog
}
