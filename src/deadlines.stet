// When the days of a gap have to be answered for. `owners` is everyone who held the promise on
// them.
import time { Date }
import ../share/days { Day, Span }
import ../share/schedules { Rhythm }
import ../share/segments { Named, Timing }
import ./holding { held_on }
import ./records { Promise }

// ## What the deadlines have to be

pub spec fn in_one_period(rhythm: Rhythm, one: Int, other: Int) -> Bool {
  (a, b) = (time.date_of_epoch_day(one), time.date_of_epoch_day(other))
  match rhythm {
    :no_rhythm => true
    :weekly => (one + 3).floor_div(7) == (other + 3).floor_div(7)  // Day -3 was a Monday.
    :monthly => a.year == b.year and a.month == b.month
    :quarterly => a.year == b.year and (a.month - 1) / 3 == (b.month - 1) / 3
  }
}

// Whether `day` has closed when `later` begins. It hasn't if its period is still running, and an
// owner who hasn't left has held the promise ever since.
pub spec fn is_closed_by(promise: Promise, owners: [Named], day: Int, later: Int) -> Bool {
  day < later
    and not (in_one_period(promise.schedule.rhythm, day, later) and any owner in owners {
      not owner.has_left and every between in day..=later { held_on(promise, owner.id, between) }
    })
}

pub spec fn is_abandoned(owners: [Named]) -> Bool {
  every owner in owners { owner.has_left }
}

pub spec fn has_deadlines(promise: Promise, owners: [Named]) -> Bool {
  promise.schedule.rhythm != :no_rhythm and not is_abandoned(owners)
}

pub spec fn is_deadline(promise: Promise, owners: [Named], day: Int, deadline: Int) -> Bool {
  closing = deadline - promise.schedule.grace
  not is_closed_by(promise, owners, day, closing)
    and is_closed_by(promise, owners, day, closing + 1)
}

pub spec fn is_overdue(promise: Promise, owners: [Named], day: Int, today: Int) -> Bool {
  is_abandoned(owners)
    or (has_deadlines(promise, owners)
      and is_closed_by(promise, owners, day, today - promise.schedule.grace))
}

pub spec fn is_due(promise: Promise, owners: [Named], day: Int, today: Int) -> Bool {
  has_deadlines(promise, owners)
    and is_closed_by(promise, owners, day, today)
    and not is_overdue(promise, owners, day, today)
}

pub spec fn is_timing(
  promise: Promise,
  owners: [Named],
  gap: Span,
  today: Int,
  it: Timing,
) -> Bool {
  (it.deadline is not none) == has_deadlines(promise, owners)
    and (if it.deadline is some(deadline) { is_deadline(promise, owners, gap.first, deadline) })
    and it.overdue_days + it.due_days <= gap.day_count()
    and every day in gap.first..=gap.last {
      is_overdue(promise, owners, day, today) == (day - gap.first < it.overdue_days)
        and is_due(promise, owners, day, today)
          == (it.overdue_days <= day - gap.first < it.overdue_days + it.due_days)
    }
}

pub spec fn hold_all_of(promise: Promise, owners: [Named], gap: Span) -> Bool {
  every owner in owners {
    every day in gap.first..=gap.last { held_on(promise, owner.id, day) }
  }
}

// ## Working them out

pub fn timing(promise: Promise, owners: [Named], gap: Span, today: Day) -> Timing {
  proved require hold_all_of(promise, owners, gap)
  claim is_timing(promise, owners, gap, today, result)

  if owners.all(owner => owner.has_left) { return Timing { overdue_days: gap.day_count() } }
  if promise.schedule.rhythm is :no_rhythm { return Timing {} }

  overdue_days = count_closed(promise, owners, gap, today - promise.schedule.grace)
  Timing {
    overdue_days,
    due_days: count_closed(promise, owners, gap, today) - overdue_days,
    deadline: closing_day(promise, owners, gap.first) + promise.schedule.grace,
  }
}

// How many of the gap's days have closed when `later` begins. Those are always its first ones, so
// this needn't go through its periods, of which there may be centuries.
pub fn count_closed(promise: Promise, owners: [Named], gap: Span, later: Day) -> Size {
  proved require hold_all_of(promise, owners, gap) and has_deadlines(promise, owners)
  claim result <= gap.day_count()
  claim every day in gap.first..=gap.last {
    is_closed_by(promise, owners, day, later) == (day - gap.first < result)
  }

  period = period_of(promise.schedule.rhythm, later)
  if gap.last < period.first or closing_day(promise, owners, gap.last) < later {
    return gap.day_count()
  }

  max(period.first - gap.first, 0)
}

pub fn closing_day(promise: Promise, owners: [Named], day: Day) -> Day {
  claim result >= day
  claim every later: Day {
    is_closed_by(promise, owners, day, later) == (result < later)
  }

  rest = Span { first: day, last: period_of(promise.schedule.rhythm, day).last }
  var closing = day
  for owner in owners {
    if owner.has_left { continue }
    let_go = holding.first_day_not_held(promise, owner.id, rest) else return rest.last
    if let_go > closing { closing = let_go - 1 }
  }

  closing
}

fn period_of(rhythm: Rhythm, day: Day) -> Span {
  claim every other: Day { result.has(other) == in_one_period(rhythm, day, other) }

  date = Date.from_day_number(day)
  match rhythm {
    :no_rhythm => Span { first: days.earliest, last: days.forever }
    :weekly => Span {
      first: date.monday().day_number(),
      last: min(day + 7 - date.weekday(), days.forever),
    }
    :monthly => months(date.year, date.month, date.month)
    :quarterly => {
      first_month = (date.month - 1) / 3 * 3 + 1
      months(date.year, first_month, first_month + 2)
    }
  }
}

fn months(year: time.Year, first: time.Month, last: time.Month) -> Span {
  Span {
    first: Date { year, month: first, day: 1 }.day_number(),
    last: Date { year, month: last, day: time.days_in_month(year, last) }.day_number(),
  }
}
