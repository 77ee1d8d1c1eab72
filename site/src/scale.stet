// Where days go along a drawn timeline.
import time { Date }
import ../../share/days { Day, Span }

pub table Zoom | label: Str {
  quarter      | "90 days"
  year         | "12 months"
  all_time     | "All time"
}

// `window` is the days that are drawn, and `picked` is one to point out.
pub data Scale { window: Span, today: Day, picked: Day? = none }

// `earliest` is the first day that there's anything to draw for. A little of the future is shown
// too, so that a handover can be seen coming.
pub fn Scale.new(zoom: Zoom, earliest: Day, today: Day) -> Scale {
  days_back = match zoom {
    :quarter => 90
    :year => 365
    :all_time => max(today - earliest, 30)
  }

  window = Span { first: today - days_back, last: today + days_back / 9 - 1 }
  Scale { window, today }
}

// How far along the start of a day is, as a percentage.
pub fn Scale.start(self, day: Int) -> F64 { @width_of(day - @window.first) }

pub fn Scale.width(self, span: Span) -> F64 { @width_of(span.day_count()) }

fn Scale.width_of(self, day_count: Int) -> F64 { F64(day_count) * 100.0 / F64(@window.day_count()) }

pub data Tick { key day: Day, label: Text }

const max_ticks = 8
const months_between_ticks: [Int] = [1, 2, 3, 6, 12, 24, 60, 120, 600, 1_200, 6_000]

// The first days of some evenly spaced months. January is labeled with its year.
pub fn Scale.ticks(self) -> List<Tick> {
  (first, last) = (month_number(@window.first), month_number(@window.last))
  step = months_between_ticks.first_where(months => (last - first) / months < max_ticks) else 12_000
  var found = List<Tick>()
  for month in first..=last {
    if month % step != 0 { continue }
    date = Date.of(month / 12, month % 12 + 1, 1) else continue
    label = if date.month == 1 { "{date.year}" } else { days.month_text(date) }
    if @window.has(date.day_number()) { found.push(Tick { day: date.day_number(), label }) }
  }

  found
}

fn month_number(day: Day) -> Int {
  date = Date.from_day_number(day)
  date.year * 12 + date.month - 1
}
