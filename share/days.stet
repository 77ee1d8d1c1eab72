// Calendar days, and spans of them. A day is a number, so that the day after it is just `day + 1`.
import calls
import time { Date }

pub type Day = time.DayNumber

pub const earliest: Day = -719_528

// The calendar's last day, where a span with no end date ends.
pub const forever: Day = 2_932_896

// Both `first` and `last` are in the span, so it's never empty.
pub data Span { first: Day, last: Day } where first <= last

pub fn Span.has(self, day: Int) -> Bool { @first <= day <= @last }

pub fn Span.contains(self, other: Span) -> Bool { @first <= other.first and other.last <= @last }

pub fn Span.day_count(self) -> Int { @last - @first + 1 }

// The same, or none if it has no end.
pub fn Span.length(self) -> Int? {
  if @last == forever { none } else { @day_count() }
}

// Returns the days that are in both spans, or none if there aren't any.
pub fn Span.overlap(self, other: Span) -> Span? {
  claim every day: Int {
    (result is some(shared) and shared.has(day)) == (@has(day) and other.has(day))
  }

  span_of(max(@first, other.first), min(@last, other.last))
}

// Cuts the span in two, with `day` as the first of the second part. Neither part may be empty.
pub fn Span.split_at(self, day: Int) -> (Span, Span)? {
  claim (result is not none) == (@first < day <= @last)
  claim if result is some((earlier, later)) {
    earlier.first == @first
      and earlier.last + 1 == day
      and later.first == day
      and later.last == @last
  }

  (try span_of(@first, day - 1), try span_of(day, @last))
}

pub fn span_of(first: Int, last: Int) -> Span? {
  if first > last { return none }
  Span { first: try Day.of(first), last: try Day.of(last) }
}

// ## In a form

// A span as people enter it. With no `last`, it has no end.
pub data Dates { first: Date, last: Date? }

pub fn Span.dates(self) -> Dates {
  last = if @last == forever { none } else { some(Date.from_day_number(@last)) }
  Dates { first: Date.from_day_number(@first), last }
}

pub spec fn Dates.includes(self, day: Int) -> Bool {
  @first.day_number() <= day <= (@last?.day_number() else forever)
}

pub fn Dates.span(self) -> Span {
  claim succeeds == @includes(@first.day_number())
  claim if succeeds {
    every day: Int { result.has(day) == @includes(day) }
  }

  span_of(@first.day_number(), @last?.day_number() else forever)
    else fail calls.invalid("The last day can't be before the first.")
}

// ## In words
// The page, the mail and the server's refusals all write dates in this one way.

const month_names: [Str] = [
  "Jan", "Feb", "Mar", "Apr", "May", "Jun", "Jul", "Aug", "Sep", "Oct", "Nov", "Dec",
]

pub fn month_text(date: Date) -> Text { month_names[date.month - 1] }

pub fn day_text(day: Day) -> Text {
  date = Date.from_day_number(day)
  "{date.day} {month_text(date)} {date.year}"
}

// Leaves out a month or a year that both ends share, as in "3–9 Mar 2027".
pub fn Span.text(self) -> Text {
  if @last == forever { return "{day_text(@first)} onward" }
  if @first == @last { return day_text(@first) }

  (start, end) = (Date.from_day_number(@first), Date.from_day_number(@last))
  if start.year != end.year { return "{day_text(@first)} – {day_text(@last)}" }
  if start.month != end.month { return "{start.day} {month_text(start)} – {day_text(@last)}" }
  "{start.day}–{day_text(@last)}"
}

pub fn count_text(day_count: Int) -> Text { day_count.with_noun("day", "days") }

pub fn list_text(spans: [Span]) -> Text { spans.map(span => span.text()).join(" and ") }
