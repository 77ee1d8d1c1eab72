pub fn date(text: Str) -> Date { Date.parse(text) else panic("that isn't a date") }

pub fn day(text: Str) -> Day { date(text).day_number() }

// Leave out `last` for a span with no end.
pub fn span(first: Str, last: Str = "9999-12-31") -> Span {
  Span { first: day(first), last: day(last) }
}

pub fn total(spans: [Span]) -> Int { spans.sum(span => span.day_count()) }

test "a span counts both of its ends" {
  expect span("2027-03-03", "2027-03-03").day_count() == 1
  expect span("2028-02-28", "2028-03-01").day_count() == 3
}

test "a span is written without repeating its month or year" {
  expect span("2027-03-03", "2027-03-03").text() == "3 Mar 2027"
  expect span("2027-03-03", "2027-03-09").text() == "3–9 Mar 2027"
  expect span("2027-01-31", "2027-03-09").text() == "31 Jan – 9 Mar 2027"
  expect span("2026-03-03", "2027-03-09").text() == "3 Mar 2026 – 9 Mar 2027"
  expect span("2026-12-01").text() == "1 Dec 2026 onward"
}

test "a span comes back from a form as it was" (original: Span) {
  expect original.dates().span() == original
}

test "dates in the wrong order are refused" {
  expect Dates { first: date("2027-03-02"), last: date("2027-03-01") }.span() fails _
}
