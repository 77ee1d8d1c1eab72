// Sets of days, each kept as a list of spans.
import ../share/days { Day, Span }

pub fn covers(spans: [Span], day: Int) -> Bool { spans.any(span => span.has(day)) }

// The earliest day of `within` that any of the spans has.
pub fn first_covered(spans: [Span], within: Span) -> Day? {
  claim if result is none {
    every day in within.first..=within.last { not covers(spans, day) }
  }

  claim if result is some(day) { within.has(day) and covers(spans, day) }

  spans.filter_map(span => span.overlap(within)).map(shared => shared.first).min()
}

// Joins the spans that overlap or touch. Years of daily check-ins then become a few spans, which is
// what keeps a timeline quick to work out.
pub fn joined(spans: [Span]) -> List<Span> {
  claim every day: Int { covers(result, day) == covers(spans, day) }

  in_order = spans.sorted_by(span => span.first)
  var runs = List<Span>()
  for done, span in in_order {
    invariant every day: Int { covers(runs, day) == covers(in_order[..done], day) }

    if runs.last() is some(run) and run.first <= span.first <= run.last + 1 {
      runs[runs.size - 1] = Span { first: run.first, last: max(run.last, span.last) }
    } else {
      runs.push(span)
    }
  }

  runs
}

// Returns the last of the days in `within`, counting from its first, before any of the spans begins
// or ends.
pub fn last_day_alike(spans: [Span], within: Span) -> Int {
  claim within.has(result)
  claim every span in spans {
    every day in within.first..=result { span.has(day) == span.has(within.first) }
  }

  var last: Int = within.last
  for span in spans {
    if span.first > within.first {
      last = min(last, span.first - 1)
    } else if span.last >= within.first {
      last = min(last, span.last)
    }
  }

  last
}

// Counts the days of `within` that none of the spans has.
pub fn count_uncovered(spans: [Span], within: Span) -> Int {
  claim result == range_list(within.first, within.last + 1).count(day => not covers(spans, day))

  var count = 0, next: Int = within.first
  while days.span_of(next, within.last) is some(rest) {
    invariant within.first <= next <= within.last + 1
    invariant count == range_list(within.first, next).count(day => not covers(spans, day))

    next = last_day_alike(spans, rest) + 1
    if not covers(spans, rest.first) { count += next - rest.first }
  }

  count
}
