import ../../share/days { day, span }

const today = day("2027-03-01")

test "ninety days take up nine tenths of the width, and end where today begins" {
  scale = Scale(:quarter, day("2020-01-01"), today)
  expect scale.window == span("2026-12-01", "2027-03-10")
  expect scale.start(today) == 90.0 and scale.width(span("2027-01-01", "2027-01-01")) == 1.0
  expect scale.ticks().map(tick => tick.label) == ["Dec", "2027", "Feb", "Mar"]
}

test "all time starts on the earliest day, and has only a few labels however long it is" (
  years: u8,
) {
  earliest = today - 31 - 365 * Int(years)
  scale = Scale(:all_time, earliest, today)
  expect scale.window.first == earliest and 1 <= scale.ticks().size <= max_ticks
}
