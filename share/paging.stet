// A long list, a page at a time.

// `number` counts from 1. An empty list has one page.
pub data Page<T> { items: List<T>, number: Size, count: Size }

// A list can shrink while it's open, so a page that's past its end gives the last.
pub fn page_of<T: Copy + Owned>(all: [T], size: Size, wanted: Int) -> Page<T> {
  proved require size > 0
  claim result.count == max(all.size.ceil_div(size), 1)
  claim result.number == wanted.clamp(1, result.count)
  claim result.items == all[(result.number - 1) * size..min(result.number * size, all.size)]

  count = max(all.size.ceil_div(size), 1)
  number = wanted.clamp(1, count)
  Page { items: all[(number - 1) * size..min(number * size, all.size)], number, count }
}
