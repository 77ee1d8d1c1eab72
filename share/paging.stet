// A long list, a page at a time. Pages count from 1.
import format { Flat }

// Which page is shown, and how many there are. A reply has it `Flat`, as two fields of its own.
pub data Position { page: Size, page_count: Size }

pub data Page<T> { items: List<T>, position: Flat<Position> }

// A list can shrink while it's open, so a page that's past its end gives the last. An empty list
// has one page.
pub fn page_of<T: Copy + Owned>(all: [T], size: Size, wanted: Int) -> Page<T> {
  proved require size > 0
  spec shown = result.position.value
  claim shown.page_count == max(all.size.ceil_div(size), 1)
  claim shown.page == wanted.clamp(1, shown.page_count)
  claim result.items == all[(shown.page - 1) * size..min(shown.page * size, all.size)]

  page_count = max(pages_filled(all.size, size), 1)
  page = wanted.clamp(1, page_count)
  (start, end) = bounds(all.size, size, page)
  Page { items: all[start..end], position: Flat(Position { page, page_count }) }
}

// How many pages have anything on them.
pub fn pages_filled(total: Size, size: Size) -> Size {
  proved require size > 0

  total.ceil_div(size)
}

// Where a page starts and ends in a list of `total` items. One that's past the end is empty.
pub fn bounds(total: Size, size: Size, page: Size) -> (Size, Size) {
  proved require page > 0

  (min((page - 1) * size, total), min(page * size, total))
}
