// One page of a long list, between buttons that lead to the others.
import extra/data_table/pagination { Pagination }
import ../../share/paging { Position }

pub view Paged(position: Position, on.change: Int, children: view()) {
  if position.page_count > 1 {
    <Pagination
      id="pages"
      page={position.page}
      page_count={position.page_count}
      label="Pages"
      on.change={on.change(value)}
    />
  }
  children()
  if position.page_count > 1 {
    <Pagination
      page={position.page}
      page_count={position.page_count}
      label="Pages, again"
      on.change={
        on.change(value)
        Window.scroll_into_view("pages")
      }
    />
  }
}
