// One page of a long list, between buttons that lead to the others.
import extra/data_table/pagination { Pagination }

pub view Paged(number: Size, count: Size, on.change: Int, children: view()) {
  if count > 1 {
    <Pagination
      id="pages"
      page={number}
      page_count={count}
      label="Pages"
      on.change={on.change(value)}
    />
  }
  children()
  if count > 1 {
    <Pagination
      page={number}
      page_count={count}
      label="Pages, again"
      on.change={
        on.change(value)
        Window.scroll_into_view("pages")
      }
    />
  }
}
