// Every uncovered stretch and who owned it then, for administrators.
import icons { Icon }
import extra/data_table { DataTable, Query }
import widgets/tabs
import ../../share/days
import ../../src/findings { Concern, Finding, Findings }
import ../../src/reminders
import ./awaited_list { AwaitedList }
import ./drawing { KindLabel }
import ./layout { Shell }
import ./owner_forms { AssignDialog }

table tab_label(concern: Concern) -> Str {
  :gaps    => "Gaps"
  :broken  => "Broken"
  :unknown => "Unknown"
  :ahead   => "Needs an owner"
}

table all_clear(concern: Concern) -> Str {
  :gaps    => "There are no gaps. Every past day has a statement."
  :broken  => "Nobody has reported a broken promise."
  :unknown => "No day is left as unknown."
  :ahead   => "Every promise has an owner from today to its end."
}

view GapsScreen(
  edit show: Concern = :gaps,
  edit search: Text = "",
  edit filter: Text = "",
  edit sort: Text = "",
  edit page: Int = 1,
  edit page_size: Int = 25,
) at "/gaps" in Shell {
  live query = Query {
    search: @search,
    filter: @filter,
    sort: @sort,
    page: @page,
    page_size: @page_size,
  }

  // This can't pass `@query`. An awaited call is made before the view is drawn, so its arguments
  // may use only the view's parameters.
  live found = await Server.findings.list(@show, Query {
    search: @search,
    filter: @filter,
    sort: @sort,
    page: @page,
    page_size: @page_size,
  })

  live awaited = await Server.reminders.list()

  fn ask(next: Query) { (@search, @filter, @sort, @page, @page_size) = next.parts() }

  <title>"Gaps"</title>
  <header>
    <hgroup>
      <h1>"Gaps"</h1>
      <p>"Every stretch that isn't vouched for, and who owned it then."</p>
    </hgroup>
    <a class="button" href="/timelines.csv" download>
      <Icon name={icons.download}/>"Download every timeline"
    </a>
  </header>
  if not @awaited.is_empty() { <AwaitedList owners={@awaited}/> }
  <tabs.Tabs
    id="concerns"
    aria-label="Stretches to list"
    items={Concern.all}
    selected={@show}
    on.select={
      @show = value
      ask(Query {})
    }
  >
    view label(concern) {
      "{tab_label(concern)} ({(@found.list_sizes.get(concern) else 0).with_commas()})"
    }
  </tabs.Tabs>
  <tabs.Panel id="concerns">
    <FindingTable key={@found.concern} found={@found} query={@query} on.query={ask(value)}/>
  </tabs.Panel>
}

view FindingTable(found: Findings, query: Query, on.query: Query) {
  var assigning: Finding? = none
  live concern = found.concern
  live deadline_columns = [
    data_table.column("overdue_days", "Days overdue"),
    data_table.column("deadline", "Earliest deadline"),
  ].filter(_ => @concern is :gaps)
  live columns = [
    data_table.column("title", "Promise", cell_class: "wrap"),
    data_table.column("contract", "Contract", options: found.contracts, hidden: true),
    data_table.column("span.first", "Dates"),
    data_table.column("day_count", "Days"),
    data_table.column("kind", "Status"),
    data_table.column(
      "each_owner",
      if @concern is :ahead { "Owner" } else { "Owner then" },
      options: found.owners,
    ),
  ]
    + @deadline_columns
    + [data_table.actions_column("Action", width: 96)]
  live table = data_table.table(
    found.rows,
    row => row.id,
    @columns,
    query,
    default_sort: "span.first",
    server_total: found.match_count,
    is_loading: found.query != query,
    server_sorts: @columns.size,
    own_filters: ["overdue"],
    on.query: on.query(value),
  )

  <DataTable table={@table} label={tab_label(@concern)} empty={all_clear(@concern)}>
    view filters() {
      if @concern is :gaps {
        <label>
          <input
            type="checkbox"
            checked={query.filter_value("overdue") != ""}
            on.change={@table.show(
              query.with_filter_value("overdue", if checked { "only" } else { "" })
            )}
          />
          "Only with overdue days"
        </label>
      }
    }
    view cell(row, field) {
      <FindingCell row={row} field={field} on.assign={@assigning = row}/>
    }
  </DataTable>
  if @assigning is some(row) and row.vacancy is some(vacancy) {
    <AssignDialog
      promise_id={row.promise_id}
      title={row.title}
      suggested={vacancy.span}
      on.close={@assigning = none}
    />
  }
}

view FindingCell(row: Finding, field: Str, on.assign) {
  match field {
    "title" => <div class="lane-name">
      <a href={drawing.day_link(row.promise_id, row.span.first)}>{row.title}</a>
      <small>{row.contract}</small>
    </div>
    "contract" => "{row.contract}"
    "span.first" => "{row.span.text()}"
    "day_count" => "{row.day_count?.with_commas() else "No end"}"
    "overdue_days" => <span class.danger={row.overdue_days > 0}>
      {row.overdue_days.with_commas()}
    </span>
    "deadline" => "{row.deadline.map(days.day_text) else "None"}"
    "kind" => <KindLabel kind={row.kind}/>
    "each_owner" => <div class="lane-name">
      {row.owner}
      if row.vacancy is some(vacancy) { <small>{vacancy.neighbors}</small> }
    </div>
    else => if row.vacancy is not none {
      <button
        class="small"
        aria-label="Assign {row.title}, {row.span.text()}"
        on.click={on.assign()}
      >
        "Assign"
      </button>
    }
  }
}
