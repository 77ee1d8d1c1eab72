// Every uncovered stretch and who owned it then, for administrators.
import icons { Icon }
import extra/data_table { DataTable, Query }
import widgets/tabs
import ../../share/days
import ../../src/findings { Concern, Finding }
import ../../src/reminders
import ./awaited_list { AwaitedList }
import ./drawing { KindLabel }
import ./layout { Shell }
import ./owner_forms { AssignDialog }

table tab_label(concern: Concern) -> Str {
  :gaps    => "Gaps"
  :broken  => "Broken"
  :unknown => "Unknown"
  :ahead   => "Needs an owner"
}

table all_clear(concern: Concern) -> Str {
  :gaps    => "There are no gaps. Every past day has a statement."
  :broken  => "Nobody has reported a broken promise."
  :unknown => "No day is left as unknown."
  :ahead   => "Every promise has an owner from today to its end."
}

view GapsScreen(edit show: Concern = :gaps) at "/gaps" in Shell {
  live found = await Server.findings.list()
  live awaited = await Server.reminders.list()

  <title>"Gaps"</title>
  <header>
    <hgroup>
      <h1>"Gaps"</h1>
      <p>"Every stretch that isn't vouched for, and who owned it then."</p>
    </hgroup>
    <a class="button" href="/timelines.csv" download>
      <Icon name={icons.download}/>"Download every timeline"
    </a>
  </header>
  if not @awaited.is_empty() { <AwaitedList owners={@awaited}/> }
  <tabs.Tabs
    id="concerns"
    aria-label="Stretches to list"
    items={Concern.all}
    selected={@show}
    on.select={@show = value}
  >
    view label(concern) {
      "{tab_label(concern)} ({@found.count(it => it.concern == concern)})"
    }
  </tabs.Tabs>
  <tabs.Panel id="concerns">
    <FindingTable key={@show} concern={@show} rows={@found.filter(it => it.concern == @show)}/>
  </tabs.Panel>
}

view FindingTable(concern: Concern, rows: List<Finding>) {
  var assigning: Finding? = none
  var query = Query {}
  live is_only_overdue = @query.filter_value("overdue") != ""
  live listed = rows.filter(row => row.overdue_days > 0 or not @is_only_overdue)
  live deadline_columns = [
    data_table.column("overdue_days", "Days overdue", searchable: false),
    data_table.column("deadline", "Earliest deadline", searchable: false),
  ].filter(_ => concern is :gaps)
  live columns = [
    data_table.column("title", "Promise", cell_class: "wrap", also_shows: ["contract"]),
    data_table.column("contract", "Contract", filter: true, hidden: true),
    data_table.column("span.first", "Dates", searchable: false),
    data_table.column("day_count", "Days"),
    data_table.column("kind", "Status", searchable: false),
    data_table.column(
      "each_owner",
      if concern is :ahead { "Owner" } else { "Owner then" },
      filter: true,
    ),
  ]
    + @deadline_columns
    + [data_table.actions_column("Action", width: 96)]
  live table = data_table.table(
    @listed,
    row => row.id,
    @columns,
    @query,
    default_sort: "span.first",
    own_filters: ["overdue"],
    on.query: @query = value,
  )

  <DataTable table={@table} label={tab_label(concern)} empty={all_clear(concern)}>
    view filters() {
      if concern is :gaps {
        <label>
          <input
            type="checkbox"
            checked={@is_only_overdue}
            on.change={@table.show(
              @query.with_filter_value("overdue", if checked { "only" } else { "" })
            )}
          />
          "Only with overdue days"
        </label>
      }
    }
    view cell(row, field) {
      <FindingCell row={row} field={field} on.assign={@assigning = row}/>
    }
  </DataTable>
  if @assigning is some(row) and row.vacancy is some(vacancy) {
    <AssignDialog
      promise_id={row.promise_id}
      title={row.title}
      suggested={vacancy.span}
      on.close={@assigning = none}
    />
  }
}

view FindingCell(row: Finding, field: Str, on.assign) {
  match field {
    "title" => <div class="lane-name">
      <a href={drawing.day_link(row.promise_id, row.span.first)}>{row.title}</a>
      <small>{row.contract}</small>
    </div>
    "contract" => "{row.contract}"
    "span.first" => "{row.span.text()}"
    "day_count" => "{row.day_count?.with_commas() else "No end"}"
    "overdue_days" => <span class.danger={row.overdue_days > 0}>
      {row.overdue_days.with_commas()}
    </span>
    "deadline" => "{row.deadline.map(days.day_text) else "None"}"
    "kind" => <KindLabel kind={row.kind}/>
    "each_owner" => <div class="lane-name">
      {row.owner}
      if row.vacancy is some(vacancy) { <small>{vacancy.neighbors}</small> }
    </div>
    else => if row.vacancy is not none {
      <button
        class="small"
        aria-label="Assign {row.title}, {row.span.text()}"
        on.click={on.assign()}
      >
        "Assign"
      </button>
    }
  }
}
