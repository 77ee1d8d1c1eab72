// Every deletion, loss of past days, invitation and change of role, name or time zone, for
// administrators.
import extra/data_table/pagination { Pagination }
import ../../src/company { PageNumber }
import ../../src/history
import ./history_list { EventList }
import ./layout { Shell }
import ./promise_screen { source }

view CompanyHistoryScreen(edit page: PageNumber = 1) at "/history" in Shell {
  live shown = await Server.company.history(@page)

  <title>"Company history"</title>
  <header>
    <hgroup>
      <h1>"Company history"</h1>
      <p>
        "Every deleted promise, term that lost past days, invitation, and change of role, name or time zone, newest first."
      </p>
    </hgroup>
  </header>
  if @shown.page_count == 0 { <p class="empty">"There have been none so far."</p> }
  <ul class="list history">
    for entry in @shown.entries {
      <li>
        <div>
          for i, line in entry.lines key i { <p class="prose">{line}</p> }
          <small>"{entry.by}, on {entry.when}"</small>
        </div>
        if entry.deleted_id is some(id) {
          <a class="button small" href="/history/promises/{id}">"Its history"</a>
        }
      </li>
    }
  </ul>
  if @shown.page_count > 1 {
    <Pagination page={@page} page_count={@shown.page_count} on.change={@page = value}/>
  }
}

view DeletedPromiseScreen(id: Text) at "/history/promises/{id}" in Shell {
  live remains = await Server.history.of_deleted(id)
  live description = @remains.description

  <title>{@description.title}</title>
  <header>
    <hgroup>
      <h1>{@description.title}</h1>
      <p>"{source(@description)} · This promise has been deleted."</p>
    </hgroup>
    <a class="button" href="/history">"Company history"</a>
  </header>
  if not @description.wording.is_blank() {
    <blockquote class="prose">{@description.wording}</blockquote>
  }
  <div class="history"><EventList events={@remains.events}/></div>
}
