// Every deletion, invitation and change of role, name or time zone, for administrators.
import extra/data_table/pagination { Pagination }
import ../../src/company { PageNumber }
import ./layout { Shell }

view CompanyHistoryScreen(edit page: PageNumber = 1) at "/history" in Shell {
  live history = await Server.company.history(@page)

  <title>"Company history"</title>
  <header>
    <hgroup>
      <h1>"Company history"</h1>
      <p>"Every deleted promise, invitation, and change of role, name or time zone, newest first."</p>
    </hgroup>
  </header>
  if @history.page_count == 0 { <p class="empty">"There have been none so far."</p> }
  <ul class="list history">
    for entry in @history.entries {
      <li>
        <div>
          for i, line in entry.lines key i { <p class="prose">{line}</p> }
          <small>"{entry.by}, on {entry.when}"</small>
        </div>
      </li>
    }
  </ul>
  if @history.page_count > 1 {
    <Pagination page={@page} page_count={@history.page_count} on.change={@page = value}/>
  }
}
