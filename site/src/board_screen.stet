// The board, which has the timeline of every promise that the user may see.
import icons { Icon }
import ../../share/days { Day }
import ../../share/segments
import ../../share/totals { Totals }
import ../../src/account
import ../../src/board { Board, BoardRow }
import ../../src/duties
import ./drawing { Axis, Legend, Strip, ZoomPicker }
import ./figures { Figures }
import ./layout { Shell }
import ./paged { Paged }
import ./promise_forms { NewPromiseDialog }
import ./scale { Scale, Zoom }

view BoardScreen(
  edit zoom: Zoom = :year,
  edit search: Text = "",
  edit page: Int = 1,
) at "/" in Shell {
  live me = await Server.account.me()
  live board = await Server.board.get(@search, @page)
  live waiting = await Server.duties.days_waiting()
  var is_adding = false

  <title>"Board"</title>
  <header>
    <hgroup>
      <h1>
        if @me.is_administrator { "Every promise" } else { "Your promises" }
      </h1>
      <p>"What has been vouched for, up to the end of {days.day_text(@board.today - 1)}."</p>
    </hgroup>
    if @me.is_administrator {
      <button class="primary" on.click={@is_adding = true}>
        <Icon name={icons.plus}/>
        "Add a promise"
      </button>
    }
  </header>
  if @waiting > 0 {
    <div class="alert warning banner">
      "You have {days.count_text(@waiting)} to answer for."
      <a class="button primary end" href="/check-in">"Check in now"</a>
    </div>
  }
  if @board.first_day is some(first_day) {
    <Timelines
      board={@board}
      first_day={first_day}
      zoom={edit @zoom}
      search={edit @search}
      page={edit @page}
    />
  } else if @me.is_administrator {
    <FirstSteps/>
  } else {
    <p class="empty">"No promise has been assigned to you yet."</p>
  }
  if @is_adding { <NewPromiseDialog on.close={@is_adding = false}/> }
}

view FirstSteps() {
  <div class="empty">
    <h2>"Start by adding a promise"</h2>
    <p>"That's something a contract has you do every day, such as keeping a site insured."</p>
    <p>
      "Then " <a href="/people">"invite its owners"</a> " and give each their dates. "
      <a href="/settings">"Set your time zone"</a> " too, since it decides when a day is over."
    </p>
  </div>
}

view Timelines(board: Board, first_day: Day, edit zoom: Zoom, edit search: Text, edit page: Int) {
  live scale = Scale(@zoom, first_day, board.today)

  <Figures totals={board.totals}/>
  <div class="row toolbar">
    <input
      type="search"
      aria-label="Search"
      placeholder="Find a promise, contract or owner"
      value={edit @search}
      on.input={@page = 1}
    />
    <div class="end"><ZoomPicker zoom={edit @zoom}/></div>
  </div>
  <Paged position={board.position.value} on.change={@page = value}>
    <div class="card chart">
      <Legend/>
      <div class="lane axis-lane"><Axis scale={@scale}/></div>
      for contract in board.contracts {
        <h2>{contract.name}</h2>
        for row in contract.rows { <PromiseLane row={row} scale={@scale}/> }
      }
      if board.contracts.is_empty() { <p class="empty">"No promise matches that search."</p> }
    </div>
  </Paged>
}

view PromiseLane(row: BoardRow, scale: Scale) {
  live totals = Totals(row.segments)
  live gap_days = @totals.gap_days()
  live overdue_days = @totals.overdue_days
  live broken_days = @totals.broken.day_count
  live unknown_days = @totals.unknown.day_count

  <div class="lane">
    <div class="lane-name">
      <a href="/promises/{row.id}">{row.title}</a>
      <small>{standing(row, scale.today)}</small>
    </div>
    <Strip promise_id={row.id} timeline={row.segments} scale={scale}/>
    <div class="lane-notes">
      if @gap_days > 0 {
        <span class="badge warning">"{days.count_text(@gap_days)} in gaps"</span>
      } else if row.term.first < scale.today {
        <span class="badge success">"No gaps"</span>
      }
      if @overdue_days > 0 {
        <span class="badge danger">"{days.count_text(@overdue_days)} overdue"</span>
      }
      if @broken_days > 0 {
        <span class="badge danger">"{days.count_text(@broken_days)} broken"</span>
      }
      if @unknown_days > 0 {
        <span class="badge">"{days.count_text(@unknown_days)} unknown"</span>
      }
      if @totals.rewording_text() is some(warning) {
        <span class="badge warning reworded">{warning}</span>
      }
    </div>
  </div>
}

// Who has the promise now, or why nobody needs to.
fn standing(row: BoardRow, today: Day) -> Text {
  if row.segments.first_where(segment => segment.span.has(today)) is some(current) {
    return if current.owners.is_empty() {
      "Nobody owns this today"
    } else {
      segments.names_text(current.owners)
    }
  }

  if row.term.first > today {
    "Starts {days.day_text(row.term.first)}"
  } else {
    "Ended {days.day_text(row.term.last)}"
  }
}
