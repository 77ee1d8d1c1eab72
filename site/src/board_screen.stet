// The board, which has the timeline of every promise that the user may see.
import icons { Icon }
import text_search
import ../../share/days { Day }
import ../../share/segments
import ../../share/totals { Totals }
import ../../src/account
import ../../src/board { Board, BoardRow, Contract }
import ../../src/duties
import ./drawing { Axis, Legend, Strip, ZoomPicker }
import ./figures { Figures }
import ./layout { Shell }
import ./promise_forms { NewPromiseDialog }
import ./scale { Scale, Zoom }

view BoardScreen(edit zoom: Zoom = :year, edit search: Text = "") at "/" in Shell {
  live me = await Server.account.me()
  live board = await Server.board.get()
  live waiting = await Server.duties.days_waiting()
  var is_adding = false

  <title>"Board"</title>
  <header>
    <hgroup>
      <h1>
        if @me.is_administrator { "Every promise" } else { "Your promises" }
      </h1>
      <p>"What has been vouched for, up to the end of {days.day_text(@board.today - 1)}."</p>
    </hgroup>
    if @me.is_administrator {
      <button class="primary" on.click={@is_adding = true}>
        <Icon name={icons.plus}/>
        "Add a promise"
      </button>
    }
  </header>
  if @waiting > 0 {
    <div class="alert warning banner">
      "You have {days.count_text(@waiting)} to answer for."
      <a class="button primary end" href="/check-in">"Check in now"</a>
    </div>
  }
  if not @board.contracts.is_empty() {
    <Timelines board={@board} zoom={edit @zoom} search={edit @search}/>
  } else if @me.is_administrator {
    <FirstSteps/>
  } else {
    <p class="empty">"No promise has been assigned to you yet."</p>
  }
  if @is_adding { <NewPromiseDialog on.close={@is_adding = false}/> }
}

view FirstSteps() {
  <div class="empty">
    <h2>"Start by adding a promise"</h2>
    <p>"That's something a contract has you do every day, such as keeping a site insured."</p>
    <p>
      "Then " <a href="/people">"invite its owners"</a> " and give each their dates. "
      <a href="/settings">"Set your time zone"</a> " too, since it decides when a day is over."
    </p>
  </div>
}

view Timelines(board: Board, edit zoom: Zoom, edit search: Text) {
  live rows = board.contracts.flat_map(contract => contract.rows)
  live scale = Scale(@zoom, @rows.map(row => row.term.first).min() else board.today, board.today)
  live found = board.contracts.filter_map(contract => matching(contract, @search))

  <Figures totals={Totals(@rows.flat_map(row => row.segments))}/>
  <div class="row toolbar">
    <input
      type="search"
      aria-label="Search"
      placeholder="Find a promise, contract or owner"
      value={edit @search}
    />
    <div class="end"><ZoomPicker zoom={edit @zoom}/></div>
  </div>
  <div class="card chart">
    <Legend/>
    <div class="lane axis-lane"><Axis scale={@scale}/></div>
    for contract in @found {
      <h2>{contract.name}</h2>
      for row in contract.rows { <PromiseLane row={row} scale={@scale}/> }
    }
    if @found.is_empty() { <p class="empty">"No promise matches that search."</p> }
  </div>
}

// The contract with only the promises that match, or none if there aren't any.
fn matching(contract: Contract, search: Str) -> Contract? {
  rows = contract.rows.filter(row => {
    owners = row.segments.flat_map(segment => segment.owners).map(owner => owner.name)
    text_search.contains("{contract.name} {row.title} {owners.join(" ")}", search)
  })

  if rows.is_empty() { none } else { Contract { name: contract.name, rows } }
}

view PromiseLane(row: BoardRow, scale: Scale) {
  live totals = Totals(row.segments)
  live gap_days = @totals.gap_days()
  live overdue_days = @totals.overdue_days
  live broken_days = @totals.broken.day_count
  live unknown_days = @totals.unknown.day_count

  <div class="lane">
    <div class="lane-name">
      <a href="/promises/{row.id}">{row.title}</a>
      <small>{standing(row, scale.today)}</small>
    </div>
    <Strip promise_id={row.id} timeline={row.segments} scale={scale}/>
    <div class="lane-notes">
      if @gap_days > 0 {
        <span class="badge warning">"{days.count_text(@gap_days)} in gaps"</span>
      } else if row.term.first < scale.today {
        <span class="badge success">"No gaps"</span>
      }
      if @overdue_days > 0 {
        <span class="badge danger">"{days.count_text(@overdue_days)} overdue"</span>
      }
      if @broken_days > 0 {
        <span class="badge danger">"{days.count_text(@broken_days)} broken"</span>
      }
      if @unknown_days > 0 {
        <span class="badge">"{days.count_text(@unknown_days)} unknown"</span>
      }
      if @totals.rewording_text() is some(warning) {
        <span class="badge warning reworded">{warning}</span>
      }
    </div>
  </div>
}

// Who has the promise now, or why nobody needs to.
fn standing(row: BoardRow, today: Day) -> Text {
  if row.segments.first_where(segment => segment.span.has(today)) is some(current) {
    return if current.owners.is_empty() {
      "Nobody owns this today"
    } else {
      segments.names_text(current.owners)
    }
  }

  if row.term.first > today {
    "Starts {days.day_text(row.term.first)}"
  } else {
    "Ended {days.day_text(row.term.last)}"
  }
}
