// The board, which has every promise that the user may see.
import icons { Icon }
import ../../src/account
import ../../src/board
import ./layout { Shell }
import ./promise_forms { NewPromiseDialog }

view BoardScreen() at "/" in Shell {
  live me = await Server.account.me()
  live rows = await Server.board.rows()
  var is_adding = false

  <title>"Board"</title>
  <header>
    <h1>"Board"</h1>
    if @me.is_administrator {
      <button class="primary" on.click={@is_adding = true}>
        <Icon name={icons.plus}/>
        "Add a promise"
      </button>
    }
  </header>
  <ul class="list">
    for row in @rows {
      <li><div>{row.description.title}<small>{row.term.text()}</small></div></li>
    }
  </ul>
  if @is_adding { <NewPromiseDialog on.close={@is_adding = false}/> }
}
