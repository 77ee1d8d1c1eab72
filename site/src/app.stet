// The page. Each screen is a view with an address. To add one, write it in a file of its own and
// import that file here.
import calls { CallError }
import site
import ../../src/account
import ./layout { Lobby }
import ./account_screen
import ./board_screen
import ./check_in_screen
import ./company_history_screen
import ./gaps_screen
import ./people_screen
import ./promise_screen
import ./reset_screens
import ./settings_screen
import ./welcome { Welcome }

// The page's settings, which an ordinary app leaves as they are.
const config = site.Config {}

// This takes a screen's place if there's no such address, or if a query that the screen awaits is
// refused.
view ErrorPage(error: CallError) at else in Lobby {
  // If a session has just ended, the layout is already offering a sign-in.
  if error.kind is :signed_out and not Server.session_ended {
    <Welcome/>
  } else {
    <h1>{error.message}</h1>
    <WaysOut/>
  }
}

// The board may be what has failed, so it can't be the only way on.
view WaysOut() {
  live me = Server.account.me()

  <div class="row">
    <a href="/">"Go to the board"</a>
    if @me is not none {
      <a href="/account">"Your account"</a>
      <button class="link" on.click={Server.sign_out("/")}>"Sign out"</button>
    }
  </div>
}
