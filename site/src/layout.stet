// What the screens share.
import avatar { Avatar }
import icons { Icon }
import router
import widgets/dialog
import widgets/menus
import widgets/toasts
import widgets/tooltips
import ../../src/account { Me }
import ../../src/duties
import ./sign_in { SignInAgain }

// Goes around every screen.
pub view Layout(children: view()) {
  <title>"Vouched"</title>
  if Server.session_ended { <SignInAgain/> }

  // An invisible screen keeps its typing and its scroll position.
  <div class.signed-out={Server.session_ended}>children()</div>
  <dialog.ConfirmDialog/>
  <toasts.ToastList/>
  <tooltips.Tooltips/>

  // The last title wins, and the screen's may be private.
  if Server.session_ended { <title>"Sign in again"</title> }
}

// Goes around the screens that a visitor may open.
pub view Lobby(children: view()) in Layout { <main class="flow narrow">children()</main> }

// Goes around the screens that need an account. It waits for its badge, since one that comes after
// a reload can move the page under the pointer.
pub view Shell(children: view()) in Layout {
  live me = await Server.account.me()
  live waiting = await Server.duties.days_waiting()

  <Frame me={@me} waiting={@waiting}>children()</Frame>
}

// This one doesn't, so it opens even for someone whose timelines are too large to work out.
pub view AccountShell(children: view()) in Layout {
  live me = await Server.account.me()
  live waiting = Server.duties.days_waiting()

  <Frame me={@me} waiting={@waiting else 0}>children()</Frame>
}

view Frame(me: Me, waiting: Int, children: view()) {
  task live { await Server.follow_changes() }

  <div class="shell">
    <header>
      <a class="brand" href="/"><Icon name={icons.signature}/>"Vouched"</a>
      <nav>
        <a href="/" aria-current={current("")}><Icon name={icons.chart_no_axes_gantt}/>"Board"</a>
        <a href="/check-in" aria-current={current("check-in")}>
          <Icon name={icons.pen_line}/>
          "Check in"
          if waiting > 0 {
            <span class="badge warning" data-tip="Days to answer for">
              "{waiting.with_commas()}"
            </span>
          }
        </a>
        if me.is_administrator {
          <a href="/gaps" aria-current={current("gaps")}><Icon name={icons.unlink}/>"Gaps"</a>
          <a href="/people" aria-current={current("people")}><Icon name={icons.users}/>"People"</a>
          <a href="/history" aria-current={current("history")}>
            <Icon name={icons.history}/>"History"
          </a>
          <a href="/settings" aria-current={current("settings")}>
            <Icon name={icons.settings}/>"Settings"
          </a>
        }
      </nav>
      <menus.Menu class="ghost" aria-label="Your menu">
        view label() {
          <Avatar name={me.name}/>
          <span class="wide-only">{me.name}</span>
        }
        <menus.MenuLink href="/account">"Your account"</menus.MenuLink>
        <menus.MenuItem on.click={Server.sign_out("/")}>"Sign out"</menus.MenuItem>
      </menus.Menu>
    </header>
    <main class="flow">children()</main>
  </div>
}

fn current(segment: Str) -> Literal? {
  if (router.segments().first() else "") == segment { "page" } else { none }
}

// An input and its label. If what's typed is refused, Stet puts the reason after the label, inside
// the div.
pub view Field(label: Str, ...input) {<div><label>{label} <input .../></label></div>}

// The buttons at the end of a form that's in a dialog.
pub view FormButtons(accept: Str, on.cancel) {
  <footer>
    <button type="button" on.click={on.cancel()}>"Cancel"</button>
    <button class="primary">{accept}</button>
  </footer>
}
