// The server's routes.
import server/backend
import server/http
import ./account
import ./account_mail
import ./board
import ./company
import ./duties
import ./findings
import ./handovers
import ./history
import ./owners
import ./people
import ./promise_view
import ./promises
import ./reminder_mail
import ./reminders
import ./reset
import ./rounds
import ./spreadsheet
import ./state { database }
import ./statements
import ./withdrawals

// To keep one user from filling the server, add `calls_per_tenant` (`stet doc OVERLOAD`).
pub fn config() -> http.Config {
  http.Config {
    logged_params: ["id"],  // The log shows each mutation's id, so it mustn't be a secret.
  }
}

// A file's add_routes serves its queries and mutations.
pub fn add(edit router: backend.Router) {
  account.add_routes(edit router)
  board.add_routes(edit router)
  company.add_routes(edit router)
  duties.add_routes(edit router)
  findings.add_routes(edit router)
  handovers.add_routes(edit router)
  history.add_routes(edit router)
  owners.add_routes(edit router)
  people.add_routes(edit router)
  promise_view.add_routes(edit router)
  promises.add_routes(edit router)
  reminders.add_routes(edit router)
  reset.add_routes(edit router)
  statements.add_routes(edit router)
  withdrawals.add_routes(edit router)
  spreadsheet.add_download(edit router)
  backend.add_sign_out(edit router, database)
  router.background(() => account_mail.send_links(database))
  router.background(() => reminder_mail.send_queued(:by_hand))
  router.background(() => reminder_mail.send_queued(:automatic))
  router.background(() => rounds.make_daily())
}

// Says who sent each request.
pub fn identify(request: backend.Credentials) -> backend.Identity {
  backend.identify(request, database.members())
}
