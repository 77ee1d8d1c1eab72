// Starts the server, which embeds the built page. Its settings are HOST, PORT, HOSTS, DATA,
// STET_BEHIND_PROXY, ADMIN_EMAIL, ADMIN_PASSWORD and those in mail_settings.stet.

import cores
import settings
import system
import server/backend
import server/built_page
import server/compression
import server/config
import server/earlier_pages
import server/http
import server/members
import server/private_rows
import server/saved_state
import ./access
import ./backlogs
import ./people
import ./privacy
import ./reminder_mail
import ./reminders
import ./rounds
import ./routes
import ./state { database }

// Only the rules, and the functions that ask who may see a promise, can look inside a statement.
// So can the one that counts an owner's gaps, which is only for reminders.
claim never uses private_rows.read_as except [
  access.gists,
  access.statement,
  access.statements,
  backlogs.of_owner,
  state.State.rules,
]

claim never uses backlogs.of_owner except [
  reminder_mail.take_turn,
  reminders.Reminder.save,
  rounds.remind_those_behind,
]

// Every other change to an account takes an administrator's permission.
claim never uses members.allowed_by_app except [people.demote_invitees_at_start]

fn main() { serve(routes.config()) }

// A test passes a smaller limit on memory.
fn serve(http_config: http.Config) {
  system.private_file_modes()  // so that this machine's other users can't read what it saves
  host = settings.host("HOST") else "127.0.0.1"
  port = settings.port("PORT") else 8080
  http_config.validate(host)  // so that a bad setting stops it before it upgrades the data
  var page = built_page.load()
  with saved_state.Store = database.open(state.store_options) {
    // After a deploy, a returning visitor then downloads only what has changed in the scripts.
    earlier_pages.remember(edit page, database.upload_folder().path)
    people.add_first_admin()
    people.demote_invitees_at_start()

    // Up to four cores serve requests. They share what's provided above, and each has its own
    // copy of anything that's created inside this call (stet doc SERVICE.cores).
    cores.each(config.core_count(port), _ => {
      http.serve(
        host,
        port,
        http_config,
        routes.identify,
        backend.error_response,
        store: database.upkeep(),
        router => {
          routes.add(edit router)

          router.public_page("GET /*", page)
          router.health("/healthz", () => true)
        },
        order: compression.Gzipped(),
      )
    })
  }
}
