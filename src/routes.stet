// The server's routes.
import server/backend
import server/http
import server/verbs { Verbs }
import ./account
import ./account_mail
import ./amending
import ./answers
import ./closing
import ./history
import ./last_call
import ./notice_mail
import ./overview
import ./payroll
import ./people
import ./periods
import ./reminder_mail
import ./reminders
import ./reset
import ./roster
import ./starting_point
import ./state { database }

pub fn config() -> http.Config {
  http.Config {
    logged_params: ["id"],  // The log shows each mutation's id, so it mustn't be a secret.
  }
}

// A roster of 5 MB comes as base64, along with its preview's names and addresses.
const roster_options = http.Options { max_body: 16_000_000 }

// A file's add_routes serves its queries and mutations.
pub fn add(edit router: backend.Router) {
  account.add_routes(edit router)
  amending.add_routes(edit router)
  answers.add_routes(edit router)
  history.add_routes(edit router)
  overview.add_routes(edit router)
  people.add_routes(edit router)
  periods.add_routes(edit router)
  reminders.add_routes(edit router)
  reset.add_routes(edit router)
  router.with(roster_options, group => roster.add_routes(edit group))
  starting_point.add_routes(edit router)
  router.read("GET /payroll/:number", payroll.download)
  backend.add_sign_out(edit router, database)
  router.background(() => account_mail.send_links(database))
  router.background(() => reminder_mail.send_queued())
  router.background(() => notice_mail.send_queued())
  router.background(() => last_call.run())
  router.background(() => closing.run())
}

// Says who sent each request.
pub fn identify(request: backend.Credentials) -> backend.Identity {
  backend.identify(request, database.members())
}
