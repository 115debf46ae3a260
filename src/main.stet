// Starts the server, which embeds the built page. Its settings are HOST, PORT, HOSTS, DATA,
// STET_BEHIND_PROXY, ADMIN_EMAIL, ADMIN_PASSWORD and those in mail_settings.stet.

import cores
import settings
import system
import server/backend
import server/built_page
import server/compression
import server/config
import server/earlier_pages
import server/http
import server/members
import server/private_rows
import server/saved_state
import ./access
import ./correcting
import ./first_admin
import ./people
import ./privacy
import ./reminder_mail
import ./reminders
import ./routes
import ./state { database }

// Nothing else can look inside an entry, which has someone's choices, or a starting point.
claim never uses private_rows.read_as except [
  access.own_entry,
  access.entry_of,
  access.own_start,
  access.start_of,
  state.State.rules,
  state.State.invariants,
  reminders.queue,
  reminder_mail.send_queued,
]

// No account is shut, reopened or removed in a way that leaves its owner's entry as it was.
claim never uses members.disable except [people.set_has_left]
claim never uses members.enable except [people.set_has_left]
claim never uses members.withdraw_invitation except [people.withdraw]
claim never uses members.remove_account
claim never uses members.delete_account

// Nothing else changes an address, or goes past the library's own test of who may edit an account.
claim never uses members.set_name except [correcting.Correction.save]
claim never uses members.allowed_by_app except [correcting.Correction.save]
claim never uses members.change_name

fn main() {
  system.private_file_modes()  // so that this machine's other users can't read what it saves
  host = settings.host("HOST") else "127.0.0.1"
  port = settings.port("PORT") else 8080
  routes.config().validate(host)  // so that a bad setting stops it before it upgrades the data
  var page = built_page.load()
  with saved_state.Store = database.open(state.store_options) {
    // After a deploy, a returning visitor then downloads only what has changed in the scripts.
    earlier_pages.remember(edit page, database.upload_folder().path)
    first_admin.add()

    // Up to four cores serve requests. They share what's provided above, and each has its own
    // copy of anything that's created inside this call (stet doc SERVICE.cores).
    cores.each(config.core_count(port), _ => {
      http.serve(
        host,
        port,
        routes.config(),
        routes.identify,
        backend.error_response,
        store: database.upkeep(),
        router => {
          routes.add(edit router)

          router.public_page("GET /*", page)
          router.health("/healthz", () => true)
        },
        order: compression.Gzipped(),
      )
    })
  }
}
