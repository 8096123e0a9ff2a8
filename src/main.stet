// Starts the server, which embeds the built page. Its settings are HOST, PORT, HOSTS, DATA,
// STET_BEHIND_PROXY, ADMIN_EMAIL, ADMIN_PASSWORD and those in mail_settings.stet.

import cores
import settings
import system
import server/backend
import server/built_page
import server/compression
import server/config
import server/earlier_pages
import server/http
import server/mail
import server/members
import server/private_rows
import server/saved_state
import ./access
import ./account_mail
import ./people
import ./routes
import ./shift_mail
import ./state { database }

// Only one function can look at a saved phone number, and its three callers claim just what they
// give.
claim never uses private_rows.read_as except [access.read_phone]
claim never uses access.read_phone except [access.own_phone, access.phones_on, access.askers_phone]

// Only one mutation can close an account, and only two functions remove one. Each is proved to
// leave them no coming place.
claim never uses members.disable except [people.set_disabled]
claim never uses members.withdraw_invitation except [people.withdraw, people.end_invitations_from]
claim never uses members.remove_account except [people.withdraw, people.end_invitations_from]

// `State.rules` goes by who is a coordinator, and can't see an account's role change. So only code
// that takes `Staff` gives a role, apart from the first coordinator's.
claim never uses members.set_role except [people.set_role, people.Invitation.save]
claim never uses members.add_admin_from_env_with except [people.add_first_coordinator]
claim never uses members.add_admin_from_env

// Mail that isn't about an account goes through the function that takes a last look at its news.
claim never uses mail.try_send_smtp except [account_mail.send_links]
claim never uses mail.try_send_smtp_if except [account_mail.send_links, shift_mail.send]

fn main() {
  system.private_file_modes()  // so that this machine's other users can't read what it saves
  host = settings.host("HOST") else "127.0.0.1"
  port = settings.port("PORT") else 8080
  routes.config().validate(host)  // so that a bad setting stops it before it upgrades the data
  var page = built_page.load()
  with saved_state.Store = database.open(state.store_options) {
    // After a deploy, a returning visitor then downloads only what has changed in the scripts.
    earlier_pages.remember(edit page, database.upload_folder().path)
    people.add_first_coordinator()

    // Up to four cores serve requests. They share what's provided above, and each has its own
    // copy of anything that's created inside this call (stet doc SERVICE.cores).
    cores.each(config.core_count(port), _ => {
      http.serve(
        host,
        port,
        routes.config(),
        routes.identify,
        backend.error_response,
        store: database.upkeep(),
        router => {
          routes.add(edit router)

          router.public_page("GET /*", page)
          router.health("/healthz", () => true)
        },
        order: compression.Gzipped(),
      )
    })
  }
}
