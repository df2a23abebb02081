// Starts the server, which embeds the built page. Its settings are HOST, PORT, HOSTS, DATA,
// STET_BEHIND_PROXY, ADMIN_EMAIL, ADMIN_PASSWORD and those in mail_settings.stet.

import cores
import settings
import system
import server/backend
import server/built_page
import server/compression
import server/config
import server/earlier_pages
import server/http
import server/members
import server/private_rows
import server/saved_state
import ./access
import ./delivery
import ./earlier_letters
import ./foresight
import ./outings
import ./people
import ./privacy
import ./routes
import ./state { database }

// Only these can look inside a saved reply.
claim never uses private_rows.read_as except [
  access.own_reply,
  access.reply_status,
  access.standing,
  access.tally,
  state.State.rules,
]

// This looks at anyone's reply, so it's only used in writing to them.
claim never uses access.reply_status except [delivery.send_all]

// Only these tell a member what the others' replies come to, and privacy.stet has a proof for each.
claim never uses access.standing except [outings.one, outings.upcoming, outings.past]

// This changes an email address, and is proved to be used only on an invitation that's unaccepted.
claim never uses members.set_name except [people.readdress]

fn main() {
  system.private_file_modes()  // so that this machine's other users can't read what it saves
  host = settings.host("HOST") else "127.0.0.1"
  port = settings.port("PORT") else 8080
  routes.config().validate(host)  // so that a bad setting stops it before it upgrades the data
  var page = built_page.load()
  with saved_state.Store = database.open(state.store_options) {
    // After a deploy, a returning visitor then downloads only what has changed in the scripts.
    earlier_pages.remember(edit page, database.upload_folder().path)
    people.add_first_admin()
    earlier_letters.adopt()

    // Up to four cores serve requests. They share what's provided above, and each has its own
    // copy of anything that's created inside this call.
    cores.each(config.core_count(port), _ => {
      http.serve(
        host,
        port,
        routes.config(),
        routes.identify,
        backend.error_response,
        store: database.upkeep(),
        router => {
          routes.add(edit router)

          router.public_page("GET /*", page)
          router.health("/healthz", () => true)
        },
        order: compression.Gzipped(),
      )
    })
  }
}
