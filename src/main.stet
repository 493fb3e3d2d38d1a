// Starts the server, which embeds the built page. Its settings are HOST, PORT, HOSTS, DATA,
// STET_BEHIND_PROXY, ADMIN_EMAIL, ADMIN_PASSWORD, JOIN_DOMAINS and those in mail_settings.stet.

import cores
import settings
import settings { Given }
import system
import server/backend
import server/built_page
import server/compression
import server/config
import server/earlier_pages
import server/http
import server/private_rows
import server/saved_state
import ./access
import ./account
import ./components
import ./people
import ./privacy
import ./routes
import ./starter_list
import ./state
import ./state { database }
import ./switching

// Only access.join_request can look inside a request to join, which has an email address, and only
// access.removal and the rules inside a removed component.
claim never uses private_rows.read_as except [
  access.join_request,
  access.removal,
  state.State.rules,
]

// A stated need lasts until its team does without it. set_need claims to end no other, and
// components.remove claims to end none.
claim never uses state.State.set_stated except [switching.set_need, components.remove]

// A code to join is mailed, and an account is created with one, only for an address that the
// joining rules accept. package.stet rules out the other ways to sign up.
claim before backend.sign_up_with_code(email: address) inside account.join {
  account.check_may_join(email: address) returned _
}

fn main() {
  system.private_file_modes()  // so that this machine's other users can't read what it saves
  host = settings.host("HOST") else "127.0.0.1"
  port = settings.port("PORT") else 8080
  routes.config().validate(host)  // so that a bad setting stops it before it upgrades the data
  join_domains = account.JoinDomains { listed: settings.list("JOIN_DOMAINS") else [] }
  var page = built_page.load()
  with saved_state.Store = database.open(state.store_options), Given = settings.give(join_domains) {
    // After a deploy, a returning visitor then downloads only what has changed in the scripts.
    earlier_pages.remember(edit page, database.upload_folder().path)
    people.add_first_admin()
    starter_list.add_once()

    // Up to four cores serve requests. They share what's provided above, and each has its own
    // copy of anything that's created inside this call (stet doc SERVICE.cores).
    cores.each(config.core_count(port), _ => {
      http.serve(
        host,
        port,
        routes.config(),
        routes.identify,
        backend.error_response,
        store: database.upkeep(),
        router => {
          routes.add(edit router)

          router.public_page("GET /*", page)
          router.health("/healthz", () => true)
        },
        order: compression.Gzipped(),
      )
    })
  }
}
