// Starts the server, which embeds the built page. Its settings are HOST, PORT, HOSTS, DATA,
// STET_BEHIND_PROXY, ADMIN_EMAIL, ADMIN_PASSWORD and those in mail_settings.stet.

import cores
import settings
import system
import server/backend
import server/built_page
import server/compression
import server/config
import server/earlier_pages
import server/http
import server/private_rows
import server/saved_state
import ./access
import ./confirming
import ./endpoints
import ./hours
import ./people
import ./privacy
import ./request_lists
import ./requests
import ./route_changes
import ./site_lists
import ./sites
import ./state { database }
import ./statements

// Only these can look inside a client's row. This doesn't cover a copy that's made of one.
claim never uses private_rows.read_as except [
  access.open,
  access.statement_with_code,
  state.State.rules,
]

// These are the exports that open private rows. Before you add a query, give it a proof in
// privacy.stet.
claim never uses access.open except [
  hours.between,
  hours.of_site,
  request_lists.all,
  request_lists.of_site,
  request_lists.waiting,
  requests.one,
  site_lists.all,
  site_lists.mine,
  site_lists.waiting,
  sites.one,
  statements.for_request,

  // Only officers can call this, so it needs no such proof.
  route_changes.effect,

  // The rest are mutations.
  requests.cancel,
  requests.decline,
  requests.make,
  sites.approve,
  sites.remove,
  sites.send_back,
  sites.update,
  sites.withdraw_approval,
  statements.Issuing.save,
]

// A check code is the only way to a statement for someone who isn't its client or an officer.
claim never uses access.statement_with_code except [confirming.by_code]

fn main() {
  system.private_file_modes()  // so that this machine's other users can't read what it saves
  host = settings.host("HOST") else "127.0.0.1"
  port = settings.port("PORT") else 8080
  endpoints.config().validate(host)  // so that a bad setting stops it before it upgrades the data
  var page = built_page.load()
  with saved_state.Store = database.open(state.store_options) {
    // After a deploy, a returning visitor then downloads only what has changed in the scripts.
    earlier_pages.remember(edit page, database.upload_folder().path)
    people.add_first_admin()

    // Up to four cores serve requests. They share what's provided above, and each has its own
    // copy of anything that's created inside this call (stet doc SERVICE.cores).
    cores.each(config.core_count(port), _ => {
      http.serve(
        host,
        port,
        endpoints.config(),
        endpoints.identify,
        backend.error_response,
        store: database.upkeep(),
        router => {
          endpoints.add(edit router)

          router.public_page("GET /*", page)
          router.health("/healthz", () => true)
        },
        order: compression.Gzipped(),
      )
    })
  }
}
