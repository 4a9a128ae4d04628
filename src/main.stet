// Starts the server, which embeds the built page. Its settings are HOST, PORT, HOSTS, DATA,
// STET_BEHIND_PROXY, ADMIN_EMAIL, ADMIN_PASSWORD and those in mail_settings.stet.

import cores
import settings
import system
import server/backend
import server/built_page
import server/compression
import server/config
import server/earlier_pages
import server/http
import server/private_rows
import server/saved_state
import ./choosing
import ./collections
import ./gifts
import ./ledger
import ./limits
import ./payments
import ./people
import ./privacy
import ./routes
import ./state { database }

// Nothing else can look inside a saved limit or record.
claim never uses private_rows.read_as except [
  ledger.own_limit,
  ledger.share_of_choice,
  ledger.can_afford,
  ledger.paid_so_far,
  ledger.has_same_record,
  ledger.clear_marks,
]

// Nor can anything put one in an index, or make up amounts to compare it with.
claim never uses private_rows.Private.read_for_index

claim never uses private_rows.Private.new except [
  limits.set,
  payments.correct_record,
  ledger.clear_marks,
]

// Only the rules and these exports can call those, so the code that sends email can't. Before you
// list another export, cover it in privacy.stet.
claim never uses ledger.own_limit except [limits.mine, limits.set, ledger.quote]
claim never uses ledger.share_of_choice except [payments.progress, collections.mine]
claim never uses ledger.paid_so_far except [payments.progress, collections.mine]
claim never uses ledger.has_same_record except [state.State.rules]
claim never uses ledger.clear_marks except [choosing.change_price, choosing.undo]

claim never uses ledger.can_afford except [
  choosing.choose,
  choosing.change_price,
  state.State.rules,
  ledger.quote,
]

claim never uses ledger.quote except [gifts.list]

fn main() {
  system.private_file_modes()  // so that this machine's other users can't read what it saves
  host = settings.host("HOST") else "127.0.0.1"
  port = settings.port("PORT") else 8080
  routes.config().validate(host)  // so that a bad setting stops it before it upgrades the data
  var page = built_page.load()
  with saved_state.Store = database.open(state.store_options) {
    // After a deploy, a returning visitor then downloads only what has changed in the scripts.
    earlier_pages.remember(edit page, database.upload_folder().path)
    people.add_first_admin()

    // Up to four cores serve requests. They share what's provided above, and each has its own
    // copy of anything that's created inside this call (stet doc SERVICE.cores).
    cores.each(config.core_count(port), _ => {
      http.serve(
        host,
        port,
        routes.config(),
        routes.identify,
        backend.error_response,
        store: database.upkeep(),
        router => {
          routes.add(edit router)

          router.public_page("GET /*", page)
          router.health("/healthz", () => true)
        },
        order: compression.Gzipped(),
      )
    })
  }
}
