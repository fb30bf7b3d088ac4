// A listings desk's service, which merges the schedules of several sources into one timeline for
// each channel. NOTES.md has the rules that must always hold.

import cores
import settings
import system
import server/account
import server/config
import server/db { Db }
import server/db_group
import server/http
import server/session
import server/session_sql
import server/slots
import ./channels
import ./database
import ./editors
import ./nightly
import ./pins
import ./sources
import ./stalls
import ./stored_files
import ./timelines
import ./uploads

// Only these write to the app's tables.
claim never uses Db.write except [
  timelines.edit_and_remerge,
  channels.add_channel,
  sources.add_source,
  sources.remove_source,
  sources.set_ranking,
  sources.set_delay,
  uploads.upload,
  stored_files.remove_file,
]

claim never uses db_group.update except [timelines.edit_and_remerge]

// Each of these claims which change it makes, so only a request to remove a pin can remove it.
claim never uses timelines.edit_and_remerge except [
  pins.add_pin,
  pins.remove_pin,
  timelines.remerge,
]

// A change waits its turn before it takes a connection to lock its channel with. Nobody else can
// have locked a channel that's being added.
claim before channels.lock(_, _) inside slots.run_when_free, channels.add_channel { true }

fn add_routes(edit router: http.Router<Text>) {
  // Every route but these two needs a signed-in editor.
  claim before http.Router.adds(_, route, _) {
    route.entry is :credential | :staff
      or route.text == "POST /login"
      or route.text == "GET /healthz"
  }

  // Whatever a route adds has a name or a time of its own, so a repeated request is refused.
  router.ignore_idempotency_keys()
  editors.add_routes(edit router)
  channels.add_routes(edit router)
  sources.add_routes(edit router)
  stored_files.add_routes(edit router)
  uploads.add_routes(edit router)
  timelines.add_routes(edit router)
  pins.add_routes(edit router)
  nightly.add_work(edit router)
  stalls.add_work(edit router)
  router.health("/healthz", () => true)
}

// HOSTS lists the names that the server answers to, and DATABASE_URL names the database.
pub fn main() {
  system.private_file_modes()
  host = settings.host("HOST") else "127.0.0.1"
  port = settings.port("PORT") else 8080
  http_config = http.Config { max_body: 65_536, staff_role: editors.admin_role }

  // Check the settings first, since a migration can't be undone.
  http_config.validate(host)

  // Changes to one channel take turns, by `channels.change`. At serializable, long merges of
  // different channels could also conflict, and have to start again.
  var opened =
    db.open_from_settings(db.all_read_committed(), plain: db.plain_of<database.Migrations>)

  // A large merge keeps its core for seconds, and every transaction on that core is idle meanwhile.
  // So one may be idle for as long as the longest request may take.
  opened.idle_transaction_timeout = stalls.max_change_time
  opened.migrate<database.Migrations>()

  session.bearer_only()
  account.reserve_hash_memory()
  with Db = opened, session.Sessions = session_sql.in_db(), slots.Slots = slots.SlotTable.new() {
    editors.add_first_admin()
    cores.each(config.core_count(port), _ => {
      http.serve(host, port, http_config, editors.sign_in, http.coded_errors, add_routes)
    })
  }
}
