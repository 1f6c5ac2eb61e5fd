// Predicts when the unsent records on supermarket servers will be late or overwritten, and ranks
// the stores for a technician's visit. NOTES.md lists the rules that must always hold.

import cores
import runtime
import semaphore
import settings
import system
import server/config
import server/http
import server/saved_state
import ./access
import ./bookings
import ./outlook
import ./privacy
import ./receipts
import ./reports
import ./rounds { Rounds, Turns }
import ./state { database }
import ./stores
import ./visit_list

fn add_routes(edit router: http.Router<Text>) {
  stores.add_routes(edit router)

  // One report or receipt can add or clear a row for each of the 100,000 batches that a store may
  // owe on its disk. That takes about a quarter of a second, which is the default limit.
  router.with(http.Options { cpu: 10s }, group => {
    reports.add_routes(edit group)
    receipts.add_routes(edit group)
  })

  outlook.add_routes(edit router)
  visit_list.add_routes(edit router)
  bookings.add_routes(edit router)
  router.health("/healthz", () => true)
}

fn main() {
  system.private_file_modes()  // so that this machine's other users can't read what it saves
  host = settings.host("HOST") else "127.0.0.1"
  port = settings.port("PORT") else 8080
  http_config = http.Config {
    max_body: 262_144,
    staff_role: access.staff_role,
    logged_params: ["id"],
  }

  // Check the settings first, since opening the data may upgrade it, and that can't be undone.
  http_config.validate(host)
  tokens = access.tokens_from_settings()

  // The data may take half of the memory, and writes are refused at three quarters.
  max_unread_bytes = (runtime.read(:memory_limit) else system.no_limit) / 5
  with saved_state.Store = database.open(),
      Rounds = rounds.RoundState(max_unread_bytes),
      Turns = semaphore.Semaphore.new(1) {
    cores.each(config.core_count(port), _ => {
      http.serve(
        host,
        port,
        http_config,
        request => access.sign_in(tokens, request),
        http.coded_errors,
        add_routes,
        store: database.upkeep(),
      )
    })
  }
}
