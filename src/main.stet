// A job queue that retries failures, and pauses a kind of job while most of its attempts fail.
// NOTES.md lists the rules that must always hold, and the files in rules/ enforce them.

import cores
import settings
import system
import server/config
import server/http
import server/jobs
import server/saved_state { Tx }
import server/saved_state_disk
import ./access
import ./privacy
import ./queue { ServerStart }
import ./routes
import ./state { State, database }

fn add_routes(edit router: http.Router<Text>) {
  routes.add_routes(edit router)
  router.health("/healthz", () => true)
  router.background(() => {
    jobs.when_due(database, state => state.jobs.times(it => it.lease_ends), expire_lease)
  })
}

fn expire_lease(edit state: State, edit tx: Tx, id: Str) {
  tx.allow_when_full()  // This takes the place of the report, which would have been allowed too.
  queue.expire_lease(edit state, id, tx.now, settings.Given<ServerStart>.get())
}

// One producer may submit all of a team's jobs, each with a key. The keys are kept on disk.
const store_options = saved_state.Options { max_idempotency_keys_per_caller: system.no_limit }

fn main() {
  system.private_file_modes()  // so that this machine's other users can't read what it saves
  host = settings.host("HOST") else "127.0.0.1"
  port = settings.port("PORT") else 8080
  tokens = access.tokens_from_env()
  http_config = http.Config { max_body: 256 << 10, logged_params: ["id"] }

  // Check the settings first, since opening the data may upgrade it, and that can't be undone.
  http_config.validate(host)
  with saved_state.Store = saved_state_disk.open(database, store_options) {
    // This comes after opening the data, which can be slow, since no worker can report meanwhile.
    server = ServerStart { at: Clock.now() }
    cores.each(config.core_count(port), _ => {
      with settings.Given = settings.give(server) {
        http.serve(
          host,
          port,
          http_config,
          request => tokens.sign_in(request),
          http.coded_errors,
          add_routes,
          store: database.upkeep(),
        )
      }
    })
  }
}
