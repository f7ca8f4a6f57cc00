// A register of the acceptance tests of new lifts. SPEC.md describes its API.

import cores
import settings
import system
import server/auth
import server/config
import server/http
import server/saved_state
import server/saved_state_disk
import ./failures
import ./privacy  // so that its proof is part of the program
import ./routes
import ./state { database }
import ./tokens

const host = "127.0.0.1"
const max_body = 1_048_576

fn main() {
  system.private_file_modes()  // so that this machine's other users can't read what it saves
  port = settings.port("PORT") else 8080
  known_tokens = tokens.from_env()

  // Every call needs a bearer token, so a page that points its own name here can read nothing.
  http_config = http.Config { max_body, any_host: http.any_host() }

  // Check the settings first, since opening the data may upgrade it, and that can't be undone.
  http_config.validate(host)

  // The API has no idempotency keys, so a call that happens to repeat one still has to run.
  options = saved_state.Options { idempotency_key_ttl: 0s }
  callers = routes.Callers { names: known_tokens.names() }
  with saved_state.Store = saved_state_disk.open(database, options),
      settings.Given = settings.give(callers) {
    cores.each(config.core_count(port), _ => {
      http.serve(
        host,
        port,
        http_config,
        request => auth.by_token(request.bearer(), known_tokens),
        failures.respond,
        routes.add,
        store: database.upkeep(),
        order: failures.SpecOrder {},
      )
    })
  }
}
