// A store of site photos, which shows what hidden work lacks a picture before it's covered.

import cores
import settings
import system
import server/auth
import server/config
import server/http
import server/members
import server/private_rows
import server/saved_state
import ./access
import ./accounts
import ./gaps
import ./inspections
import ./pictures
import ./sites
import ./state { database }
import ./surveys
import ./walls
import ./work

// A site's rows can only be read for one of its people, since the first two claim to let in nobody
// else. The rules send nothing of what they read.
claim never uses private_rows.read_as except [
  access.enter,
  access.enter_to_write,
  state.State.rules,
]

// A phone may be offline for weeks before it retries a write. If its key had been forgotten, the
// write would be saved twice, and an old rework would outdate the pictures since.
const retry_days = 30

const store_options = saved_state.Options {
  files: pictures.quota,
  idempotency_key_ttl: retry_days * 24h,
  max_idempotency_keys_per_caller: retry_days * 100_000,
}

fn add_routes(edit router: http.Router<Text>) {
  accounts.add_routes(edit router)
  sites.add_routes(edit router)
  walls.add_routes(edit router)
  work.add_routes(edit router)
  pictures.add_routes(edit router)
  inspections.add_routes(edit router)
  surveys.add_routes(edit router)
  gaps.add_routes(edit router)
  router.health("/healthz", () => true)
}

fn sign_in(request: http.SignInRequest) -> auth.SignIn<Text> {
  members.identify_caller(request, database.members())
}

// HOSTS lists the names that the server answers to, DATA is the folder for its data, and JOIN_CODE
// is what people need in order to join.
fn main() {
  system.private_file_modes()  // so that this machine's other users can't read what it saves
  host = settings.host("HOST") else "127.0.0.1"
  port = settings.port("PORT") else 8080
  door = accounts.Door.from_settings()

  http_config = http.Config { max_body: 65_536, logged_params: ["site", "wall"] }

  // Check the settings first, since opening the data may upgrade it, and that can't be undone.
  http_config.validate(host)
  with saved_state.Store = database.open(store_options), settings.Given = settings.give(door) {
    // Up to four cores serve requests. They share what's provided above, and each has its own
    // copy of anything that's created inside this call.
    cores.each(config.core_count(port), _ => {
      http.serve(
        host,
        port,
        http_config,
        sign_in,
        http.coded_errors,
        add_routes,
        store: database.upkeep(),
      )
    })
  }
}
