// A service that sends a technician to the next most useful measuring spot, until weak radio
// coverage along a factory's cart routes is outlined. NOTES.md lists what must always hold.

import cores
import settings
import system
import server/auth
import server/config
import server/http
import server/members
import server/private_rows
import server/saved_state
import server/slots { SlotTable, Slots }
import ./access
import ./accounts
import ./coverage
import ./floors
import ./next_spot
import ./readings
import ./rounds
import ./state { database }
import ./teams

// A floor's rows can only be read for someone on its team, or by the rules, which show nothing.
claim never uses private_rows.read_as except [
  access.viewer_for,
  access.writer_for,
  state.State.rules,
]

// A tablet that was switched off may retry weeks later, so a key lasts that long. Each member has
// room for 100,000 keys a day.
const key_days = 30

const store_options = saved_state.Options {
  idempotency_key_ttl: 24h * key_days,
  max_idempotency_keys_per_caller: 100_000 * key_days,
}

fn add_routes(edit router: http.Router<Text>) {
  accounts.add_routes(edit router)
  floors.add_routes(edit router)
  teams.add_routes(edit router)
  readings.add_routes(edit router)
  coverage.add_routes(edit router)
  next_spot.add_routes(edit router)
  rounds.add_routes(edit router)
  router.health("/healthz", () => true)
}

fn sign_in(request: http.SignInRequest) -> auth.SignIn<Text> {
  members.identify_caller(request, database.members())
}

// HOSTS lists the names that the server answers to, and DATA is the folder for its data.
fn main() {
  system.private_file_modes()  // so that this machine's other users can't read what it saves
  host = settings.host("HOST") else "127.0.0.1"
  port = settings.port("PORT") else 8080
  http_config = http.Config { max_body: 65_536, logged_params: ["id"] }

  // Check the settings first, since opening the data may upgrade it, and that can't be undone.
  http_config.validate(host)
  with saved_state.Store = database.open(store_options), Slots = SlotTable.new() {
    cores.each(config.core_count(port), _ => {
      http.serve(
        host,
        port,
        http_config,
        sign_in,
        http.coded_errors,
        add_routes,
        store: database.upkeep(),
      )
    })
  }
}
