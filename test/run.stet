// Runs the largest floor that the limits allow through each route of the built server, with real
// sockets and files: 100,000 cells, 64 antennas, 20,000 cells of route, 100,000 readings and
// rounds of 200 stops.
import exec
import json { Json }
import settings
import tasks
import unix
import web

const width = 500
const height = 200

data Joined is Json { token: Text }
data Floor is Json { id: Text, revision: Int }
data Cell is Json { x: Int, y: Int }
data Antenna is Json { name: Text, at: Cell, power_dbm: Int }
data Route is Json { name: Text, waypoints: List<Cell> }
data Measurement is Json { at: Cell, dbm: Int }
data Upload is Json { revision: Int, readings: List<Measurement> }
data RouteReport is Json { good_cm: Int, weak_cm: Int, unknown_cm: Int }
data Report is Json { routes: List<RouteReport> }
data NextStep is Json { outcome: Text }
data Wanted is Json { from: Cell, max_stops: Int, minutes: Int, blocked: List<Cell> }
data Stop is Json { at: Cell, walk: List<Cell> }
data Round is Json { stops: List<Stop> }
data HeldRound is Json { member_id: Text, stops: List<Cell> }
data RoundList is Json { rounds: List<HeldRound> }
data CellReport is Json { status: Text, estimate_dbm: Int }

// Starts the server, and waits until it says that it's ready.
fn start() -> exec.Child {
  program = settings.program("PROGRAM") else panic("PROGRAM isn't set")
  options = exec.Start { output: :pipe, error: :inherit, overrides: exec.any_environment() }
  :started(server) = exec.start(program, options) else panic("the server didn't start")
  if Exec.stream(server, :output)?.next() is none { panic("the server didn't start") }
  server
}

// A route runs along every fifth row, and `between` fills the other rows.
fn layout(between: Str) -> json.RawJson {
  rows = List.filled_by(height, y => (if y % 5 == 0 { "." } else { between }).repeat(width))
  antennas = List.filled_by(64, i => {
    Antenna { name: "{i}", at: Cell { x: i % 8 * 62, y: i / 8 * 25 }, power_dbm: 15 }
  })

  routes = List.filled_by(height / 5, i => {
    Route { name: "{i}", waypoints: [Cell { x: 0, y: 5 * i }, Cell { x: width - 1, y: 5 * i }] }
  })

  criteria = json.object()
    .put("weak_below_dbm", -100)
    .put("good_within_cm", 2_000)
    .put("current_for_hours", 24)
    .put("reopen_within_cm", 2_000)
  json.decode<json.RawJson>(
    json.object()
      .put("cell_cm", 100)
      .put("rows", rows)
      .put("antennas", antennas)
      .put("routes", routes)
      .object("criteria", criteria)
      .finish()
  )
}

// Measures each cell that's off the routes, which is the most work to judge them by. The left
// quarter is weak.
fn upload_readings(api: web.Client, floor_id: Str) {
  for y in 0..height {
    row = if y % 5 == 0 { y + 1 } else { y }
    readings = List.filled_by(width, x => {
      Measurement { at: Cell { x, y: row }, dbm: if x < width / 4 { -110 } else { -80 } }
    })

    _ = api.post_json<json.RawJson>("/floors/{floor_id}/readings", json.encode(Upload {
      revision: 1,
      readings,
    }))
  }
}

fn expect_every_route(api: web.Client, floor_id: Str, expected: RouteReport) {
  report = api.get_json<Report>("/floors/{floor_id}/coverage")
  if report.routes != List.filled(height / 5, expected) { panic("the report is wrong") }
}

fn expect_outcome(api: web.Client, floor_id: Str, expected: Str) {
  step = api.get_json<NextStep>("/floors/{floor_id}/next?x=0&y=0")
  if step.outcome != expected { panic("the advice is wrong") }
}

fn join(url: Url, name: Str) -> web.Client {
  var api = web.Client { site: web.site(url), timeout: 60s }
  account = json.object().put("name", name).put("password", "a long password").finish()
  api.auth = web.bearer_from_secret(copy api.post_json<Joined>("/join", account).token, url)
  api
}

fn Round.cells(self) -> List<Cell> { @stops.map(stop => stop.at) }

// Two people ask at the same moment, one for the longest round, with the last two rows blocked.
fn take_rounds(takers: [web.Client], floor_id: Str) -> List<Round> {
  blocked = List.filled_by(1_000, i => Cell { x: i % width, y: height - 1 - i / width })
  sizes = [200, 5]
  rounds = tasks.map_index(2, i => {
    wanted = Wanted { from: Cell { x: 0, y: 0 }, max_stops: sizes[i], minutes: 720, blocked }
    takers[i].post_json<Round>("/floors/{floor_id}/rounds", json.encode(wanted))
  })

  if Set.of(rounds[0].cells() + rounds[1].cells()).size != sizes.sum() {
    panic("a round is short, or has a spot that's taken")
  }

  rounds
}

fn expect_rounds(api: web.Client, floor_id: Str, expected: [Round]) {
  listed = api.get_json<RoundList>("/floors/{floor_id}/rounds")
  if listed.rounds.map(round => round.stops) != expected.map(round => round.cells()) {
    panic("the list of rounds is wrong")
  }

  for i, held in listed.rounds {
    rest = api.get_json<Round>("/floors/{floor_id}/rounds/{held.member_id}?x=0&y=0")
    if rest != expected[i] {
      panic("a round that's picked up isn't the one that was taken")
    }
  }
}

fn main() {
  url = settings.url("URL") else panic("URL isn't set")
  var server = start()
  team = [join(url, "ann"), join(url, "bob")]
  api = team[0]
  id = api.post_json<Floor>(
    "/floors",
    json.object().put("name", "Hall").put("layout", layout(".")).finish(),
  ).id
  expect_outcome(api, id, "measure")
  upload_readings(api, id)
  _ = api.post_json<json.RawJson>("/floors/{id}/team", `{"name":"bob","role":"technician"}`)
  rounds = take_rounds(team, id)

  // The readings and the rounds are really on the disk.
  _ = exec.stop(server, :kill, 0s)
  server = start()
  expect_rounds(api, id, rounds)
  expect_every_route(api, id, RouteReport { good_cm: 37_500, weak_cm: 12_500, unknown_cm: 0 })
  expect_outcome(api, id, "measure")
  if api.get_json<CellReport>("/floors/{id}/estimate?x=0&y=1")
      != (CellReport { status: "weak", estimate_dbm: -110 }) {
    panic("the estimate is wrong")
  }

  shelved = json.object().put("revision", 1).put("layout", layout("S")).finish()
  _ = api.request("/floors/{id}/layout", web.Request { method: "PUT", body: :json(shelved) })
  expect_every_route(api, id, RouteReport { good_cm: 0, weak_cm: 0, unknown_cm: 50_000 })
  expect_rounds(api, id, [])
  _ = api.post_json<json.RawJson>("/floors/{id}/reopen", `{"at":{"x":0,"y":0},"within_cm":100000}`)
  if api.get_json<Floor>("/floors/{id}").revision != 3 { panic("a revision is missing") }
  _ = api.request("/floors/{id}", web.Request { method: "DELETE" })

  // On Windows, :term is a kill.
  stopped = exec.stop(server, :term, 10s)
  if stopped is not :exited(0) and Process.system() is not :windows {
    panic("the server didn't stop cleanly")
  }
}
