// What the scenes send to the server, and how they read its replies.
import json
import server/scenarios { Reply, TestClient, anonymous, as_user, kill, start }
import ../grid { Cell }
import ../layout { Drawing }
import ../samples { cell, hall }

// Kills the server, as in a crash, and starts it again on the same data.
pub fn restart() {
  kill()
  start([])
}

pub fn sign_up(name: Str) -> TestClient {
  as_user(name).with_login(anonymous().post("/join", "name={name}&password={name}+password", :form))
}

pub fn with_key(client: TestClient, key: Str) -> TestClient {
  client.with_header("idempotency-key", key)
}

pub fn new_floor(name: Str, layout: Drawing = hall(20)) -> Text {
  json.object().put("name", name).put("layout", layout).finish()
}

// Returns the new floor's path.
pub fn create_floor(planner: TestClient, drawing: Drawing = hall(20), name: Str = "Hall") -> Text {
  "/floors/{planner.post("/floors", new_floor(name, drawing)).text_at("id")}"
}

pub fn change_layout(planner: TestClient, floor: Str, revision: Int, layout: Drawing) -> Reply {
  planner.put(
    "{floor}/layout",
    json.object().put("revision", revision).put("layout", layout).finish(),
  )
}

pub fn give_role(planner: TestClient, floor: Str, name: Str, role: Str) -> Reply {
  planner.post("{floor}/team", json.object().put("name", name).put("role", role).finish())
}

// Signs someone up, and puts them on the floor's team.
pub fn hire(planner: TestClient, floor: Str, name: Str, role: Str) -> TestClient {
  person = sign_up(name)
  expect give_role(planner, floor, name, role).status() == 200
  person
}

data SentReading is json.Json { at: Cell, dbm: Int }

pub fn record(
  technician: TestClient,
  floor: Str,
  readings: [(Cell, Int)],
  revision: Int = 1,
) -> Reply {
  sent = readings.map(((at, dbm)) => SentReading { at, dbm })
  technician.post(
    "{floor}/readings",
    json.object().put("revision", revision).put("readings", sent).finish(),
  )
}

pub fn record_at(
  technician: TestClient,
  floor: Str,
  columns: [Int],
  dbm: Int = -70,
  revision: Int = 1,
) {
  expect record(technician, floor, columns.map(x => (cell(x, 0), dbm)), revision).status() == 201
}

// Lists the first route's stretches, as in "good 0-6, unknown 7-19".
pub fn outline(client: TestClient, floor: Str) -> Text {
  report = client.get("{floor}/coverage")
  parts = List.filled_by(report.int_at("routes.0.stretches.size"), i => {
    at = "routes.0.stretches.{i}"
    "{report.text_at("{at}.status")} {report.int_at("{at}.from.x")}-{report.int_at("{at}.to.x")}"
  })

  parts.join(", ")
}

// Lists the report's failures, as in "-120 at 10,0 reopened".
pub fn failures_on(client: TestClient, floor: Str) -> Text {
  report = client.get("{floor}/coverage")
  failures = List.filled_by(report.int_at("failures.size"), i => {
    at = json.decode<Cell>(report.json_at("failures.{i}.at"))
    state = if report.json_at("failures.{i}.is_reopened") == "true" { "reopened" } else { "stands" }
    "{report.int_at("failures.{i}.dbm")} at {at.x},{at.y} {state}"
  })

  failures.join(", ")
}

pub fn next_from(client: TestClient, floor: Str, x: Int) -> Reply {
  client.get("{floor}/next?x={x}&y=0")
}

// Follows the server's advice to its end, and returns the last outcome.
pub fn follow_advice(
  technician: TestClient,
  floor: Str,
  start: Cell,
  signal: fn(Cell) -> Int,
) -> Text {
  var here = start
  loop {
    step = technician.get("{floor}/next?x={here.x}&y={here.y}")
    if step.text_at("outcome") != "measure" { return step.text_at("outcome") }
    here = cell(step.int_at("spot.at.x"), step.int_at("spot.at.y"))
    expect record(technician, floor, [(here, signal(here))], step.int_at("revision")).status()
      == 201
  }
}

// Cells are given by their x, in the first row.
pub fn take_round(
  taker: TestClient,
  floor: Str,
  from: Int,
  max_stops: Int = 200,
  minutes: Int = 60,
  blocked: [Int] = [],
) -> Reply {
  var body =
    json.object().put("from", cell(from, 0)).put("max_stops", max_stops).put("minutes", minutes)
  if not blocked.is_empty() { body = body.put("blocked", blocked.map(x => cell(x, 0))) }
  taker.post("{floor}/rounds", body.finish())
}

// One field of each of a round's stops.
pub fn stops_of(round: Reply, field: Str = "at.x") -> List<Int> {
  List.filled_by(round.int_at("stops.size"), i => round.int_at("stops.{i}.{field}"))
}

pub fn walks_of(round: Reply) -> List<List<Cell>> {
  List.filled_by(round.int_at("stops.size"), i => {
    json.decode<List<Cell>>(round.json_at("stops.{i}.walk"))
  })
}

pub fn has_ended(retry: Reply) -> Bool {
  retry.status() == 409 and retry.text_at("error") == "round_ended"
}
