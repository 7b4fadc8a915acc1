import ./evidence { Reading }
import ./layout { Criteria, Drawing, Layout }
import ./needs { needs_of }
import ./plan { Plan }
import ./samples {
  Arrangement, Index, RequiredCm, antenna, beside_a_lane, cell, cell_at, draw, evidence_for, hall,
  leaning_long, reading, reading_at, route, usual_criteria, with_symbol,
}

fn round_from(
  evidence: Evidence,
  from: Cell,
  held: [Cell] = [],
  blocked: [Cell] = [],
  max_stops: Size = 200,
) -> Itinerary {
  plan_round(evidence, held, from, blocked, max_stops) else panic("it begins on an open cell")
}

fn Itinerary.spots(self) -> List<Cell> { @stops.map(stop => stop.spot) }

fn Itinerary.columns(self) -> List<Int> { @stops.map(stop => stop.spot.x) }

test "a round covers a route with stops as far apart as they may be, while it has room" {
  evidence = evidence_for(hall(35), [])
  expect round_from(evidence, cell(0, 2)).columns() == [3, 10, 17, 24, 31]
  expect round_from(evidence, cell(0, 2), max_stops: 2).columns() == [3, 10]
  expect round_from(evidence, cell(0, 2), held: [cell(10, 2)]).columns() == [3, 17, 24, 31]
}

test "a round goes around a blocked cell, and doesn't begin on one" {
  evidence = evidence_for(draw([".....", "....#"], routes: [route([cell(2, 0), cell(4, 0)])]), [])
  round = round_from(evidence, cell(0, 0), blocked: [cell(1, 0)])
  expect round.stops.map(stop => stop.walk)
    == [[cell(0, 0), cell(0, 1), cell(1, 1), cell(2, 1), cell(2, 0)]]
  expect plan_round(evidence, [], each(cell(1, 0), cell(4, 1), cell(5, 0)), [cell(1, 0)], 1) is none
}

test "a reading counts across a blocked cell, but a blocked wall is still a wall" {
  routes = [route([cell(0, 0), cell(1, 0)], "Here"), route([cell(3, 0), cell(4, 0)], "Beyond")]
  (middle, expected) = each((".", Outcome.done), ("#", Outcome.out_of_reach))
  evidence = evidence_for(draw(["..{middle}.."], routes: routes), [reading(1, 0, -70)])
  expect round_from(evidence, cell(0, 0), blocked: [cell(2, 0)]).outcome == expected
}

test "a round has no stop toward a failure if no reading could settle the lane" {
  drawing = beside_a_lane(41, [route([cell(20, 1), cell(21, 1)])])
  readings = [reading(20, 0, -70), reading(21, 0, -70), reading(20, 10, -120)]
  hopeless = evidence_for(drawing, readings + [reading(20, 4, -120), reading(21, 4, -120)])
  expect round_from(hopeless, cell(0, 0)).outcome is :out_of_reach
  expect round_from(evidence_for(drawing, readings), cell(0, 0)).spots() == [cell(20, 4)]
}

// 7 to 10 are weak, and the rest is good.
fn patch_readings() -> List<Reading> {
  [reading(3, 2, -70), reading(10, 2, -120), reading(11, 2, -70), reading(17, 2, -70)]
}

test "an edge is measured in one visit, in the order that its cells come" {
  evidence = evidence_for(hall(21), patch_readings())
  expect round_from(evidence, cell(0, 2)).columns() == [4, 5, 6, 7, 8, 9]
  expect round_from(evidence, cell(20, 2)).columns() == [9, 8, 7, 6, 5, 4]
  expect round_from(evidence, cell(20, 2), max_stops: 2).columns() == [9, 8]
  expect round_from(evidence, cell(0, 2), blocked: [cell(5, 2)]).columns() == [4, 6, 7, 8, 9]
}

test "the rest of an edge is offered while someone else holds part of it" {
  evidence = evidence_for(hall(21), patch_readings())
  expect round_from(evidence, cell(0, 2), held: [cell(4, 2), cell(5, 2)]).columns() == [6, 7, 8, 9]
  expect round_from(evidence, cell(0, 2), held: [cell(9, 2)]).columns() == [4, 5, 6, 7, 8]
}

test "an edge extends only the required distance from its border" {
  // 7 to 9 are weak and 10 to 15 good, by readings beside the route.
  evidence = evidence_for(hall(21), [reading(9, 0, -120), reading(10, 0, -70), reading(13, 0, -70)])
  cells = evidence.plan.layout.routes[0].cells()
  around = cells_around_borders(evidence, cells, cells.map(at => evidence.status(at)))
  expect around.map(at => at.x) == [9, 8, 7, 10, 11, 12]
}

test "a border that a supposed pass would make is measured too" {
  round = round_from(evidence_for(hall(14), [reading(10, 2, -120)]), cell(0, 2), held: [cell(3, 2)])
  expect round.columns() == [4, 5, 6, 7, 8, 9] and round.stops.all(stop => stop.reason is :edge)
}

test "an edge that's on the way is finished before exploring, however much there is to explore" {
  // Beyond the wall, every row is a route whose signal is in doubt.
  rows = [".".repeat(21), "#########.###########"] + List.filled(18, ".".repeat(21))
  routes = List.filled_by(18, i => route([cell(0, 2 + i), cell(20, 2 + i)], "{i}"))
    + [route([cell(0, 0), cell(20, 0)])]
  var drawing = draw(rows.map(row => row[..]), routes: routes)
  drawing.criteria = Criteria { ..usual_criteria, weak_below_dbm: -159, good_within_cm: 800 }
  readings = [reading(0, 0, -159), reading(17, 0, -160), reading(18, 0, -159)]
  round = round_from(evidence_for(drawing, readings), cell(17, 0), max_stops: 16)
  expect round.spots() == List.filled_by(16, i => cell(16 - i, 0))
}

// Row 0 has an edge at each end, and a gap in the wall below it leads to 18 routes to explore.
fn two_edges(width: Int, readings: [Reading] = []) -> Evidence {
  (open, last) = (".".repeat(width), width - 1)
  routes = List.filled_by(20, y => route([cell(0, y), cell(last, y)], "{y}"))
  var drawing = draw(List.filled(20, open[..]), [antenna(0, 0)], routes[..1] + routes[2..])
  drawing.rows[1] = "###." + "#".repeat(width - 4)
  drawing.criteria = Criteria { ..usual_criteria, good_within_cm: 500, reopen_within_cm: 300 }
  failures = [reading(0, 0, -120), reading(last, 0, -120)]
  evidence_for(drawing, failures + [reading(2, 0, -70), reading(last - 2, 0, -70)] + readings)
}

test "after an edge, a round goes one step farther for another than the advice does" {
  round = round_from(two_edges(14), cell(1, 0), max_stops: 2)
  expect round.stops.map(stop => (stop.spot, stop.reason, stop.walk.size - 1))
    == [(cell(1, 0), :edge, 0), (cell(12, 0), :edge, 11)]
  expect survey.advise(two_edges(14, [reading(1, 0, -70)]), cell(1, 0)) is some(:measure(next))
    and (next.spot, next.reason, next.walk.size - 1) == (cell(4, 9), :unknown, 12)
  expect round_from(two_edges(15), cell(1, 0), max_stops: 2).spots() == [cell(1, 0), cell(4, 9)]
}

// An open floor, with a route along the whole of each row that's a multiple of `spacing`.
fn busy_floor(width: Int, height: Int, spacing: Int, required_cm: Int) -> Plan {
  row = ".".repeat(width)
  routes = List.filled_by(height.ceil_div(spacing), i => {
    route([cell(0, spacing * i), cell(width - 1, spacing * i)], "{i}")
  })

  var drawing = draw(List.filled(height, row[..]), [antenna(0, 0)], routes)
  drawing.criteria.good_within_cm = required_cm
  Plan(Layout(drawing))
}

fn expect_first_spot_here(plan: Plan, readings: [Reading], here: Cell, reason: Reason) {
  evidence = Evidence(plan, readings, Moment.epoch())
  some(:measure(next)) = survey.advise(evidence, here) else panic("there's much to measure")
  expect (next.spot, next.reason) == (here, reason) and next.walk == [here]
  expect round_from(evidence, here, max_stops: 1).stops == [next]
}

test "the edge that they stand on comes first, however close the routes are" {
  readings = [reading(48, 20, -120), reading(52, 20, -70)]
  expect_first_spot_here(busy_floor(100, 41, 2, 1_000), readings, cell(51, 20), :edge)
}

test "the reopened failure that they stand on comes first, however close the routes are" {
  plan = busy_floor(100, 41, 8, 2_000).with_area_reopened(cell(50, 24), 0)
  expect_first_spot_here(plan, [reading(50, 24, -120)], cell(50, 24), :recheck)
}

test "a recheck that's farther than twice the required distance waits for close routes" {
  plan = busy_floor(100, 41, 2, 1_050).with_area_reopened(cell(50, 20), 0)
  evidence = Evidence(plan, [reading(50, 20, -120)], Moment.epoch())
  (x, reason) = each((71, Reason.recheck), (72, Reason.unknown))
  expect survey.advise(evidence, cell(x, 20)) is some(:measure(next)) and next.reason == reason
  expect round_from(evidence, cell(x, 20), max_stops: 1).stops[0].reason == reason
}

// Aisles between racks, with a route along each, and one across each end.
fn warehouse(required_cm: Int) -> Drawing {
  rows = List.filled_by(25, y => "..." + (if y % 6 == 3 { "S" } else { "." }).repeat(44) + "...")
  routes = List.filled_by(5, i => route([cell(1, 6 * i), cell(48, 6 * i)], "Aisle {i}"))
    + [1, 48].map(x => route([cell(x, 0), cell(x, 24)], "End {x}"))
  Drawing {
    ..draw(rows.map(row => row[..]), [antenna(0, 0)], routes),
    criteria: Criteria { ..usual_criteria, good_within_cm: required_cm },
  }
}

test "where nothing fails, a round is about as short as following the advice" {
  (drawing, from) = (warehouse(each(100, 300, 800)), each(cell(0, 0), cell(25, 13)))
  var readings = List<Reading>(), here = from, steps = 0
  while survey.advise(evidence_for(drawing, readings), here) is some(:measure(next)) {
    (here, steps) = (next.spot, steps + next.walk.size - 1)
    readings.push(reading(here.x, here.y, -80))
  }

  round = round_from(evidence_for(drawing, []), from)
  expect round.stops.size * 10 <= readings.size * 11
  expect round.stops.sum(stop => stop.walk.size - 1) * 10 <= steps * 11
}

test "what's kept from stop to stop is what would be worked out afresh" {
  evidence = evidence_for(warehouse(800), [reading(20, 6, -110), reading(30, 13, -70)])
  (layout, estimator) = (evidence.plan.layout, Estimator(evidence))
  distances = walking.distances_from(layout.ground, cell(0, 0)) else panic("the corner is open")
  var outlook = Outlook(evidence, [cell(10, 12)])
  loop {
    outlook.update_needs(estimator)
    expect outlook.needs == needs_of(outlook.supposed)
    for spot, kept in outlook.gains {
      fresh = choice.gain_at(outlook.supposed, outlook.needs, outlook.uncertainties, spot)
      expect kept.stretch_ends == fresh.stretch_ends
      expect (kept.uncertainty - fresh.uncertainty).abs() < 1e-9
    }

    Candidate { spot, .. } = outlook.best_spot(distances, last_reason: none) else break
    outlook.suppose_passes([spot], layout.cells_within(800, spot))
  }
}

// The slow way to judge a round: draw the blocked cells as restricted, record a pass at each stop
// in turn, and look at the whole floor again.
type Model { plan: Plan, readings: List<Reading> }

fn Model.new(plan: Plan, readings: [Reading], blocked: [Cell]) -> Model {
  var drawing = plan.layout.drawing()
  for at in blocked {
    if drawing.rows[at.y][at.x] == '.' { drawing = with_symbol(drawing, at, "X") }
  }

  Model { plan: plan.revised(Layout(drawing)), readings }
}

fn Model.evidence(self) -> Evidence { Evidence(@plan, @readings, Moment.epoch()) }

fn Model.pass(edit self, at: Cell) { @readings.push(reading(at.x, at.y, -100, @plan.revision)) }

// Each spot that the advice would choose among, with its reason.
fn Model.candidates(self, distances: Distances) -> List<(Cell, Reason)> {
  evidence = @evidence()
  needs_of(evidence).reasons
    .filter_map((at, reason) => (try spot_for(evidence, distances, at), reason))
}

// The routes' cells that they can walk to, and that are at most the required distance from a border
// with no measured cell on the way.
fn Model.edge_cells(self, distances: Distances) -> List<Cell> {
  evidence = @evidence()
  @plan.layout.routes
    .flat_map(route => edge_cells_on(evidence, route.cells()))
    .filter(at => distances.steps_to(at) is not none)
}

fn edge_cells_on(evidence: Evidence, cells: [Cell]) -> List<Cell> {
  layout = evidence.plan.layout
  var found = List<Cell>()
  for border in 1..cells.size {
    sides = [evidence.status(cells[border - 1]), evidence.status(cells[border])]
    if not (sides.has(:good) and sides.has(:weak)) { continue }
    for index, at in cells {
      way = cells[min(index, border)..max(index + 1, border)]
      is_open = way.all(
        other => evidence.findings.get(other)?.kind is not some(:current_pass | :standing_failure)
      )
      if is_open and way.size * layout.cell_cm <= layout.criteria.good_within_cm { found.push(at) }
    }
  }

  found
}

type StopLimit = Int where 1 <= it <= 64

data Scene {
  arrangement: Arrangement,
  passes: List<Index<64>>,
  reopened: Index<64>,
  held: List<Index<64>>,
  blocked: List<Index<64>>,
  max_stops: StopLimit,
}

test "on any floor, each stop has a reason, and a round only ends early with nothing left" (
  scene: Scene,
) {
  plan = Plan(scene.arrangement.layout()).with_area_reopened(cell_at(scene.reopened), 100)
  readings = scene.arrangement.weak.map(i => reading_at(i, passes: false))
    + scene.passes.map(i => reading_at(i, passes: true))
  evidence = Evidence(plan, readings, Moment.epoch())
  held = scene.held.map(i => cell_at(i))
  blocked = scene.blocked.filter(i => i > 0).map(i => cell_at(i))
  round = round_from(evidence, cell(0, 0), held, blocked, scene.max_stops)

  var model = Model(plan, readings, blocked), here = cell(0, 0), taken = Set.of(held)
  start = walking.distances_from(model.plan.layout.ground, here) else panic("the corner is open")
  empty_outcome: Outcome = match survey.advise(model.evidence(), here) {
    _ if not model.edge_cells(start).is_empty() => :held
    some(:done) => :done
    some(:out_of_reach) => :out_of_reach
    else => :held
  }

  var edges = Set.of(model.edge_cells(start))
  for at in held { model.pass(at) }
  for stop in round.stops {
    distances = walking.distances_from(model.plan.layout.ground, here) else panic("it's open")
    edges.extend(model.edge_cells(distances))
    expect model.candidates(distances).has((stop.spot, stop.reason))
      or (edges.has(stop.spot) and stop.reason is :edge)
    expect stop.walk.all(at => at == stop.spot or taken.has(at) or not edges.has(at))
    expect stop.walk == distances.walk_to(model.plan.layout.ground, stop.spot)
    expect stop.estimate == Estimator(evidence).at(stop.spot)
    expect taken.add(stop.spot)
    model.pass(stop.spot)
    here = stop.spot
  }

  if round.stops.size != scene.max_stops {
    expect survey.advise(model.evidence(), here) is some(:done | :out_of_reach)
    expect taken.has_all(edges) and model.edge_cells(start).is_empty()
  }

  expect round.outcome == if round.stops.is_empty() { empty_outcome } else { :measure }
}

type Few = List<(Index<64>, Bool)> where 1 <= it.size <= 4

// Each of the readings says whether it passed.
data BusyScene {
  is_every_row: Bool,
  required_cm: RequiredCm,
  measured: Few,
  reopened: Index<64>,
  from: Index<64>,
}

test "an edge or a recheck within twice the required distance comes before exploring" (
  scene: BusyScene,
) {
  required_cm = leaning_long(scene.required_cm, 100, 500)
  plan = busy_floor(16, 12, if scene.is_every_row { 1 } else { 2 }, required_cm)
    .with_area_reopened(cell_at(scene.reopened), 100)
  readings = scene.measured.map(((i, passes)) => reading_at(i, passes))
  var model = Model { plan, readings }, here = cell_at(scene.from)
  for stop in round_from(model.evidence(), here, max_stops: 3).stops {
    distances = walking.distances_from(plan.layout.ground, here) else panic("it's all open")
    close = plan.layout.ground.around(here, 10)
      .filter(at => (distances.steps_to(at) else panic("it's all open")) * 100 <= 2 * required_cm)
    if model.candidates(distances)
        .any(((spot, reason)) => reason is not :unknown and close.has(spot)) {
      expect survey.advise(model.evidence(), here)
        is some(:measure(Suggestion { reason: :edge | :recheck, .. }))
      expect stop.reason is :edge | :recheck
    }

    if model.edge_cells(distances).any(at => close.has(at)) {
      expect stop.reason is :edge | :recheck
    }

    model.pass(stop.spot)
    here = stop.spot
  }
}
