import ./evidence { Reading }
import ./layout { Criteria, Drawing, Layout }
import ./plan { Plan }
import ./samples {
  Arrangement, Index, antenna, cell, cell_at, draw, evidence_for, hall, reading, route,
  usual_criteria, with_symbol,
}

fn round_from(
  evidence: Evidence,
  from: Cell,
  held: [Cell] = [],
  blocked: [Cell] = [],
  max_stops: Size = 200,
) -> Itinerary {
  plan_round(evidence, held, from, blocked, max_stops) else panic("it begins on an open cell")
}

fn Itinerary.spots(self) -> List<Cell> { @stops.map(stop => stop.spot) }

fn Itinerary.columns(self) -> List<Int> { @stops.map(stop => stop.spot.x) }

test "a round covers a route with stops as far apart as they may be, while it has room" {
  evidence = evidence_for(hall(35), [])
  expect round_from(evidence, cell(0, 2)).columns() == [3, 10, 17, 24, 31]
  expect round_from(evidence, cell(0, 2), max_stops: 2).columns() == [3, 10]
  expect round_from(evidence, cell(0, 2), held: [cell(10, 2)]).columns() == [3, 17, 24, 31]
}

test "a round goes around a blocked cell, and doesn't begin on one" {
  evidence = evidence_for(draw([".....", "....#"], routes: [route([cell(2, 0), cell(4, 0)])]), [])
  round = round_from(evidence, cell(0, 0), blocked: [cell(1, 0)])
  expect round.stops.map(stop => stop.walk)
    == [[cell(0, 0), cell(0, 1), cell(1, 1), cell(2, 1), cell(2, 0)]]
  expect plan_round(evidence, [], each(cell(1, 0), cell(4, 1), cell(5, 0)), [cell(1, 0)], 1) is none
}

test "a reading counts across a blocked cell, but a blocked wall is still a wall" {
  routes = [route([cell(0, 0), cell(1, 0)], "Here"), route([cell(3, 0), cell(4, 0)], "Beyond")]
  (middle, expected) = each((".", Outcome.done), ("#", Outcome.out_of_reach))
  evidence = evidence_for(draw(["..{middle}.."], routes: routes), [reading(1, 0, -70)])
  expect round_from(evidence, cell(0, 0), blocked: [cell(2, 0)]).outcome == expected
}

// Aisles between racks, with a route along each, and one across each end.
fn warehouse(reach_cm: Int) -> Drawing {
  rows = List.filled_by(25, y => "..." + (if y % 6 == 3 { "S" } else { "." }).repeat(44) + "...")
  routes = List.filled_by(5, i => route([cell(1, 6 * i), cell(48, 6 * i)], "Aisle {i}"))
    + [1, 48].map(x => route([cell(x, 0), cell(x, 24)], "End {x}"))
  Drawing {
    ..draw(rows.map(row => row[..]), [antenna(0, 0)], routes),
    criteria: Criteria { ..usual_criteria, good_within_cm: reach_cm },
  }
}

test "where nothing fails, a round is about as short as following the advice" {
  (drawing, from) = (warehouse(each(100, 300, 800)), each(cell(0, 0), cell(25, 13)))
  var readings = List<Reading>(), here = from, steps = 0
  while survey.advise(evidence_for(drawing, readings), here) is some(:measure(next)) {
    (here, steps) = (next.spot, steps + next.walk.size - 1)
    readings.push(reading(here.x, here.y, -80))
  }

  round = round_from(evidence_for(drawing, []), from)
  expect round.stops.size * 10 <= readings.size * 11
  expect round.stops.sum(stop => stop.walk.size - 1) * 10 <= steps * 11
}

// The slow way to judge a round: draw the blocked cells as restricted, record a pass at each stop
// in turn, and look at the whole floor again.
type Model { plan: Plan, readings: List<Reading> }

fn Model.new(plan: Plan, readings: [Reading], blocked: [Cell]) -> Model {
  var drawing = plan.layout.drawing()
  for at in blocked {
    if drawing.rows[at.y][at.x] == '.' { drawing = with_symbol(drawing, at, "X") }
  }

  Model { plan: plan.revised(Layout(drawing)), readings }
}

fn Model.evidence(self) -> Evidence { Evidence(@plan, @readings, Moment.epoch()) }

fn Model.pass(edit self, at: Cell) { @readings.push(reading(at.x, at.y, -100, @plan.revision)) }

// Each spot that the advice would choose among, with its reason.
fn Model.candidates(self, distances: Distances) -> List<(Cell, Reason)> {
  evidence = @evidence()
  survey.needs_of(evidence).reasons
    .filter_map((at, reason) => (try survey.spot_for(evidence, distances, at), reason))
}

data Scene {
  arrangement: Arrangement,
  passes: List<Index>,
  reopened: Index,
  held: List<Index>,
  blocked: List<Index>,
  max_stops: Index,
}

test "on any floor, each stop has a reason, and a round only ends early with nothing left" (
  scene: Scene,
) {
  plan = Plan(scene.arrangement.layout()).with_area_reopened(cell_at(scene.reopened), 100)
  readings = scene.arrangement.weak.map(i => reading(i % 8, i / 8, -110))
    + scene.passes.map(i => reading(i % 8, i / 8, -80))
  evidence = Evidence(plan, readings, Moment.epoch())
  held = scene.held.map(i => cell_at(i))
  blocked = scene.blocked.filter(i => i > 0).map(i => cell_at(i))
  round = round_from(evidence, cell(0, 0), held, blocked, scene.max_stops + 1)

  var model = Model(plan, readings, blocked), here = cell(0, 0), taken = Set.of(held)
  alone = survey.advise(model.evidence(), here) else panic("the corner is open")
  for at in held { model.pass(at) }
  for stop in round.stops {
    distances = walking.distances_from(model.plan.layout.ground, here) else panic("it's open")
    expect model.candidates(distances).has((stop.spot, stop.reason))
    expect stop.walk == distances.walk_to(model.plan.layout.ground, stop.spot)
    expect stop.estimate == Estimator(evidence).at(stop.spot)
    expect taken.add(stop.spot)
    model.pass(stop.spot)
    here = stop.spot
  }

  expect round.stops.size == scene.max_stops + 1
    or survey.advise(model.evidence(), here) is some(:done | :out_of_reach)
  expect round.outcome == match alone {
    _ if not round.stops.is_empty() => :measure
    :measure(_) | :held => :held
    :done => :done
    :out_of_reach => :out_of_reach
  }
}
