import ./evidence { Reading }
import ./layout { Criteria, Drawing, Layout }
import ./plan { Plan }
import ./samples {
  Arrangement, beside_a_lane, cell, cell_at, draw, evidence_for, hall, reading, route, statuses,
  usual_criteria,
}

data Trip { spots: List<Cell>, steps: Int, ending: Advice, evidence: Evidence }

// Follows the advice until there's nothing left to measure, and adds what it finds to `readings`.
fn follow(plan: Plan, edit readings: List<Reading>, start: Cell, signal: fn(Cell) -> Int) -> Trip {
  var spots = List<Cell>(), steps = 0
  loop {
    evidence = Evidence(plan, readings, Moment.epoch())
    advice =
      advise(evidence, spots.last() else start) else panic("the technician is on an open cell")
    :measure(next) = advice else return Trip { spots, steps, ending: advice, evidence }
    expect not spots.has(next.spot)
    spots.push(next.spot)
    steps += next.walk.size - 1
    readings.push(reading(next.spot.x, next.spot.y, signal(next.spot), plan.revision))
  }
}

fn survey(drawing: Drawing, start: Cell, signal: fn(Cell) -> Int) -> Trip {
  var readings = List<Reading>()
  follow(Plan(Layout(drawing)), edit readings, start, signal)
}

fn suggestion(drawing: Drawing, readings: [Reading], position: Cell) -> Suggestion {
  some(:measure(next)) =
    advise(evidence_for(drawing, readings), position) else panic("it's not done")
  next
}

test "a good route takes one pass, with readings as far apart as they may be" {
  trip = survey(hall(70), cell(0, 2), _ => -70)
  expect trip.spots.map(spot => spot.x) == [3, 10, 17, 24, 31, 38, 45, 52, 59, 66]
  expect trip.ending is :done and statuses(trip.evidence) == "+".repeat(70)
}

test "the edges of a weak patch are found to the cell, in few readings and little walking" {
  (first, length) = (each(20..27), each(7, 12, 20))
  trip = survey(hall(70), cell(0, 2), at => if first <= at.x < first + length { -110 } else { -80 })
  expect statuses(trip.evidence)
    == "+".repeat(first) + "-".repeat(length) + "+".repeat(70 - first - length)
  expect trip.spots.size <= 22 and trip.steps <= 100
}

test "an edge is closed in on by halves" {
  drawing = Drawing { ..hall(33), criteria: Criteria { ..usual_criteria, good_within_cm: 2_000 } }
  var readings: List<Reading> = [reading(0, 2, -110), reading(32, 2, -80)]
  edge = each(1..=32)
  trip = follow(Plan(Layout(drawing)), edit readings, cell(32, 2), at => if at.x < edge {
    -110
  } else {
    -80
  })

  expect statuses(trip.evidence) == "-".repeat(edge) + "+".repeat(33 - edge)
  expect trip.spots.size <= 6
}

test "of two like stretches, it picks the one that is nearer on foot" {
  rows = [".........", "########.", ".........", ".........", ".........", "........."]
  routes = [route([cell(0, 0), cell(1, 0)], "Behind the wall"), route([cell(0, 5), cell(1, 5)])]
  expect suggestion(draw(rows, routes: routes), [], cell(0, 2)).spot == cell(0, 5)
}

test "it walks a little farther, but not much farther, for a stretch whose signal is in doubt" {
  // The model expects a strong signal at x 10, and one near the threshold at x 100.
  routes = [
    route([cell(10, 0), cell(10, 1)], "Strong"),
    route([cell(100, 0), cell(100, 1)], "Doubtful"),
  ]
  drawing = Drawing { ..hall(101), routes }
  expect suggestion(drawing, [], cell(53, 0)).spot.x == 100
  expect suggestion(drawing, [], cell(50, 0)).spot.x == 10
}

test "a restricted stretch is measured from outside, as far as that's possible" {
  rows = ["....XXXXXXXXXXXX", "....XXXXXXXXXXXX", "..........XXXXXX"]
  trip = survey(draw(rows, routes: [route([cell(0, 0), cell(15, 0)])]), cell(0, 0), _ => -70)
  expect trip.ending is :out_of_reach and statuses(trip.evidence) == "++++++++++++????"
}

test "the edges of a weak patch on a restricted lane are found from beside it" {
  first = each(10..17)
  drawing = draw(["X".repeat(40), ".".repeat(40)], routes: [route([cell(0, 0), cell(39, 0)])])
  trip = survey(drawing, cell(0, 1), at => if first <= at.x < first + 12 { -110 } else { -80 })
  expect statuses(trip.evidence) == "+".repeat(first) + "-".repeat(12) + "+".repeat(28 - first)
  expect trip.ending is :done
}

// A route of three restricted cells, with open floor all around.
fn short_lane() -> Plan {
  Plan(Layout(draw([".....", ".XXX.", ".....", "....."], routes: [
    route([cell(1, 1), cell(3, 1)]),
  ])))
}

test "a reopened failure beside a restricted lane is rechecked, so that the lane can be good" {
  var readings: List<Reading> = [reading(2, 2, -110)]
  trip =
    follow(short_lane().with_area_reopened(cell(2, 2), 500), edit readings, cell(0, 0), _ => -70)
  expect trip.ending is :done and statuses(trip.evidence) == "+++"
}

test "a restricted lane is measured on the side that faces a failure" {
  var readings: List<Reading> = [reading(2, 3, -110), reading(1, 0, -70), reading(3, 0, -70)]
  trip = follow(short_lane(), edit readings, cell(0, 0), _ => -70)
  expect trip.ending is :done and statuses(trip.evidence) == "+++"
}

test "a failure beside a restricted cell is measured again if only that cell has reopened" {
  var readings = List.filled_by(3, i => reading(1 + i, 0, -110))
  trip =
    follow(short_lane().with_area_reopened(cell(2, 1), 0), edit readings, cell(0, 0), _ => -110)
  expect trip.ending is :done and statuses(trip.evidence) == "---"
}

test "nobody is sent toward a failure if no reading could settle the lane" {
  plan = Plan(Layout(beside_a_lane(41, [route([cell(20, 1), cell(21, 1)])])))
  var readings: List<Reading> = [reading(20, 0, -70), reading(21, 0, -70), reading(20, 10, -120)]
  var hopeless = readings + [reading(20, 4, -120), reading(21, 4, -120)]
  trip = follow(plan, edit hopeless, cell(0, 0), at => if at.y < 3 { -70 } else { -120 })
  expect trip.spots.size == 0 and trip.ending is :out_of_reach and statuses(trip.evidence) == "??"

  hopeful = follow(plan, edit readings, cell(0, 0), _ => -70)
  expect hopeful.spots == [cell(20, 4)]
  expect hopeful.ending is :done and statuses(hopeful.evidence) == "++"
}

test "a survey beside a lane that can't be settled ends soon" {
  routes = [1, 11].map(y => route([cell(1, y), cell(60, y)], "{y}"))
  trip = survey(beside_a_lane(61, routes), cell(0, 0), at => -98 - at.y)
  expect trip.spots.size <= 160 and trip.ending is :out_of_reach
  expect statuses(trip.evidence) == "?".repeat(60)
  expect routes[1].cells().all(at => trip.evidence.status(at) is :weak)
}

test "a reopened failure is rechecked on the spot" {
  var readings = List<Reading>()
  plan = Plan(Layout(hall(30)))
  _ = follow(plan, edit readings, cell(0, 2), at => if at.x == 10 { -110 } else { -80 })
  reopened = plan.with_area_reopened(cell(10, 2), 0)
  expect advise(Evidence(reopened, readings, Moment.epoch()), cell(0, 2))
    is some(:measure(Suggestion { reason: :recheck, .. }))

  trip = follow(reopened, edit readings, cell(0, 2), _ => -80)
  expect trip.spots == [cell(10, 2)] and statuses(trip.evidence) == "+".repeat(30)
}

test "advice supposes that held spots will pass, but doesn't estimate from them" {
  evidence = evidence_for(hall(21), [reading(5, 0, -95)])
  some(:measure(next)) =
    advise_around(evidence, [cell(3, 2), cell(17, 2)], cell(0, 2)) else panic("the middle is left")
  expect next.spot == cell(10, 2) and next.estimate == Estimator(evidence).at(cell(10, 2))
}

test "a held spot is supposed to pass even where the model expects no signal" {
  evidence = evidence_for(Drawing { ..hall(7), antennas: [] }, [])
  expect statuses(evidence.supposing_passes([cell(3, 2)])) == "+++++++"
}

test "advice is held only if there would be a spot without the holds" {
  held = [cell(3, 2)]
  expect advise_around(evidence_for(hall(7), []), held, cell(0, 2)) is some(:held)
  expect advise_around(evidence_for(hall(7), [reading(3, 2, -70)]), held, cell(0, 2)) is some(:done)

  // Someone behind the wall holds the only spot, and the route is unknown until they measure it.
  var walled = hall(7)
  walled.rows[1] = "#######"
  expect advise_around(evidence_for(walled, []), held, cell(0, 0)) is some(:out_of_reach)
  expect advise_around(evidence_for(walled, []), held, cell(0, 1)) is none
}

test "on any floor, and after any changes, a survey ends with all that can be reached settled" (
  arrangements: [Arrangement; 3],
) {
  var plan = Plan(arrangements[0].layout()), readings = List<Reading>()
  for arrangement in arrangements {
    plan = plan.revised(arrangement.layout())
    weak = arrangement.weak.map(index => cell_at(index))
    trip = follow(plan, edit readings, cell(0, 0), at => if weak.has(at) { -110 } else { -80 })

    distances = walking.distances_from(plan.layout.ground, cell(0, 0)) else panic("it's open")
    cells = plan.layout.routes[0].cells()
    expect (trip.ending is :done) == not statuses(trip.evidence).contains("?")

    // What's still unknown would be so even with a pass everywhere that they can walk.
    walkable = List.filled_by(64, i => cell_at(i)).filter(at => distances.steps_to(at) is not none)
    passes = walkable.map(at => reading(at.x, at.y, -80, plan.revision))
    at_best = Evidence(plan, readings + passes, Moment.epoch())
    for index, at in cells {
      status = trip.evidence.status(at)
      if status is :unknown { expect at_best.status(at) is :unknown }
      if distances.steps_to(at) is none { continue }
      expect status is not :unknown
      if trip.spots.has(at) and weak.has(at) { expect status is :weak }

      // Both sides of every border have been measured.
      beside = [cells[max(index - 1, 0)], cells[min(index + 1, cells.size - 1)]]
      if beside.any(
        other => trip.evidence.status(other) is :good | :weak
          and trip.evidence.status(other) != status
      ) {
        expect trip.evidence.findings.has(at)
      }
    }
  }
}
