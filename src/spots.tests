import ./evidence { Reading }
import ./plan { Plan }
import ./samples { Arrangement, Index, cell, cell_at, leaning_long, reading, reading_at }

// The rectangle between two cells is restricted. Each reading says whether it passed, and whether
// it's from after the reopening.
data FencedScene {
  arrangement: Arrangement,
  corners: [Index<64>; 2],
  reopened: Index<64>,
  measured: List<(Index<64>, Bool, Bool)>,
}

fn FencedScene.plan(self) -> Plan {
  var arrangement = Arrangement {
    ..@arrangement,
    required_cm: leaning_long(@arrangement.required_cm, 200, 400),
  }

  (a, b) = (cell_at(@corners[0]), cell_at(@corners[1]))
  for index in 0..64 {
    at = cell_at(index)
    if min(a.x, b.x) <= at.x <= max(a.x, b.x) and min(a.y, b.y) <= at.y <= max(a.y, b.y) {
      arrangement.obstacles.push((index, :restricted))
    }
  }

  Plan(arrangement.layout()).with_area_reopened(cell_at(@reopened), 100)
}

fn FencedScene.readings(self) -> List<Reading> {
  @measured.map(((i, passes, is_new)) => reading_at(i, passes, if is_new { 2 } else { 1 }))
}

// This doesn't ask what lies between. It adds the readings, and looks at the status.
test "after the nearest, a spot for a cell that they can't walk to could settle it" (
  scene: FencedScene,
) {
  (plan, now) = (scene.plan(), Moment.epoch())
  distances = walking.distances_from(plan.layout.ground, cell(0, 0)) else panic("it's open")
  walkable = List.filled_by(64, i => cell_at(i)).filter(at => distances.steps_to(at) is not none)
  passes = walkable.map(at => reading(at.x, at.y, -80, 2))
  for at in plan.layout.routes[0].cells().filter(at => not walkable.has(at)) {
    var readings = scene.readings()
    loop {
      evidence = Evidence(plan, readings, now)
      if evidence.status(at) is not :unknown { break }
      at_best = Evidence(plan, readings + passes, now)
      spot = spot_for(evidence, distances, at) else {
        expect at_best.status(at) is :unknown
        break
      }

      in_range = walkable.filter(place => evidence.is_in_range(at, place))
      failure = reading(spot.x, spot.y, -110, 2)
      expect in_range.has(spot)
      expect in_range.all(place => at.squared_distance(place) >= at.squared_distance(spot))
        or Evidence(plan, readings + [failure], now).status(at) is :weak
        or (at_best.status(at) is :good and at_best.status(spot) is :good)
      is_weak = scene.arrangement.weak.any(index => cell_at(index) == spot)
      readings.push(if is_weak { failure } else { Reading { ..failure, dbm: -80 } })
    }
  }
}
