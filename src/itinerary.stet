// Plans a whole round of spots, by the survey's rules for the next one.
import ./choice { Candidate, Gain }
import ./estimate { Estimator }
import ./evidence { Evidence, Status }
import ./grid { Cell, Grid }
import ./layout { Ground }
import ./needs { Needs, Reason, is_unknown_route_cell }
import ./spots { spot_for }
import ./survey { Suggestion }
import ./walking { Distances, is_open }

pub type Outcome = measure | held | done | out_of_reach

// Each stop's walk begins at the stop before it.
pub data Itinerary { outcome: Outcome, stops: List<Suggestion> }

// Supposes that the `held` cells will pass. Returns none if the technician may not be at `from`.
pub fn plan_round(
  evidence: Evidence,
  held: [Cell],
  from: Cell,
  blocked: [Cell],
  max_stops: Size,
) -> Itinerary? {
  spec floor = evidence.plan.layout.ground
  claim (result is not none) == (is_open(floor, from) and not blocked.has(from))

  // The walks join up, and lead through no wall, shelving, restricted cell or blocked one.
  claim if result is some(round) {
    is_safe_round(floor, from, round.stops) and every stop in round.stops {
      every cell in stop.walk { not blocked.has(cell) }
    }
  }

  claim if result is some(round) {
    round.stops.size <= max_stops and has_only_new_spots(evidence, held, round.stops)
  }

  // Only the real readings say whether the survey is done.
  claim if result is some(round) {
    has_unknown = any cell: Cell { is_unknown_route_cell(evidence, cell) }
    (round.outcome is :measure) == (round.stops.size > 0) and match round.outcome {
      :measure => true
      :held => held.size > 0
      :done => not has_unknown
      :out_of_reach => has_unknown
    }
  }

  ground = walking.with_blocked(evidence.plan.layout.ground, blocked)
  start = try walking.distances_from(ground, from)
  stops = choose_stops(evidence, held, ground, start, max_stops)
  outcome: Outcome = if not stops.is_empty() {
    :measure
  } else if not held.is_empty() and not choose_stops(evidence, [], ground, start, 1).is_empty() {
    :held
  } else if has_unknown_route_cell(evidence) {
    :out_of_reach
  } else {
    :done
  }

  Itinerary { outcome, stops }
}

spec fn is_safe_round(ground: Grid<Ground>, from: Cell, stops: [Suggestion]) -> Bool {
  every i, stop in stops {
    stop.leads_safely_from(if i == 0 { from } else { stops[i - 1].spot }, ground)
  }
}

// None comes twice, is held by someone else, or has a reading from this revision that still counts.
spec fn has_only_new_spots(evidence: Evidence, held: [Cell], stops: [Suggestion]) -> Bool {
  every i, stop in stops {
    not held.has(stop.spot)
      and not evidence.is_measured_in_latest_revision(stop.spot)
      and every earlier in 0..i { stops[earlier].spot != stop.spot }
  }
}

fn has_unknown_route_cell(evidence: Evidence) -> Bool {
  claim result == any cell: Cell { is_unknown_route_cell(evidence, cell) }

  evidence.plan.layout.routes.any(
    route => route.cells().any(cell => evidence.status(cell) is :unknown)
  )
}

fn choose_stops(
  evidence: Evidence,
  held: [Cell],
  ground: Grid<Ground>,
  start: Distances,
  max_stops: Size,
) -> List<Suggestion> {
  proved require every cell: Cell {
    if start.reaches(cell) { is_open(ground, cell) }
  }

  claim is_safe_round(ground, start.start, result)
  claim result.size <= max_stops and has_only_new_spots(evidence, held, result)

  (layout, estimator) = (evidence.plan.layout, Estimator(evidence))
  var outlook = Outlook(evidence, held)
  var distances = copy start, stops = List<Suggestion>()
  while stops.size < max_stops {
    invariant distances.start == (stops.last()?.spot else start.start) and every cell: Cell {
      if distances.reaches(cell) { is_open(ground, cell) }
    }

    invariant identical(outlook.supposed.plan, evidence.plan) and every cell: Cell {
      if held.has(cell) or evidence.is_measured_in_latest_revision(cell) {
        outlook.supposed.is_measured_in_latest_revision(cell)
      }
    }

    invariant every stop in stops { outlook.supposed.is_measured_in_latest_revision(stop.spot) }

    outlook.update_needs(estimator)
    goal = outlook.best_spot(distances, stops.last()?.reason) else break

    // They measure a cell of an edge as they come to it, and don't walk over it and return.
    (spot, reason) =
      outlook.first_edge_on(distances.walk_to(ground, goal.spot)) else (goal.spot, goal.reason)
    walk = distances.walk_to(ground, spot)
    stops.push(Suggestion { spot, reason, walk, estimate: estimator.at(spot) })
    outlook.suppose_passes([spot], layout.cells_within_required_distance(spot))
    distances = walking.distances_from(ground, spot) else panic("a stop is on an open cell")
  }

  stops
}

// The survey as it will stand if the stops so far pass. Working that out afresh for each stop would
// take minutes on a large floor, so this keeps whatever is out of the latest stop's range.
type Outlook {
  supposed: Evidence,
  statuses: Map<Cell, Status>,  // of the routes' cells
  needs: Needs = Needs {},
  uncertainties: Grid<F64>,  // by the real readings, and 0 for a cell that needs none

  // The unmeasured cells around each border that there has been. A supposed pass may move a border
  // or remove it, but the real edge could still be at any of these.
  edges: Set<Cell> = Set(),

  // These are filled in as they're asked for.
  spots: Map<Cell, Cell?> = Map(),  // where to measure for a cell
  gains: Map<Cell, Gain> = Map(),   // what a reading at a spot would settle
}
  // What it has kept never leads back to a spot that's measured, or supposed to be.
  claim every cell in @edges { not @supposed.is_measured_in_latest_revision(cell) }
  claim every cell, found in @spots {
    if found is some(spot) {
      @supposed.plan.layout.has_within_required_distance(spot, cell)
        and not @supposed.is_measured_in_latest_revision(spot)
    }
  }

fn Outlook.new(evidence: Evidence, held: [Cell]) -> Outlook {
  claim identical(result.supposed.plan, evidence.plan) and every cell: Cell {
    result.supposed.is_measured_in_latest_revision(cell)
      == (held.has(cell) or evidence.is_measured_in_latest_revision(cell))
  }

  layout = evidence.plan.layout
  cells = layout.routes.flat_map(route => route.cells())
  var outlook = Outlook {
    supposed: evidence,
    statuses: Map.of(cells, cell => (cell, evidence.status(cell))),
    uncertainties: layout.ground.map_cells(_ => 0.0),
  }

  // The edges are found first, so that holding part of one doesn't hide the rest.
  outlook.add_edges()
  if not held.is_empty() { outlook.suppose_passes(held, may_change: cells) }

  outlook
}

fn Outlook.suppose_passes(edit self, spots: [Cell], may_change: [Cell]) {
  proved require every cell, _ in @spots {
    every spot in spots {
      if @supposed.plan.layout.has_within_required_distance(spot, cell) { may_change.has(cell) }
    }
  }

  claim identical(@supposed.plan, old @supposed.plan) and every cell: Cell {
    @supposed.is_measured_in_latest_revision(cell)
      == (spots.has(cell) or (old self).supposed.is_measured_in_latest_revision(cell))
  }

  for done, cell in may_change {
    invariant every other, found in @spots {
      (old self).spots.get(other) == some(found) and not may_change[..done].has(other)
    }

    _ = @spots.swap_remove(cell)
  }

  prove every _, found in @spots {
    if found is some(kept) { not spots.has(kept) }
  }

  for done, spot in spots {
    invariant identical(@supposed.plan, old @supposed.plan) and every cell: Cell {
      @supposed.is_measured_in_latest_revision(cell)
        == (spots[..done].has(cell) or (old self).supposed.is_measured_in_latest_revision(cell))
    }

    invariant every cell in @edges { not @supposed.is_measured_in_latest_revision(cell) }

    @supposed.suppose_pass(spot)
    _ = @edges.swap_remove(spot)
  }

  for cell in may_change {
    // More passes leave a good cell good.
    if @statuses.get(cell) is some(:weak | :unknown) { @statuses[cell] = @supposed.status(cell) }
  }

  @add_edges()
}

fn Outlook.statuses_of(self, cells: [Cell]) -> List<Status> {
  cells.map(cell => @statuses.get(cell) else panic("a route's cell has a status"))
}

fn Outlook.add_edges(edit self) {
  var found = List<Cell>()
  for route in @supposed.plan.layout.routes {
    cells = route.cells()
    found.append(cells_around_borders(@supposed, cells, @statuses_of(cells)))
  }

  @edges.extend(found)
}

// Goes along a route both ways from each border between good and weak, for the required distance or
// until a measured cell.
fn cells_around_borders(evidence: Evidence, cells: [Cell], statuses: [Status]) -> List<Cell> {
  claim every cell in result { not evidence.is_measured_in_latest_revision(cell) }

  required_cells = evidence.plan.layout.required_cells()
  var found = List<Cell>()
  for border in 1..cells.size {
    if (statuses[border - 1], statuses[border]) is not (:good, :weak) | (:weak, :good) { continue }
    for cell in reverse cells[..border].last_items(required_cells) {
      if evidence.kind_at(cell) is some(:standing_failure | :current_pass) { break }
      found.push(cell)
    }

    for cell in cells[border..].first_items(required_cells) {
      if evidence.kind_at(cell) is some(:standing_failure | :current_pass) { break }
      found.push(cell)
    }
  }

  found
}

fn Outlook.update_needs(edit self, estimator: Estimator) {
  claim identical(@supposed, old @supposed) and @needs_only_unmeasured_cells()

  var needs = Needs {}
  for route in @supposed.plan.layout.routes {
    cells = route.cells()
    needs.add_route(@supposed, cells, @statuses_of(cells))
  }

  threshold_dbm = @supposed.plan.layout.criteria.weak_below_dbm
  earlier = replace(edit @needs, Needs {})
  for cell, _ in earlier.reasons {
    if not needs.reasons.has(cell) { @set_uncertainty(cell, 0.0) }
  }

  for cell, _ in needs.reasons {
    if earlier.reasons.has(cell) { continue }
    @set_uncertainty(cell, choice.uncertainty(estimator.at(cell), threshold_dbm))
  }

  for cell in earlier.stretch_ends.difference(needs.stretch_ends) { @add_to_gains(cell, 0.0, -1) }
  for cell in needs.stretch_ends.difference(earlier.stretch_ends) { @add_to_gains(cell, 0.0, 1) }

  @needs = needs
}

spec fn Outlook.needs_only_unmeasured_cells(self) -> Bool {
  every cell, _ in @needs.reasons { not @supposed.has_current_reading_at(cell) }
}

fn Outlook.set_uncertainty(edit self, cell: Cell, uncertainty: F64) {
  @add_to_gains(cell, uncertainty - @uncertainties.at(cell), 0)
  @uncertainties.set(cell, uncertainty)
}

// Passes a change at one cell on to each spot that would settle it.
fn Outlook.add_to_gains(edit self, cell: Cell, uncertainty: F64, stretch_ends: Int) {
  if @gains.is_empty() { return }
  layout = @supposed.plan.layout
  for spot in layout.cells_within_required_distance(cell) {
    edit gain = @gains.get(spot) else continue
    if not @supposed.is_in_range(cell, spot) { continue }
    gain.uncertainty += uncertainty
    gain.stretch_ends += stretch_ends
  }
}

// The candidates are those that `next` would have, and the cells of the edges.
fn Outlook.best_spot(edit self, distances: Distances, last_reason: Reason?) -> Candidate? {
  proved require @needs_only_unmeasured_cells()
  claim identical(@supposed, old @supposed)
  claim if result is some(best) {
    distances.reaches(best.spot) and not @supposed.is_measured_in_latest_revision(best.spot)
  }

  layout = @supposed.plan.layout
  on_edges = @edges.filter_map(cell => {
    Candidate { spot: cell, reason: @reason_on_edge(cell), steps: try distances.steps_to(cell) }
  })

  may_explore = not choice.is_edge_unfinished(layout, last_reason, on_edges)
  needed = choice.candidates_for(@needs, distances, (cell, reason) => {
    invariant every other, found in @spots {
      if found is some(spot) {
        @supposed.plan.layout.has_within_required_distance(spot, other)
          and not @supposed.is_measured_in_latest_revision(spot)
      }
    }

    if reason is :unknown and not may_explore { return none }

    // Every stop can be walked to from every other, so a cell's spot doesn't depend on `distances`.
    spot = try @spots.get_or_insert_by(cell, () => spot_for(@supposed, distances, cell))
    if reason is :unknown and not @gains.has(spot) {
      @gains[spot] = choice.gain_at(@supposed, @needs, @uncertainties, spot)
    }

    spot
  })

  prove every candidate in on_edges + needed {
    distances.reaches(candidate.spot)
      and not @supposed.is_measured_in_latest_revision(candidate.spot)
  }

  choice.best_of(
    layout,
    on_edges + needed,
    spot => @gains.get(spot) else panic("its gain was kept"),
  )
}

fn Outlook.first_edge_on(self, walk: [Cell]) -> (Cell, Reason)? {
  cell = try walk.first_where(passed => @edges.has(passed))
  (cell, @reason_on_edge(cell))
}

fn Outlook.reason_on_edge(self, cell: Cell) -> Reason {
  if @needs.reasons.get(cell) == :recheck { :recheck } else { :edge }
}
