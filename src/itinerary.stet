// Plans a whole round of spots, by the survey's rules for the next one.
import ./estimate { Estimator }
import ./evidence { Evidence, Status }
import ./grid { Cell, Grid }
import ./layout { Ground }
import ./survey { Gain, Needs, Reason, Suggestion }
import ./walking { Distances }

pub type Outcome = measure | held | done | out_of_reach

// Each stop's walk begins at the stop before it.
pub data Itinerary { outcome: Outcome, stops: List<Suggestion> }

// Supposes that the `held` cells will pass. Returns none if the technician may not be at `from`.
pub fn plan_round(
  evidence: Evidence,
  held: [Cell],
  from: Cell,
  blocked: [Cell],
  max_stops: Size,
) -> Itinerary? {
  ground = walking.with_blocked(evidence.plan.layout.ground, blocked)
  start = try walking.distances_from(ground, from)
  stops = choose_stops(evidence, held, ground, start, max_stops)
  outcome: Outcome = if not stops.is_empty() {
    :measure
  } else if not held.is_empty() and not choose_stops(evidence, [], ground, start, 1).is_empty() {
    :held
  } else if has_unknown_route_cell(evidence) {
    :out_of_reach
  } else {
    :done
  }

  Itinerary { outcome, stops }
}

fn has_unknown_route_cell(evidence: Evidence) -> Bool {
  evidence.plan.layout.routes.any(
    route => route.cells().any(cell => evidence.status(cell) is :unknown)
  )
}

fn choose_stops(
  evidence: Evidence,
  held: [Cell],
  ground: Grid<Ground>,
  start: Distances,
  max_stops: Size,
) -> List<Suggestion> {
  (layout, estimator) = (evidence.plan.layout, Estimator(evidence))
  var outlook = Outlook(evidence, held)
  var distances = copy start, stops = List<Suggestion>()
  while stops.size < max_stops {
    outlook.update_needs(estimator)
    (goal, goal_reason) = outlook.best_spot(distances, stops.last()?.reason == :edge) else break

    // They measure a cell of an edge as they come to it, and don't walk over it and return.
    (spot, reason) = outlook.first_edge_on(distances.walk_to(ground, goal)) else (goal, goal_reason)
    walk = distances.walk_to(ground, spot)
    stops.push(Suggestion { spot, reason, walk, estimate: estimator.at(spot) })
    outlook.suppose_passes([spot], layout.cells_within(layout.criteria.good_within_cm, spot))
    distances = walking.distances_from(ground, spot) else panic("a stop is on an open cell")
  }

  stops
}

// The survey as it will stand if the stops so far pass. Working that out afresh for each stop would
// take minutes on a large floor, so this keeps whatever is out of the latest stop's range.
type Outlook {
  supposed: Evidence,
  statuses: Map<Cell, Status>,  // of the routes' cells
  needs: Needs = Needs {},
  uncertainties: Grid<F64>,  // by the real readings, and 0 for a cell that needs none

  // The unmeasured cells around each border that there has been. A supposed pass may move a border
  // or remove it, but the real edge could still be at any of these.
  edges: Set<Cell> = Set(),

  // These are filled in as they're asked for.
  spots: Map<Cell, Cell?> = Map(),  // where to measure for a cell
  gains: Map<Cell, Gain> = Map(),   // what a reading at a spot would settle
}

fn Outlook.new(evidence: Evidence, held: [Cell]) -> Outlook {
  layout = evidence.plan.layout
  cells = layout.routes.flat_map(route => route.cells())
  var outlook = Outlook {
    supposed: evidence,
    statuses: Map.of(cells, cell => (cell, evidence.status(cell))),
    uncertainties: layout.ground.map_cells(_ => 0.0),
  }

  // The edges are found first, so that holding part of one doesn't hide the rest.
  outlook.add_edges()
  if not held.is_empty() { outlook.suppose_passes(held, may_change: cells) }

  outlook
}

fn Outlook.suppose_passes(edit self, spots: [Cell], may_change: [Cell]) {
  for spot in spots {
    @supposed.suppose_pass(spot)
    _ = @edges.swap_remove(spot)
  }

  for cell in may_change {
    _ = @spots.swap_remove(cell)

    // More passes leave a good cell good.
    if @statuses.get(cell) is some(:weak | :unknown) { @statuses[cell] = @supposed.status(cell) }
  }

  @add_edges()
}

fn Outlook.statuses_of(self, cells: [Cell]) -> List<Status> {
  cells.map(cell => @statuses.get(cell) else panic("a route's cell has a status"))
}

fn Outlook.add_edges(edit self) {
  var found = List<Cell>()
  for route in @supposed.plan.layout.routes {
    cells = route.cells()
    found.append(cells_around_borders(@supposed, cells, @statuses_of(cells)))
  }

  @edges.extend(found)
}

// Goes along a route both ways from each border between good and weak, for the required distance or
// until a measured cell.
fn cells_around_borders(evidence: Evidence, cells: [Cell], statuses: [Status]) -> List<Cell> {
  layout = evidence.plan.layout
  reach = layout.criteria.good_within_cm / layout.cell_cm
  var found = List<Cell>()
  for border in 1..cells.size {
    if (statuses[border - 1], statuses[border]) is not (:good, :weak) | (:weak, :good) { continue }
    for cell in reverse cells[..border].last_items(reach) {
      if not is_unmeasured(evidence, cell) { break }
      found.push(cell)
    }

    for cell in cells[border..].first_items(reach) {
      if not is_unmeasured(evidence, cell) { break }
      found.push(cell)
    }
  }

  found
}

fn is_unmeasured(evidence: Evidence, cell: Cell) -> Bool {
  evidence.findings.get(cell)?.standing is none | some(:past_failure)
}

fn Outlook.update_needs(edit self, estimator: Estimator) {
  var needs = Needs {}
  for route in @supposed.plan.layout.routes {
    cells = route.cells()
    needs.add_route(@supposed, cells, @statuses_of(cells))
  }

  threshold_dbm = @supposed.plan.layout.criteria.weak_below_dbm
  earlier = replace(edit @needs, Needs {})
  for cell, _ in earlier.reasons {
    if not needs.reasons.has(cell) { @set_uncertainty(cell, 0.0) }
  }

  for cell, _ in needs.reasons {
    if earlier.reasons.has(cell) { continue }
    @set_uncertainty(cell, survey.uncertainty(estimator.at(cell), threshold_dbm))
  }

  for cell in earlier.stretch_ends.difference(needs.stretch_ends) { @add_to_gains(cell, 0.0, -1) }
  for cell in needs.stretch_ends.difference(earlier.stretch_ends) { @add_to_gains(cell, 0.0, 1) }

  @needs = needs
}

fn Outlook.set_uncertainty(edit self, cell: Cell, uncertainty: F64) {
  @add_to_gains(cell, uncertainty - @uncertainties.at(cell), 0)
  @uncertainties.set(cell, uncertainty)
}

// Passes a change at one cell on to each spot that would settle it.
fn Outlook.add_to_gains(edit self, cell: Cell, uncertainty: F64, stretch_ends: Int) {
  if @gains.is_empty() { return }
  layout = @supposed.plan.layout
  for spot in layout.cells_within(layout.criteria.good_within_cm, cell) {
    edit gain = @gains.get(spot) else continue
    if not @supposed.is_in_range(cell, spot) { continue }
    gain.uncertainty += uncertainty
    gain.stretch_ends += stretch_ends
  }
}

// Every stop can be walked to from every other, so a cell's spot doesn't depend on `distances`.
fn Outlook.best_spot(edit self, distances: Distances, is_at_an_edge: Bool) -> (Cell, Reason)? {
  var candidates = List<(Cell, Reason)>(), is_edge_unfinished = false
  span = survey.span_of(@supposed.plan.layout)
  for cell in @edges {
    steps = distances.steps_to(cell) else continue
    candidates.push((cell, @reason_on_edge(cell)))
    if is_at_an_edge and steps <= span { is_edge_unfinished = true }
  }

  for cell, reason in @needs.reasons {
    // Where routes are close together, exploring could otherwise draw them away from an edge.
    if reason is :unknown and is_edge_unfinished { continue }
    found = @spots.get_or_insert_by(cell, () => survey.spot_for(@supposed, distances, cell))
    spot = found else continue
    candidates.push((spot, reason))
    if reason is :unknown and not @gains.has(spot) {
      @gains[spot] = survey.gain_at(@supposed, @needs, @uncertainties, spot)
    }
  }

  candidates.max_by(((spot, reason)) => {
    gain = if reason is :unknown { @gains.get(spot) } else { none }
    steps = distances.steps_to(spot) else panic("a spot can be reached")
    survey.appeal(@supposed.plan.layout, gain, steps)
  })
}

fn Outlook.first_edge_on(self, walk: [Cell]) -> (Cell, Reason)? {
  cell = try walk.first_where(passed => @edges.has(passed))
  (cell, @reason_on_edge(cell))
}

fn Outlook.reason_on_edge(self, cell: Cell) -> Reason {
  if @needs.reasons.get(cell) == :recheck { :recheck } else { :edge }
}
