// Plans a whole round of spots, by the survey's rules for the next one.
import ./estimate { Estimator }
import ./evidence { Evidence, Status }
import ./grid { Cell, Grid }
import ./layout { Ground }
import ./survey { Gain, Needs, Reason, Suggestion }
import ./walking { Distances }

pub type Outcome = measure | held | done | out_of_reach

// Each stop's walk begins at the stop before it.
pub data Itinerary { outcome: Outcome, stops: List<Suggestion> }

// Supposes that the `held` cells will pass. Returns none if the technician may not be at `from`.
pub fn plan_round(
  evidence: Evidence,
  held: [Cell],
  from: Cell,
  blocked: [Cell],
  max_stops: Size,
) -> Itinerary? {
  ground = walking.with_blocked(evidence.plan.layout.ground, blocked)
  start = try walking.distances_from(ground, from)
  stops = choose_stops(evidence, held, ground, start, max_stops)
  outcome: Outcome = if not stops.is_empty() {
    :measure
  } else if not held.is_empty() and not choose_stops(evidence, [], ground, start, 1).is_empty() {
    :held
  } else if has_unknown_route_cell(evidence) {
    :out_of_reach
  } else {
    :done
  }

  Itinerary { outcome, stops }
}

fn has_unknown_route_cell(evidence: Evidence) -> Bool {
  evidence.plan.layout.routes.any(
    route => route.cells().any(cell => evidence.status(cell) is :unknown)
  )
}

fn choose_stops(
  evidence: Evidence,
  held: [Cell],
  ground: Grid<Ground>,
  start: Distances,
  max_stops: Size,
) -> List<Suggestion> {
  estimator = Estimator(evidence)
  var outlook = Outlook(evidence.supposing_passes(held))
  var distances = copy start, stops = List<Suggestion>()
  while stops.size < max_stops {
    outlook.update_needs(estimator)
    (spot, reason) = outlook.best_spot(distances) else break
    walk = distances.walk_to(ground, spot)
    stops.push(Suggestion { spot, reason, walk, estimate: estimator.at(spot) })
    outlook.suppose_pass(spot)
    distances = walking.distances_from(ground, spot) else panic("a stop is on an open cell")
  }

  stops
}

// The survey as it will stand if the stops so far pass. Working that out afresh for each stop would
// take minutes on a large floor, so this keeps whatever is out of the latest stop's range.
type Outlook {
  supposed: Evidence,
  statuses: Map<Cell, Status>,  // of the routes' cells
  needs: Needs = Needs {},
  uncertainties: Grid<F64>,  // by the real readings, and 0 for a cell that needs none

  // These are filled in as they're asked for.
  spots: Map<Cell, Cell?> = Map(),  // where to measure for a cell
  gains: Map<Cell, Gain> = Map(),   // what a reading at a spot would settle
}

fn Outlook.new(take supposed: Evidence) -> Outlook {
  cells = supposed.plan.layout.routes.flat_map(route => route.cells())
  statuses = Map.of(cells, cell => (cell, supposed.status(cell)))
  uncertainties = supposed.plan.layout.ground.map_cells(_ => 0.0)
  Outlook { supposed, statuses, uncertainties }
}

fn Outlook.suppose_pass(edit self, spot: Cell) {
  @supposed.suppose_pass(spot)
  layout = @supposed.plan.layout
  for cell in layout.cells_within(layout.criteria.good_within_cm, spot) {
    _ = @spots.swap_remove(cell)

    // One more pass leaves a good cell good.
    if @statuses.get(cell) is some(:weak | :unknown) { @statuses[cell] = @supposed.status(cell) }
  }
}

fn Outlook.update_needs(edit self, estimator: Estimator) {
  var needs = Needs {}
  for route in @supposed.plan.layout.routes {
    cells = route.cells()
    statuses = cells.map(cell => @statuses.get(cell) else panic("a route's cell has a status"))
    needs.add_route(@supposed, cells, statuses)
  }

  threshold_dbm = @supposed.plan.layout.criteria.weak_below_dbm
  earlier = replace(edit @needs, Needs {})
  for cell, _ in earlier.reasons {
    if not needs.reasons.has(cell) { @set_uncertainty(cell, 0.0) }
  }

  for cell, _ in needs.reasons {
    if earlier.reasons.has(cell) { continue }
    @set_uncertainty(cell, survey.uncertainty(estimator.at(cell), threshold_dbm))
  }

  for cell in earlier.stretch_ends.difference(needs.stretch_ends) { @add_to_gains(cell, 0.0, -1) }
  for cell in needs.stretch_ends.difference(earlier.stretch_ends) { @add_to_gains(cell, 0.0, 1) }

  @needs = needs
}

fn Outlook.set_uncertainty(edit self, cell: Cell, uncertainty: F64) {
  @add_to_gains(cell, uncertainty - @uncertainties.at(cell), 0)
  @uncertainties.set(cell, uncertainty)
}

// Passes a change at one cell on to each spot that would settle it.
fn Outlook.add_to_gains(edit self, cell: Cell, uncertainty: F64, stretch_ends: Int) {
  if @gains.is_empty() { return }
  layout = @supposed.plan.layout
  for spot in layout.cells_within(layout.criteria.good_within_cm, cell) {
    edit gain = @gains.get(spot) else continue
    if not @supposed.is_in_range(cell, spot) { continue }
    gain.uncertainty += uncertainty
    gain.stretch_ends += stretch_ends
  }
}

// Every stop can be walked to from every other, so a cell's spot doesn't depend on `distances`.
fn Outlook.best_spot(edit self, distances: Distances) -> (Cell, Reason)? {
  var candidates = List<(Cell, Reason)>()
  for cell, reason in @needs.reasons {
    found = @spots.get_or_insert_by(cell, () => survey.spot_for(@supposed, distances, cell))
    spot = found else continue
    candidates.push((spot, reason))
    if reason is :unknown and not @gains.has(spot) {
      @gains[spot] = survey.gain_at(@supposed, @needs, @uncertainties, spot)
    }
  }

  candidates.max_by(((spot, reason)) => {
    gain = if reason is :unknown { @gains.get(spot) } else { none }
    steps = distances.steps_to(spot) else panic("a spot can be reached")
    survey.appeal(@supposed.plan.layout, gain, steps)
  })
}
