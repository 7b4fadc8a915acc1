// Picks the next measuring spot.
import ./estimate { Estimate, Estimator, most_spread_db }
import ./evidence { Evidence, Finding, Status }
import ./grid { Cell, Grid }
import ./walking { Distances, is_safe_walk }

// Why a cell needs a reading. An edge is where a weak stretch ends, and a recheck is a failure that
// has reopened.
pub type Reason = unknown | edge | recheck

// `walk` begins where the technician stands, and ends at the spot.
pub data Suggestion { spot: Cell, reason: Reason, walk: List<Cell>, estimate: Estimate }

pub type Advice =
  | measure(Suggestion)
  | done
  | out_of_reach  // What's still unknown can't be settled from anywhere that they can walk to.

// Returns none if the technician may not be where they say they are.
pub fn advise(evidence: Evidence, position: Cell) -> Advice? {
  claim if result is some(:measure(suggestion)) {
    is_safe_walk(evidence.plan.layout.ground, suggestion.walk)
      and suggestion.walk.first() == position
      and suggestion.walk.last() == suggestion.spot
  }

  ground = evidence.plan.layout.ground
  distances = try walking.distances_from(ground, position)
  estimator = Estimator(evidence)
  needs = needs_of(evidence)
  (spot, reason) = best_spot(estimator, distances, needs) else {
    return if needs.reasons.any((cell, _) => evidence.status(cell) is :unknown) {
      :out_of_reach
    } else {
      :done
    }
  }

  :measure(Suggestion {
    spot,
    reason,
    walk: distances.walk_to(ground, spot),
    estimate: estimator.at(spot),
  })
}

// The cells on the routes that need a reading, and those of them at which a stretch ends.
data Needs { reasons: Map<Cell, Reason> = Map(), stretch_ends: Set<Cell> = Set() }

fn needs_of(evidence: Evidence) -> Needs {
  var needs = Needs {}
  for route in evidence.plan.layout.routes {
    cells = route.cells()
    statuses = cells.map(cell => evidence.status(cell))
    for index, cell in cells {
      beside = statuses[max(index - 1, 0)..min(index + 2, cells.size)]
      reason = reason_to_measure(evidence.findings.get(cell), statuses[index], beside) else continue

      // Where routes cross, a cell may be an edge on just one of them.
      if needs.reasons.get(cell) != :edge { needs.reasons[cell] = reason }
      if beside != [:unknown, :unknown, :unknown] { needs.stretch_ends.add(cell) }
    }
  }

  needs
}

// `beside` has the statuses of the cell and its neighbors on the route.
fn reason_to_measure(own: Finding?, status: Status, beside: [Status]) -> Reason? {
  if own is some(finding) {
    return if finding.standing is :past_failure { :recheck } else { none }
  }

  // A weak stretch reaches halfway from its last failure to the next pass. Measuring at that border
  // halves the gap, until the two are next to each other.
  if beside.has(if status is :weak { :good } else { :weak }) { return :edge }
  if status is :unknown { :unknown } else { none }
}

// Where to measure for a cell: on it, or else as near to it as the technician can get. Returns none
// if another reading there would say nothing new, which is why a survey ends.
fn spot_for(evidence: Evidence, distances: Distances, cell: Cell) -> Cell? {
  if distances.steps_to(cell) is not none { return cell }
  if evidence.status(cell) is not :unknown or evidence.findings.has(cell) { return none }

  layout = evidence.plan.layout
  spot = try layout.cells_within(layout.criteria.good_within_cm, cell)
    .filter(other => distances.steps_to(other) is not none)
    .sorted_by(other => other.squared_distance(cell))
    .first_where(other => evidence.is_in_range(cell, other))
  finding = evidence.findings.get(spot) else return spot
  if finding.standing is :failure or evidence.speaks_for(finding, cell) { none } else { spot }
}

// From 0 to 1. It's highest far from any reading, where the estimate is near the threshold.
fn uncertainty(estimate: Estimate, threshold_dbm: Int) -> F64 {
  margin = F64(estimate.dbm - threshold_dbm) / estimate.spread_db
  estimate.spread_db / most_spread_db * (1.0 + (-margin * margin / 2.0).exp()) / 2.0
}

// The spot whose worth best makes up for the walk there.
fn best_spot(estimator: Estimator, distances: Distances, needs: Needs) -> (Cell, Reason)? {
  evidence = estimator.evidence
  (layout, criteria) = (evidence.plan.layout, evidence.plan.layout.criteria)
  var uncertainties = layout.ground.map_cells(_ => 0.0)
  for cell, _ in needs.reasons {
    uncertainties.set(cell, uncertainty(estimator.at(cell), criteria.weak_below_dbm))
  }

  // How many cells of a straight route one reading can settle.
  span = F64(2 * (criteria.good_within_cm / layout.cell_cm) + 1)

  candidates =
    needs.reasons.filter_map((cell, reason) => (try spot_for(evidence, distances, cell), reason))
  candidates.max_by(((spot, reason)) => {
    // An edge or a recheck settles few cells, but is worth more than a full span. Otherwise the
    // technician would leave each patch half outlined, and have to come back.
    worth = if reason is :unknown {
      worth_of_exploring(evidence, needs, uncertainties, spot)
    } else {
      2.0 * span
    }

    // A spot that's worth twice as much may be one span farther away.
    steps = distances.steps_to(spot) else panic("a spot can be reached")
    worth.log2() - F64(steps) / span
  })
}

// The uncertainty that a reading would settle.
fn worth_of_exploring(
  evidence: Evidence,
  needs: Needs,
  uncertainties: Grid<F64>,
  spot: Cell,
) -> F64 {
  layout = evidence.plan.layout
  settled = layout.cells_within(layout.criteria.good_within_cm, spot)
    .filter(cell => uncertainties.at(cell) > 0.0 and evidence.is_in_range(cell, spot))
  total = settled.sum(cell => uncertainties.at(cell))

  // A reading in the middle of an unknown stretch leaves a piece to come back for.
  if settled.any(cell => needs.stretch_ends.has(cell)) { total } else { total / 2.0 }
}
