// Chooses among the spots that would be of use, for `next` and for each stop of a round.
import ./estimate { Estimate, most_spread_db }
import ./evidence { Evidence }
import ./grid { Cell, Grid }
import ./layout { Layout }
import ./needs { Needs, Reason }
import ./walking { Distances }

// `steps` is the length of the walk there.
pub data Candidate { spot: Cell, reason: Reason, steps: Size }

// Returns a candidate for each cell that needs a reading, unless it's given no spot.
pub fn candidates_for(
  needs: Needs,
  distances: Distances,
  spot_for: fn(Cell, Reason) -> Cell?,
) -> List<Candidate> {
  needs.reasons.filter_map((cell, reason) => {
    spot = try spot_for(cell, reason)
    Candidate { spot, reason, steps: distances.steps_to(spot) else panic("a spot can be reached") }
  })
}

// The candidate whose worth best makes up for the walk there. A gain is slow to work out, so it's
// only asked for where it could decide.
pub fn best_of(layout: Layout, candidates: [Candidate], gain_of: fn(Cell) -> Gain) -> Candidate? {
  claim (result is none) == candidates.is_empty()
  claim if result is some(best) { candidates.has(best) }

  shortlist(layout, candidates).max_by(candidate => {
    gain = if candidate.reason is :unknown { some(gain_of(candidate.spot)) } else { none }
    appeal(layout, gain, candidate.steps)
  })
}

// Between close routes, exploring can be worth more than any edge. So it isn't considered while an
// edge or a recheck is within a walk of twice the required distance.
fn shortlist(layout: Layout, candidates: [Candidate]) -> List<Candidate> {
  claim result.is_empty() == candidates.is_empty()
  claim every candidate in result { candidates.has(candidate) }

  most_cm = 2 * layout.criteria.good_within_cm
  urgent = candidates.filter(candidate => candidate.reason is not :unknown)
  if urgent.any(candidate => candidate.steps * layout.cell_cm <= most_cm) {
    urgent
  } else {
    candidates
  }
}

// A round has one more reason not to explore, which `next` lacks since it doesn't know the last
// spot. Straight after a stop on an edge, it keeps to the edges while one of their cells is within
// a span. That can be a step farther than `shortlist` looks: with a required distance of 5 cells,
// it's 11 steps and not 10.
pub fn is_edge_unfinished(layout: Layout, last_reason: Reason?, on_edges: [Candidate]) -> Bool {
  last_reason == :edge and on_edges.any(candidate => candidate.steps <= span_of(layout))
}

// How well a spot's worth makes up for the walk there. Only one that explores has a gain.
fn appeal(layout: Layout, gain: Gain?, steps: Int) -> F64 {
  span = F64(span_of(layout))
  worth = match gain {
    // A reading in the middle of an unknown stretch leaves a piece to come back for.
    some(Gain { uncertainty: total, stretch_ends }) => if stretch_ends > 0 {
      total
    } else {
      total / 2.0
    }

    // An edge or a recheck settles few cells, but is worth more than a full span. Otherwise the
    // technician would leave each patch half outlined, and have to come back.
    none => 2.0 * span
  }

  // A spot that's worth twice as much may be one span farther away.
  worth.log2() - F64(steps) / span
}

// How many cells of a straight route one reading can settle.
fn span_of(layout: Layout) -> Int { 2 * layout.required_cells() + 1 }

// What a reading would settle, added up over the cells in range that need one.
pub data Gain { uncertainty: F64, stretch_ends: Int }

pub fn gain_at(evidence: Evidence, needs: Needs, uncertainties: Grid<F64>, spot: Cell) -> Gain {
  layout = evidence.plan.layout
  settled = layout.cells_within_required_distance(spot)
    .filter(cell => uncertainties.at(cell) > 0.0 and evidence.is_in_range(cell, spot))
  Gain {
    uncertainty: settled.sum(cell => uncertainties.at(cell)),
    stretch_ends: settled.count(cell => needs.stretch_ends.has(cell)),
  }
}

// From 0 to 1. It's highest far from any reading, where the estimate is near the threshold.
pub fn uncertainty(estimate: Estimate, threshold_dbm: Int) -> F64 {
  margin = F64(estimate.dbm - threshold_dbm) / estimate.spread_db
  estimate.spread_db / most_spread_db * (1.0 + (-margin * margin / 2.0).exp()) / 2.0
}
