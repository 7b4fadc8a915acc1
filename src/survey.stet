// Advises a technician where to measure next, or that nothing is left for them.
import ./choice { Candidate }
import ./estimate { Estimate, Estimator }
import ./evidence { Evidence }
import ./grid { Cell, Grid }
import ./layout { Ground }
import ./needs { Needs, Reason, is_at_border, is_unknown_route_cell, needs_of }
import ./spots { is_beyond_help, is_measured_from_outside, spot_for }
import ./walking { Distances, can_walk, is_open, is_safe_walk }

// `walk` begins where the technician stands, and ends at the spot.
pub data Suggestion { spot: Cell, reason: Reason, walk: List<Cell>, estimate: Estimate }

pub spec fn Suggestion.leads_safely_from(self, position: Cell, ground: Grid<Ground>) -> Bool {
  is_safe_walk(ground, @walk) and @walk.first() == position and @walk.last() == @spot
}

pub type Advice =
  | measure(Suggestion)
  | held  // What's left for them is in other people's rounds.
  | done
  | out_of_reach  // They can't walk to what's still unknown, or do more for it from nearby.

// The advice for someone who leaves the `held` cells to others, and supposes that they'll pass.
// Only the choice of a spot rests on that.
pub fn advise_around(evidence: Evidence, held: [Cell], position: Cell) -> Advice? {
  claim if held.is_empty() { identical(result, advise(evidence, position)) }
  claim (result is not none) == is_open(evidence.plan.layout.ground, position)

  // A spot is nobody else's, and is as safe and as new as it would be with nothing held.
  claim if result is some(:measure(suggestion)) {
    not held.has(suggestion.spot)
      and not evidence.is_measured_in_latest_revision(suggestion.spot)
      and suggestion.leads_safely_from(position, evidence.plan.layout.ground)
  }

  // No supposed pass ends a survey, or keeps it from ending.
  claim if result is some(:done | :out_of_reach) { identical(result, advise(evidence, position)) }
  claim if result is some(:held) {
    not held.is_empty() and advise(evidence, position) is some(:measure(_))
  }

  if held.is_empty() { return advise(evidence, position) }
  if advise(evidence.supposing_passes(held), position) is some(:measure(suggestion)) {
    return :measure(Suggestion { ..suggestion, estimate: Estimator(evidence).at(suggestion.spot) })
  }

  advice = try advise(evidence, position)
  if advice is :measure(_) { :held } else { advice }
}

// Returns none if the technician may not be where they say they are.
pub fn advise(evidence: Evidence, position: Cell) -> Advice? {
  claim if result is some(:measure(suggestion)) {
    suggestion.leads_safely_from(position, evidence.plan.layout.ground)
  }

  claim (result is not none) == is_open(evidence.plan.layout.ground, position)
  claim result is not some(:held)

  // It's done only when no route has an unknown cell, and out of reach only while one has.
  claim if result is some(:done | :out_of_reach) {
    (result == :out_of_reach) == any cell: Cell { is_unknown_route_cell(evidence, cell) }
  }

  // It gives up on an unknown cell only if they can't walk to it, and it either needs a reading on
  // that very cell or has one already from each useful place in range that they can walk to. Those
  // are the nearest, and any that could rule out a failure, unless a failure there wouldn't make
  // the cell weak and passes can't make it good.
  claim if result == :out_of_reach {
    every cell: Cell {
      if is_unknown_route_cell(evidence, cell) {
        is_beyond_help(evidence, cell, at => can_walk(evidence.plan.layout.ground, position, at))
      }
    }
  }

  // It doesn't stop until each side of a border between good and weak has been measured, on that
  // cell if they can walk to it, and otherwise from as near as they can get.
  claim if result is some(:done | :out_of_reach) {
    every route in evidence.plan.layout.routes {
      every index, cell in route.cells() {
        if is_at_border(evidence, route.cells(), index) {
          evidence.has_current_reading_at(cell)
            or is_measured_from_outside(evidence, position, cell)
        }
      }
    }
  }

  // Nobody is sent back to a spot whose reading from the latest revision still counts.
  claim if result is some(:measure(suggestion)) {
    not evidence.is_measured_since(suggestion.spot, evidence.plan.revision)
  }

  ground = evidence.plan.layout.ground
  distances = try walking.distances_from(ground, position)
  estimator = Estimator(evidence)
  needs = needs_of(evidence)
  Candidate { spot, reason, .. } = best_spot(estimator, distances, needs) else {
    prove every cell, _ in needs.reasons {
      is_beyond_help(evidence, cell, at => distances.reaches(at))
    }

    return if needs.reasons.any((cell, _) => evidence.status(cell) is :unknown) {
      :out_of_reach
    } else {
      :done
    }
  }

  :measure(Suggestion {
    spot,
    reason,
    walk: distances.walk_to(ground, spot),
    estimate: estimator.at(spot),
  })
}

// Works out from the evidence all that the choice rests on.
fn best_spot(estimator: Estimator, distances: Distances, needs: Needs) -> Candidate? {
  proved require every cell, _ in needs.reasons {
    not estimator.evidence.has_current_reading_at(cell)
  }

  claim if result is none {
    every cell, _ in needs.reasons {
      is_beyond_help(estimator.evidence, cell, at => distances.reaches(at))
    }
  }

  claim if result is some(best) {
    distances.reaches(best.spot)
      and not estimator.evidence.is_measured_since(best.spot, estimator.evidence.plan.revision)
  }

  evidence = estimator.evidence
  (layout, criteria) = (evidence.plan.layout, evidence.plan.layout.criteria)
  var uncertainties = layout.ground.map_cells(_ => 0.0)
  for cell, _ in needs.reasons {
    uncertainties.set(cell, choice.uncertainty(estimator.at(cell), criteria.weak_below_dbm))
  }

  candidates =
    choice.candidates_for(needs, distances, (cell, _) => spot_for(evidence, distances, cell))
  choice.best_of(layout, candidates, spot => choice.gain_at(evidence, needs, uncertainties, spot))
}
