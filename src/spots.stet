// Finds the spot to measure at for a cell, which is somewhere else if it can't be walked to.
part specs/spots, proofs/settling

import ./evidence {
  Doubt, Evidence, good_takes_a_new_pass, is_near_and_in_sight, measured_place_rules_nothing_out,
  unknown_has_a_failure,
}
import ./geometry {
  is_nearer, is_nearer_spec, is_on_or_between, is_on_or_between_spec, nearer_by_squares, nearest_of,
}
import ./grid { Cell }
import ./walking { Distances, can_walk }

// Where to measure for a cell: on it, or else as near to it as the technician can get, and then
// toward each failure that's in the way, while that could settle it. No place is tried twice, which
// is why a survey ends.
pub fn spot_for(evidence: Evidence, distances: Distances, cell: Cell) -> Cell? {
  require evidence.plan.layout.ground.has(cell)
  claim if result is none { is_beyond_help(evidence, cell, at => distances.reaches(at)) }
  claim if result is some(spot) {
    distances.reaches(spot)
      and is_near_and_in_sight(evidence.plan, cell, spot)
      and (evidence.has_current_reading_at(cell)
        or not evidence.is_measured_since(spot, evidence.plan.revision))
  }

  // After the nearest, a failure at the spot would make the cell weak, or passes could make it
  // good.
  claim if result is some(spot) and not distances.reaches(cell) {
    not has_nearer_pass(evidence, cell, spot)
      or could_passes_make_good(evidence, cell, at => distances.reaches(at))
      or every place: Cell {
        if distances.reaches(place)
            and evidence.plan.layout.ground.has(place)
            and is_near_and_in_sight(evidence.plan, cell, place) {
          not is_nearer_spec(cell, place, spot)
        }
      }
  }

  if distances.steps_to(cell) is not none { return cell }
  if evidence.findings.has(cell) { return none }

  nearest = try nearest_in_range(evidence, distances, cell)
  if not evidence.is_measured_since_opening_of(cell, nearest) { return nearest }
  if evidence.status(cell) is not :unknown { return none }
  spot_toward_a_failure(evidence, distances, cell)
}

fn spot_toward_a_failure(evidence: Evidence, distances: Distances, cell: Cell) -> Cell? {
  claim if result is some(spot) {
    distances.reaches(spot)
      and is_near_and_in_sight(evidence.plan, cell, spot)
      and not evidence.is_measured_since_opening_of_spec(cell, spot)
      and (not has_nearer_pass(evidence, cell, spot)
        or could_passes_make_good(evidence, cell, at => distances.reaches(at)))
  }

  claim every place: Cell {
    if distances.reaches(place)
        and evidence.plan.layout.ground.has(place)
        and is_near_and_in_sight(evidence.plan, cell, place)
        and could_rule_out_a_failure(evidence, cell, place) {
      result is not none
        or evidence.is_measured_since_opening_of_spec(cell, place)
        or (has_nearer_pass(evidence, cell, place)
          and not could_passes_make_good(evidence, cell, at => distances.reaches(at)))
    }
  }

  (layout, doubt) = (evidence.plan.layout, evidence.doubt_about(cell))
  places = layout.cells_within_required_distance(cell).filter(place => {
    distances.steps_to(place) is not none
      and not evidence.is_measured_since_opening_of(cell, place)
      and doubt.failures.any(failed_at => is_on_or_between(cell, place, failed_at))
      and evidence.is_in_range(cell, place)
  })

  prove are_left_to_try(evidence, distances, cell, places)

  // A failure makes the cell weak only if no pass is nearer.
  nearest = try nearest_of(places, cell)
  if not doubt.passes.any(pass => is_nearer(cell, pass, nearest)) { return nearest }
  prove has_nearer_pass(evidence, cell, nearest)
  prove every place in places { has_nearer_pass(evidence, cell, place) }

  // Otherwise it takes a pass toward each failure, and none counts where a failure stands.
  for_passes = places.filter(place => evidence.kind_at(place) != :standing_failure)
  proof passes_by_places(evidence, distances, cell, doubt, places, for_passes)
  if doubt.failures.all(
    failed_at => for_passes.any(place => is_on_or_between(cell, place, failed_at))
  ) {
    nearest_of(for_passes, cell)
  } else {
    none
  }
}

fn nearest_in_range(evidence: Evidence, distances: Distances, cell: Cell) -> Cell? {
  claim if result is some(spot) {
    distances.reaches(spot) and is_near_and_in_sight(evidence.plan, cell, spot)
  }

  claim every place: Cell {
    if distances.reaches(place)
        and evidence.plan.layout.ground.has(place)
        and is_near_and_in_sight(evidence.plan, cell, place) {
      result is some(spot) and not is_nearer_spec(cell, place, spot)
    }
  }

  layout = evidence.plan.layout
  places = layout.cells_within_required_distance(cell)
    .filter(other => distances.steps_to(other) is not none)
    .sorted_by(other => other.squared_distance(cell))
  prove every j in 0..places.size {
    every i in 0..=j { not is_nearer_spec(cell, places[j], places[i]) }
  } by {
    nearer_by_squares(cell, places[j], places[i])
  }

  places.first_where(other => evidence.is_in_range(cell, other))
}
