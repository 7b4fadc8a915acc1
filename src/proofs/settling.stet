// When passes within reach could still make a cell good, and why none is given up while they could.
part of spots

// They're just those within reach that could rule out a failure, and have no reading for the cell.
spec fn are_left_to_try(
  evidence: Evidence,
  distances: Distances,
  cell: Cell,
  places: [Cell],
) -> Bool {
  every place: Cell {
    places.has(place)
      == (distances.reaches(place)
        and evidence.plan.layout.ground.has(place)
        and is_near_and_in_sight(evidence.plan, cell, place)
        and could_rule_out_a_failure(evidence, cell, place)
        and not evidence.is_measured_since_opening_of_spec(cell, place))
  }
}

proof fn passes_by_places(
  evidence: Evidence,
  distances: Distances,
  cell: Cell,
  doubt: Doubt,
  places: [Cell],
  for_passes: [Cell],
) {
  require evidence.are_in_the_way(doubt.failures, cell)
  require are_left_to_try(evidence, distances, cell, places)
  require every place: Cell {
    for_passes.has(place) == (places.has(place) and not evidence.has_standing_failure_at(place))
  }

  claim could_passes_make_good(evidence, cell, at => distances.reaches(at))
    == every failed_at in doubt.failures {
      any place in for_passes { is_on_or_between_spec(cell, place, failed_at) }
    }

  prove every failure in evidence.readings {
    every place: Cell {
      if evidence.is_in_the_way(failure, cell) {
        (distances.reaches(place) and would_pass_rule_out(evidence, cell, place, failure.at))
          == (for_passes.has(place) and is_on_or_between_spec(cell, place, failure.at))
      }
    }
  } by {
    measured_place_rules_nothing_out(evidence, cell, place, failure)
  }
}

// After `out_of_reach`, no readings at places that they can walk to make an unknown cell good.
pub proof fn no_reading_within_reach_helps(
  before: Evidence,
  after: Evidence,
  position: Cell,
  cell: Cell,
) {
  spec ground = before.plan.layout.ground

  require before.due_status(cell) is :unknown
    and is_beyond_help(before, cell, at => can_walk(ground, position, at))
  require after.adds_to(before) and ground.has(cell)
  require every reading in after.readings {
    before.readings.has(reading) or can_walk(ground, position, reading.at)
  }

  claim after.due_status(cell) is not :good

  prove every failure in before.readings {
    every place: Cell {
      if before.is_in_the_way(failure, cell)
          and before.is_measured_since_opening_of_spec(cell, place) {
        not would_pass_rule_out(before, cell, place, failure.at)
      }
    }
  } by {
    measured_place_rules_nothing_out(before, cell, place, failure)
  }

  good_takes_a_new_pass(before, after, cell)
  if before.has_ever_failed_at(cell) { return }
  unknown_has_a_failure(before, cell)
  prove if any failure in before.readings { before.is_in_the_way(failure, cell) } {
    not could_passes_make_good(before, cell, at => can_walk(ground, position, at))
  }
}
