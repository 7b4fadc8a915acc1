// Why the places that are left to try show whether passes could make a cell good.
part of survey

// They're just those within reach that could rule out a failure, and have no reading for the cell.
spec fn are_left_to_try(
  evidence: Evidence,
  distances: Distances,
  cell: Cell,
  places: [Cell],
) -> Bool {
  every place: Cell {
    places.has(place)
      == (distances.reaches(place)
        and evidence.plan.layout.ground.has(place)
        and is_near_and_in_sight(evidence.plan, cell, place)
        and could_rule_out_a_failure(evidence, cell, place)
        and not evidence.has_reading_for(cell, place))
  }
}

proof fn passes_by_places(
  evidence: Evidence,
  distances: Distances,
  cell: Cell,
  doubt: Doubt,
  places: [Cell],
  for_passes: [Cell],
) {
  require evidence.are_in_the_way(doubt.failures, cell)
  require are_left_to_try(evidence, distances, cell, places)
  require every place: Cell {
    for_passes.has(place) == (places.has(place) and not evidence.has_standing_failure_at(place))
  }

  claim could_passes_make_good(evidence, distances, cell) == every failed_at in doubt.failures {
    any place in for_passes { is_on_or_between(cell, place, failed_at) }
  }

  prove every failure in evidence.readings {
    every place: Cell {
      if evidence.is_in_the_way(failure, cell) {
        (distances.reaches(place) and would_pass_rule_out(evidence, cell, place, failure.at))
          == (for_passes.has(place) and is_on_or_between(cell, place, failure.at))
      }
    }
  } by {
    measured_place_rules_nothing_out(evidence, cell, place, failure)
  }
}
