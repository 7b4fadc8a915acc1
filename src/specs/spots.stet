// Which places are of use for a cell, and when none is left, for the claims.
part of spots

// Someone who can get to just those places has nothing more to measure for the cell, which isn't
// one of them. If it has a reading of its own, none from nearby counts. Otherwise it has been
// measured from the nearest place in range, and from each other place that could still settle it.
//
// `spot_for` says this of the cells that its search reached. The advice says it of the cells that
// have a safe walk, so that its claim doesn't take the search's word for those.
pub spec fn is_beyond_help(evidence: Evidence, cell: Cell, can_get_to: fn(Cell) -> Bool) -> Bool {
  opaque
  not can_get_to(cell)
    and (evidence.has_current_reading_at(cell)
      or evidence.has_ever_failed_at(cell)
      or every place: Cell {
        if can_get_to(place)
            and evidence.plan.layout.ground.has(place)
            and is_near_and_in_sight(evidence.plan, cell, place) {
          is_measured_as_near(evidence, cell, place)
            and (evidence.due_status(cell) is not :unknown
              or evidence.is_measured_since_opening_of_spec(cell, place)
              or not could_rule_out_a_failure(evidence, cell, place)
              or (has_nearer_pass(evidence, cell, place)
                and not could_passes_make_good(evidence, cell, can_get_to)))
        }
      })
}

// Each failure that keeps the cell from being good would be ruled out by a pass within reach.
spec fn could_passes_make_good(
  evidence: Evidence,
  cell: Cell,
  can_get_to: fn(Cell) -> Bool,
) -> Bool {
  opaque
  every failure in evidence.readings {
    if evidence.is_in_the_way(failure, cell) {
      any place: Cell {
        can_get_to(place) and would_pass_rule_out(evidence, cell, place, failure.at)
      }
    }
  }
}

pub spec fn is_measured_from_outside(evidence: Evidence, position: Cell, cell: Cell) -> Bool {
  ground = evidence.plan.layout.ground
  not can_walk(ground, position, cell) and every place: Cell {
    if can_walk(ground, position, place) and is_near_and_in_sight(evidence.plan, cell, place) {
      is_measured_as_near(evidence, cell, place)
    }
  }
}

// A cell in range that's no farther away than `place` has a reading for this cell.
spec fn is_measured_as_near(evidence: Evidence, cell: Cell, place: Cell) -> Bool {
  opaque
  any spot: Cell {
    is_near_and_in_sight(evidence.plan, cell, spot)
      and not is_nearer_spec(cell, place, spot)
      and evidence.is_measured_since_opening_of_spec(cell, spot)
  }
}

// The place is on a failure that keeps the cell from being good, or between the two.
spec fn could_rule_out_a_failure(evidence: Evidence, cell: Cell, place: Cell) -> Bool {
  opaque
  any failure in evidence.readings {
    evidence.is_in_the_way(failure, cell) and is_on_or_between_spec(cell, place, failure.at)
  }
}

// A pass doesn't count where a failure stands.
spec fn would_pass_rule_out(evidence: Evidence, cell: Cell, place: Cell, failed_at: Cell) -> Bool {
  opaque
  evidence.plan.layout.ground.has(place)
    and is_near_and_in_sight(evidence.plan, cell, place)
    and not evidence.has_standing_failure_at(place)
    and is_on_or_between_spec(cell, place, failed_at)
}

// If so, a failure at the place wouldn't make the cell weak.
spec fn has_nearer_pass(evidence: Evidence, cell: Cell, place: Cell) -> Bool {
  opaque
  any pass in evidence.readings {
    evidence.vouches_for(pass, cell) and is_nearer_spec(cell, pass.at, place)
  }
}
