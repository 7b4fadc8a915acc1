// Why one finding for each cell gives the status that all of the readings would.
part of evidence

pub proof fn own_finding(evidence: Evidence, cell: Cell) {
  spec kind = evidence.findings.get(cell)?.kind
  claim (kind == :standing_failure) == evidence.has_standing_failure_at(cell)
  claim (kind == :current_pass)
    == (evidence.has_current_pass_at(cell) and not evidence.has_standing_failure_at(cell))
  claim if kind is none {
    every reading in evidence.readings {
      reading.at != cell or not is_failure(evidence.plan, reading)
    }
  }

  claim is_near_and_in_sight(evidence.plan, cell, cell)
  claim every other: Cell { other == cell or is_nearer_spec(cell, cell, other) }
}

spec fn are_passes_for(evidence: Evidence, cell: Cell, passes: [Finding]) -> Bool {
  opaque
  (every pass in passes {
    evidence.readings.has(pass.reading) and evidence.vouches_for(pass.reading, cell)
  })
    and every reading in evidence.readings {
      if evidence.vouches_for(reading, cell) {
        any pass in passes { pass.reading.at == reading.at }
      }
    }
}

spec fn are_failures_for(evidence: Evidence, cell: Cell, failures: [Finding]) -> Bool {
  opaque
  (every failure in failures {
    evidence.readings.has(failure.reading)
      and evidence.is_uncleared_failure(failure.reading)
      and is_near_and_in_sight(evidence.plan, cell, failure.reading.at)
      and (failure.kind is not :reopened_failure)
        == is_standing_failure(evidence.plan, failure.reading)
  })
    and every reading in evidence.readings {
      if evidence.is_uncleared_failure(reading)
          and is_near_and_in_sight(evidence.plan, cell, reading.at) {
        any failure in failures {
          failure.reading.at == reading.at
            and (if is_standing_failure(evidence.plan, reading) {
              failure.kind is :standing_failure and failure.reading.revision >= reading.revision
            } else {
              true
            })
        }
      }
    }
}

proof fn weak_by_findings(evidence: Evidence, cell: Cell, passes: [Finding], failures: [Finding]) {
  require are_passes_for(evidence, cell, passes) and are_failures_for(evidence, cell, failures)
  claim evidence.is_weak_from_nearby(cell) == any failure in failures {
    failure.kind is not :reopened_failure
      and not has_reopened_since(evidence.plan, cell, failure.reading)
      and every pass in passes {
        not is_nearer_spec(cell, pass.reading.at, failure.reading.at)
      }
  }
}

proof fn good_by_findings(evidence: Evidence, cell: Cell, passes: [Finding], failures: [Finding]) {
  require are_passes_for(evidence, cell, passes) and are_failures_for(evidence, cell, failures)
  claim evidence.is_good_from_nearby(cell)
    == (passes.size > 0 and every failure in failures {
      any pass in passes {
        is_nearer_spec(cell, pass.reading.at, failure.reading.at)
          and is_nearer_spec(failure.reading.at, pass.reading.at, cell)
      }
    })
}

// A reading that counts for the cell, where no failure stands, is a pass that vouches for it.
pub proof fn measured_place_rules_nothing_out(
  evidence: Evidence,
  cell: Cell,
  place: Cell,
  failure: Reading,
) {
  claim if evidence.readings.has(failure)
      and evidence.is_in_the_way(failure, cell)
      and is_near_and_in_sight(evidence.plan, cell, place)
      and evidence.is_measured_since_opening_of_spec(cell, place)
      and not evidence.has_standing_failure_at(place) {
    place != failure.at
      and not (is_nearer_spec(cell, place, failure.at) and is_nearer_spec(failure.at, place, cell))
  }
}

// Only readings have been added.
pub spec fn Evidence.adds_to(self, before: Evidence) -> Bool {
  identical(@plan, before.plan)
    and @now == before.now
    and every reading in before.readings { @readings.has(reading) }
}

// What it takes for an unknown cell to become good, with nothing measured on it.
pub proof fn good_takes_a_new_pass(before: Evidence, after: Evidence, cell: Cell) {
  require after.adds_to(before) and before.due_status(cell) is :unknown
  require every reading in after.readings { reading.at != cell or before.readings.has(reading) }

  spec is_good = after.due_status(cell) is :good

  claim if is_good { not before.has_ever_failed_at(cell) }

  claim if is_good {
    any pass in after.readings {
      not before.readings.has(pass) and is_near_and_in_sight(before.plan, cell, pass.at)
    }
  }

  claim every failure in before.readings {
    if is_good and before.is_in_the_way(failure, cell) {
      any pass in after.readings { is_new_pass_toward(before, pass, cell, failure.at) }
    }
  }

  if not is_good { return }
  prove after.is_good_from_nearby(cell)
  prove every pass in before.readings {
    if after.vouches_for(pass, cell) { before.vouches_for(pass, cell) }
  }

  prove every failure in before.readings {
    if before.is_in_the_way(failure, cell) {
      any pass in after.readings { is_new_pass_toward(before, pass, cell, failure.at) }
    }
  } by {
    failure_takes_a_new_pass(before, after, cell, failure)
  }
}

pub spec fn is_new_pass_toward(
  before: Evidence,
  pass: Reading,
  cell: Cell,
  failed_at: Cell,
) -> Bool {
  not before.readings.has(pass)
    and is_near_and_in_sight(before.plan, cell, pass.at)
    and not before.has_standing_failure_at(pass.at)
    and (pass.at == failed_at
      or (is_nearer_spec(cell, pass.at, failed_at) and is_nearer_spec(failed_at, pass.at, cell)))
}

proof fn failure_takes_a_new_pass(before: Evidence, after: Evidence, cell: Cell, failure: Reading) {
  require after.adds_to(before) and after.is_good_from_nearby(cell)
  require before.readings.has(failure) and before.is_in_the_way(failure, cell)
  claim any pass in after.readings { is_new_pass_toward(before, pass, cell, failure.at) }

  // Either its own cell has passed, or a pass lies between.
  if not before.has_standing_failure_at(failure.at) and after.has_current_pass_at(failure.at) {
    prove not before.has_current_pass_at(failure.at)
    return
  }

  prove any pass in after.readings {
    after.vouches_for(pass, cell)
      and is_nearer_spec(cell, pass.at, failure.at)
      and is_nearer_spec(failure.at, pass.at, cell)
  }

  prove every pass in after.readings {
    if after.vouches_for(pass, cell) { before.vouches_for(pass, cell) }
  }
}

// A cell that has a reading in range is only unknown because of a failure.
pub proof fn unknown_has_a_failure(evidence: Evidence, cell: Cell) {
  require evidence.due_status(cell) is :unknown and not evidence.has_ever_failed_at(cell)
  claim every place: Cell {
    if is_near_and_in_sight(evidence.plan, cell, place)
        and evidence.is_measured_since_opening_of_spec(cell, place) {
      any failure in evidence.readings { evidence.is_in_the_way(failure, cell) }
    }
  }

  if any failure in evidence.readings { evidence.is_in_the_way(failure, cell) } { return }
  prove not evidence.is_good_from_nearby(cell)
  prove every failure in evidence.readings {
    not (is_standing_failure(evidence.plan, failure)
      and is_near_and_in_sight(evidence.plan, cell, failure.at))
  }
}
