// Why one finding for each cell gives the status that all of the readings would.
part of evidence

pub proof fn own_finding(evidence: Evidence, cell: Cell) {
  spec standing = evidence.findings.get(cell)?.standing
  claim (standing == :failure) == evidence.has_standing_failure_at(cell)
  claim (standing == :pass)
    == (evidence.has_current_pass_at(cell) and not evidence.has_standing_failure_at(cell))
  claim if standing is none {
    every reading in evidence.readings {
      reading.at != cell or not is_failure(evidence.plan, reading)
    }
  }

  claim is_near_and_in_sight(evidence.plan, cell, cell)
  claim every other: Cell { other == cell or is_closer(cell, cell, other) }
}

spec fn are_passes_for(evidence: Evidence, cell: Cell, passes: [Finding]) -> Bool {
  opaque
  (every pass in passes {
    evidence.readings.has(pass.reading) and evidence.vouches_for(pass.reading, cell)
  })
    and every reading in evidence.readings {
      if evidence.vouches_for(reading, cell) {
        any pass in passes { pass.reading.at == reading.at }
      }
    }
}

spec fn are_failures_for(evidence: Evidence, cell: Cell, failures: [Finding]) -> Bool {
  opaque
  (every failure in failures {
    evidence.readings.has(failure.reading)
      and evidence.is_uncleared_failure(failure.reading)
      and is_near_and_in_sight(evidence.plan, cell, failure.reading.at)
      and (failure.standing is not :past_failure)
        == is_standing_failure(evidence.plan, failure.reading)
  })
    and every reading in evidence.readings {
      if evidence.is_uncleared_failure(reading)
          and is_near_and_in_sight(evidence.plan, cell, reading.at) {
        any failure in failures {
          failure.reading.at == reading.at
            and (if is_standing_failure(evidence.plan, reading) {
              failure.standing is :failure and failure.reading.revision >= reading.revision
            } else {
              true
            })
        }
      }
    }
}

proof fn weak_by_findings(evidence: Evidence, cell: Cell, passes: [Finding], failures: [Finding]) {
  require are_passes_for(evidence, cell, passes) and are_failures_for(evidence, cell, failures)
  claim evidence.is_weak_from_nearby(cell) == any failure in failures {
    failure.standing is not :past_failure
      and not has_reopened_since(evidence.plan, cell, failure.reading)
      and every pass in passes { not is_closer(cell, pass.reading.at, failure.reading.at) }
  }
}

proof fn good_by_findings(evidence: Evidence, cell: Cell, passes: [Finding], failures: [Finding]) {
  require are_passes_for(evidence, cell, passes) and are_failures_for(evidence, cell, failures)
  claim evidence.is_good_from_nearby(cell)
    == (passes.size > 0 and every failure in failures {
      any pass in passes {
        is_closer(cell, pass.reading.at, failure.reading.at)
          and is_closer(failure.reading.at, pass.reading.at, cell)
      }
    })
}

// A reading that counts for the cell, where no failure stands, is a pass that vouches for it.
pub proof fn measured_place_rules_nothing_out(
  evidence: Evidence,
  cell: Cell,
  place: Cell,
  failure: Reading,
) {
  claim if evidence.readings.has(failure)
      and evidence.is_in_the_way(failure, cell)
      and is_near_and_in_sight(evidence.plan, cell, place)
      and evidence.has_reading_for(cell, place)
      and not evidence.has_standing_failure_at(place) {
    place != failure.at
      and not (is_closer(cell, place, failure.at) and is_closer(failure.at, place, cell))
  }
}
