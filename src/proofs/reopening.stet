// What a new revision does to the statuses, until something is measured in it.
part of evidence

// The plan has moved on by one revision, and the criteria, the readings and the time are the same.
spec fn is_only_revised(before: Evidence, after: Evidence) -> Bool {
  before.plan.is_followed_by(after.plan)
    and after.plan.layout.criteria == before.plan.layout.criteria
    and after.readings == before.readings
    and after.now == before.now
    and every reading in before.readings { reading.revision <= before.plan.revision }
}

// A cell that reopens is unknown, whatever was measured there or nearby.
pub proof fn reopened_cell_is_unknown(before: Evidence, after: Evidence, cell: Cell) {
  require is_only_revised(before, after) and after.plan.opened_in(cell) == after.plan.revision
  claim after.due_status(cell) is :unknown
}

// A cell keeps its status if nothing within the required distance of it reopens.
pub proof fn distant_cell_keeps_its_status(before: Evidence, after: Evidence, cell: Cell) {
  require is_only_revised(before, after) and after.plan.layout.ground.has(cell)
  require every other: Cell {
    if is_within_required_distance(after.plan, cell, other) {
      after.plan.opened_in(other) != after.plan.revision
    }
  }

  claim after.due_status(cell) == before.due_status(cell)

  same_readings_in_range(before, after, cell)
  prove every reading in after.readings {
    if is_within_required_distance(after.plan, cell, reading.at) {
      has_reopened_since(after.plan, reading.at, reading)
        == has_reopened_since(before.plan, reading.at, reading)
    }
  }

  prove every reading in after.readings {
    if is_within_required_distance(after.plan, cell, reading.at) {
      after.has_standing_failure_at(reading.at) == before.has_standing_failure_at(reading.at)
        and after.has_current_pass_at(reading.at) == before.has_current_pass_at(reading.at)
    }
  }

  prove every reading in after.readings {
    after.vouches_for(reading, cell) == before.vouches_for(reading, cell)
  }

  prove after.is_weak_from_nearby(cell) == before.is_weak_from_nearby(cell)
}

// No change of layout, and no reopening by hand, makes a cell good. That takes a reading.
pub proof fn revision_makes_nothing_good(before: Evidence, after: Evidence, cell: Cell) {
  require is_only_revised(before, after) and after.plan.layout.ground.has(cell)
  claim if after.due_status(cell) is :good { before.due_status(cell) is :good }

  // A cell that has reopened is unknown. Any other sees the same readings, of which a pass can only
  // have stopped counting, and a failure can't have been cleared.
  if after.plan.opened_in(cell) == after.plan.revision { return }

  same_readings_in_range(before, after, cell)
  prove every pass in after.readings {
    if after.vouches_for(pass, cell) { before.vouches_for(pass, cell) }
  } by {
    record_of(before, after, pass.at)
  }

  prove every failure in after.readings {
    if before.is_uncleared_failure(failure) { after.is_uncleared_failure(failure) }
  } by {
    record_of(before, after, failure.at)
  }

  prove if after.is_good_from_nearby(cell) { before.is_good_from_nearby(cell) }
}

proof fn record_of(before: Evidence, after: Evidence, cell: Cell) {
  require is_only_revised(before, after)
  claim every reading in after.readings {
    has_reopened_since(after.plan, cell, reading)
      == (after.plan.opened_in(cell) == after.plan.revision
        or has_reopened_since(before.plan, cell, reading))
  }
}

proof fn same_readings_in_range(before: Evidence, after: Evidence, cell: Cell) {
  require is_only_revised(before, after) and after.plan.layout.ground.has(cell)
  require after.plan.opened_in(cell) != after.plan.revision
  claim every reading in after.readings {
    is_near_and_in_sight(after.plan, cell, reading.at)
        == is_near_and_in_sight(before.plan, cell, reading.at)
      and has_reopened_since(after.plan, cell, reading)
        == has_reopened_since(before.plan, cell, reading)
  }

  prove every reading in after.readings {
    if is_within_required_distance(after.plan, cell, reading.at) {
      radio.has_clear_line(after.plan.layout.ground, cell, reading.at)
        == radio.has_clear_line(before.plan.layout.ground, cell, reading.at)
    }
  } by {
    sight_is_kept(before.plan, after.plan, cell, reading.at)
  }
}
