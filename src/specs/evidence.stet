// The terms of the claims about readings, which share nothing with the code that they judge.
part of evidence

spec fn has_reopened_since(plan: Plan, cell: Cell, reading: Reading) -> Bool {
  row = plan.tiles.rows.get(cell.y) else return true
  tile = row.get(cell.x) else return true
  tile.opened_in > reading.revision
}

spec fn is_failure(plan: Plan, reading: Reading) -> Bool {
  reading.dbm < plan.layout.criteria.weak_below_dbm
}

spec fn is_standing_failure(plan: Plan, reading: Reading) -> Bool {
  is_failure(plan, reading) and not has_reopened_since(plan, reading.at, reading)
}

spec fn is_current_pass(plan: Plan, reading: Reading, now: Moment) -> Bool {
  not is_failure(plan, reading)
    and not has_reopened_since(plan, reading.at, reading)
    and reading.recorded_at <= now
    and now - reading.recorded_at < 1h * plan.layout.criteria.current_for_hours
}

// A current reading is a standing failure or a current pass.
spec fn is_current(plan: Plan, reading: Reading, now: Moment) -> Bool {
  is_standing_failure(plan, reading) or is_current_pass(plan, reading, now)
}

spec fn is_within_required_distance(plan: Plan, a: Cell, b: Cell) -> Bool {
  are_within(plan.layout.criteria.good_within_cm, plan.layout.cell_cm, a, b)
}

// This is what "in range" means.
pub spec fn is_near_and_in_sight(plan: Plan, cell: Cell, other: Cell) -> Bool {
  is_within_required_distance(plan, cell, other)
    and radio.has_clear_line(plan.layout.ground, cell, other)
}

spec fn kind_of(plan: Plan, reading: Reading, now: Moment) -> ReadingKind? {
  if is_standing_failure(plan, reading) { return :standing_failure }
  if is_failure(plan, reading) { return :reopened_failure }
  if is_current_pass(plan, reading, now) { :current_pass } else { none }
}

pub spec fn Evidence.has_standing_failure_at(self, cell: Cell) -> Bool {
  any failure in @readings { failure.at == cell and is_standing_failure(@plan, failure) }
}

pub spec fn Evidence.has_current_pass_at(self, cell: Cell) -> Bool {
  any pass in @readings { pass.at == cell and is_current_pass(@plan, pass, @now) }
}

pub spec fn Evidence.has_current_reading_at(self, cell: Cell) -> Bool {
  @has_standing_failure_at(cell) or @has_current_pass_at(cell)
}

// Whether the cell has a current reading from that revision or a later one.
pub spec fn Evidence.is_measured_since(self, cell: Cell, revision: Int) -> Bool {
  any reading in @readings {
    reading.at == cell and reading.revision >= revision and is_current(@plan, reading, @now)
  }
}

// Such a reading counts for every cell in range, so there's no use in measuring there again.
pub spec fn Evidence.is_measured_in_latest_revision(self, cell: Cell) -> Bool {
  opaque
  @is_measured_since(cell, @plan.revision)
}

// Whether the place has a current reading that's new enough to count for the cell.
pub spec fn Evidence.is_measured_since_opening_of_spec(self, cell: Cell, place: Cell) -> Bool {
  @plan.opened_in(cell) is some(revision) and @is_measured_since(place, revision)
}

// This includes a failure that has reopened, or been cleared.
pub spec fn Evidence.has_ever_failed_at(self, cell: Cell) -> Bool {
  any failure in @readings { failure.at == cell and is_failure(@plan, failure) }
}

// A failure is cleared while its cell has reopened, and has a current pass.
pub spec fn Evidence.is_uncleared_failure(self, reading: Reading) -> Bool {
  is_standing_failure(@plan, reading)
    or (is_failure(@plan, reading) and not @has_current_pass_at(reading.at))
}

// No failure that stands on the cell is weaker than `dbm`. If none stands, no reopened one is.
pub spec fn Evidence.hides_no_failure(self, cell: Cell, dbm: Int) -> Bool {
  every failure in @readings {
    if failure.at == cell and is_failure(@plan, failure) and failure.dbm < dbm {
      @has_standing_failure_at(cell) and not is_standing_failure(@plan, failure)
    }
  }
}

pub spec fn Evidence.vouches_for(self, pass: Reading, cell: Cell) -> Bool {
  is_current_pass(@plan, pass, @now)
    and not @has_standing_failure_at(pass.at)
    and is_near_and_in_sight(@plan, cell, pass.at)
    and not has_reopened_since(@plan, cell, pass)
}

// A standing failure in range is at least as near as every pass.
spec fn Evidence.is_weak_from_nearby(self, cell: Cell) -> Bool {
  opaque
  any failure in @readings {
    is_standing_failure(@plan, failure)
      and is_near_and_in_sight(@plan, cell, failure.at)
      and not has_reopened_since(@plan, cell, failure)
      and every pass in @readings {
        not (@vouches_for(pass, cell) and is_nearer_spec(cell, pass.at, failure.at))
      }
  }
}

// A pass is in range, and one lies between the cell and each failure in range, reopened or not.
spec fn Evidence.is_good_from_nearby(self, cell: Cell) -> Bool {
  opaque
  (any pass in @readings { @vouches_for(pass, cell) }) and every failure in @readings {
    if @is_uncleared_failure(failure) and is_near_and_in_sight(@plan, cell, failure.at) {
      any pass in @readings {
        @vouches_for(pass, cell)
          and is_nearer_spec(cell, pass.at, failure.at)
          and is_nearer_spec(failure.at, pass.at, cell)
      }
    }
  }
}

// The failure keeps the cell from being good, since it's in range and no pass lies between.
pub spec fn Evidence.is_in_the_way(self, failure: Reading, cell: Cell) -> Bool {
  opaque
  @is_uncleared_failure(failure)
    and is_near_and_in_sight(@plan, cell, failure.at)
    and every pass in @readings {
      not (@vouches_for(pass, cell)
        and is_nearer_spec(cell, pass.at, failure.at)
        and is_nearer_spec(failure.at, pass.at, cell))
    }
}

pub spec fn Evidence.are_in_the_way(self, places: [Cell], cell: Cell) -> Bool {
  (every failure in @readings {
    if @is_in_the_way(failure, cell) { places.has(failure.at) }
  })
    and every place in places {
      any failure in @readings { failure.at == place and @is_in_the_way(failure, cell) }
    }
}

// The status that NOTES.md gives a cell.
pub spec fn Evidence.due_status(self, cell: Cell) -> Status {
  opaque
  if @has_standing_failure_at(cell) { return :weak }
  if @has_current_pass_at(cell) { return :good }
  if @has_ever_failed_at(cell) { return :unknown }
  if @is_weak_from_nearby(cell) { return :weak }
  if @is_good_from_nearby(cell) { :good } else { :unknown }
}
