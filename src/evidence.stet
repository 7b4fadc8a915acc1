// Readings, which of them still count, and what they say about each cell.
import json { Json }
import ./grid { Cell }
import ./layout { Dbm }
import ./plan { Plan, Revision }
import ./radio

// `revision` is that of the layout in which it was measured.
pub data Reading is Json { at: Cell, dbm: Dbm, revision: Revision, recorded_at: Moment }

pub type Status = good | weak | unknown

// What a reading amounts to now. Among one cell's readings, the highest rank decides. So a failure
// stands until its cell reopens, and even then only a pass on that very cell clears it.
pub table Standing | rank: Int {
  past_failure     | 1
  pass             | 2
  failure          | 3
}

pub data Finding { standing: Standing, reading: Reading }

// Returns none for a pass that is no longer current. A failure doesn't age.
fn finding_of(plan: Plan, reading: Reading, now: Moment) -> Finding? {
  claim result?.standing == standing_of(plan, reading, now)
  claim if result is some(finding) { finding.reading == reading }

  criteria = plan.layout.criteria
  is_up_to_date = reading.revision >= plan.tiles.at(reading.at).opened_in
  if reading.dbm < criteria.weak_below_dbm {
    return Finding { standing: if is_up_to_date { :failure } else { :past_failure }, reading }
  }

  // A reading from the future means that the clock has been wrong, so its age isn't known.
  is_fresh = 0s <= now - reading.recorded_at < 1h * criteria.current_for_hours
  if is_up_to_date and is_fresh { Finding { standing: :pass, reading } } else { none }
}

// Between equal ranks, the later revision decides, and then the weaker signal.
fn Finding.outranks(self, other: Finding) -> Bool {
  if @standing != other.standing { return @standing.rank > other.standing.rank }
  if @reading.revision != other.reading.revision {
    return @reading.revision > other.reading.revision
  }

  @reading.dbm < other.reading.dbm
}

// The claims below are written in these terms, which share nothing with the code that they judge.
spec fn has_reopened_since(plan: Plan, cell: Cell, reading: Reading) -> Bool {
  row = plan.tiles.rows.get(cell.y) else return true
  tile = row.get(cell.x) else return true
  tile.opened_in > reading.revision
}

spec fn is_failure(plan: Plan, reading: Reading) -> Bool {
  reading.dbm < plan.layout.criteria.weak_below_dbm
}

spec fn is_standing_failure(plan: Plan, reading: Reading) -> Bool {
  is_failure(plan, reading) and not has_reopened_since(plan, reading.at, reading)
}

spec fn is_current_pass(plan: Plan, reading: Reading, now: Moment) -> Bool {
  not is_failure(plan, reading)
    and not has_reopened_since(plan, reading.at, reading)
    and reading.recorded_at <= now
    and now - reading.recorded_at < 1h * plan.layout.criteria.current_for_hours
}

spec fn is_within_required_distance(plan: Plan, a: Cell, b: Cell) -> Bool {
  opaque
  (across, down) = ((a.x - b.x) * plan.layout.cell_cm, (a.y - b.y) * plan.layout.cell_cm)
  required = plan.layout.criteria.good_within_cm
  across * across + down * down <= required * required
}

spec fn standing_of(plan: Plan, reading: Reading, now: Moment) -> Standing? {
  if is_standing_failure(plan, reading) { return :failure }
  if is_failure(plan, reading) { return :past_failure }
  if is_current_pass(plan, reading, now) { :pass } else { none }
}

// All that's known about a floor at one moment.
pub type Evidence {
  pub readonly plan: Plan,
  pub readonly readings: List<Reading>,
  pub readonly now: Moment,
  pub readonly findings: Map<Cell, Finding>,  // the one that decides, for each measured cell
}
  // Each finding is a real reading of its cell.
  claim every cell, finding in @findings {
    finding.reading.at == cell
      and @readings.has(finding.reading)
      and standing_of(@plan, finding.reading, @now) == finding.standing
  }

  // No reading is passed over for one of a lower rank.
  claim every reading in @readings {
    if standing_of(@plan, reading, @now) is some(standing) {
      @findings.get(reading.at) is some(finding) and finding.standing.rank >= standing.rank
    }
  }

pub fn Evidence.new(take plan: Plan, take readings: List<Reading>, now: Moment) -> Evidence {
  claim identical(result.plan, old plan) and result.readings == old readings and result.now == now

  var findings = Map<Cell, Finding>()
  for reading in readings {
    finding = finding_of(plan, reading, now) else continue
    if findings.get(reading.at) is some(other) and not finding.outranks(other) { continue }
    findings[reading.at] = finding
  }

  Evidence { plan, readings, now, findings }
}

// The cells from which a reading says something about this one: those that are within the required
// distance, and in sight.
pub fn Evidence.is_in_range(self, cell: Cell, other: Cell) -> Bool {
  layout = @plan.layout
  layout.is_within(layout.criteria.good_within_cm, cell, other)
    and radio.is_in_sight(layout.ground, cell, other)
}

fn Evidence.findings_in_range(self, cell: Cell) -> List<Finding> {
  claim every finding in result {
    @findings.get(finding.reading.at) == finding
      and is_within_required_distance(@plan, cell, finding.reading.at)
  }

  claim every other, finding in @findings {
    if @plan.layout.ground.has(other) and @is_in_range(cell, other) { result.has(finding) }
  }

  var found = List<Finding>()
  others = @plan.layout.cells_within(@plan.layout.criteria.good_within_cm, cell)
  for done, other in others {
    invariant every earlier in others[..done] {
      if @findings.get(earlier) is some(finding) and @is_in_range(cell, earlier) {
        found.has(finding)
      }
    }

    if @findings.get(other) is some(finding) and @is_in_range(cell, other) { found.push(finding) }
  }

  found
}

// Whether a finding can be relied on for a cell, which may have reopened later than its own did.
pub fn Evidence.speaks_for(self, finding: Finding, cell: Cell) -> Bool {
  finding.standing is not :past_failure
    and finding.reading.revision >= @plan.tiles.at(cell).opened_in
}

// Only readings decide a cell's status. No estimate has any part in it.
pub fn Evidence.status(self, cell: Cell) -> Status {
  // Good takes a current pass within the required distance, from since the cell last reopened.
  claim if result is :good {
    any pass in @readings {
      is_current_pass(@plan, pass, @now)
        and is_within_required_distance(@plan, cell, pass.at)
        and not has_reopened_since(@plan, cell, pass)
    }
  }

  // A cell that has failed is weak until it reopens, whatever else is measured anywhere.
  claim every failure in @readings {
    if failure.at == cell and is_standing_failure(@plan, failure) { result is :weak }
  }

  // After that, nothing but a later pass on that very cell makes it good.
  claim every failure in @readings {
    if failure.at == cell and is_failure(@plan, failure) and result is :good {
      any pass in @readings {
        pass.at == cell and is_current_pass(@plan, pass, @now) and pass.revision > failure.revision
      }
    }
  }

  // A cell in range of a failure is good only if a current pass is nearer, however strong others
  // are.
  claim every failure in @readings {
    if result is :good
        and is_standing_failure(@plan, failure)
        and @plan.layout.ground.has(failure.at)
        and @is_in_range(cell, failure.at) {
      any pass in @readings {
        is_current_pass(@plan, pass, @now)
          and cell.squared_distance(pass.at) < cell.squared_distance(failure.at)
      }
    }
  }

  // Weak takes a measured failure, and a current pass makes its own cell good if none stands there.
  claim if result is :weak {
    any failure in @readings {
      is_standing_failure(@plan, failure) and is_within_required_distance(@plan, cell, failure.at)
    }
  }

  claim every pass in @readings {
    if pass.at == cell and is_current_pass(@plan, pass, @now) and result is not :good {
      any failure in @readings { failure.at == cell and is_standing_failure(@plan, failure) }
    }
  }

  if @findings.get(cell) is some(own) {
    prove is_within_required_distance(@plan, cell, cell)
    return match own.standing {
      :failure => :weak
      :pass => :good
      :past_failure => :unknown
    }
  }

  nearby = @findings_in_range(cell)
  passes = nearby.filter(finding => finding.standing is :pass and @speaks_for(finding, cell))
  failures = nearby.filter(finding => finding.standing is not :pass)
  prove every pass in passes {
    @readings.has(pass.reading)
      and is_current_pass(@plan, pass.reading, @now)
      and is_within_required_distance(@plan, cell, pass.reading.at)
      and not has_reopened_since(@plan, cell, pass.reading)
  }

  prove every failure in failures {
    if failure.standing is :failure {
      @readings.has(failure.reading)
        and is_standing_failure(@plan, failure.reading)
        and is_within_required_distance(@plan, cell, failure.reading.at)
    }
  }

  prove every reading in @readings {
    if is_standing_failure(@plan, reading)
        and @plan.layout.ground.has(reading.at)
        and @is_in_range(cell, reading.at) {
      @findings.get(reading.at) is some(finding)
        and failures.has(finding)
        and finding.reading.at == reading.at
    }
  }

  prove if passes.first() is some(pass) { passes.has(pass) }
  is_weak = failures.any(failure => {
    @speaks_for(failure, cell) and not passes.any(pass => is_nearer(cell, pass, failure))
  })

  if is_weak { return :weak }
  is_clear = failures.all(failure => passes.any(pass => lies_between(cell, pass, failure)))
  if is_clear and not passes.is_empty() { :good } else { :unknown }
}

fn is_nearer(cell: Cell, one: Finding, other: Finding) -> Bool {
  cell.squared_distance(one.reading.at) < cell.squared_distance(other.reading.at)
}

// Whether the pass shows that the failure's weak patch ends before it gets to the cell.
fn lies_between(cell: Cell, pass: Finding, failure: Finding) -> Bool {
  failed_at = failure.reading.at
  is_nearer(cell, pass, failure)
    and pass.reading.at.squared_distance(failed_at) < cell.squared_distance(failed_at)
}
