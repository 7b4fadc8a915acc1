// Readings, which of them still count, and what they say about each cell.
import json { Json }
import ./grid { Cell }
import ./layout { Dbm }
import ./plan { Plan, Revision }
import ./radio

// `revision` is that of the layout in which it was measured.
pub data Reading is Json { at: Cell, dbm: Dbm, revision: Revision, recorded_at: Moment }

pub type Status = good | weak | unknown

// What a reading amounts to now. Among one cell's readings, the highest rank decides. So a failure
// stands until its cell reopens, and even then only a pass on that very cell clears it.
pub table Standing | rank: Int {
  past_failure     | 1
  pass             | 2
  failure          | 3
}

pub data Finding { standing: Standing, reading: Reading }

// Returns none for a pass that is no longer current. A failure doesn't age.
fn finding_of(plan: Plan, reading: Reading, now: Moment) -> Finding? {
  criteria = plan.layout.criteria
  is_up_to_date = reading.revision >= plan.tiles.at(reading.at).opened_in
  if reading.dbm < criteria.weak_below_dbm {
    return Finding { standing: if is_up_to_date { :failure } else { :past_failure }, reading }
  }

  // A reading from the future means that the clock has been wrong, so its age isn't known.
  is_fresh = 0s <= now - reading.recorded_at < 1h * criteria.current_for_hours
  if is_up_to_date and is_fresh { Finding { standing: :pass, reading } } else { none }
}

// Between equal ranks, the later revision decides, and then the weaker signal.
fn Finding.outranks(self, other: Finding) -> Bool {
  if @standing != other.standing { return @standing.rank > other.standing.rank }
  if @reading.revision != other.reading.revision {
    return @reading.revision > other.reading.revision
  }

  @reading.dbm < other.reading.dbm
}

// All that's known about a floor at one moment.
pub type Evidence {
  pub readonly plan: Plan,
  pub readonly findings: Map<Cell, Finding>,  // the one that decides, for each measured cell
}

pub fn Evidence.new(take plan: Plan, readings: [Reading], now: Moment) -> Evidence {
  var findings = Map<Cell, Finding>()
  for reading in readings {
    finding = finding_of(plan, reading, now) else continue
    if findings.get(reading.at) is some(other) and not finding.outranks(other) { continue }
    findings[reading.at] = finding
  }

  Evidence { plan, findings }
}

// The cells from which a reading says something about this one: those that are within the required
// distance, and in sight.
pub fn Evidence.is_in_range(self, cell: Cell, other: Cell) -> Bool {
  layout = @plan.layout
  layout.is_within(layout.criteria.good_within_cm, cell, other)
    and radio.is_in_sight(layout.ground, cell, other)
}

fn Evidence.findings_in_range(self, cell: Cell) -> List<Finding> {
  var found = List<Finding>()
  for other in @plan.layout.cells_within(@plan.layout.criteria.good_within_cm, cell) {
    if @findings.get(other) is some(finding) and @is_in_range(cell, other) { found.push(finding) }
  }

  found
}

// Whether a finding can be relied on for a cell, which may have reopened later than its own did.
pub fn Evidence.speaks_for(self, finding: Finding, cell: Cell) -> Bool {
  finding.standing is not :past_failure
    and finding.reading.revision >= @plan.tiles.at(cell).opened_in
}

// Only readings decide a cell's status. No estimate has any part in it.
pub fn Evidence.status(self, cell: Cell) -> Status {
  if @findings.get(cell) is some(own) {
    return match own.standing {
      :failure => :weak
      :pass => :good
      :past_failure => :unknown
    }
  }

  nearby = @findings_in_range(cell)
  passes = nearby.filter(finding => finding.standing is :pass and @speaks_for(finding, cell))
  failures = nearby.filter(finding => finding.standing is not :pass)
  is_weak = failures.any(failure => {
    @speaks_for(failure, cell) and not passes.any(pass => is_nearer(cell, pass, failure))
  })

  if is_weak { return :weak }
  is_clear = failures.all(failure => passes.any(pass => lies_between(cell, pass, failure)))
  if is_clear and not passes.is_empty() { :good } else { :unknown }
}

fn is_nearer(cell: Cell, one: Finding, other: Finding) -> Bool {
  cell.squared_distance(one.reading.at) < cell.squared_distance(other.reading.at)
}

// Whether the pass shows that the failure's weak patch ends before it gets to the cell.
fn lies_between(cell: Cell, pass: Finding, failure: Finding) -> Bool {
  failed_at = failure.reading.at
  is_nearer(cell, pass, failure)
    and pass.reading.at.squared_distance(failed_at) < cell.squared_distance(failed_at)
}
