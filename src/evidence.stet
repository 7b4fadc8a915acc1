// Readings, which of them still count, and what they say about each cell.
part specs/evidence, proofs/reopening, proofs/status

import json { Json }
import ./geometry { is_nearer, is_nearer_spec, lies_between }
import ./grid { Cell }
import ./layout { Dbm, are_within }
import ./plan { Plan, Revision, sight_is_kept }
import ./radio

// `revision` is that of the layout in which it was measured.
pub data Reading is Json { at: Cell, dbm: Dbm, revision: Revision, recorded_at: Moment }

pub type Status = good | weak | unknown

// What a reading amounts to now. A failure stands until its cell reopens, and a pass is current
// until then or until it's too old. Those two kinds are the current readings.
//
// Among one cell's readings, the highest rank decides. So no pass outweighs a standing failure, and
// a reopened one is only cleared by a pass on that very cell.
pub table ReadingKind | rank: Int {
  reopened_failure    | 1
  current_pass        | 2
  standing_failure    | 3
}

// Of a cell's readings of that kind, `reading` is from the latest revision, so it decides
// which cells they count for. `weakest` is the one to show.
pub data Finding { kind: ReadingKind, reading: Reading, weakest: Reading }

// Returns none for a pass that is no longer current. A failure doesn't age.
fn finding_of(plan: Plan, reading: Reading, now: Moment) -> Finding? {
  claim result?.kind == kind_of(plan, reading, now)
  claim if result is some(finding) { finding.reading == reading and finding.weakest == reading }

  criteria = plan.layout.criteria
  is_up_to_date = reading.revision >= plan.tiles.at(reading.at).opened_in
  if reading.dbm < criteria.weak_below_dbm {
    kind: ReadingKind = if is_up_to_date { :standing_failure } else { :reopened_failure }
    return Finding { kind, reading, weakest: reading }
  }

  // A reading from the future means that the clock has been wrong, so its age isn't known.
  is_fresh = 0s <= now - reading.recorded_at < 1h * criteria.current_for_hours
  if is_up_to_date and is_fresh {
    Finding { kind: :current_pass, reading, weakest: reading }
  } else {
    none
  }
}

// What two findings on the same cell amount to together.
fn Finding.merged(self, other: Finding) -> Finding {
  if @kind.rank > other.kind.rank { return self }
  if @kind.rank < other.kind.rank { return other }
  Finding {
    kind: @kind,
    reading: if other.reading.revision > @reading.revision { other.reading } else { @reading },
    weakest: if other.weakest.dbm < @weakest.dbm { other.weakest } else { @weakest },
  }
}

// All that's known about a floor at one moment.
pub type Evidence {
  pub readonly plan: Plan,
  pub readonly readings: List<Reading>,
  pub readonly now: Moment,
  pub readonly findings: Map<Cell, Finding>,  // the one that decides, for each measured cell

  // Each cell's latest revision with a current reading, even a pass that a failure outranks.
  last_measured_in: Map<Cell, Revision>,
}
  // Each finding is made of real readings of its cell.
  claim every cell, finding in @findings {
    finding.reading.at == cell
      and @readings.has(finding.reading)
      and kind_of(@plan, finding.reading, @now) == finding.kind
  }

  claim every cell, finding in @findings {
    finding.weakest.at == cell
      and @readings.has(finding.weakest)
      and kind_of(@plan, finding.weakest, @now) == finding.kind
  }

  // No reading is passed over for one of a lower rank, or an earlier or stronger one of its own.
  claim every reading in @readings {
    if kind_of(@plan, reading, @now) is some(kind) {
      @findings.get(reading.at) is some(finding)
        and finding.kind.rank >= kind.rank
        and (finding.kind != kind
          or (finding.reading.revision >= reading.revision and finding.weakest.dbm <= reading.dbm))
    }
  }

  claim every cell, revision in @last_measured_in {
    any reading in @readings {
      reading.at == cell and reading.revision == revision and is_current(@plan, reading, @now)
    }
  }

  claim every reading in @readings {
    if is_current(@plan, reading, @now) {
      @last_measured_in.get(reading.at) is some(revision) and revision >= reading.revision
    }
  }

  claim every reading in @readings { @plan.layout.ground.has(reading.at) }

pub fn Evidence.new(take plan: Plan, take readings: List<Reading>, now: Moment) -> Evidence {
  claim identical(result.plan, old plan) and result.readings == old readings and result.now == now

  var evidence = Evidence { plan, readings: [], now, findings: Map(), last_measured_in: Map() }
  for reading in readings { evidence.add(reading) }

  evidence
}

fn Evidence.add(edit self, reading: Reading) {
  claim identical(@plan, old @plan) and @readings == old @readings + [reading] and @now == old @now

  if finding_of(@plan, reading, @now) is some(finding) {
    @findings[reading.at] = @findings.get(reading.at)?.merged(finding) else finding
    if finding.kind is not :reopened_failure {
      @last_measured_in[reading.at] =
        max(@last_measured_in.get(reading.at) else 1, reading.revision)
    }
  }

  @readings.push(reading)
}

// Goes on as if the cell had just passed, as strongly as the model expects. This is only for
// choosing where to go. Nothing that's reported may come from such evidence.
pub fn Evidence.suppose_pass(edit self, at: Cell) {
  claim identical(@plan, old @plan)
  claim every cell: Cell {
    @is_measured_in_latest_revision(cell)
      == (cell == at or (old self).is_measured_in_latest_revision(cell))
  }

  dbm = max(@plan.tiles.at(at).expected_dbm(), @plan.layout.criteria.weak_below_dbm)
  @add(Reading { at, dbm, revision: @plan.revision, recorded_at: @now })
}

pub fn Evidence.supposing_passes(self, cells: [Cell]) -> Evidence {
  claim identical(result.plan, @plan)
  claim every cell: Cell {
    result.is_measured_in_latest_revision(cell)
      == (cells.has(cell) or @is_measured_in_latest_revision(cell))
  }

  var supposed = copy self
  for cell in cells { supposed.suppose_pass(cell) }

  supposed
}

// The cells from which a reading says something about this one: those that are within the required
// distance, and in sight.
pub fn Evidence.is_in_range(self, cell: Cell, other: Cell) -> Bool {
  claim result == is_near_and_in_sight(@plan, cell, other)

  layout = @plan.layout
  layout.is_within(layout.criteria.good_within_cm, cell, other)
    and radio.is_in_sight(layout.ground, cell, other)
}

fn Evidence.findings_in_range(self, cell: Cell) -> List<Finding> {
  claim every finding in result {
    @findings.get(finding.reading.at) == finding
      and is_near_and_in_sight(@plan, cell, finding.reading.at)
  }

  claim every other, finding in @findings {
    if is_near_and_in_sight(@plan, cell, other) { result.has(finding) }
  }

  var found = List<Finding>()
  others = @plan.layout.cells_within_required_distance(cell)
  for done, other in others {
    invariant every earlier in others[..done] {
      if @findings.get(earlier) is some(finding) and is_near_and_in_sight(@plan, cell, earlier) {
        found.has(finding)
      }
    }

    if @findings.get(other) is some(finding) and @is_in_range(cell, other) { found.push(finding) }
  }

  found
}

// Whether a finding can be relied on for a cell, which may have reopened later than its own did.
pub fn Evidence.speaks_for(self, finding: Finding, cell: Cell) -> Bool {
  claim result
    == (finding.kind is not :reopened_failure
      and not has_reopened_since(@plan, cell, finding.reading))

  finding.kind is not :reopened_failure
    and finding.reading.revision >= @plan.tiles.at(cell).opened_in
}

// Whether the place has a current reading from since the cell last opened. An older one says
// nothing about that cell, even if the place itself hasn't reopened.
pub fn Evidence.is_measured_since_opening_of(self, cell: Cell, place: Cell) -> Bool {
  claim result == @is_measured_since_opening_of_spec(cell, place)

  @last_measured_in.get(place) is some(revision) and revision >= @plan.tiles.at(cell).opened_in
}

// The kind of reading that decides for the cell itself. It's none if the cell has never failed, and
// has no current pass.
pub fn Evidence.kind_at(self, cell: Cell) -> ReadingKind? {
  claim (result == :standing_failure) == @has_standing_failure_at(cell)
  claim (result is some(:standing_failure | :current_pass)) == @has_current_reading_at(cell)

  @findings.get(cell)?.kind
}

// Only readings decide a cell's status. No estimate has any part in it.
pub fn Evidence.status(self, cell: Cell) -> Status {
  claim result == @due_status(cell)

  // Good takes a current pass within the required distance and in sight, from since the cell last
  // reopened.
  claim if result is :good {
    any pass in @readings {
      is_current_pass(@plan, pass, @now)
        and is_near_and_in_sight(@plan, cell, pass.at)
        and not has_reopened_since(@plan, cell, pass)
    }
  }

  // A cell that has failed is weak until it reopens, whatever else is measured anywhere.
  claim every failure in @readings {
    if failure.at == cell and is_standing_failure(@plan, failure) { result is :weak }
  }

  // After that, nothing but a later pass on that very cell makes it good.
  claim every failure in @readings {
    if failure.at == cell and is_failure(@plan, failure) and result is :good {
      any pass in @readings {
        pass.at == cell and is_current_pass(@plan, pass, @now) and pass.revision > failure.revision
      }
    }
  }

  // A cell in range of a failure that hasn't been cleared is good only if a current pass is nearer,
  // however strong others are.
  claim every failure in @readings {
    if result is :good
        and @is_uncleared_failure(failure)
        and is_near_and_in_sight(@plan, cell, failure.at) {
      any pass in @readings {
        is_current_pass(@plan, pass, @now) and is_nearer_spec(cell, pass.at, failure.at)
      }
    }
  }

  // Weak takes a measured failure, and a current pass makes its own cell good if none stands there.
  claim if result is :weak {
    any failure in @readings {
      is_standing_failure(@plan, failure) and is_within_required_distance(@plan, cell, failure.at)
    }
  }

  claim every pass in @readings {
    if pass.at == cell and is_current_pass(@plan, pass, @now) and result is not :good {
      any failure in @readings { failure.at == cell and is_standing_failure(@plan, failure) }
    }
  }

  proof own_finding(self, cell)
  if @findings.get(cell) is some(own) {
    return match own.kind {
      :standing_failure => :weak
      :current_pass => :good
      :reopened_failure => :unknown
    }
  }

  (passes, failures) = @passes_and_failures_for(cell)
  is_weak = failures.any(failure => {
    @speaks_for(failure, cell)
      and not passes.any(pass => is_nearer(cell, pass.reading.at, failure.reading.at))
  })

  prove is_weak == @is_weak_from_nearby(cell) by { weak_by_findings(self, cell, passes, failures) }
  if is_weak { return :weak }
  is_clear = failures.all(
    failure => passes.any(pass => lies_between(cell, pass.reading.at, failure.reading.at))
  )
  prove (is_clear and not passes.is_empty()) == @is_good_from_nearby(cell) by {
    good_by_findings(self, cell, passes, failures)
  }

  if is_clear and not passes.is_empty() { :good } else { :unknown }
}

// Where the passes are that count for a cell, and the failures that keep it from being good.
pub data Doubt { passes: List<Cell>, failures: List<Cell> }

pub fn Evidence.doubt_about(self, cell: Cell) -> Doubt {
  claim every pass in @readings {
    if @vouches_for(pass, cell) { result.passes.has(pass.at) }
  }

  claim every place in result.passes {
    any pass in @readings { pass.at == place and @vouches_for(pass, cell) }
  }

  claim @are_in_the_way(result.failures, cell)

  (passes, failures) = @passes_and_failures_for(cell)
  in_the_way = failures.filter(
    failure => not passes.any(pass => lies_between(cell, pass.reading.at, failure.reading.at))
  )

  prove every failure in in_the_way { @is_in_the_way(failure.reading, cell) }

  Doubt {
    passes: passes.map(pass => pass.reading.at),
    failures: in_the_way.map(failure => failure.reading.at),
  }
}

// The passes that count for the cell, and the failures in range that haven't been cleared.
fn Evidence.passes_and_failures_for(self, cell: Cell) -> (List<Finding>, List<Finding>) {
  claim are_passes_for(self, cell, result.0) and are_failures_for(self, cell, result.1)

  nearby = @findings_in_range(cell)
  passes = nearby.filter(finding => finding.kind is :current_pass and @speaks_for(finding, cell))
  (passes, nearby.filter(finding => finding.kind is not :current_pass))
}
