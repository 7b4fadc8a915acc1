// Estimates the signal between readings. The radio model gives the shape, and the readings nearby
// say how far off it is there. Estimates guide the survey, and never decide a status.
import ./evidence { Evidence, Finding }
import ./grid { Cell }
import ./layout { Dbm, no_signal }

// The spread beside a reading, and with none in range. The latter is usual for an industrial hall.
const least_spread_db = 1.0
pub const most_spread_db = 8.0

// The model counts for a quarter of a reading at half the range, so it takes over as readings fade.
const model_weight = 0.25

// `spread_db` is how far off it may well be, and is 0 for a cell that was measured.
pub data Estimate { dbm: Dbm, spread_db: F64 }

data Sample { finding: Finding, model_error_db: Int }

pub type Estimator {
  pub readonly evidence: read Evidence,
  rows: List<List<Sample>>,  // by y, and then in order of x
}

pub fn Estimator.new(evidence: Evidence) -> Estimator {
  claim identical(result.evidence, evidence)

  var rows = List.filled(evidence.plan.tiles.height(), List<Sample>())
  for at, finding in evidence.findings {
    model_error_db = finding.weakest.dbm - evidence.plan.tiles.at(at).expected_dbm()
    rows[at.y].push(Sample { finding, model_error_db })
  }

  for edit row in rows { row.sort_by_int(sample => sample.finding.reading.at.x) }

  Estimator { evidence, rows }
}

// In cells. It's just over the gap between readings on a route that is fully surveyed.
fn Estimator.range(self) -> Int { 2 * @evidence.plan.layout.required_cells() + 2 }

pub fn Estimator.at(self, cell: Cell) -> Estimate {
  // The estimate for a cell that has failed is its worst failure, whatever else was measured.
  claim if @evidence.findings.get(cell) is some(own) and own.kind is :standing_failure {
    result.dbm == own.weakest.dbm and result.dbm < @evidence.plan.layout.criteria.weak_below_dbm
  }

  claim if @evidence.has_standing_failure_at(cell) { @evidence.hides_no_failure(cell, result.dbm) }

  if @evidence.findings.get(cell) is some(own) and own.kind is not :reopened_failure {
    return Estimate { dbm: own.weakest.dbm, spread_db: 0.0 }
  }

  @interpolated(cell)
}

// Corrects the model by its errors at the readings in range, weighted by inverse distance.
fn Estimator.interpolated(self, cell: Cell) -> Estimate {
  range = @range()
  var total_weight = model_weight, total_error = 0.0, nearest = F64(range)
  for row in @rows[max(cell.y - range, 0)..min(cell.y + range + 1, @rows.size)] {
    for sample in row[row.partition_point(other => other.finding.reading.at.x < cell.x - range)..] {
      at = sample.finding.reading.at
      if at.x > cell.x + range { break }
      distance = F64(cell.squared_distance(at)).sqrt()
      if distance >= F64(range) or not @evidence.speaks_for(sample.finding, cell) { continue }

      weight = (F64(range) / distance - 1.0).powi(2)
      total_weight += weight
      total_error += weight * F64(sample.model_error_db)
      nearest = min(nearest, distance)
    }
  }

  dbm = F64(@evidence.plan.tiles.at(cell).expected_dbm()) + total_error / total_weight
  Estimate {
    dbm: dbm.round().to_int_clamped(no_signal, 0),  // A reading has these limits too.
    spread_db: least_spread_db + (most_spread_db - least_spread_db) * nearest / F64(range),
  }
}
