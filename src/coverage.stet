// The routes for the plant manager's report, and the estimate for one cell.
import error
import json { Json }
import server/http { Request, SignedIn }
import server/verbs { Verbs }
import ./access
import ./estimate { Estimator }
import ./evidence { Evidence, Status }
import ./grid { Cell, Coordinate }
import ./layout { Dbm, Route }
import ./plan { Revision }
import ./state { database }
import ./stretches { Stretch }

pub fn add_routes(edit router: http.Router<Text>) {
  router.with(http.Options { slow: :finish }, group => {
    group.read("GET /floors/:id/coverage", show_report)
    group.read("GET /floors/:id/estimate", show_estimate)
  })
}

data StretchReport is Json {
  status: Status,
  from: Cell,
  to: Cell,
  start_cm: Int,
  length_cm: Int,
  lowest_estimate_dbm: Dbm,
}

data RouteReport is Json {
  name: Text,
  good_cm: Int,
  weak_cm: Int,
  unknown_cm: Int,
  stretches: List<StretchReport>,
}

// A cell that failed and hasn't been cleared, whether or not it's on a route.
data Failure is Json { at: Cell, dbm: Dbm, recorded_at: Moment, is_reopened: Bool }

data Report is Json { revision: Revision, routes: List<RouteReport>, failures: List<Failure> }

fn show_report(caller: SignedIn<Text>, request: Request, id: Str) -> Report {
  claim if succeeds { access.viewer_for(floor_id: id) returned _ }
  claim Evidence.suppose_pass never called

  now = Clock.now()
  database.read(request, state => {
    evidence = access.evidence_at(state, access.viewer_for(state, caller, id, :view), now)
    report_of(evidence)
  })
}

fn report_of(evidence: Evidence) -> Report {
  spec routes = evidence.plan.layout.routes
  claim result.revision == evidence.plan.revision and result.routes.size == routes.size
  claim every index, route in routes {
    result.routes[index].name == route.name
      and describes(result.routes[index], evidence, route.cells())
  }

  claim lists_uncleared_failures(result.failures, evidence)

  estimator = Estimator(evidence)
  Report {
    revision: evidence.plan.revision,
    routes: evidence.plan.layout.routes.map(route => report_on(estimator, route)),
    failures: failures_in(evidence),
  }
}

// The stretches follow one another from the route's start to its end, and each cell has the status
// of the stretch that it's in.
spec fn describes(report: RouteReport, evidence: Evidence, cells: [Cell]) -> Bool {
  opaque
  (parts, cell_cm) = (report.stretches, evidence.plan.layout.cell_cm)
  last = parts.last() else return cells.size == 0
  parts[0].start_cm == 0
    and last.start_cm + last.length_cm == cells.size * cell_cm
    and (every i in 1..parts.size {
      parts[i].start_cm == parts[i - 1].start_cm + parts[i - 1].length_cm
    })
    and (every part in parts { is_true_stretch(part, evidence, cells) })
    and report.good_cm == parts.sum(part => if part.status is :good { part.length_cm } else { 0 })
    and report.weak_cm == parts.sum(part => if part.status is :weak { part.length_cm } else { 0 })
    and report.unknown_cm
      == parts.sum(part => if part.status is :unknown { part.length_cm } else { 0 })
}

spec fn is_true_stretch(part: StretchReport, evidence: Evidence, cells: [Cell]) -> Bool {
  opaque
  cell_cm = evidence.plan.layout.cell_cm
  (start, end) = (part.start_cm / cell_cm, (part.start_cm + part.length_cm) / cell_cm)
  0 <= start < end <= cells.size
    and part.start_cm == start * cell_cm
    and part.start_cm + part.length_cm == end * cell_cm
    and part.from == cells[start]
    and part.to == cells[end - 1]
    and every i in start..end { evidence.due_status(cells[i]) == part.status }
}

// Each cell that has a failure which hasn't been cleared is listed, with its worst such failure.
// Those that stand come before those that have reopened.
spec fn lists_uncleared_failures(listed: [Failure], evidence: Evidence) -> Bool {
  (every reading in evidence.readings {
    if evidence.is_uncleared_failure(reading) {
      any failure in listed { failure.at == reading.at }
    }
  })
    and every failure in listed {
      failure.is_reopened != evidence.has_standing_failure_at(failure.at)
        and evidence.hides_no_failure(failure.at, failure.dbm)
        and any reading in evidence.readings {
          evidence.is_uncleared_failure(reading)
            and (reading.at, reading.dbm, reading.recorded_at)
              == (failure.at, failure.dbm, failure.recorded_at)
        }
    }
}

fn report_on(estimator: Estimator, route: Route) -> RouteReport {
  claim result.name == route.name and describes(result, estimator.evidence, route.cells())

  cells = route.cells()
  parts = stretches.divide(estimator.evidence, cells)
  reports = parts.map(stretch => report_on_stretch(estimator, cells, stretch))
  RouteReport {
    name: route.name,
    good_cm: total_cm(reports, :good),
    weak_cm: total_cm(reports, :weak),
    unknown_cm: total_cm(reports, :unknown),
    stretches: reports,
  }
}

fn report_on_stretch(estimator: Estimator, cells: [Cell], stretch: Stretch) -> StretchReport {
  spec cell_size = estimator.evidence.plan.layout.cell_cm
  proved require stretch.start < stretch.end <= cells.size
  proved require every i in stretch.start..stretch.end {
    estimator.evidence.due_status(cells[i]) == stretch.status
  }

  claim is_true_stretch(result, estimator.evidence, cells)
  claim result.start_cm == stretch.start * cell_size
    and result.start_cm + result.length_cm == stretch.end * cell_size

  cell_cm = estimator.evidence.plan.layout.cell_cm
  estimates = cells[stretch.start..stretch.end].map(cell => estimator.at(cell).dbm)
  StretchReport {
    status: stretch.status,
    from: cells[stretch.start],
    to: cells[stretch.end - 1],
    start_cm: stretch.start * cell_cm,
    length_cm: (stretch.end - stretch.start) * cell_cm,
    lowest_estimate_dbm: estimates.min() else panic("a stretch has a cell"),
  }
}

fn total_cm(reports: [StretchReport], status: Status) -> Int {
  claim result == reports.sum(report => if report.status == status { report.length_cm } else { 0 })

  reports.filter(report => report.status == status).sum(report => report.length_cm)
}

fn failures_in(evidence: Evidence) -> List<Failure> {
  claim lists_uncleared_failures(result, evidence)

  prove every at, finding in evidence.findings {
    (finding.kind is :standing_failure) == evidence.has_standing_failure_at(at)
      and (finding.kind is not :current_pass) == evidence.is_uncleared_failure(finding.weakest)
  }

  evidence.findings.filter_map((at, finding) => {
    if finding.kind is :current_pass { return none }
    Failure {
      at,
      dbm: finding.weakest.dbm,
      recorded_at: finding.weakest.recorded_at,
      is_reopened: finding.kind is :reopened_failure,
    }
  })
}

data Place is http.Query { x: Coordinate, y: Coordinate }
data CellReport is Json { status: Status, estimate_dbm: Dbm, spread_db: F64, modeled_dbm: Dbm }

fn show_estimate(caller: SignedIn<Text>, request: Request, id: Str, place: Place) -> CellReport {
  claim if succeeds { access.viewer_for(floor_id: id) returned _ }
  claim Evidence.suppose_pass never called

  (cell, now) = (Cell { x: place.x, y: place.y }, Clock.now())
  database.read(request, state => {
    evidence = access.evidence_at(state, access.viewer_for(state, caller, id, :view), now)
    error.check(
      evidence.plan.layout.has_space_at(cell),
      "that cell is off the grid, or inside a wall or shelving",
      code: "bad_cell",
    )

    estimate = Estimator(evidence).at(cell)
    CellReport {
      status: evidence.status(cell),
      estimate_dbm: estimate.dbm,
      spread_db: (estimate.spread_db * 10.0).round() / 10.0,
      modeled_dbm: evidence.plan.tiles.at(cell).expected_dbm(),
    }
  })
}
