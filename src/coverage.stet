// The routes that work from the evidence: the plant manager's report, the estimate for one cell,
// and the technician's next spot.
import error
import json { Json }
import server/http { Request, SignedIn }
import server/verbs { Verbs }
import ./access
import ./estimate { Estimator }
import ./evidence { Evidence, Status }
import ./grid { Cell, Coordinate }
import ./layout { Dbm, Route }
import ./plan { Revision }
import ./state { database }
import ./stretches
import ./survey { Reason }

pub fn add_routes(edit router: http.Router<Text>) {
  router.with(http.Options { slow: :finish }, group => {
    group.read("GET /floors/:id/coverage", show_report)
    group.read("GET /floors/:id/estimate", show_estimate)
    group.read("GET /floors/:id/next", show_next_step)
  })
}

data StretchReport is Json {
  status: Status,
  from: Cell,
  to: Cell,
  start_cm: Int,
  length_cm: Int,
  lowest_estimate_dbm: Dbm,
}

data RouteReport is Json {
  name: Text,
  good_cm: Int,
  weak_cm: Int,
  unknown_cm: Int,
  stretches: List<StretchReport>,
}

// A cell that failed and hasn't been cleared, whether or not it's on a route.
data Failure is Json { at: Cell, dbm: Dbm, recorded_at: Moment, is_reopened: Bool }

data Report is Json { revision: Revision, routes: List<RouteReport>, failures: List<Failure> }

fn show_report(caller: SignedIn<Text>, request: Request, id: Str) -> Report {
  now = Clock.now()
  database.read(request, state => {
    evidence = access.evidence_at(state, access.viewer_for(state, caller, id, :view), now)
    estimator = Estimator(evidence)
    Report {
      revision: evidence.plan.revision,
      routes: evidence.plan.layout.routes.map(route => report_on(estimator, route)),
      failures: failures_in(evidence),
    }
  })
}

fn report_on(estimator: Estimator, route: Route) -> RouteReport {
  (cells, cell_cm) = (route.cells(), estimator.evidence.plan.layout.cell_cm)
  reports = stretches.divide(estimator.evidence, cells).map(stretch => {
    estimates = cells[stretch.start..stretch.end].map(cell => estimator.at(cell).dbm)
    StretchReport {
      status: stretch.status,
      from: cells[stretch.start],
      to: cells[stretch.end - 1],
      start_cm: stretch.start * cell_cm,
      length_cm: (stretch.end - stretch.start) * cell_cm,
      lowest_estimate_dbm: estimates.min() else panic("a stretch has a cell"),
    }
  })

  RouteReport {
    name: route.name,
    good_cm: total_cm(reports, :good),
    weak_cm: total_cm(reports, :weak),
    unknown_cm: total_cm(reports, :unknown),
    stretches: reports,
  }
}

fn total_cm(reports: [StretchReport], status: Status) -> Int {
  reports.filter(report => report.status == status).sum(report => report.length_cm)
}

fn failures_in(evidence: Evidence) -> List<Failure> {
  evidence.findings.filter_map((at, finding) => {
    if finding.standing is :pass { return none }
    Failure {
      at,
      dbm: finding.reading.dbm,
      recorded_at: finding.reading.recorded_at,
      is_reopened: finding.standing is :past_failure,
    }
  })
}

data Place is http.Query { x: Coordinate, y: Coordinate }
data CellReport is Json { status: Status, estimate_dbm: Dbm, spread_db: F64, modeled_dbm: Dbm }

fn show_estimate(caller: SignedIn<Text>, request: Request, id: Str, place: Place) -> CellReport {
  (cell, now) = (Cell { x: place.x, y: place.y }, Clock.now())
  database.read(request, state => {
    evidence = access.evidence_at(state, access.viewer_for(state, caller, id, :view), now)
    error.check(
      evidence.plan.layout.has_space_at(cell),
      "that cell is off the grid, or inside a wall or shelving",
      code: "bad_cell",
    )

    estimate = Estimator(evidence).at(cell)
    CellReport {
      status: evidence.status(cell),
      estimate_dbm: estimate.dbm,
      spread_db: (estimate.spread_db * 10.0).round() / 10.0,
      modeled_dbm: evidence.plan.tiles.at(cell).modeled_dbm,
    }
  })
}

type Outcome = measure | done | out_of_reach

data Spot is Json { at: Cell, reason: Reason, estimate_dbm: Dbm, walk_cm: Int, walk: List<Cell> }
data NextStep is Json { revision: Revision, outcome: Outcome, spot: Spot? = none }

// `place` is where the technician stands.
fn show_next_step(caller: SignedIn<Text>, request: Request, id: Str, place: Place) -> NextStep {
  now = Clock.now()
  database.read(request, state => {
    evidence = access.evidence_at(state, access.viewer_for(state, caller, id, :view), now)
    advice = survey.advise(evidence, Cell { x: place.x, y: place.y })
      else fail error.bad_request("a walk has to begin on an open cell", code: "bad_cell")
    revision = evidence.plan.revision
    match advice {
      :done => NextStep { revision, outcome: :done }
      :out_of_reach => NextStep { revision, outcome: :out_of_reach }
      :measure(suggestion) => {
        spot = Spot {
          at: suggestion.spot,
          reason: suggestion.reason,
          estimate_dbm: suggestion.estimate.dbm,
          walk_cm: (suggestion.walk.size - 1) * evidence.plan.layout.cell_cm,
          walk: suggestion.walk,
        }

        NextStep { revision, outcome: :measure, spot }
      }
    }
  })
}
