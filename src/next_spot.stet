// The route for the technician's next spot.
import error
import json { Json }
import server/http { Request, SignedIn }
import server/verbs { Verbs }
import ./access
import ./grid { Cell, Coordinate }
import ./itinerary { Outcome }
import ./layout { CellSize, Dbm }
import ./needs { Reason }
import ./plan { Revision }
import ./state { database }
import ./survey { Suggestion }
import ./walking

pub fn add_routes(edit router: http.Router<Text>) {
  router.with(http.Options { slow: :finish }, group => {
    group.read("GET /floors/:id/next", show_next_step)
  })
}

// A round's stops are sent in this form too.
pub data Spot is Json {
  at: Cell,
  reason: Reason,
  estimate_dbm: Dbm,
  walk_cm: Int,
  walk: List<Cell>,
}

pub fn Spot.new(suggestion: Suggestion, cell_cm: CellSize) -> Spot {
  Spot {
    at: suggestion.spot,
    reason: suggestion.reason,
    estimate_dbm: suggestion.estimate.dbm,
    walk_cm: walking.length_cm(suggestion.walk, cell_cm),
    walk: suggestion.walk,
  }
}

// Where the technician stands.
data Place is http.Query { x: Coordinate, y: Coordinate }

data NextStep is Json { revision: Revision, outcome: Outcome, spot: Spot? = none }

fn show_next_step(caller: SignedIn<Text>, request: Request, id: Str, place: Place) -> NextStep {
  claim if succeeds { access.viewer_for(floor_id: id) returned _ }

  now = Clock.now()
  database.read(request, state => {
    viewer = access.viewer_for(state, caller, id, :view)
    evidence = access.evidence_at(state, viewer, now)
    held = access.held_by_others(state, viewer, caller.id, now)
    advice = survey.advise_around(evidence, held, Cell { x: place.x, y: place.y })
      else fail error.bad_request("a walk has to begin on an open cell", code: "bad_cell")
    revision = evidence.plan.revision
    match advice {
      :held => NextStep { revision, outcome: :held }
      :done => NextStep { revision, outcome: :done }
      :out_of_reach => NextStep { revision, outcome: :out_of_reach }
      :measure(suggestion) => {
        spot = Spot(suggestion, evidence.plan.layout.cell_cm)
        NextStep { revision, outcome: :measure, spot }
      }
    }
  })
}
