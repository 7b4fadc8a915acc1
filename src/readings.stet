// The routes for recording and listing readings.
import error
import json { Json }
import server/http { Created, Reply, Request, Response, SignedIn }
import server/private_rows { Private }
import server/verbs { Verbs }
import ./access
import ./evidence { Reading }
import ./grid { Cell }
import ./layout { Dbm }
import ./plan { Revision }
import ./state { database }

pub fn add_routes(edit router: http.Router<Text>) {
  router.read("GET /floors/:id/readings", list)
  router.with(http.Options { max_body: 500_000 }, group => {
    group.write("POST /floors/:id/readings", record)
  })
}

data Measurement is Json { at: Cell, dbm: Dbm }
type Measurements = List<Measurement> where 1 <= it.size <= 1_000, "must have 1 to 1,000 readings"

// The revision is required because a technician in a weak patch may only be able to upload later.
// If the layout has changed by then, the readings mustn't pass for ones that were taken since.
data Upload is Json { revision: Revision, readings: Measurements }
data Recorded is Json { recorded: Int, latest_revision: Revision }

fn record(caller: SignedIn<Text>, request: Request, id: Str, upload: Upload) -> Response {
  database.write(request, caller, (state, tx) => {
    viewer = access.writer_for(state, tx, id, :measure)
    plan = access.current_plan(state, viewer)
    error.check(upload.revision <= plan.revision, "there's no such revision", code: "bad_revision")
    for index, measurement in upload.readings {
      Measurement { at, dbm } = measurement
      error.check(
        plan.layout.has_space_at(at),
        "readings[{index}] is off the grid, or inside a wall or shelving",
        code: "bad_cell",
      )

      reading = Reading { at, dbm, revision: upload.revision, recorded_at: tx.now }
      state.readings.insert((id, state.readings.count_under(id)), Private(id, reading))
    }

    Created(Recorded { recorded: upload.readings.size, latest_revision: plan.revision }).respond()
  })
}

type PageSize = Int where 1 <= it <= 1_000
data Wanted is http.Query { from: Text = "", limit: PageSize = 100 }

data ReadingList { readings: List<Reading>, next: Text? }
ReadingList is Json { writes_null = true }

fn list(caller: SignedIn<Text>, request: Request, id: Str, wanted: Wanted) -> ReadingList {
  database.read(request, state => {
    viewer = access.viewer_for(state, caller, id, :view)
    rows = state.readings.all().under(viewer.floor_id())
    page = rows.page(wanted.from, wanted.limit, (_, stored) => some(access.reading(viewer, stored)))
    ReadingList { readings: page.items, next: page.next }
  })
}
