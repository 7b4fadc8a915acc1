// The routes for recording and listing readings.
import error
import json { Json }
import server/http { Created, Reply, Request, Response, SignedIn }
import server/private_rows { Private }
import server/verbs { Verbs }
import ./access
import ./evidence { Reading }
import ./grid { Cell }
import ./layout { Dbm }
import ./plan { Plan, Revision }
import ./rounds/holding
import ./state { database, State }

pub fn add_routes(edit router: http.Router<Text>) {
  router.read("GET /floors/:id/readings", list)
  router.with(http.Options { max_body: 500_000 }, group => {
    group.write("POST /floors/:id/readings", record)
  })
}

data Measurement is Json { at: Cell, dbm: Dbm }
type Measurements = List<Measurement> where 1 <= it.size <= 1_000, "must have 1 to 1,000 readings"

// The revision is required because a technician in a weak patch may only be able to upload later.
// If the layout has changed by then, the readings mustn't pass for ones that were taken since.
data Upload is Json { revision: Revision, readings: Measurements }
data Recorded is Json { recorded: Int, latest_revision: Revision }

fn record(caller: SignedIn<Text>, request: Request, id: Str, upload: Upload) -> Response {
  database.write(request, caller, (state, tx) => {
    viewer = access.writer_for(state, tx, id, :measure)
    plan = access.current_plan(state, viewer)
    first_reading = state.readings.count_under(id)
    store_upload(edit state, id, plan, upload, tx.now)
    holding.release(edit state, viewer, first_reading, tx.now)
    Created(Recorded { recorded: upload.readings.size, latest_revision: plan.revision }).respond()
  })
}

fn store_upload(edit state: State, floor_id: Str, plan: Plan, upload: Upload, now: Moment) {
  claim succeeds == upload.fits(plan)

  // Each reading is stored as it was sent, after those that the floor already had.
  spec first = (old state).readings.count_in(:under(floor_id))
  claim if succeeds {
    every index, sent in upload.readings {
      state.readings.row((floor_id, first + index)) == row_for(floor_id, sent, upload.revision, now)
    }
  }

  // No other reading is added or changed.
  claim every key: (Text, Int) {
    identical(state.readings.row(key), (old state).readings.row(key))
      or (key.0 == floor_id
        and upload.readings.get(key.1 - first) is some(sent)
        and state.readings.row(key) == row_for(floor_id, sent, upload.revision, now))
  }

  error.check(upload.revision <= plan.revision, "there's no such revision", code: "bad_revision")
  for index, measurement in upload.readings {
    invariant state.readings.count_in(:under(floor_id)) == first + index

    invariant every key: (Text, Int) {
      identical(state.readings.row(key), (old state).readings.row(key))
        or (key.0 == floor_id and first <= key.1 < first + index)
    }

    Measurement { at, dbm } = measurement
    error.check(
      plan.may_have_had_space_at(at, upload.revision),
      "readings[{index}] is off the grid, or inside a wall or shelving",
      code: "bad_cell",
    )

    reading = Reading { at, dbm, revision: upload.revision, recorded_at: now }
    state.readings.insert(
      (floor_id, state.readings.count_under(floor_id)),
      Private(floor_id, reading),
    )
  }
}

// It's refused only for a revision that doesn't exist yet, or a cell that nobody could have been
// in.
spec fn Upload.fits(self, plan: Plan) -> Bool {
  @revision <= plan.revision and every sent in @readings {
    plan.layout.ground.rows.get(sent.at.y)?.get(sent.at.x) is some(:open | :restricted)
      or (plan.opened_in(sent.at) is some(revision) and revision > @revision)
  }
}

// An upload that would have been accepted at once is accepted however late it comes.
pub proof fn late_upload_still_fits(upload: Upload, before: Plan, after: Plan) {
  require before.is_followed_by(after) and upload.fits(before)
  claim upload.fits(after)
}

spec fn row_for(
  floor_id: Str,
  sent: Measurement,
  revision: Revision,
  now: Moment,
) -> Private<Reading> {
  Private(floor_id, Reading { at: sent.at, dbm: sent.dbm, revision, recorded_at: now })
}

type PageSize = Int where 1 <= it <= 1_000
data Wanted is http.Query { from: Text = "", limit: PageSize = 100 }

data ReadingList { readings: List<Reading>, next: Text? }
ReadingList is Json { writes_null = true }

fn list(caller: SignedIn<Text>, request: Request, id: Str, wanted: Wanted) -> ReadingList {
  claim if succeeds { access.viewer_for(floor_id: id) returned _ }

  database.read(request, state => {
    viewer = access.viewer_for(state, caller, id, :view)
    rows = state.readings.all().under(viewer.floor_id())
    page = rows.page(wanted.from, wanted.limit, (_, stored) => some(access.reading(viewer, stored)))
    ReadingList { readings: page.items, next: page.next }
  })
}
