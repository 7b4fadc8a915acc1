// The routes for floors and their layouts.
import error
import json { Json }
import server/http { Created, Reply, Request, Response, SignedIn }
import server/private_rows { Private }
import server/verbs { Verbs }
import ./access
import ./grid { Cell }
import ./layout { Centimeters, Drawing, Layout, Name }
import ./plan { Draft, Plan, Revision }
import ./state { database, Floor, Role, State }

pub fn add_routes(edit router: http.Router<Text>) {
  router.read("GET /floors", list)
  router.read("GET /floors/:id", show)
  router.with(http.Options { max_body: 2_000_000, cpu: 20s }, group => {
    group.write("POST /floors", create)
    group.write("PUT /floors/:id/layout", change_layout)
    group.write("POST /floors/:id/reopen", reopen)
    group.write("DELETE /floors/:id", remove)
  })
}

data FloorSummary is Json { id: Text, name: Text, role: Role }

type PageSize = Int where 1 <= it <= 200
data Wanted is http.Query { from: Text = "", limit: PageSize = 50 }

data FloorList { floors: List<FloorSummary>, next: Text? }
FloorList is Json { writes_null = true }

fn list(caller: SignedIn<Text>, request: Request, wanted: Wanted) -> FloorList {
  database.read(request, state => {
    seats = state.seats.all_with_key(it => it.member, caller.id)
    page = seats.page(wanted.from, wanted.limit, ((id, _), _) => some(copy id))
    floors = page.items.map(id => {
      viewer = access.viewer_for(state, caller, id, :view)
      FloorSummary { id, name: access.floor(state, viewer).name, role: viewer.role }
    })

    FloorList { floors, next: page.next }
  })
}

data FloorDetails is Json { id: Text, name: Text, revision: Revision, layout: Drawing }

fn show(caller: SignedIn<Text>, request: Request, id: Str) -> FloorDetails {
  claim if succeeds { access.viewer_for(floor_id: id) returned _ }

  database.read(request, state => {
    viewer = access.viewer_for(state, caller, id, :view)
    (floor, plan) = (access.floor(state, viewer), access.current_plan(state, viewer))
    FloorDetails { id, name: floor.name, revision: plan.revision, layout: plan.layout.drawing() }
  })
}

data NewFloor is Json { name: Name, layout: Drawing }
data CreatedFloor is Json { id: Text, revision: Revision }

fn create(caller: SignedIn<Text>, request: Request, new: NewFloor) -> Response {
  plan = request.compute(() => Plan(Layout(new.layout)))
  database.write(request, caller, (state, tx) => {
    id = tx.new_id()
    state.floors.insert(id, Private(id, Floor { name: new.name, created_by: tx.user_id }))
    state.plans.insert(id, Private(id, plan))
    state.seats.insert((id, tx.user_id), :planner)
    Created(CreatedFloor { id, revision: plan.revision }).respond()
  })
}

// `revision` is the one that the planner edited.
data LayoutChange is Json { revision: Revision, layout: Drawing }

fn change_layout(
  caller: SignedIn<Text>,
  request: Request,
  id: Str,
  change: LayoutChange,
) -> Response {
  // Modeling a large floor takes too long to do while other writers wait.
  revised = database.read(request, state => {
    plan = access.current_plan(state, access.viewer_for(state, caller, id, :plan))
    if plan.revision == change.revision { some(Draft(plan, Layout(change.layout))) } else { none }
  })

  // The conflict is reported inside the write, so that a repeated request gets its first response.
  database.write(request, caller, (state, tx) => {
    viewer = access.writer_for(state, tx, id, :plan)
    if revised is some(draft) and access.current_plan(state, viewer) == draft.before {
      return save_revision(edit state, viewer, draft.before, draft.after)
    }

    fail error.conflict("that isn't the floor's latest revision", code: "stale_revision")
  })
}

data Area is Json { at: Cell, within_cm: Centimeters }

fn reopen(caller: SignedIn<Text>, request: Request, id: Str, area: Area) -> Response {
  database.write(request, caller, (state, tx) => {
    viewer = access.writer_for(state, tx, id, :plan)
    plan = access.current_plan(state, viewer)
    error.check(plan.tiles.has(area.at), "that cell is off the grid", code: "bad_cell")
    save_revision(edit state, viewer, plan, plan.with_area_reopened(area.at, area.within_cm))
  })
}

data Revised is Json { revision: Revision, reopened_cells: Int }

fn save_revision(edit state: State, viewer: access.Viewer, before: Plan, after: Plan) -> Response {
  state.plans.put(viewer.floor_id(), Private(viewer.floor_id(), after))
  _ = state.rounds.remove_range(:under(viewer.floor_id()))
  reopened_cells = after.count_reopened_since(before)
  http.json_of(200, Revised { revision: after.revision, reopened_cells })
}

fn remove(caller: SignedIn<Text>, request: Request, id: Str) -> Response {
  database.write(request, caller, (state, tx) => {
    viewer = access.writer_for(state, tx, id, :plan)
    state.remove_floor(viewer.floor_id())
    http.empty(204)
  })
}
