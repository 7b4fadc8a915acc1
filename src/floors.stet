// The routes for floors.
import json { Json }
import server/http { Created, Reply, Request, Response, SignedIn }
import server/private_rows { Private }
import server/verbs { Verbs }
import ./access
import ./layout { Name }
import ./state { database, Floor, Role }

pub fn add_routes(edit router: http.Router<Text>) {
  router.read("GET /floors", list)
  router.write("POST /floors", create)
}

data FloorSummary is Json { id: Text, name: Text, role: Role }

type PageSize = Int where 1 <= it <= 200
data Wanted is http.Query { from: Text = "", limit: PageSize = 50 }

data FloorList { floors: List<FloorSummary>, next: Text? }
FloorList is Json { writes_null = true }

fn list(caller: SignedIn<Text>, request: Request, wanted: Wanted) -> FloorList {
  database.read(request, state => {
    seats = state.seats.all_with_key(it => it.member, caller.id)
    page = seats.page(wanted.from, wanted.limit, ((id, _), _) => some(copy id))
    floors = page.items.map(id => {
      viewer = access.viewer_for(state, caller, id, :view)
      FloorSummary { id, name: access.floor(state, viewer).name, role: viewer.role }
    })

    FloorList { floors, next: page.next }
  })
}

data NewFloor is Json { name: Name }

fn create(caller: SignedIn<Text>, request: Request, new: NewFloor) -> Response {
  database.write(request, caller, (state, tx) => {
    id = tx.new_id()
    state.floors.insert(id, Private(id, Floor { name: new.name, created_by: tx.user_id }))
    state.seats.insert((id, tx.user_id), :planner)
    Created(FloorSummary { id, name: new.name, role: :planner }).respond()
  })
}
