// The routes for floors.
import json { Json }
import server/http { Created, Reply, Request, Response, SignedIn }
import server/private_rows { Private }
import server/verbs { Verbs }
import ./state { database, Floor, Name }

pub fn add_routes(edit router: http.Router<Text>) { router.write("POST /floors", create) }

data NewFloor is Json { name: Name }
data FloorSummary is Json { id: Text, name: Text }

fn create(caller: SignedIn<Text>, request: Request, new: NewFloor) -> Response {
  database.write(request, caller, (state, tx) => {
    id = tx.new_id()
    state.floors.insert(id, Private(id, Floor { name: new.name, created_by: tx.user_id }))
    Created(FloorSummary { id, name: new.name }).respond()
  })
}
