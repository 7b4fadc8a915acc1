// The routes for rounds. Each job has its module in rounds/, and itinerary.stet chooses the stops.
import server/http { Request, Response, SignedIn }
import server/verbs { Verbs }
import ./rounds/holding
import ./rounds/listing
import ./rounds/picking_up
import ./rounds/retrying
import ./rounds/taking { Wanted }

pub fn add_routes(edit router: http.Router<Text>) {
  router.read("GET /floors/:id/rounds", listing.list)
  router.write("DELETE /floors/:id/rounds/:member_id", holding.remove)
  router.with(http.Options { slow: :finish }, group => {
    group.read("GET /floors/:id/rounds/:member_id", picking_up.pick_up)
  })

  // A round can take seconds to plan, and may have to wait for others on its floor.
  router.with(http.Options { max_body: 500_000, cpu: 20s, time_limit: 5m }, group => {
    group.write("POST /floors/:id/rounds", take_round)
  })
}

fn take_round(caller: SignedIn<Text>, request: Request, id: Str, wanted: Wanted) -> Response {
  retrying.unless_ended(caller, request, id, key => {
    taking.take_in_turn(caller, request, id, wanted, key)
  })
}
