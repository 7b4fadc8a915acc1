// The routes for the people who work on a floor.
import error
import json { Json }
import server/http { Request, Response, SignedIn }
import server/verbs { Verbs }
import ./access
import ./state { database, Role }

pub fn add_routes(edit router: http.Router<Text>) {
  router.read("GET /floors/:id/team", list)
  router.write("POST /floors/:id/team", give_role)
  router.write("DELETE /floors/:id/team/:member_id", remove)
}

data Person is Json { member_id: Text, name: Text, role: Role }
data Team is Json { team: List<Person> }

fn list(caller: SignedIn<Text>, request: Request, id: Str) -> Team {
  claim if succeeds { access.viewer_for(floor_id: id) returned _ }

  seats = database.read(request, state => {
    viewer = access.viewer_for(state, caller, id, :view)
    state.seats.all().under(viewer.floor_id()).to_list()
  })

  accounts = database.members()
  team = seats.map((((_, member_id), role)) => {
    member = accounts.get(member_id) else panic("accounts are never removed")
    Person { member_id, name: member.name, role }
  })

  Team { team }
}

data NewRole is Json { name: Text, role: Role }

// Adds someone to the team, or changes the role that they have.
fn give_role(caller: SignedIn<Text>, request: Request, id: Str, new: NewRole) -> Response {
  database.write(request, caller, (state, tx) => {
    viewer = access.writer_for(state, tx, id, :plan)
    member = tx.members.by_name(new.name)
      else fail error.bad_request("nobody has joined by that name", code: "unknown_member")
    state.seats.put((viewer.floor_id(), member.id), new.role)
    if new.role is :manager { state.rounds.remove((viewer.floor_id(), member.id)) }
    http.json_of(200, Person { member_id: member.id, name: member.name, role: new.role })
  })
}

fn remove(caller: SignedIn<Text>, request: Request, id: Str, member_id: Str) -> Response {
  database.write(request, caller, (state, tx) => {
    viewer = access.writer_for(state, tx, id, :plan)
    _ = error.found(state.role(viewer.floor_id(), member_id))
    state.seats.remove((viewer.floor_id(), member_id))
    state.rounds.remove((viewer.floor_id(), member_id))
    tx.withhold_stored_responses(member_id)
    http.empty(204)
  })
}
