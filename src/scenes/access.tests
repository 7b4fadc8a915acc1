// Who can see and change what, tried on every route.
import server/access_test { Customer }
import server/request_search
import server/scenarios
import server/two_worlds
import ../main { with_server }
import ../samples { cell, draw, hall, route, with_symbol }
import ./requests { change_layout, create_floor, give_role, hire, record, sign_up, take_round }

with scenarios

// A customer is one floor, with someone in each role.
fn set_up_customer(name: Str) -> Customer {
  planner = sign_up(name)
  floor = create_floor(planner, name: "{name} hall")
  technician = hire(planner, floor, "{name}-technician", "technician")
  manager = hire(planner, floor, "{name}-manager", "manager")
  spare = sign_up("{name}-spare")
  spare_id = give_role(planner, floor, spare.name, "planner").text_at("member_id")
  _ = change_layout(planner, floor, 1, with_symbol(hall(20), cell(5, 0), "S"))
  _ = record(technician, floor, [(cell(1, 2), -70), (cell(9, 2), -110)], revision: 2)
  _ = take_round(spare, floor, 19, max_stops: 1)
  expect manager.get("{floor}/rounds/{spare_id}?x=0&y=0").status() == 200
  _ = planner.delete("{floor}/rounds/{spare_id}")
  _ = take_round(technician, floor, 0, max_stops: 2)
  Customer {
    people: [planner, technician, manager],
    refused: [
      (
        technician,
        "POST PUT DELETE /floors/:id/* except /floors/:id/readings /floors/:id/rounds/*",
      ),
      (manager, "POST PUT DELETE /floors/:id/*"),
    ],
    leavers: [(spare, planner.new_request("DELETE", "{floor}/team/{spare_id}", ""))],
  }
}

test "each route keeps floors and roles apart" {
  set_time_limit(5m)

  // Accounts belong to no floor, so a planner may add anyone to their own team by name.
  access_test.run(with_server, set_up_customer, [:shared_input("POST /floors/:id/team", "name")])
}

test "no sequence of requests breaks a rule" (seed: request_search.Seed) {
  request_search.run(with_server, seed, set_up_customer)
}

// Every word and number in the scene is tried in every input, so its floors are tiny.
test "someone who has left a team can't tell what happens to its floor" {
  set_time_limit(5m)
  is_deleted = each(true, false)
  two_worlds.run(with_server, worlds => {
    (ann, bo, _) = (sign_up("ann"), sign_up("bo"), sign_up("meg"))
    tiny = draw([".."], routes: [route([cell(0, 0), cell(1, 0)])])
    floor = create_floor(ann, tiny)
    bo_id = give_role(ann, floor, "bo", "planner").text_at("member_id")
    expect ann.delete("{floor}/team/{bo_id}").status() == 204
    _ = worlds.secretly(owner: ann, outsiders: [bo], () => {
      if is_deleted { return ann.delete(floor) }
      expect give_role(ann, floor, "meg", "manager").status() == 200
      expect change_layout(ann, floor, 1, with_symbol(tiny, cell(1, 0), "X")).status() == 200
      record(ann, floor, [(cell(1, 0), -110)])
    })
  })
}
