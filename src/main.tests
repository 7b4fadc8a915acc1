// These tests run the real server on a simulated network, disk and clock.
import json
import tasks
import server/access_test { Customer }
import server/request_search
import server/scenarios { Reply, TestClient, anonymous, as_user, kill, start }

with scenarios

fn with_server(scenario: fn()) { scenarios.run(main, scenario) }

fn sign_up(name: Str) -> TestClient {
  as_user(name).with_login(anonymous().post("/join", "name={name}&password={name}+password", :form))
}

fn new_floor(name: Str) -> Text { json.object().put("name", name).finish() }

// Returns the new floor's path.
fn create_floor(planner: TestClient, name: Str = "Hall") -> Text {
  "/floors/{planner.post("/floors", new_floor(name)).text_at("id")}"
}

fn give_role(planner: TestClient, floor: Str, name: Str, role: Str) -> Reply {
  planner.post("{floor}/team", json.object().put("name", name).put("role", role).finish())
}

// Signs someone up, and puts them on the floor's team.
fn hire(planner: TestClient, floor: Str, name: Str, role: Str) -> TestClient {
  person = sign_up(name)
  expect give_role(planner, floor, name, role).status() == 200
  person
}

test "a floor is created once for each idempotency key, even across a crash" {
  with_server(() => {
    ann = sign_up("ann").with_header("idempotency-key", "k")
    floor = create_floor(ann)
    kill()
    start([])
    expect create_floor(ann) == floor
    expect ann.get("/floors").int_at("floors.size") == 1
    expect anonymous().post("/floors", new_floor("Hall")).status() == 401
  })
}

test "someone sees a floor only while they're on its team" {
  with_server(() => {
    (ann, tim) = (sign_up("ann"), sign_up("tim"))
    floor = create_floor(ann)
    expect tim.get("{floor}/team").status() == 404
    expect give_role(ann, floor, "nobody", "manager").text_at("error") == "unknown_member"

    tim_id = give_role(ann, floor, "tim", "technician").text_at("member_id")
    expect tim.get("/floors").text_at("floors.0.role") == "technician"
    expect tim.get("{floor}/team").int_at("team.size") == 2
    expect give_role(tim, floor, "tim", "planner").status() == 403

    expect ann.delete("{floor}/team/{tim_id}").status() == 204
    expect ann.delete("{floor}/team/{tim_id}").status() == 404
    expect tim.get("{floor}/team").status() == 404
    expect tim.get("/floors").int_at("floors.size") == 0
  })
}

test "when both planners step down at once, one has to stay" {
  with_server(() => {
    ann = sign_up("ann")
    floor = create_floor(ann)
    planners = [ann, hire(ann, floor, "bo", "planner")]
    statuses = simulate(only: [], () => {
      tasks.map_index(2, i => give_role(planners[i], floor, planners[i].name, "manager").status())
    })

    expect statuses.sorted() == [200, 409]
  })
}

// A customer is one floor, with someone in each role.
fn set_up_customer(name: Str) -> Customer {
  planner = sign_up(name)
  floor = create_floor(planner, "{name} hall")
  technician = hire(planner, floor, "{name}-technician", "technician")
  manager = hire(planner, floor, "{name}-manager", "manager")
  spare = sign_up("{name}-spare")
  spare_id = give_role(planner, floor, spare.name, "planner").text_at("member_id")
  Customer {
    people: [planner, technician, manager],
    refused: [
      (technician, "POST PUT DELETE /floors/:id/*"),
      (manager, "POST PUT DELETE /floors/:id/*"),
    ],
    leavers: [(spare, planner.new_request("DELETE", "{floor}/team/{spare_id}", ""))],
  }
}

test "each route keeps floors and roles apart" {
  set_time_limit(5m)

  // Accounts belong to no floor, so a planner may add anyone to their own team by name.
  access_test.run(with_server, set_up_customer, [:shared_input("POST /floors/:id/team", "name")])
}

test "no sequence of requests breaks a rule" (seed: request_search.Seed) {
  request_search.run(with_server, seed, set_up_customer)
}
