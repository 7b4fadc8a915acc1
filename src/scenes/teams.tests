// Accounts, and the people on a floor.
import tasks
import server/scenarios { anonymous, as_user }
import ../main { with_server }
import ./requests { create_floor, give_role, hire, sign_up }

with scenarios

test "logging out ends a token, and only the right password gets another" {
  with_server(() => {
    ann = sign_up("ann")
    for _ in 0..3 { _ = create_floor(ann) }
    expect ann.post("/logout", "").status() == 204
    expect ann.get("/floors").status() == 401
    expect anonymous().post("/login", `{"name":"ann","password":"a wrong one"}`).status() == 401

    login = anonymous().post("/login", `{"name":"ann","password":"ann password"}`)
    expect as_user("ann").with_login(login).get("/floors").int_at("floors.size") == 3
  })
}

test "someone sees a floor only while they're on its team" {
  with_server(() => {
    (ann, tim) = (sign_up("ann"), sign_up("tim"))
    floor = create_floor(ann)
    expect tim.get("{floor}/team").status() == 404
    expect give_role(ann, floor, "nobody", "manager").text_at("error") == "unknown_member"

    tim_id = give_role(ann, floor, "tim", "technician").text_at("member_id")
    expect tim.get("/floors").text_at("floors.0.role") == "technician"
    expect tim.get("{floor}/team").int_at("team.size") == 2
    expect give_role(tim, floor, "tim", "planner").status() == 403

    expect ann.delete("{floor}/team/{tim_id}").status() == 204
    expect ann.delete("{floor}/team/{tim_id}").status() == 404
    expect tim.get("{floor}/team").status() == 404
    expect tim.get("/floors").int_at("floors.size") == 0
  })
}

test "when both planners step down at once, one has to stay" {
  with_server(() => {
    ann = sign_up("ann")
    floor = create_floor(ann)
    planners = [ann, hire(ann, floor, "bo", "planner")]
    statuses = simulate(only: [], () => {
      tasks.map_index(2, i => give_role(planners[i], floor, planners[i].name, "manager").status())
    })

    expect statuses.sorted() == [200, 409]
  })
}
