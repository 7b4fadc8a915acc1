// Creating, listing, changing and deleting floors.
import json
import tasks
import server/scenarios { Reply }
import ../main { with_server }
import ../samples { cell, hall, with_symbol }
import ./requests {
  change_layout, create_floor, hire, new_floor, record, restart, sign_up, with_key,
}

with scenarios

fn floor_ids(page: Reply) -> List<Text> {
  List.filled_by(page.int_at("floors.size"), i => page.text_at("floors.{i}.id"))
}

test "a member's floors are listed in pages" {
  with_server(() => {
    ann = sign_up("ann")
    created = List.filled_by(3, _ => create_floor(ann))
    first = ann.get("/floors?limit=2")
    last = ann.get("/floors?limit=2&from={first.text_at("next")}")
    expect floor_ids(first).size == 2 and last.json_at("next") == "null"
    listed = (floor_ids(first) + floor_ids(last)).map(id => "/floors/{id}")
    expect listed.sorted() == created.sorted()
  })
}

test "a layout is checked, saved and changed" {
  with_server(() => {
    ann = sign_up("ann")
    blocked = with_symbol(hall(20), cell(4, 2), "#")
    refusal = ann.post("/floors", new_floor("Hall", blocked))
    expect refusal.status() == 400
      and refusal.text_at("message") == "routes[0] is blocked at x 4, y 2"

    floor = create_floor(ann)
    expect change_layout(ann, floor, 1, blocked).text_at("error") == "bad_layout"
    expect ann.get(floor).json_at("layout") == json.encode(hall(20))

    shelved = with_symbol(hall(20), cell(19, 4), "S")
    for _ in 0..2 {
      reply = change_layout(with_key(ann, "k"), floor, 1, shelved)
      expect reply.body == `{"revision":2,"reopened_cells":11}`
    }

    expect change_layout(ann, floor, each(1, 3), hall(20)).text_at("error") == "stale_revision"
    restart()
    expect ann.get(floor).json_at("layout") == json.encode(shelved)
    expect ann.post("{floor}/reopen", `{"at":{"x":20,"y":2},"within_cm":100}`).status() == 400
    expect ann.post("{floor}/reopen", `{"at":{"x":9,"y":2},"within_cm":100}`).body
      == `{"revision":3,"reopened_cells":5}`
  })
}

test "of two edits to the same revision, one is saved and the other is refused" {
  with_server(() => {
    ann = sign_up("ann")
    floor = create_floor(ann)
    edits = [with_symbol(hall(20), cell(5, 0), "S"), with_symbol(hall(20), cell(15, 0), "S")]
    statuses = simulate(only: [], () => {
      tasks.map_index(2, i => change_layout(ann, floor, 1, edits[i]).status())
    })

    expect statuses.sorted() == [200, 409]
    expect ann.get(floor).json_at("layout")
      == json.encode(edits[if statuses[0] == 200 { 0 } else { 1 }])
  })
}

test "a deleted floor is gone for its whole team" {
  with_server(() => {
    ann = sign_up("ann")
    floor = create_floor(ann)
    tim = hire(ann, floor, "tim", "technician")
    _ = record(tim, floor, [(cell(2, 2), -70)])
    expect tim.delete(floor).status() == 403
    expect ann.delete(floor).status() == 204
    expect ann.get("{floor}/coverage").status() == 404
      and tim.get("/floors").int_at("floors.size") == 0
    expect record(tim, floor, [(cell(2, 2), -70)]).status() == 404
  })
}
