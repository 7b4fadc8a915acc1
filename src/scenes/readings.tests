// Uploading and listing readings.
import tasks
import server/scenarios { Reply, TestClient }
import ../main { with_server }
import ../samples { cell, hall, with_symbol }
import ./requests { change_layout, create_floor, outline, record, sign_up, with_key }

with scenarios

test "an upload is recorded whole or not at all" {
  with_server(() => {
    ann = sign_up("ann")
    floor = create_floor(ann)
    _ = change_layout(ann, floor, 1, with_symbol(hall(20), cell(5, 0), "S"))
    fine = (cell(1, 2), -70)
    for bad in [(cell(20, 2), -70), (cell(5, 0), -70), (cell(2, 2), 1), (cell(2, 2), -161)] {
      expect record(ann, floor, [fine, bad], revision: 2).status() == 400
    }

    expect record(ann, floor, []).status() == 400
    expect record(ann, floor, [fine], revision: 3).text_at("error") == "bad_revision"
    expect ann.get("{floor}/readings").int_at("readings.size") == 0

    expect record(ann, floor, [fine, (cell(2, 2), -160)]).body
      == `{"recorded":2,"latest_revision":2}`
    first = ann.get("{floor}/readings?limit=1")
    expect first.int_at("readings.0.dbm") == -70 and first.int_at("readings.0.revision") == 1
    expect ann.get("{floor}/readings?from={first.text_at("next")}").int_at("readings.0.dbm") == -160
  })
}

test "a late upload is recorded even if shelving now stands on one of its cells" {
  with_server(() => {
    ann = sign_up("ann")
    floor = create_floor(ann)
    _ = record(ann, floor, [(cell(2, 2), -70)])
    _ = change_layout(ann, floor, 1, with_symbol(hall(20), cell(18, 3), "S"))

    late = [(cell(18, 3), -70), (cell(0, 2), -120)]
    expect record(ann, floor, late, revision: 2).text_at("error") == "bad_cell"
    expect record(ann, floor, late, revision: 1).status() == 201
    expect outline(ann, floor) == "weak 0-1, good 2-5, unknown 6-19"
  })
}

fn record_numbered(technician: TestClient, floor: Str, number: Int) -> Reply {
  record(with_key(technician, "key-{number}"), floor, [(cell(number, 2), -110 - number)])
}

// `simulate` tries crashes, power losses, a full disk and failed syncs, at each write in turn.
test "whatever fails, an acknowledged reading is kept and a retry doesn't record it twice" {
  with_server(() => {
    ann = sign_up("ann")
    floor = create_floor(ann)
    replies = simulate(() => tasks.map_index(3, i => record_numbered(ann, floor, i)))
    saved = ann.get("{floor}/readings")
    for i, reply in replies {
      if reply.end is :status(201) { expect saved.body.contains("\"dbm\":{-110 - i}") }
    }

    retries = tasks.map_index(3, i => record_numbered(ann, floor, i))
    expect retries.all(reply => reply.status() == 201)
    expect ann.get("{floor}/readings").int_at("readings.size") == 3
  })
}
