// Following the advice, one spot at a time.
import json
import tasks
import server/scenarios
import ../main { with_server }
import ../samples { cell, corridor, hall, wide_corridor }
import ./crew { Crew, with_crew_on }
import ./requests {
  change_layout, create_floor, failures_on, follow_advice, hire, next_from, outline, record,
  sign_up, take_round,
}

with scenarios

test "two technicians who work at once outline a weak patch" {
  with_server(() => {
    ann = sign_up("ann")
    floor = create_floor(ann)
    technicians = ["tim", "tess"].map(name => hire(ann, floor, name, "technician"))
    outcomes = simulate(only: [], () => tasks.map_index(2, i => {
      follow_advice(technicians[i], floor, cell(19 * i, 0), at => if 6 <= at.x <= 13 {
        -110
      } else {
        -80
      })
    }))

    expect outcomes == ["done", "done"]
    expect outline(ann, floor) == "good 0-5, weak 6-13, good 14-19"
  })
}

test "the walk follows the latest layout" {
  with_server(() => {
    ann = sign_up("ann")
    floor = create_floor(ann)
    expect ann.get("{floor}/next?x=3&y=0").body
      == `{"revision":1,"outcome":"measure","spot":{"at":{"x":3,"y":2},"reason":"unknown","estimate_dbm":-59,"walk_cm":200,"walk":[{"x":3,"y":0},{"x":3,"y":1},{"x":3,"y":2}]}}`

    var fenced = hall(20)
    fenced.rows[1] = "X".repeat(20)
    fenced.rows[2] = "X".repeat(20)
    _ = change_layout(ann, floor, 1, fenced)
    expect ann.get("{floor}/next?x=3&y=1").text_at("error") == "bad_cell"
    expect follow_advice(ann, floor, cell(3, 0), at => if at.y == 0 {
      -80
    } else {
      panic("it's fenced")
    }) == "done"

    fenced.rows[1] = "#".repeat(20)
    _ = change_layout(ann, floor, 2, fenced)
    expect ann.get("{floor}/next?x=3&y=0").body == `{"revision":3,"outcome":"out_of_reach"}`
  })
}

test "a survey can be done with a reopened failure beside the route" {
  var drawing = corridor()
  drawing.rows.grow_to(4, ".".repeat(21))
  with_crew_on(drawing, crew => {
    Crew { floor, ann, .. } = crew
    _ = record(ann, floor, [(cell(10, 2), -120)])
    _ = ann.post("{floor}/reopen", `{"at":{"x":10,"y":2},"within_cm":300}`)
    expect follow_advice(ann, floor, cell(0, 0), _ => -70) == "done"
    expect ann.get("{floor}/readings").int_at("readings.size") == 1 + 3
    expect outline(ann, floor) == "good 0-20" and failures_on(ann, floor) == "-120 at 10,2 reopened"
  })
}

test "the next spot ignores the blocked cells of the caller's own round" {
  with_crew_on(wide_corridor(), crew => {
    expect take_round(crew.bob, crew.floor, 0, blocked: [2]).text_at("outcome") == "measure"
    next = next_from(crew.bob, crew.floor, 0)
    expect next.json_at("spot.at") == json.encode(cell(3, 0))
    expect next.json_at("spot.walk") == json.encode(List.filled_by(4, x => cell(x, 0)))
  })
}
