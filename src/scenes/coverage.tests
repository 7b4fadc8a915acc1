// The manager's report, and the estimates.
import server/scenarios { wait }
import ../main { with_server }
import ../samples { cell, corridor, hall, with_symbol }
import ./crew { Crew, with_crew, with_crew_on }
import ./requests {
  change_layout, create_floor, failures_on, hire, next_from, outline, record, record_at, sign_up,
}

with scenarios

test "the manager gets each route in stretches, and every failure" {
  with_server(() => {
    ann = sign_up("ann")
    floor = create_floor(ann)
    meg = hire(ann, floor, "meg", "manager")
    expect outline(meg, floor) == "unknown 0-19"

    _ = record(ann, floor, [(cell(2, 2), -60), (cell(12, 2), -108)])
    expect outline(meg, floor) == "good 0-5, unknown 6-8, weak 9-15, unknown 16-19"
    report = meg.get("{floor}/coverage")
    expect ["good", "weak", "unknown"].map(status => report.int_at("routes.0.{status}_cm"))
      == [600, 700, 700]
    expect report.json_at("routes.0.stretches.2")
      == `{"status":"weak","from":{"x":9,"y":2},"to":{"x":15,"y":2},"start_cm":900,"length_cm":700,"lowest_estimate_dbm":-109}`
    expect report.int_at("failures.size") == 1 and report.int_at("failures.0.dbm") == -108
    expect report.json_at("failures.0.is_reopened") == "false"

    expect meg.get("{floor}/estimate?x=13&y=2").body
      == `{"status":"weak","estimate_dbm":-109,"spread_db":1.9,"modeled_dbm":-74}`
    expect meg.get("{floor}/estimate?x=20&y=2").text_at("error") == "bad_cell"

    wait(24h)
    expect outline(meg, floor) == "unknown 0-8, weak 9-15, unknown 16-19"
  })
}

test "a milder failure in a later revision doesn't hide one that still stands" {
  with_server(() => {
    ann = sign_up("ann")
    floor = create_floor(ann)
    _ = record(ann, floor, [(cell(2, 2), -160)])
    _ = change_layout(ann, floor, 1, with_symbol(hall(20), cell(19, 0), "X"))
    _ = record(ann, floor, [(cell(2, 2), -101)], revision: 2)

    report = ann.get("{floor}/coverage")
    expect report.int_at("failures.0.dbm") == -160
    expect report.int_at("routes.0.stretches.0.lowest_estimate_dbm") == -160
    expect ann.get("{floor}/estimate?x=2&y=2").int_at("estimate_dbm") == -160
  })
}

test "a failure behind a wall lowers a stretch's estimate, and leaves it good" {
  var drawing = corridor()
  drawing.rows += ["#".repeat(21), ".".repeat(21)]
  drawing.antennas[0].power_dbm = 20
  with_crew_on(drawing, crew => {
    Crew { floor, ann, .. } = crew
    for (at, dbm, lowest) in [(cell(10, 0), -60, -62), (cell(12, 2), -160, -122)] {
      _ = record(ann, floor, [(at, dbm)])
      expect outline(ann, floor) == "unknown 0-6, good 7-13, unknown 14-20"
      expect ann.get("{floor}/coverage").int_at("routes.0.stretches.1.lowest_estimate_dbm")
        == lowest
    }
  })
}

test "a lower threshold turns a failure into a pass, until it's set back" {
  with_crew(crew => {
    Crew { floor, ann, .. } = crew
    record_at(ann, floor, [10], dbm: -120)
    var lenient = corridor()
    lenient.criteria.weak_below_dbm = -130
    expect change_layout(ann, floor, 1, lenient).int_at("reopened_cells") == 0
    expect outline(ann, floor) == "unknown 0-6, good 7-13, unknown 14-20"
    expect failures_on(ann, floor) == ""

    expect change_layout(ann, floor, 2, corridor()).int_at("reopened_cells") == 0
    expect outline(ann, floor) == "unknown 0-6, weak 7-13, unknown 14-20"
    expect failures_on(ann, floor) == "-120 at 10,0 stands"
  })
}

test "new shelving reopens a stretch locally, and a late upload from before doesn't close it" {
  with_server(() => {
    ann = sign_up("ann")
    floor = create_floor(ann)
    _ = record(ann, floor, [3, 9, 16].map(x => (cell(x, 2), -70)))
    expect outline(ann, floor) == "good 0-19"

    _ = change_layout(ann, floor, 1, with_symbol(hall(20), cell(12, 3), "S"))
    _ = record(ann, floor, [(cell(12, 2), -70)], revision: 1)
    expect outline(ann, floor) == "good 0-9, unknown 10-14, good 15-19"
    _ = record(ann, floor, [(cell(12, 2), -70)], revision: 2)
    expect outline(ann, floor) == "good 0-19"
  })
}

test "a repaired patch is good only once its failure has been measured again" {
  with_server(() => {
    ann = sign_up("ann")
    floor = create_floor(ann)
    _ = record(ann, floor, [(cell(2, 2), -110), (cell(2, 2), -60)])
    expect outline(ann, floor) == "weak 0-5, unknown 6-19"

    _ = ann.post("{floor}/reopen", `{"at":{"x":2,"y":2},"within_cm":0}`)
    expect outline(ann, floor) == "unknown 0-19"
    expect ann.get("{floor}/coverage").json_at("failures.0.is_reopened") == "true"
    _ = record(ann, floor, [(cell(2, 2), -60)], revision: 2)
    expect outline(ann, floor) == "good 0-5, unknown 6-19"
    expect ann.get("{floor}/coverage").int_at("failures.size") == 0
  })
}

test "a cleared failure has to be measured again when its pass ages out" {
  with_crew(crew => {
    Crew { floor, ann, .. } = crew
    record_at(ann, floor, [10], dbm: -120)
    _ = ann.post("{floor}/reopen", `{"at":{"x":10,"y":0},"within_cm":0}`)
    record_at(ann, floor, [10], revision: 2)
    expect outline(ann, floor) == "unknown 0-6, good 7-13, unknown 14-20"
    expect failures_on(ann, floor) == ""

    wait(25h)
    record_at(ann, floor, [9, 11], revision: 2)
    expect outline(ann, floor) == "unknown 0-5, good 6-9, unknown 10-10, good 11-14, unknown 15-20"
    expect failures_on(ann, floor) == "-120 at 10,0 reopened"
    next = next_from(ann, floor, 9)
    expect next.int_at("spot.at.x") == 10 and next.text_at("spot.reason") == "recheck"
  })
}
