// The server against the survey's pure functions, on generated histories.
import json
import server/scenarios { TestClient, wait }
import ../evidence { Evidence, Reading }
import ../layout { Layout }
import ../main { with_server }
import ../plan { Plan }
import ../samples { Column, cell, hall, with_symbol }
import ../survey
import ./requests { change_layout, create_floor, record, restart, sign_up }

with scenarios

type Step =
  | pass(Column)
  | failure(Column)
  | late_pass(Column)
  | toggle_shelf(Column)
  | reopen(Column)
  | half_day
  | crash

type Steps = List<Step> where it.size <= 12

fn expect_replies_from(evidence: Evidence, client: TestClient, floor: Str) {
  report = client.get("{floor}/coverage")
  var reported = List<Text>()
  for i in 0..report.int_at("routes.0.stretches.size") {
    at = "routes.0.stretches.{i}"
    reported.grow_by(report.int_at("{at}.length_cm") / 100, report.text_at("{at}.status"))
  }

  expect reported == List.filled_by(8, x => copy evidence.status(cell(x, 2)).name)
  expect report.int_at("failures.size")
    == evidence.findings.count((_, finding) => finding.kind is not :current_pass)
  expect client.get("{floor}/estimate?x=5&y=2").text_at("status") == reported[5]

  next = client.get("{floor}/next?x=7&y=4")
  expect next.int_at("revision") == evidence.plan.revision
  if survey.advise(evidence, cell(7, 4)) is some(:measure(suggestion)) {
    expect next.json_at("spot.at") == json.encode(suggestion.spot)
    expect next.json_at("spot.walk") == json.encode(suggestion.walk)
  } else {
    expect next.text_at("outcome") == "done"
  }
}

// The survey's functions are proved, so this is about the handlers around them: that each one
// passes on the right plan, readings, cell and time, and sends what comes back.
test "the replies follow from the readings and changes that were acknowledged" (steps: Steps) {
  set_time_limit(120s)
  with_server(() => {
    ann = sign_up("ann")
    var drawing = hall(8), plan = Plan(Layout(drawing)), readings = List<Reading>()
    floor = create_floor(ann, drawing)
    for step in steps {
      match step {
        :pass(x) | :failure(x) | :late_pass(x) => {
          dbm = if step is :failure(_) { -101 } else { -100 }
          revision = if step is :late_pass(_) { 1 } else { plan.revision }
          expect record(ann, floor, [(cell(x, 0), dbm)], revision).status() == 201
          readings.push(Reading { at: cell(x, 0), dbm, revision, recorded_at: Clock.now() })
        }
        :toggle_shelf(x) => {
          drawing =
            with_symbol(drawing, cell(x, 1), if drawing.rows[1][x] == 'S' { "." } else { "S" })
          expect change_layout(ann, floor, plan.revision, drawing).status() == 200
          plan = plan.revised(Layout(drawing))
        }
        :reopen(x) => {
          area = json.object().put("at", cell(x, 0)).put("within_cm", 100).finish()
          expect ann.post("{floor}/reopen", area).status() == 200
          plan = plan.with_area_reopened(cell(x, 0), 100)
        }
        :half_day => wait(13h)
        :crash => restart()
      }

      expect_replies_from(Evidence(plan, readings, Clock.now()), ann, floor)
    }
  })
}
