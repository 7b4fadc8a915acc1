// These tests run the real server on a simulated network, disk and clock.
import json
import server/access_test { Customer }
import server/request_search
import server/scenarios { Reply, TestClient, anonymous, served_routes, stored_rows, wait }
import server/two_worlds
import ./evidence { Evidence, Reading }
import ./layout { Drawing, Layout }
import ./plan { Plan }
import ./samples { Obstacle, cell, corridor, draw, hall, route, wide_corridor, with_symbol }
import ./survey
import ./scenes/crew { Crew, Ending, reopen_the_end, with_crew, with_crew_on }
import ./scenes/requests {
  change_layout, create_floor, give_role, has_ended, hire, new_floor, outline, record, record_at,
  restart, sign_up, stops_of, take_round, walks_of, with_key,
}

with scenarios

pub fn with_server(scenario: fn()) { scenarios.run(main, scenario) }

test "a floor is created once for each idempotency key, even across a crash" {
  with_server(() => {
    ann = with_key(sign_up("ann"), "k")
    floor = create_floor(ann)
    restart()
    expect create_floor(ann) == floor
    expect ann.get("/floors").int_at("floors.size") == 1
    expect anonymous().post("/floors", new_floor("Hall")).status() == 401
  })
}

test "a retried round is said to have ended, even if it couldn't begin there now" {
  with_crew(crew => {
    bob = with_key(crew.bob, "k")
    _ = take_round(bob, crew.floor, 0)
    _ = change_layout(crew.ann, crew.floor, 1, with_symbol(corridor(), cell(0, 0), "X"))
    expect has_ended(take_round(bob, crew.floor, 0))
  })
}

test "a retried round is repeated while it's held, and not once its way is restricted" {
  with_crew_on(wide_corridor(), crew => {
    (floor, bob) = (crew.floor, with_key(crew.bob, "k"))
    first = take_round(bob, floor, 0)
    expect stops_of(first) == [3, 10, 17] and take_round(bob, floor, 0).body == first.body
    restart()
    expect take_round(bob, floor, 0).body == first.body
    record_at(crew.bob, floor, [3])
    expect take_round(bob, floor, 0).body == first.body and crew.holds() == "bob 10 17"

    var fenced = wide_corridor()
    fenced.rows[0] = ".....XXX............."
    _ = change_layout(crew.ann, floor, 1, fenced)
    expect has_ended(take_round(bob, floor, 0)) and crew.holds() == ""
  })
}

test "a retried round is refused however it has ended" {
  ending = each(Ending.all)
  with_crew_on(wide_corridor(), crew => {
    (floor, bob) = (crew.floor, with_key(crew.bob, "k"))
    _ = take_round(bob, floor, 0)
    crew.end_round(ending)
    retry = take_round(bob, floor, 0)
    match ending {
      :demotion => expect retry.status() == 403
      :removal => expect retry.status() == 404
      else => expect has_ended(retry)
    }

    expect crew.holds() == if ending is :replacement { "bob 3" } else { "" }
  })
}

test "a first reply with no stops is repeated, even if a round couldn't begin there now" {
  with_crew_on(wide_corridor(), crew => {
    (floor, bob) = (crew.floor, with_key(crew.bob, "k"))
    record_at(crew.bob, floor, [3, 10, 17])
    done = `{"revision":1,"outcome":"done","stops":[],"walk_cm":0}`
    for _ in 0..2 { expect take_round(bob, floor, 0).body == done }
    _ = change_layout(crew.ann, floor, 1, with_symbol(wide_corridor(), cell(0, 0), "X"))
    expect take_round(bob, floor, 0).body == done
  })
}

test "a retried round is refused if it differs, or they may no longer take one" {
  with_crew(crew => {
    (floor, bob) = (crew.floor, with_key(crew.bob, "k"))
    _ = take_round(bob, floor, 0)
    expect take_round(bob, floor, 1).text_at("error") == "key_reused"
    _ = give_role(crew.ann, floor, "bob", "manager")
    expect take_round(bob, floor, 0).status() == 403
    _ = crew.ann.delete("{floor}/team/{crew.id_of("bob")}")
    expect take_round(bob, floor, 0).status() == 404
    _ = give_role(crew.ann, floor, "bob", "technician")
    expect take_round(bob, floor, 0).text_at("error") == "already_done"
  })
}

type RoundKey = Int where 0 <= it < 3
type StopNumber = Int where 0 <= it < 3  // The stops are at x 3, 10 and 17.

type RoundStep =
  | ask(RoundKey)
  | ask_without_key
  | measure_stop(StopNumber)
  | redraw(Column, Obstacle)
  | reopen
  | delete
  | half_hour
  | crash

type RoundSteps = List<RoundStep> where it.size <= 8

// Every key that has been used is tried again after each step.
test "a retry gets its round just while that's held, and never a walk that's closed now" (
  steps: RoundSteps,
) {
  set_time_limit(120s)

  // The route is in the second row, so the first may be built on.
  bare = Drawing { ..wide_corridor(), routes: [route([cell(0, 1), cell(20, 1)])] }
  with_crew_on(bare, crew => {
    Crew { floor, ann, bob, .. } = crew
    var drawing = copy bare
    var firsts = Map<RoundKey, Reply>(), latest: RoundKey? = none, revision = 1
    for step in [RoundStep.ask(0)] + steps {
      match step {
        :ask(key) => if not firsts.has(key) {
          firsts[key] = take_round(with_key(bob, "{key}"), floor, 0)
          latest = key
        }
        :ask_without_key => {
          expect take_round(bob, floor, 0).status() == 200
          latest = none
        }
        :measure_stop(i) => _ = record(bob, floor, [(cell(3 + 7 * i, 1), -70)], revision)
        :redraw(x, obstacle) => {
          drawing = with_symbol(drawing, cell(1 + x, 0), match obstacle {
            :wall => "#"
            :shelving => "S"
            :restricted => "X"
          })

          revision = change_layout(ann, floor, revision, drawing).int_at("revision")
        }
        :reopen => revision = reopen_the_end(crew).int_at("revision")
        :delete => _ = bob.delete("{floor}/rounds/{crew.id_of("bob")}")
        :half_hour => wait(31m)
        :crash => restart()
      }

      held = crew.holds()
      for key, first in firsts {
        retry = take_round(with_key(bob, "{key}"), floor, 0)
        if retry.status() == 200 {
          expect walks_of(retry).all(walk => walk.all(at => drawing.rows[at.y][at.x] == '.'))
        }

        is_due = stops_of(first).is_empty() or (latest == key and held != "")
        expect if is_due { retry.body == first.body } else { has_ended(retry) }
      }

      expect crew.holds() == held
    }
  })
}

test "an upload that's repeated within 30 days doesn't make an aged route good" {
  with_crew(crew => {
    (floor, bob) = (crew.floor, with_key(crew.bob, "k"))
    passes = [3, 10, 17].map(x => (cell(x, 0), -70))
    first = record(bob, floor, passes)
    for i, later in [25h, 24h * 29 - 25h] {
      wait(later)
      if i == 1 { restart() }

      retry = record(bob, floor, passes)
      expect retry.status() == 201 and retry.body == first.body
      expect bob.get("{floor}/readings").int_at("readings.size") == 3
      expect outline(bob, floor) == "unknown 0-20"
    }
  })
}

test "a reopening that's repeated after a day doesn't reopen a newer failure" {
  with_crew(crew => {
    (floor, ann) = (crew.floor, with_key(crew.ann, "k"))
    area = `{"at":{"x":10,"y":0},"within_cm":300}`
    first = ann.post("{floor}/reopen", area)
    record_at(crew.bob, floor, [10], dbm: -120, revision: 2)
    wait(25h)
    expect ann.post("{floor}/reopen", area).body == first.body
    expect ann.get(floor).int_at("revision") == 2
    expect outline(ann, floor) == "unknown 0-6, weak 7-13, unknown 14-20"
  })
}

// A new kind of write to a floor fails this test until it's listed here.
test "no write to a floor is done again within 30 days, even after a restart" {
  with_crew(crew => {
    Crew { floor, ann, bob, .. } = crew
    (spare, bob_id) = (create_floor(ann), crew.id_of("bob"))
    _ = take_round(bob, floor, 0, max_stops: 1)
    redrawn = json.object().put("revision", 1).put("layout", corridor()).finish()
    writes = [
      ("POST", "/floors", new_floor("Yard")),
      ("DELETE", "{floor}/rounds/{bob_id}", ""),
      ("PUT", "{floor}/layout", redrawn),
      ("POST", "{floor}/reopen", `{"at":{"x":10,"y":0},"within_cm":300}`),
      ("POST", "{floor}/readings", `{"revision":3,"readings":[{"at":{"x":3,"y":0},"dbm":-70}]}`),
      ("POST", "{floor}/rounds", `{"from":{"x":0,"y":0},"max_stops":1,"minutes":1}`),
      ("POST", "{floor}/team", `{"name":"bob","role":"planner"}`),
      ("DELETE", "{floor}/team/{bob_id}", ""),
      ("DELETE", spare, ""),
    ]

    expect writes.size
      == served_routes().count(((method, path)) => method != "GET" and path.starts_with("/floors"))
    firsts = writes.map(write => send_with_key(ann, write))
    expect firsts.all(reply => 200 <= reply.status() < 300)
    tables = ["floors", "plans", "readings", "seats", "rounds"]
    saved = tables.map(name => stored_rows(name))

    wait(24h * 30 - 1m)
    restart()
    for i, write in writes {
      retry = send_with_key(ann, write)
      if write.1 == "{floor}/rounds" {
        expect has_ended(retry)
      } else {
        expect retry.status() == firsts[i].status() and retry.body == firsts[i].body
      }

      expect tables.map(name => stored_rows(name)) == saved
    }
  })
}

// `write` is a method, a path and a body.
fn send_with_key(client: TestClient, write: (Str, Text, Text)) -> Reply {
  with_key(client, "{write.0}{write.1}").call(write.0, write.1, write.2)
}

// A customer is one floor, with someone in each role.
fn set_up_customer(name: Str) -> Customer {
  planner = sign_up(name)
  floor = create_floor(planner, name: "{name} hall")
  technician = hire(planner, floor, "{name}-technician", "technician")
  manager = hire(planner, floor, "{name}-manager", "manager")
  spare = sign_up("{name}-spare")
  spare_id = give_role(planner, floor, spare.name, "planner").text_at("member_id")
  _ = change_layout(planner, floor, 1, with_symbol(hall(20), cell(5, 0), "S"))
  _ = record(technician, floor, [(cell(1, 2), -70), (cell(9, 2), -110)], revision: 2)
  _ = take_round(spare, floor, 19, max_stops: 1)
  expect manager.get("{floor}/rounds/{spare_id}?x=0&y=0").status() == 200
  _ = planner.delete("{floor}/rounds/{spare_id}")
  _ = take_round(technician, floor, 0, max_stops: 2)
  Customer {
    people: [planner, technician, manager],
    refused: [
      (
        technician,
        "POST PUT DELETE /floors/:id/* except /floors/:id/readings /floors/:id/rounds/*",
      ),
      (manager, "POST PUT DELETE /floors/:id/*"),
    ],
    leavers: [(spare, planner.new_request("DELETE", "{floor}/team/{spare_id}", ""))],
  }
}

test "each route keeps floors and roles apart" {
  set_time_limit(5m)

  // Accounts belong to no floor, so a planner may add anyone to their own team by name.
  access_test.run(with_server, set_up_customer, [:shared_input("POST /floors/:id/team", "name")])
}

test "no sequence of requests breaks a rule" (seed: request_search.Seed) {
  request_search.run(with_server, seed, set_up_customer)
}

// Every word and number in the scene is tried in every input, so its floors are tiny.
test "someone who has left a team can't tell what happens to its floor" {
  set_time_limit(5m)
  is_deleted = each(true, false)
  two_worlds.run(with_server, worlds => {
    (ann, bo, _) = (sign_up("ann"), sign_up("bo"), sign_up("meg"))
    tiny = draw([".."], routes: [route([cell(0, 0), cell(1, 0)])])
    floor = create_floor(ann, tiny)
    bo_id = give_role(ann, floor, "bo", "planner").text_at("member_id")
    expect ann.delete("{floor}/team/{bo_id}").status() == 204
    _ = worlds.secretly(owner: ann, outsiders: [bo], () => {
      if is_deleted { return ann.delete(floor) }
      expect give_role(ann, floor, "meg", "manager").status() == 200
      expect change_layout(ann, floor, 1, with_symbol(tiny, cell(1, 0), "X")).status() == 200
      record(ann, floor, [(cell(1, 0), -110)])
    })
  })
}

type Column = Int where 0 <= it < 8

type Step =
  | pass(Column)
  | failure(Column)
  | late_pass(Column)
  | toggle_shelf(Column)
  | reopen(Column)
  | half_day
  | crash

type Steps = List<Step> where it.size <= 12

// The survey's functions are proved, so this is about the handlers around them: that each one
// passes on the right plan, readings, cell and time, and sends what comes back.
test "the replies follow from the readings and changes that were acknowledged" (steps: Steps) {
  set_time_limit(120s)
  with_server(() => {
    ann = sign_up("ann")
    var drawing = hall(8), plan = Plan(Layout(drawing)), readings = List<Reading>()
    floor = create_floor(ann, drawing)
    for step in steps {
      match step {
        :pass(x) | :failure(x) | :late_pass(x) => {
          dbm = if step is :failure(_) { -101 } else { -100 }
          revision = if step is :late_pass(_) { 1 } else { plan.revision }
          expect record(ann, floor, [(cell(x, 0), dbm)], revision).status() == 201
          readings.push(Reading { at: cell(x, 0), dbm, revision, recorded_at: Clock.now() })
        }
        :toggle_shelf(x) => {
          drawing =
            with_symbol(drawing, cell(x, 1), if drawing.rows[1][x] == 'S' { "." } else { "S" })
          expect change_layout(ann, floor, plan.revision, drawing).status() == 200
          plan = plan.revised(Layout(drawing))
        }
        :reopen(x) => {
          area = json.object().put("at", cell(x, 0)).put("within_cm", 100).finish()
          expect ann.post("{floor}/reopen", area).status() == 200
          plan = plan.with_area_reopened(cell(x, 0), 100)
        }
        :half_day => wait(13h)
        :crash => restart()
      }

      expect_replies_from(Evidence(plan, readings, Clock.now()), ann, floor)
    }
  })
}

fn expect_replies_from(evidence: Evidence, client: TestClient, floor: Str) {
  report = client.get("{floor}/coverage")
  var reported = List<Text>()
  for i in 0..report.int_at("routes.0.stretches.size") {
    at = "routes.0.stretches.{i}"
    reported.grow_by(report.int_at("{at}.length_cm") / 100, report.text_at("{at}.status"))
  }

  expect reported == List.filled_by(8, x => copy evidence.status(cell(x, 2)).name)
  expect report.int_at("failures.size")
    == evidence.findings.count((_, finding) => finding.kind is not :current_pass)
  expect client.get("{floor}/estimate?x=5&y=2").text_at("status") == reported[5]

  next = client.get("{floor}/next?x=7&y=4")
  expect next.int_at("revision") == evidence.plan.revision
  if survey.advise(evidence, cell(7, 4)) is some(:measure(suggestion)) {
    expect next.json_at("spot.at") == json.encode(suggestion.spot)
    expect next.json_at("spot.walk") == json.encode(suggestion.walk)
  } else {
    expect next.text_at("outcome") == "done"
  }
}
