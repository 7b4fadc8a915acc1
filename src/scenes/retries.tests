// Requests that are sent again with the same idempotency key.
import json
import server/scenarios { Reply, TestClient, anonymous, served_routes, stored_rows, wait }
import ../layout { Drawing }
import ../main { with_server }
import ../samples { Column, Obstacle, cell, corridor, route, wide_corridor, with_symbol }
import ./crew { Crew, Ending, reopen_the_end, with_crew, with_crew_on }
import ./requests {
  change_layout, create_floor, give_role, has_ended, new_floor, outline, record, record_at, restart,
  sign_up, stops_of, take_round, walks_of, with_key,
}

with scenarios

test "a floor is created once for each idempotency key, even across a crash" {
  with_server(() => {
    ann = with_key(sign_up("ann"), "k")
    floor = create_floor(ann)
    restart()
    expect create_floor(ann) == floor
    expect ann.get("/floors").int_at("floors.size") == 1
    expect anonymous().post("/floors", new_floor("Hall")).status() == 401
  })
}

test "an upload that's repeated within 30 days doesn't make an aged route good" {
  with_crew(crew => {
    (floor, bob) = (crew.floor, with_key(crew.bob, "k"))
    passes = [3, 10, 17].map(x => (cell(x, 0), -70))
    first = record(bob, floor, passes)
    for i, later in [25h, 24h * 29 - 25h] {
      wait(later)
      if i == 1 { restart() }

      retry = record(bob, floor, passes)
      expect retry.status() == 201 and retry.body == first.body
      expect bob.get("{floor}/readings").int_at("readings.size") == 3
      expect outline(bob, floor) == "unknown 0-20"
    }
  })
}

test "a reopening that's repeated after a day doesn't reopen a newer failure" {
  with_crew(crew => {
    (floor, ann) = (crew.floor, with_key(crew.ann, "k"))
    area = `{"at":{"x":10,"y":0},"within_cm":300}`
    first = ann.post("{floor}/reopen", area)
    record_at(crew.bob, floor, [10], dbm: -120, revision: 2)
    wait(25h)
    expect ann.post("{floor}/reopen", area).body == first.body
    expect ann.get(floor).int_at("revision") == 2
    expect outline(ann, floor) == "unknown 0-6, weak 7-13, unknown 14-20"
  })
}

// `write` is a method, a path and a body.
fn send_with_key(client: TestClient, write: (Str, Text, Text)) -> Reply {
  with_key(client, "{write.0}{write.1}").call(write.0, write.1, write.2)
}

// A new kind of write to a floor fails this test until it's listed here.
test "no write to a floor is done again within 30 days, even after a restart" {
  with_crew(crew => {
    Crew { floor, ann, bob, .. } = crew
    (spare, bob_id) = (create_floor(ann), crew.id_of("bob"))
    _ = take_round(bob, floor, 0, max_stops: 1)
    redrawn = json.object().put("revision", 1).put("layout", corridor()).finish()
    writes = [
      ("POST", "/floors", new_floor("Yard")),
      ("DELETE", "{floor}/rounds/{bob_id}", ""),
      ("PUT", "{floor}/layout", redrawn),
      ("POST", "{floor}/reopen", `{"at":{"x":10,"y":0},"within_cm":300}`),
      ("POST", "{floor}/readings", `{"revision":3,"readings":[{"at":{"x":3,"y":0},"dbm":-70}]}`),
      ("POST", "{floor}/rounds", `{"from":{"x":0,"y":0},"max_stops":1,"minutes":1}`),
      ("POST", "{floor}/team", `{"name":"bob","role":"planner"}`),
      ("DELETE", "{floor}/team/{bob_id}", ""),
      ("DELETE", spare, ""),
    ]

    expect writes.size
      == served_routes().count(((method, path)) => method != "GET" and path.starts_with("/floors"))
    firsts = writes.map(write => send_with_key(ann, write))
    expect firsts.all(reply => 200 <= reply.status() < 300)
    tables = ["floors", "plans", "readings", "seats", "rounds"]
    saved = tables.map(name => stored_rows(name))

    wait(24h * 30 - 1m)
    restart()
    for i, write in writes {
      retry = send_with_key(ann, write)
      if write.1 == "{floor}/rounds" {
        expect has_ended(retry)
      } else {
        expect retry.status() == firsts[i].status() and retry.body == firsts[i].body
      }

      expect tables.map(name => stored_rows(name)) == saved
    }
  })
}

test "a retried round is repeated while it's held, and not once its way is restricted" {
  with_crew_on(wide_corridor(), crew => {
    (floor, bob) = (crew.floor, with_key(crew.bob, "k"))
    first = take_round(bob, floor, 0)
    expect stops_of(first) == [3, 10, 17] and take_round(bob, floor, 0).body == first.body
    restart()
    expect take_round(bob, floor, 0).body == first.body
    record_at(crew.bob, floor, [3])
    expect take_round(bob, floor, 0).body == first.body and crew.holds() == "bob 10 17"

    var fenced = wide_corridor()
    fenced.rows[0] = ".....XXX............."
    _ = change_layout(crew.ann, floor, 1, fenced)
    expect has_ended(take_round(bob, floor, 0)) and crew.holds() == ""
  })
}

test "a retried round is refused however it has ended" {
  ending = each(Ending.all)
  with_crew_on(wide_corridor(), crew => {
    (floor, bob) = (crew.floor, with_key(crew.bob, "k"))
    _ = take_round(bob, floor, 0)
    crew.end_round(ending)
    retry = take_round(bob, floor, 0)
    match ending {
      :demotion => expect retry.status() == 403
      :removal => expect retry.status() == 404
      else => expect has_ended(retry)
    }

    expect crew.holds() == if ending is :replacement { "bob 3" } else { "" }
  })
}

test "a retried round is said to have ended, even if it couldn't begin there now" {
  with_crew(crew => {
    bob = with_key(crew.bob, "k")
    _ = take_round(bob, crew.floor, 0)
    _ = change_layout(crew.ann, crew.floor, 1, with_symbol(corridor(), cell(0, 0), "X"))
    expect has_ended(take_round(bob, crew.floor, 0))
  })
}

test "a first reply with no stops is repeated, even if a round couldn't begin there now" {
  with_crew_on(wide_corridor(), crew => {
    (floor, bob) = (crew.floor, with_key(crew.bob, "k"))
    record_at(crew.bob, floor, [3, 10, 17])
    done = `{"revision":1,"outcome":"done","stops":[],"walk_cm":0}`
    for _ in 0..2 { expect take_round(bob, floor, 0).body == done }
    _ = change_layout(crew.ann, floor, 1, with_symbol(wide_corridor(), cell(0, 0), "X"))
    expect take_round(bob, floor, 0).body == done
  })
}

test "a retried round is refused if it differs, or they may no longer take one" {
  with_crew(crew => {
    (floor, bob) = (crew.floor, with_key(crew.bob, "k"))
    _ = take_round(bob, floor, 0)
    expect take_round(bob, floor, 1).text_at("error") == "key_reused"
    _ = give_role(crew.ann, floor, "bob", "manager")
    expect take_round(bob, floor, 0).status() == 403
    _ = crew.ann.delete("{floor}/team/{crew.id_of("bob")}")
    expect take_round(bob, floor, 0).status() == 404
    _ = give_role(crew.ann, floor, "bob", "technician")
    expect take_round(bob, floor, 0).text_at("error") == "already_done"
  })
}

type RoundKey = Int where 0 <= it < 3
type StopNumber = Int where 0 <= it < 3  // The stops are at x 3, 10 and 17.

type RoundStep =
  | ask(RoundKey)
  | ask_without_key
  | measure_stop(StopNumber)
  | redraw(Column, Obstacle)
  | reopen
  | delete
  | half_hour
  | crash

type RoundSteps = List<RoundStep> where it.size <= 8

// Every key that has been used is tried again after each step.
test "a retry gets its round just while that's held, and never a walk that's closed now" (
  steps: RoundSteps,
) {
  set_time_limit(120s)

  // The route is in the second row, so the first may be built on.
  bare = Drawing { ..wide_corridor(), routes: [route([cell(0, 1), cell(20, 1)])] }
  with_crew_on(bare, crew => {
    Crew { floor, ann, bob, .. } = crew
    var drawing = copy bare
    var firsts = Map<RoundKey, Reply>(), latest: RoundKey? = none, revision = 1
    for step in [RoundStep.ask(0)] + steps {
      match step {
        :ask(key) => if not firsts.has(key) {
          firsts[key] = take_round(with_key(bob, "{key}"), floor, 0)
          latest = key
        }
        :ask_without_key => {
          expect take_round(bob, floor, 0).status() == 200
          latest = none
        }
        :measure_stop(i) => _ = record(bob, floor, [(cell(3 + 7 * i, 1), -70)], revision)
        :redraw(x, obstacle) => {
          drawing = with_symbol(drawing, cell(1 + x, 0), match obstacle {
            :wall => "#"
            :shelving => "S"
            :restricted => "X"
          })

          revision = change_layout(ann, floor, revision, drawing).int_at("revision")
        }
        :reopen => revision = reopen_the_end(crew).int_at("revision")
        :delete => _ = bob.delete("{floor}/rounds/{crew.id_of("bob")}")
        :half_hour => wait(31m)
        :crash => restart()
      }

      held = crew.holds()
      for key, first in firsts {
        retry = take_round(with_key(bob, "{key}"), floor, 0)
        if retry.status() == 200 {
          expect walks_of(retry).all(walk => walk.all(at => drawing.rows[at.y][at.x] == '.'))
        }

        is_due = stops_of(first).is_empty() or (latest == key and held != "")
        expect if is_due { retry.body == first.body } else { has_ended(retry) }
      }

      expect crew.holds() == held
    }
  })
}
