// These tests run the real server on a simulated network, disk and clock.
import json
import tasks
import server/access_test { Customer }
import server/request_search
import server/scenarios { Reply, TestClient, anonymous, served_routes, stored_rows, wait }
import server/two_worlds
import ./evidence { Evidence, Reading }
import ./layout { Drawing, Layout }
import ./plan { Plan }
import ./samples { Obstacle, cell, corridor, draw, hall, route, wide_corridor, with_symbol }
import ./survey
import ./scenes/crew { Crew, Ending, reopen_the_end, with_crew, with_crew_on }
import ./scenes/requests {
  change_layout, create_floor, give_role, has_ended, hire, new_floor, next_from, outline, record,
  record_at, restart, sign_up, stops_of, take_round, walks_of, with_key,
}

with scenarios

pub fn with_server(scenario: fn()) { scenarios.run(main, scenario) }

test "a floor is created once for each idempotency key, even across a crash" {
  with_server(() => {
    ann = with_key(sign_up("ann"), "k")
    floor = create_floor(ann)
    restart()
    expect create_floor(ann) == floor
    expect ann.get("/floors").int_at("floors.size") == 1
    expect anonymous().post("/floors", new_floor("Hall")).status() == 401
  })
}

fn has_only_reason(round: Reply, reason: Str) -> Bool {
  List
    .filled_by(round.int_at("stops.size"), i => round.text_at("stops.{i}.reason"))
    .all(given => given == reason)
}

test "a round is no reading, and its stops are released as they're measured" {
  with_crew(crew => {
    Crew { floor, bob, dee, .. } = crew
    (report, estimate) = (dee.get("{floor}/coverage").body, dee.get("{floor}/estimate?x=10&y=0"))
    round = take_round(bob, floor, 0)
    expect round.text_at("outcome") == "measure" and has_only_reason(round, "unknown")
    expect stops_of(round) == [3, 10, 17] and stops_of(round, "walk_cm") == [300, 700, 700]
    expect stops_of(round, "walk.0.x") == [0, 3, 10] and round.int_at("walk_cm") == 1_700
    expect round.json_at("stops.0") == next_from(bob, floor, 0).json_at("spot")
    expect round.int_at("stops.1.estimate_dbm") == estimate.int_at("estimate_dbm")
    expect outline(dee, floor) == "unknown 0-20" and dee.get("{floor}/coverage").body == report
    expect dee.get("{floor}/estimate?x=10&y=0").body == estimate.body

    record_at(bob, floor, [3])
    expect crew.holds() == "bob 10 17"
    record_at(bob, floor, [10, 17])
    expect outline(dee, floor) == "good 0-20" and crew.holds() == ""
    expect take_round(bob, floor, 0).body
      == `{"revision":1,"outcome":"done","stops":[],"walk_cm":0}`
  })
}

test "anyone's reading releases a stop, but only if it's for the round's revision" {
  with_crew(crew => {
    Crew { floor, bob, cyd, .. } = crew
    expect reopen_the_end(crew).int_at("revision") == 2
    expect stops_of(take_round(bob, floor, 0)) == [3, 10, 17]
    record_at(cyd, floor, [10], revision: 1)
    expect crew.holds() == "bob 3 10 17"
    record_at(cyd, floor, [17], dbm: -120, revision: 2)
    expect crew.holds() == "bob 3 10"
  })
}

test "a pass from before the round, which is too old to count, releases nothing" {
  with_crew(crew => {
    record_at(crew.bob, crew.floor, [3, 10, 17])
    wait(24h)
    _ = take_round(crew.bob, crew.floor, 0)
    record_at(crew.bob, crew.floor, [10])
    expect crew.holds() == "bob 3 17"
  })
}

test "a cell that's measured while a round is being planned isn't held" {
  with_crew(crew => {
    _ = simulate(only: [], () => tasks.map_index(2, i => if i == 0 {
      take_round(crew.bob, crew.floor, 0)
    } else {
      record(crew.cyd, crew.floor, [(cell(10, 0), -70)])
    }))

    expect crew.holds() == "bob 3 17"
  })
}

test "a round's stops are left out of everyone else's, even after a restart" {
  with_crew(crew => {
    Crew { floor, ann, bob, cyd, dee: _ } = crew
    expect stops_of(take_round(bob, floor, 0, max_stops: 1)) == [3]
    expect stops_of(take_round(cyd, floor, 20)) == [17, 10]
    expect take_round(ann, floor, 0).body
      == `{"revision":1,"outcome":"held","stops":[],"walk_cm":0}`
    expect next_from(ann, floor, 0).body == `{"revision":1,"outcome":"held"}`
    expect 0 <= next_from(bob, floor, 0).int_at("spot.at.x") <= 6

    restart()
    expect crew.holds() == "bob 3, Cyd 17 10"
  })
}

test "one round outlines an edge" {
  with_crew(crew => {
    Crew { floor, bob, .. } = crew
    record_at(bob, floor, [3, 11, 17])
    record_at(bob, floor, [10], dbm: -120)
    expect outline(bob, floor) == "good 0-6, weak 7-10, good 11-20"

    round = take_round(bob, floor, 0)
    expect stops_of(round) == [4, 5, 6, 7, 8, 9] and round.int_at("walk_cm") == 900
    expect has_only_reason(round, "edge")
    record_at(bob, floor, [4, 5])
    record_at(bob, floor, [6, 7, 8, 9], dbm: -120)
    expect outline(bob, floor) == "good 0-5, weak 6-10, good 11-20"
    expect next_from(bob, floor, 9).text_at("outcome") == "done"
  })
}

test "a blocked cell holds up just the round that names it" {
  with_crew(crew => {
    Crew { floor, bob, .. } = crew
    round = take_round(bob, floor, 0, blocked: [5])
    expect stops_of(round).has(4) and stops_of(round).all(x => x <= 4)
    expect not round.body.contains(`"x":5`)
    record_at(bob, floor, stops_of(round))
    expect outline(bob, floor) == "good 0-7, unknown 8-20"

    expect take_round(bob, floor, 0, blocked: [5]).text_at("outcome") == "out_of_reach"
    expect take_round(bob, floor, 0).text_at("outcome") == "measure"
    expect bob.get(floor).int_at("revision") == 1
  })
}

test "a new round replaces its taker's last one, even if it's empty" {
  with_crew(crew => {
    Crew { floor, bob, .. } = crew
    record_at(bob, floor, [0])
    _ = take_round(bob, floor, 0)
    _ = take_round(bob, floor, 20, max_stops: 1)
    expect crew.holds() == "bob 17"
    expect take_round(bob, floor, 0, blocked: [1]).text_at("outcome") == "out_of_reach"
    expect crew.holds() == ""
  })
}

test "a round is held for its minutes, and then its stops are free" {
  with_crew(crew => {
    Crew { floor, bob, cyd, .. } = crew
    (before, round, after) = (Clock.now(), take_round(bob, floor, 0), Clock.now())
    held_until = json.decode<Moment>(round.json_at("held_until"))
    expect before - 1ms <= held_until - 60m <= after
    expect cyd.get("{floor}/rounds").json_at("rounds.0.held_until") == round.json_at("held_until")

    wait(59m)
    expect take_round(cyd, floor, 20).text_at("outcome") == "held"
    wait(1m)
    expect stops_of(take_round(cyd, floor, 20)) == [17, 10, 3] and crew.holds() == "Cyd 17 10 3"
  })
}

test "each way that a round ends frees its stops for good" {
  // A measured stop isn't free, and a new round holds its own, so those two have other tests.
  ending = each(Ending.all.filter(way => way is not :all_measured | :replacement))
  with_crew(crew => {
    Crew { floor, ann, bob, cyd, dee: _ } = crew
    bob_id = crew.id_of("bob")
    _ = take_round(bob, floor, 0)
    expect give_role(ann, floor, "bob", "planner").status() == 200
    expect next_from(cyd, floor, 20).text_at("outcome") == "held"
    expect give_role(ann, floor, "bob", "technician").status() == 200
    expect crew.holds() == "bob 3 10 17"

    crew.end_round(ending)
    expect crew.holds() == "" and next_from(cyd, floor, 20).text_at("outcome") == "measure"
    expect cyd.get("{floor}/rounds/{bob_id}?x=0&y=0").status() == 404
    expect give_role(ann, floor, "bob", "technician").status() == 200
    expect crew.holds() == "" and ann.delete("{floor}/rounds/{bob_id}").status() == 404

    record_at(bob, floor, [3])
    expect outline(ann, floor) == "good 0-6, unknown 7-20"
  })
}

test "a request that's refused leaves a round as it was" {
  with_crew(crew => {
    Crew { floor, ann, bob, cyd, dee } = crew
    _ = take_round(bob, floor, 0)
    before = dee.get("{floor}/rounds").body
    refusals = [
      take_round(bob, floor, 0, max_stops: 0),
      take_round(bob, floor, 0, max_stops: 201),
      take_round(bob, floor, 0, minutes: 0),
      take_round(bob, floor, 0, minutes: 721),
      take_round(bob, floor, 0, blocked: [21]),
      take_round(bob, floor, 0, blocked: [0]),
      take_round(bob, floor, 0, blocked: List.filled(1_001, 5)),
      take_round(bob, floor, 21),
    ]

    expect refusals.all(reply => reply.status() == 400)
    bobs_round = "{floor}/rounds/{crew.id_of("bob")}"
    expect take_round(dee, floor, 0).status() == 403
    expect cyd.delete(bobs_round).status() == 403 and dee.delete(bobs_round).status() == 403
    expect ann.delete("{floor}/rounds/{crew.id_of("Cyd")}").status() == 404

    eve = sign_up("eve")
    for reply in [take_round(eve, floor, 0), eve.get("{floor}/rounds"), eve.delete(bobs_round)] {
      expect reply.status() == 404 and reply.body == eve.get(floor).body
    }

    expect dee.get("{floor}/rounds").body == before and crew.holds() == "bob 3 10 17"
  })
}

test "a round that's asked for as a wall goes up is never held across it" {
  with_crew(crew => {
    var walled = with_symbol(corridor(), cell(5, 0), "#")
    walled.routes = [route([cell(6, 0), cell(20, 0)])]
    replies = simulate(only: [], () => tasks.map_index(2, i => if i == 0 {
      take_round(crew.bob, crew.floor, 0)
    } else {
      change_layout(crew.ann, crew.floor, 1, walled)
    }))

    expect replies.all(reply => reply.status() == 200) and crew.holds() == ""
    expect stops_of(replies[0]).is_empty() == (replies[0].int_at("revision") == 2)
  })
}

test "people who ask at the same moment share the stops" {
  with_crew(crew => {
    takers = [crew.ann, crew.bob, crew.cyd]
    rounds = simulate(only: [], () => {
      tasks.map_index(3, i => take_round(takers[i], crew.floor, 0, max_stops: 2))
    })

    expect rounds.map(round => stops_of(round)).sorted() == [[], [3, 10], [17]]
  })
}

test "whatever fails, an acknowledged round is held, and no spot is held twice" {
  with_crew(crew => {
    takers = [crew.bob, crew.cyd].map(taker => with_key(taker, "k"))
    replies =
      simulate(() => tasks.map_index(2, i => take_round(takers[i], crew.floor, 0, max_stops: 2)))
    held = crew.holds()
    for i, reply in replies {
      if reply.end is not :status(200) { continue }
      expect held.contains("{takers[i].name} {stops_of(reply).map(x => "{x}").join(" ")}")
    }

    retries = takers.map(taker => stops_of(take_round(taker, crew.floor, 0, max_stops: 2)))
    expect retries.sorted() == [[3, 10], [17]]
    expect crew.holds() == if retries[0] == [17] { "bob 17, Cyd 3 10" } else { "bob 3 10, Cyd 17" }
  })
}

test "a retried round is said to have ended, even if it couldn't begin there now" {
  with_crew(crew => {
    bob = with_key(crew.bob, "k")
    _ = take_round(bob, crew.floor, 0)
    _ = change_layout(crew.ann, crew.floor, 1, with_symbol(corridor(), cell(0, 0), "X"))
    expect has_ended(take_round(bob, crew.floor, 0))
  })
}

test "a retried round is repeated while it's held, and not once its way is restricted" {
  with_crew_on(wide_corridor(), crew => {
    (floor, bob) = (crew.floor, with_key(crew.bob, "k"))
    first = take_round(bob, floor, 0)
    expect stops_of(first) == [3, 10, 17] and take_round(bob, floor, 0).body == first.body
    restart()
    expect take_round(bob, floor, 0).body == first.body
    record_at(crew.bob, floor, [3])
    expect take_round(bob, floor, 0).body == first.body and crew.holds() == "bob 10 17"

    var fenced = wide_corridor()
    fenced.rows[0] = ".....XXX............."
    _ = change_layout(crew.ann, floor, 1, fenced)
    expect has_ended(take_round(bob, floor, 0)) and crew.holds() == ""
  })
}

test "a retried round is refused however it has ended" {
  ending = each(Ending.all)
  with_crew_on(wide_corridor(), crew => {
    (floor, bob) = (crew.floor, with_key(crew.bob, "k"))
    _ = take_round(bob, floor, 0)
    crew.end_round(ending)
    retry = take_round(bob, floor, 0)
    match ending {
      :demotion => expect retry.status() == 403
      :removal => expect retry.status() == 404
      else => expect has_ended(retry)
    }

    expect crew.holds() == if ending is :replacement { "bob 3" } else { "" }
  })
}

test "a first reply with no stops is repeated, even if a round couldn't begin there now" {
  with_crew_on(wide_corridor(), crew => {
    (floor, bob) = (crew.floor, with_key(crew.bob, "k"))
    record_at(crew.bob, floor, [3, 10, 17])
    done = `{"revision":1,"outcome":"done","stops":[],"walk_cm":0}`
    for _ in 0..2 { expect take_round(bob, floor, 0).body == done }
    _ = change_layout(crew.ann, floor, 1, with_symbol(wide_corridor(), cell(0, 0), "X"))
    expect take_round(bob, floor, 0).body == done
  })
}

test "a retried round is refused if it differs, or they may no longer take one" {
  with_crew(crew => {
    (floor, bob) = (crew.floor, with_key(crew.bob, "k"))
    _ = take_round(bob, floor, 0)
    expect take_round(bob, floor, 1).text_at("error") == "key_reused"
    _ = give_role(crew.ann, floor, "bob", "manager")
    expect take_round(bob, floor, 0).status() == 403
    _ = crew.ann.delete("{floor}/team/{crew.id_of("bob")}")
    expect take_round(bob, floor, 0).status() == 404
    _ = give_role(crew.ann, floor, "bob", "technician")
    expect take_round(bob, floor, 0).text_at("error") == "already_done"
  })
}

type RoundKey = Int where 0 <= it < 3
type StopNumber = Int where 0 <= it < 3  // The stops are at x 3, 10 and 17.

type RoundStep =
  | ask(RoundKey)
  | ask_without_key
  | measure_stop(StopNumber)
  | redraw(Column, Obstacle)
  | reopen
  | delete
  | half_hour
  | crash

type RoundSteps = List<RoundStep> where it.size <= 8

// Every key that has been used is tried again after each step.
test "a retry gets its round just while that's held, and never a walk that's closed now" (
  steps: RoundSteps,
) {
  set_time_limit(120s)

  // The route is in the second row, so the first may be built on.
  bare = Drawing { ..wide_corridor(), routes: [route([cell(0, 1), cell(20, 1)])] }
  with_crew_on(bare, crew => {
    Crew { floor, ann, bob, .. } = crew
    var drawing = copy bare
    var firsts = Map<RoundKey, Reply>(), latest: RoundKey? = none, revision = 1
    for step in [RoundStep.ask(0)] + steps {
      match step {
        :ask(key) => if not firsts.has(key) {
          firsts[key] = take_round(with_key(bob, "{key}"), floor, 0)
          latest = key
        }
        :ask_without_key => {
          expect take_round(bob, floor, 0).status() == 200
          latest = none
        }
        :measure_stop(i) => _ = record(bob, floor, [(cell(3 + 7 * i, 1), -70)], revision)
        :redraw(x, obstacle) => {
          drawing = with_symbol(drawing, cell(1 + x, 0), match obstacle {
            :wall => "#"
            :shelving => "S"
            :restricted => "X"
          })

          revision = change_layout(ann, floor, revision, drawing).int_at("revision")
        }
        :reopen => revision = reopen_the_end(crew).int_at("revision")
        :delete => _ = bob.delete("{floor}/rounds/{crew.id_of("bob")}")
        :half_hour => wait(31m)
        :crash => restart()
      }

      held = crew.holds()
      for key, first in firsts {
        retry = take_round(with_key(bob, "{key}"), floor, 0)
        if retry.status() == 200 {
          expect walks_of(retry).all(walk => walk.all(at => drawing.rows[at.y][at.x] == '.'))
        }

        is_due = stops_of(first).is_empty() or (latest == key and held != "")
        expect if is_due { retry.body == first.body } else { has_ended(retry) }
      }

      expect crew.holds() == held
    }
  })
}

test "an upload that's repeated within 30 days doesn't make an aged route good" {
  with_crew(crew => {
    (floor, bob) = (crew.floor, with_key(crew.bob, "k"))
    passes = [3, 10, 17].map(x => (cell(x, 0), -70))
    first = record(bob, floor, passes)
    for i, later in [25h, 24h * 29 - 25h] {
      wait(later)
      if i == 1 { restart() }

      retry = record(bob, floor, passes)
      expect retry.status() == 201 and retry.body == first.body
      expect bob.get("{floor}/readings").int_at("readings.size") == 3
      expect outline(bob, floor) == "unknown 0-20"
    }
  })
}

test "a reopening that's repeated after a day doesn't reopen a newer failure" {
  with_crew(crew => {
    (floor, ann) = (crew.floor, with_key(crew.ann, "k"))
    area = `{"at":{"x":10,"y":0},"within_cm":300}`
    first = ann.post("{floor}/reopen", area)
    record_at(crew.bob, floor, [10], dbm: -120, revision: 2)
    wait(25h)
    expect ann.post("{floor}/reopen", area).body == first.body
    expect ann.get(floor).int_at("revision") == 2
    expect outline(ann, floor) == "unknown 0-6, weak 7-13, unknown 14-20"
  })
}

// A new kind of write to a floor fails this test until it's listed here.
test "no write to a floor is done again within 30 days, even after a restart" {
  with_crew(crew => {
    Crew { floor, ann, bob, .. } = crew
    (spare, bob_id) = (create_floor(ann), crew.id_of("bob"))
    _ = take_round(bob, floor, 0, max_stops: 1)
    redrawn = json.object().put("revision", 1).put("layout", corridor()).finish()
    writes = [
      ("POST", "/floors", new_floor("Yard")),
      ("DELETE", "{floor}/rounds/{bob_id}", ""),
      ("PUT", "{floor}/layout", redrawn),
      ("POST", "{floor}/reopen", `{"at":{"x":10,"y":0},"within_cm":300}`),
      ("POST", "{floor}/readings", `{"revision":3,"readings":[{"at":{"x":3,"y":0},"dbm":-70}]}`),
      ("POST", "{floor}/rounds", `{"from":{"x":0,"y":0},"max_stops":1,"minutes":1}`),
      ("POST", "{floor}/team", `{"name":"bob","role":"planner"}`),
      ("DELETE", "{floor}/team/{bob_id}", ""),
      ("DELETE", spare, ""),
    ]

    expect writes.size
      == served_routes().count(((method, path)) => method != "GET" and path.starts_with("/floors"))
    firsts = writes.map(write => send_with_key(ann, write))
    expect firsts.all(reply => 200 <= reply.status() < 300)
    tables = ["floors", "plans", "readings", "seats", "rounds"]
    saved = tables.map(name => stored_rows(name))

    wait(24h * 30 - 1m)
    restart()
    for i, write in writes {
      retry = send_with_key(ann, write)
      if write.1 == "{floor}/rounds" {
        expect has_ended(retry)
      } else {
        expect retry.status() == firsts[i].status() and retry.body == firsts[i].body
      }

      expect tables.map(name => stored_rows(name)) == saved
    }
  })
}

// `write` is a method, a path and a body.
fn send_with_key(client: TestClient, write: (Str, Text, Text)) -> Reply {
  with_key(client, "{write.0}{write.1}").call(write.0, write.1, write.2)
}

// `asker` picks up the round of the member who has that name.
fn Crew.pick_up(self, asker: TestClient, name: Str, x: Int, y: Int = 0) -> Reply {
  asker.get("{@floor}/rounds/{@id_of(name)}?x={x}&y={y}")
}

// Lists the stops and how far they are, as in "10 in 400, 17 in 700, 1100 in all".
fn legs_of(round: Reply) -> Text {
  lengths = stops_of(round, "walk_cm")
  legs = List.filled_by(lengths.size, i => "{stops_of(round)[i]} in {lengths[i]}")
  "{legs.join(", ")}, {round.int_at("walk_cm")} in all"
}

test "a round that's picked up where it began has the same walks and time" {
  with_crew(crew => {
    taken = take_round(crew.bob, crew.floor, 0)
    rest = crew.pick_up(crew.bob, "bob", 0)
    expect rest.status() == 200 and rest.int_at("revision") == 1
    expect rest.json_at("held_until") == taken.json_at("held_until")
    expect legs_of(rest) == "3 in 300, 10 in 700, 17 in 700, 1700 in all"
    expect walks_of(rest) == walks_of(taken)
  })
}

test "a round is picked up in its own order, without the stops that were released" {
  with_crew(crew => {
    Crew { floor, bob, .. } = crew
    _ = take_round(bob, floor, 0)
    record_at(bob, floor, [3])
    expect legs_of(crew.pick_up(bob, "bob", 6)) == "10 in 400, 17 in 700, 1100 in all"
    expect legs_of(crew.pick_up(bob, "bob", 20)) == "10 in 1000, 17 in 700, 1700 in all"

    rest = crew.pick_up(bob, "bob", 10)
    expect legs_of(rest) == "10 in 0, 17 in 700, 700 in all"
    expect rest.json_at("stops.0") == `{"at":{"x":10,"y":0},"walk_cm":0,"walk":[{"x":10,"y":0}]}`
    expect crew.holds() == "bob 10 17"
  })
}

test "a failure adds no stop to a round that's picked up" {
  with_crew(crew => {
    _ = take_round(crew.bob, crew.floor, 0)
    record_at(crew.cyd, crew.floor, [10], dbm: -120)
    expect legs_of(crew.pick_up(crew.bob, "bob", 0)) == "3 in 300, 17 in 1400, 1700 in all"
  })
}

test "anyone on the team may pick up a round, even after a restart, and that changes nothing" {
  with_crew(crew => {
    Crew { floor, ann, bob, cyd, dee } = crew
    _ = take_round(bob, floor, 0)
    (listed, report) = (dee.get("{floor}/rounds").body, dee.get("{floor}/coverage").body)
    rest = crew.pick_up(bob, "bob", 0)
    expect stops_of(rest) == [3, 10, 17]

    restart()
    for asker in [ann, cyd, dee] { expect crew.pick_up(asker, "bob", 0).body == rest.body }
    eve = sign_up("eve")
    refusal = crew.pick_up(eve, "bob", 0)
    expect refusal.status() == 404 and refusal.body == eve.get(floor).body
    expect dee.get("{floor}/rounds").body == listed and dee.get("{floor}/coverage").body == report

    wait(59m)
    expect crew.pick_up(bob, "bob", 0).body == rest.body
    wait(2m)
    expect crew.pick_up(bob, "bob", 0).status() == 404
  })
}

test "there's nothing to pick up without a round, wherever they stand" {
  with_crew(crew => {
    Crew { floor, bob, cyd, .. } = crew
    _ = take_round(bob, floor, 0)
    for x in [0, 21, 500, -1] { expect crew.pick_up(cyd, "Cyd", x).status() == 404 }
    expect cyd.get("{floor}/rounds/{crew.id_of("Cyd")}?x=0").status() == 400

    record_at(bob, floor, [3, 10, 17])
    expect crew.pick_up(bob, "bob", 0).status() == 404
  })
}

test "a round is picked up from any cell with a way to its stops, and from no other" {
  var drawing = corridor()
  drawing.rows += ["####################.", ".....X..............."]
  with_crew_on(drawing, crew => {
    Crew { floor, bob, .. } = crew
    _ = take_round(bob, floor, 0)
    listed = bob.get("{floor}/rounds").body
    rest = crew.pick_up(bob, "bob", 10, 2)
    expect legs_of(rest) == "3 in 2900, 10 in 700, 17 in 700, 4300 in all"
    expect walks_of(rest)[0].has(cell(20, 1))

    for (x, y) in [(0, 2), (5, 2), (0, 1), (21, 0), (500, 0), (0, -1)] {
      refusal = crew.pick_up(bob, "bob", x, y)
      expect refusal.status() == 400 and refusal.text_at("error") == "bad_cell"
    }

    for query in ["x=0", "y=0", "x=0&y=", "x=0&y=near", "x=0.5&y=0"] {
      refusal = bob.get("{floor}/rounds/{crew.id_of("bob")}?{query}")
      expect refusal.status() == 400 and refusal.body == bob.get("{floor}/next?{query}").body
    }

    expect bob.get("{floor}/rounds").body == listed
  })
}

test "a round that's picked up still goes around its own blocked cells, and nobody else's" {
  with_crew_on(wide_corridor(), crew => {
    Crew { floor, bob, cyd, dee, .. } = crew
    taken = take_round(bob, floor, 0, max_stops: 2, blocked: [5])
    expect legs_of(taken) == "3 in 300, 10 in 900, 1200 in all"
    expect stops_of(take_round(cyd, floor, 20)) == [17]
    expect walks_of(crew.pick_up(bob, "bob", 0)) == walks_of(taken)

    record_at(cyd, floor, [3])
    restart()
    expect legs_of(crew.pick_up(dee, "bob", 0)) == "10 in 1200, 1200 in all"
    expect crew.pick_up(bob, "bob", 5).text_at("error") == "bad_cell"
    expect legs_of(crew.pick_up(bob, "Cyd", 0)) == "17 in 1700, 1700 in all"

    _ = take_round(bob, floor, 0)
    expect legs_of(crew.pick_up(bob, "bob", 0)) == "10 in 1000, 1000 in all"
  })
}

test "a round can't be picked up from beyond a blocked cell that leaves no way around" {
  with_crew(crew => {
    _ = take_round(crew.bob, crew.floor, 0, blocked: [5])
    expect crew.pick_up(crew.bob, "bob", 4).status() == 200
    expect crew.pick_up(crew.bob, "bob", 6).text_at("error") == "bad_cell"
  })
}

test "a round that's picked up as a wall goes up is whole, or has ended" {
  with_crew(crew => {
    _ = take_round(crew.bob, crew.floor, 0)
    (path, whole) = ("{crew.floor}/rounds/{crew.id_of("bob")}", crew.pick_up(crew.bob, "bob", 0))
    var walled = with_symbol(corridor(), cell(5, 0), "#")
    walled.routes = [route([cell(6, 0), cell(20, 0)])]
    replies = simulate(only: [], () => tasks.map_index(2, i => if i == 0 {
      crew.bob.get("{path}?x=0&y=0")
    } else {
      change_layout(crew.ann, crew.floor, 1, walled)
    }))

    expect replies[0].body == whole.body or replies[0].status() == 404
  })
}

test "a manager may not delete a round, even under her own id" {
  with_crew_on(wide_corridor(), crew => {
    expect crew.dee.delete("{crew.floor}/rounds/{crew.id_of("dee")}").status() == 403
  })
}

// A customer is one floor, with someone in each role.
fn set_up_customer(name: Str) -> Customer {
  planner = sign_up(name)
  floor = create_floor(planner, name: "{name} hall")
  technician = hire(planner, floor, "{name}-technician", "technician")
  manager = hire(planner, floor, "{name}-manager", "manager")
  spare = sign_up("{name}-spare")
  spare_id = give_role(planner, floor, spare.name, "planner").text_at("member_id")
  _ = change_layout(planner, floor, 1, with_symbol(hall(20), cell(5, 0), "S"))
  _ = record(technician, floor, [(cell(1, 2), -70), (cell(9, 2), -110)], revision: 2)
  _ = take_round(spare, floor, 19, max_stops: 1)
  expect manager.get("{floor}/rounds/{spare_id}?x=0&y=0").status() == 200
  _ = planner.delete("{floor}/rounds/{spare_id}")
  _ = take_round(technician, floor, 0, max_stops: 2)
  Customer {
    people: [planner, technician, manager],
    refused: [
      (
        technician,
        "POST PUT DELETE /floors/:id/* except /floors/:id/readings /floors/:id/rounds/*",
      ),
      (manager, "POST PUT DELETE /floors/:id/*"),
    ],
    leavers: [(spare, planner.new_request("DELETE", "{floor}/team/{spare_id}", ""))],
  }
}

test "each route keeps floors and roles apart" {
  set_time_limit(5m)

  // Accounts belong to no floor, so a planner may add anyone to their own team by name.
  access_test.run(with_server, set_up_customer, [:shared_input("POST /floors/:id/team", "name")])
}

test "no sequence of requests breaks a rule" (seed: request_search.Seed) {
  request_search.run(with_server, seed, set_up_customer)
}

// Every word and number in the scene is tried in every input, so its floors are tiny.
test "someone who has left a team can't tell what happens to its floor" {
  set_time_limit(5m)
  is_deleted = each(true, false)
  two_worlds.run(with_server, worlds => {
    (ann, bo, _) = (sign_up("ann"), sign_up("bo"), sign_up("meg"))
    tiny = draw([".."], routes: [route([cell(0, 0), cell(1, 0)])])
    floor = create_floor(ann, tiny)
    bo_id = give_role(ann, floor, "bo", "planner").text_at("member_id")
    expect ann.delete("{floor}/team/{bo_id}").status() == 204
    _ = worlds.secretly(owner: ann, outsiders: [bo], () => {
      if is_deleted { return ann.delete(floor) }
      expect give_role(ann, floor, "meg", "manager").status() == 200
      expect change_layout(ann, floor, 1, with_symbol(tiny, cell(1, 0), "X")).status() == 200
      record(ann, floor, [(cell(1, 0), -110)])
    })
  })
}

type Column = Int where 0 <= it < 8

type Step =
  | pass(Column)
  | failure(Column)
  | late_pass(Column)
  | toggle_shelf(Column)
  | reopen(Column)
  | half_day
  | crash

type Steps = List<Step> where it.size <= 12

// The survey's functions are proved, so this is about the handlers around them: that each one
// passes on the right plan, readings, cell and time, and sends what comes back.
test "the replies follow from the readings and changes that were acknowledged" (steps: Steps) {
  set_time_limit(120s)
  with_server(() => {
    ann = sign_up("ann")
    var drawing = hall(8), plan = Plan(Layout(drawing)), readings = List<Reading>()
    floor = create_floor(ann, drawing)
    for step in steps {
      match step {
        :pass(x) | :failure(x) | :late_pass(x) => {
          dbm = if step is :failure(_) { -101 } else { -100 }
          revision = if step is :late_pass(_) { 1 } else { plan.revision }
          expect record(ann, floor, [(cell(x, 0), dbm)], revision).status() == 201
          readings.push(Reading { at: cell(x, 0), dbm, revision, recorded_at: Clock.now() })
        }
        :toggle_shelf(x) => {
          drawing =
            with_symbol(drawing, cell(x, 1), if drawing.rows[1][x] == 'S' { "." } else { "S" })
          expect change_layout(ann, floor, plan.revision, drawing).status() == 200
          plan = plan.revised(Layout(drawing))
        }
        :reopen(x) => {
          area = json.object().put("at", cell(x, 0)).put("within_cm", 100).finish()
          expect ann.post("{floor}/reopen", area).status() == 200
          plan = plan.with_area_reopened(cell(x, 0), 100)
        }
        :half_day => wait(13h)
        :crash => restart()
      }

      expect_replies_from(Evidence(plan, readings, Clock.now()), ann, floor)
    }
  })
}

fn expect_replies_from(evidence: Evidence, client: TestClient, floor: Str) {
  report = client.get("{floor}/coverage")
  var reported = List<Text>()
  for i in 0..report.int_at("routes.0.stretches.size") {
    at = "routes.0.stretches.{i}"
    reported.grow_by(report.int_at("{at}.length_cm") / 100, report.text_at("{at}.status"))
  }

  expect reported == List.filled_by(8, x => copy evidence.status(cell(x, 2)).name)
  expect report.int_at("failures.size")
    == evidence.findings.count((_, finding) => finding.kind is not :current_pass)
  expect client.get("{floor}/estimate?x=5&y=2").text_at("status") == reported[5]

  next = client.get("{floor}/next?x=7&y=4")
  expect next.int_at("revision") == evidence.plan.revision
  if survey.advise(evidence, cell(7, 4)) is some(:measure(suggestion)) {
    expect next.json_at("spot.at") == json.encode(suggestion.spot)
    expect next.json_at("spot.walk") == json.encode(suggestion.walk)
  } else {
    expect next.text_at("outcome") == "done"
  }
}
