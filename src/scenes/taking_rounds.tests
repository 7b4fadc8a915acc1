// Taking a round, alone or at the same time as others.
import tasks
import server/scenarios { Reply }
import ../samples { cell, corridor, route, with_symbol }
import ./crew { Crew, with_crew }
import ./requests {
  change_layout, next_from, outline, record, record_at, restart, sign_up, stops_of, take_round,
  with_key,
}

with scenarios

fn has_only_reason(round: Reply, reason: Str) -> Bool {
  List
    .filled_by(round.int_at("stops.size"), i => round.text_at("stops.{i}.reason"))
    .all(given => given == reason)
}

test "a round is no reading, and its stops are released as they're measured" {
  with_crew(crew => {
    Crew { floor, bob, dee, .. } = crew
    (report, estimate) = (dee.get("{floor}/coverage").body, dee.get("{floor}/estimate?x=10&y=0"))
    round = take_round(bob, floor, 0)
    expect round.text_at("outcome") == "measure" and has_only_reason(round, "unknown")
    expect stops_of(round) == [3, 10, 17] and stops_of(round, "walk_cm") == [300, 700, 700]
    expect stops_of(round, "walk.0.x") == [0, 3, 10] and round.int_at("walk_cm") == 1_700
    expect round.json_at("stops.0") == next_from(bob, floor, 0).json_at("spot")
    expect round.int_at("stops.1.estimate_dbm") == estimate.int_at("estimate_dbm")
    expect outline(dee, floor) == "unknown 0-20" and dee.get("{floor}/coverage").body == report
    expect dee.get("{floor}/estimate?x=10&y=0").body == estimate.body

    record_at(bob, floor, [3])
    expect crew.holds() == "bob 10 17"
    record_at(bob, floor, [10, 17])
    expect outline(dee, floor) == "good 0-20" and crew.holds() == ""
    expect take_round(bob, floor, 0).body
      == `{"revision":1,"outcome":"done","stops":[],"walk_cm":0}`
  })
}

test "one round outlines an edge" {
  with_crew(crew => {
    Crew { floor, bob, .. } = crew
    record_at(bob, floor, [3, 11, 17])
    record_at(bob, floor, [10], dbm: -120)
    expect outline(bob, floor) == "good 0-6, weak 7-10, good 11-20"

    round = take_round(bob, floor, 0)
    expect stops_of(round) == [4, 5, 6, 7, 8, 9] and round.int_at("walk_cm") == 900
    expect has_only_reason(round, "edge")
    record_at(bob, floor, [4, 5])
    record_at(bob, floor, [6, 7, 8, 9], dbm: -120)
    expect outline(bob, floor) == "good 0-5, weak 6-10, good 11-20"
    expect next_from(bob, floor, 9).text_at("outcome") == "done"
  })
}

test "a blocked cell holds up just the round that names it" {
  with_crew(crew => {
    Crew { floor, bob, .. } = crew
    round = take_round(bob, floor, 0, blocked: [5])
    expect stops_of(round).has(4) and stops_of(round).all(x => x <= 4)
    expect not round.body.contains(`"x":5`)
    record_at(bob, floor, stops_of(round))
    expect outline(bob, floor) == "good 0-7, unknown 8-20"

    expect take_round(bob, floor, 0, blocked: [5]).text_at("outcome") == "out_of_reach"
    expect take_round(bob, floor, 0).text_at("outcome") == "measure"
    expect bob.get(floor).int_at("revision") == 1
  })
}

test "a round's stops are left out of everyone else's, even after a restart" {
  with_crew(crew => {
    Crew { floor, ann, bob, cyd, dee: _ } = crew
    expect stops_of(take_round(bob, floor, 0, max_stops: 1)) == [3]
    expect stops_of(take_round(cyd, floor, 20)) == [17, 10]
    expect take_round(ann, floor, 0).body
      == `{"revision":1,"outcome":"held","stops":[],"walk_cm":0}`
    expect next_from(ann, floor, 0).body == `{"revision":1,"outcome":"held"}`
    expect 0 <= next_from(bob, floor, 0).int_at("spot.at.x") <= 6

    restart()
    expect crew.holds() == "bob 3, Cyd 17 10"
  })
}

test "a request that's refused leaves a round as it was" {
  with_crew(crew => {
    Crew { floor, ann, bob, cyd, dee } = crew
    _ = take_round(bob, floor, 0)
    before = dee.get("{floor}/rounds").body
    refusals = [
      take_round(bob, floor, 0, max_stops: 0),
      take_round(bob, floor, 0, max_stops: 201),
      take_round(bob, floor, 0, minutes: 0),
      take_round(bob, floor, 0, minutes: 721),
      take_round(bob, floor, 0, blocked: [21]),
      take_round(bob, floor, 0, blocked: [0]),
      take_round(bob, floor, 0, blocked: List.filled(1_001, 5)),
      take_round(bob, floor, 21),
    ]

    expect refusals.all(reply => reply.status() == 400)
    bobs_round = "{floor}/rounds/{crew.id_of("bob")}"
    expect take_round(dee, floor, 0).status() == 403
    expect cyd.delete(bobs_round).status() == 403 and dee.delete(bobs_round).status() == 403
    expect ann.delete("{floor}/rounds/{crew.id_of("Cyd")}").status() == 404

    eve = sign_up("eve")
    for reply in [take_round(eve, floor, 0), eve.get("{floor}/rounds"), eve.delete(bobs_round)] {
      expect reply.status() == 404 and reply.body == eve.get(floor).body
    }

    expect dee.get("{floor}/rounds").body == before and crew.holds() == "bob 3 10 17"
  })
}

test "a cell that's measured while a round is being planned isn't held" {
  with_crew(crew => {
    _ = simulate(only: [], () => tasks.map_index(2, i => if i == 0 {
      take_round(crew.bob, crew.floor, 0)
    } else {
      record(crew.cyd, crew.floor, [(cell(10, 0), -70)])
    }))

    expect crew.holds() == "bob 3 17"
  })
}

test "a round that's asked for as a wall goes up is never held across it" {
  with_crew(crew => {
    var walled = with_symbol(corridor(), cell(5, 0), "#")
    walled.routes = [route([cell(6, 0), cell(20, 0)])]
    replies = simulate(only: [], () => tasks.map_index(2, i => if i == 0 {
      take_round(crew.bob, crew.floor, 0)
    } else {
      change_layout(crew.ann, crew.floor, 1, walled)
    }))

    expect replies.all(reply => reply.status() == 200) and crew.holds() == ""
    expect stops_of(replies[0]).is_empty() == (replies[0].int_at("revision") == 2)
  })
}

test "people who ask at the same moment share the stops" {
  with_crew(crew => {
    takers = [crew.ann, crew.bob, crew.cyd]
    rounds = simulate(only: [], () => {
      tasks.map_index(3, i => take_round(takers[i], crew.floor, 0, max_stops: 2))
    })

    expect rounds.map(round => stops_of(round)).sorted() == [[], [3, 10], [17]]
  })
}

test "whatever fails, an acknowledged round is held, and no spot is held twice" {
  with_crew(crew => {
    takers = [crew.bob, crew.cyd].map(taker => with_key(taker, "k"))
    replies =
      simulate(() => tasks.map_index(2, i => take_round(takers[i], crew.floor, 0, max_stops: 2)))
    held = crew.holds()
    for i, reply in replies {
      if reply.end is not :status(200) { continue }
      expect held.contains("{takers[i].name} {stops_of(reply).map(x => "{x}").join(" ")}")
    }

    retries = takers.map(taker => stops_of(take_round(taker, crew.floor, 0, max_stops: 2)))
    expect retries.sorted() == [[3, 10], [17]]
    expect crew.holds() == if retries[0] == [17] { "bob 17, Cyd 3 10" } else { "bob 3 10, Cyd 17" }
  })
}
