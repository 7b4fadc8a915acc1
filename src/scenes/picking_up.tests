// Picking up the rest of a round.
import tasks
import server/scenarios { Reply, TestClient, wait }
import ../samples { cell, corridor, route, wide_corridor, with_symbol }
import ./crew { Crew, with_crew, with_crew_on }
import ./requests { change_layout, record_at, restart, sign_up, stops_of, take_round, walks_of }

with scenarios

// `asker` picks up the round of the member who has that name.
fn Crew.pick_up(self, asker: TestClient, name: Str, x: Int, y: Int = 0) -> Reply {
  asker.get("{@floor}/rounds/{@id_of(name)}?x={x}&y={y}")
}

// Lists the stops and how far they are, as in "10 in 400, 17 in 700, 1100 in all".
fn legs_of(round: Reply) -> Text {
  lengths = stops_of(round, "walk_cm")
  legs = List.filled_by(lengths.size, i => "{stops_of(round)[i]} in {lengths[i]}")
  "{legs.join(", ")}, {round.int_at("walk_cm")} in all"
}

test "a round that's picked up where it began has the same walks and time" {
  with_crew(crew => {
    taken = take_round(crew.bob, crew.floor, 0)
    rest = crew.pick_up(crew.bob, "bob", 0)
    expect rest.status() == 200 and rest.int_at("revision") == 1
    expect rest.json_at("held_until") == taken.json_at("held_until")
    expect legs_of(rest) == "3 in 300, 10 in 700, 17 in 700, 1700 in all"
    expect walks_of(rest) == walks_of(taken)
  })
}

test "a round is picked up in its own order, without the stops that were released" {
  with_crew(crew => {
    Crew { floor, bob, .. } = crew
    _ = take_round(bob, floor, 0)
    record_at(bob, floor, [3])
    expect legs_of(crew.pick_up(bob, "bob", 6)) == "10 in 400, 17 in 700, 1100 in all"
    expect legs_of(crew.pick_up(bob, "bob", 20)) == "10 in 1000, 17 in 700, 1700 in all"

    rest = crew.pick_up(bob, "bob", 10)
    expect legs_of(rest) == "10 in 0, 17 in 700, 700 in all"
    expect rest.json_at("stops.0") == `{"at":{"x":10,"y":0},"walk_cm":0,"walk":[{"x":10,"y":0}]}`
    expect crew.holds() == "bob 10 17"
  })
}

test "a failure adds no stop to a round that's picked up" {
  with_crew(crew => {
    _ = take_round(crew.bob, crew.floor, 0)
    record_at(crew.cyd, crew.floor, [10], dbm: -120)
    expect legs_of(crew.pick_up(crew.bob, "bob", 0)) == "3 in 300, 17 in 1400, 1700 in all"
  })
}

test "anyone on the team may pick up a round, even after a restart, and that changes nothing" {
  with_crew(crew => {
    Crew { floor, ann, bob, cyd, dee } = crew
    _ = take_round(bob, floor, 0)
    (listed, report) = (dee.get("{floor}/rounds").body, dee.get("{floor}/coverage").body)
    rest = crew.pick_up(bob, "bob", 0)
    expect stops_of(rest) == [3, 10, 17]

    restart()
    for asker in [ann, cyd, dee] { expect crew.pick_up(asker, "bob", 0).body == rest.body }
    eve = sign_up("eve")
    refusal = crew.pick_up(eve, "bob", 0)
    expect refusal.status() == 404 and refusal.body == eve.get(floor).body
    expect dee.get("{floor}/rounds").body == listed and dee.get("{floor}/coverage").body == report

    wait(59m)
    expect crew.pick_up(bob, "bob", 0).body == rest.body
    wait(2m)
    expect crew.pick_up(bob, "bob", 0).status() == 404
  })
}

test "there's nothing to pick up without a round, wherever they stand" {
  with_crew(crew => {
    Crew { floor, bob, cyd, .. } = crew
    _ = take_round(bob, floor, 0)
    for x in [0, 21, 500, -1] { expect crew.pick_up(cyd, "Cyd", x).status() == 404 }
    expect cyd.get("{floor}/rounds/{crew.id_of("Cyd")}?x=0").status() == 400

    record_at(bob, floor, [3, 10, 17])
    expect crew.pick_up(bob, "bob", 0).status() == 404
  })
}

test "a round is picked up from any cell with a way to its stops, and from no other" {
  var drawing = corridor()
  drawing.rows += ["####################.", ".....X..............."]
  with_crew_on(drawing, crew => {
    Crew { floor, bob, .. } = crew
    _ = take_round(bob, floor, 0)
    listed = bob.get("{floor}/rounds").body
    rest = crew.pick_up(bob, "bob", 10, 2)
    expect legs_of(rest) == "3 in 2900, 10 in 700, 17 in 700, 4300 in all"
    expect walks_of(rest)[0].has(cell(20, 1))

    for (x, y) in [(0, 2), (5, 2), (0, 1), (21, 0), (500, 0), (0, -1)] {
      refusal = crew.pick_up(bob, "bob", x, y)
      expect refusal.status() == 400 and refusal.text_at("error") == "bad_cell"
    }

    for query in ["x=0", "y=0", "x=0&y=", "x=0&y=near", "x=0.5&y=0"] {
      refusal = bob.get("{floor}/rounds/{crew.id_of("bob")}?{query}")
      expect refusal.status() == 400 and refusal.body == bob.get("{floor}/next?{query}").body
    }

    expect bob.get("{floor}/rounds").body == listed
  })
}

test "a round that's picked up still goes around its own blocked cells, and nobody else's" {
  with_crew_on(wide_corridor(), crew => {
    Crew { floor, bob, cyd, dee, .. } = crew
    taken = take_round(bob, floor, 0, max_stops: 2, blocked: [5])
    expect legs_of(taken) == "3 in 300, 10 in 900, 1200 in all"
    expect stops_of(take_round(cyd, floor, 20)) == [17]
    expect walks_of(crew.pick_up(bob, "bob", 0)) == walks_of(taken)

    record_at(cyd, floor, [3])
    restart()
    expect legs_of(crew.pick_up(dee, "bob", 0)) == "10 in 1200, 1200 in all"
    expect crew.pick_up(bob, "bob", 5).text_at("error") == "bad_cell"
    expect legs_of(crew.pick_up(bob, "Cyd", 0)) == "17 in 1700, 1700 in all"

    _ = take_round(bob, floor, 0)
    expect legs_of(crew.pick_up(bob, "bob", 0)) == "10 in 1000, 1000 in all"
  })
}

test "a round can't be picked up from beyond a blocked cell that leaves no way around" {
  with_crew(crew => {
    _ = take_round(crew.bob, crew.floor, 0, blocked: [5])
    expect crew.pick_up(crew.bob, "bob", 4).status() == 200
    expect crew.pick_up(crew.bob, "bob", 6).text_at("error") == "bad_cell"
  })
}

test "a round that's picked up as a wall goes up is whole, or has ended" {
  with_crew(crew => {
    _ = take_round(crew.bob, crew.floor, 0)
    (path, whole) = ("{crew.floor}/rounds/{crew.id_of("bob")}", crew.pick_up(crew.bob, "bob", 0))
    var walled = with_symbol(corridor(), cell(5, 0), "#")
    walled.routes = [route([cell(6, 0), cell(20, 0)])]
    replies = simulate(only: [], () => tasks.map_index(2, i => if i == 0 {
      crew.bob.get("{path}?x=0&y=0")
    } else {
      change_layout(crew.ann, crew.floor, 1, walled)
    }))

    expect replies[0].body == whole.body or replies[0].status() == 404
  })
}
