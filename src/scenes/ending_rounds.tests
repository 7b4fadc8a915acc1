// How a round's stops are released, and how it ends.
import json
import server/scenarios { wait }
import ../samples { wide_corridor }
import ./crew { Crew, Ending, reopen_the_end, with_crew, with_crew_on }
import ./requests { give_role, next_from, outline, record_at, stops_of, take_round }

with scenarios

test "anyone's reading releases a stop, but only if it's for the round's revision" {
  with_crew(crew => {
    Crew { floor, bob, cyd, .. } = crew
    expect reopen_the_end(crew).int_at("revision") == 2
    expect stops_of(take_round(bob, floor, 0)) == [3, 10, 17]
    record_at(cyd, floor, [10], revision: 1)
    expect crew.holds() == "bob 3 10 17"
    record_at(cyd, floor, [17], dbm: -120, revision: 2)
    expect crew.holds() == "bob 3 10"
  })
}

test "a pass from before the round, which is too old to count, releases nothing" {
  with_crew(crew => {
    record_at(crew.bob, crew.floor, [3, 10, 17])
    wait(24h)
    _ = take_round(crew.bob, crew.floor, 0)
    record_at(crew.bob, crew.floor, [10])
    expect crew.holds() == "bob 3 17"
  })
}

test "a new round replaces its taker's last one, even if it's empty" {
  with_crew(crew => {
    Crew { floor, bob, .. } = crew
    record_at(bob, floor, [0])
    _ = take_round(bob, floor, 0)
    _ = take_round(bob, floor, 20, max_stops: 1)
    expect crew.holds() == "bob 17"
    expect take_round(bob, floor, 0, blocked: [1]).text_at("outcome") == "out_of_reach"
    expect crew.holds() == ""
  })
}

test "a round is held for its minutes, and then its stops are free" {
  with_crew(crew => {
    Crew { floor, bob, cyd, .. } = crew
    (before, round, after) = (Clock.now(), take_round(bob, floor, 0), Clock.now())
    held_until = json.decode<Moment>(round.json_at("held_until"))
    expect before - 1ms <= held_until - 60m <= after
    expect cyd.get("{floor}/rounds").json_at("rounds.0.held_until") == round.json_at("held_until")

    wait(59m)
    expect take_round(cyd, floor, 20).text_at("outcome") == "held"
    wait(1m)
    expect stops_of(take_round(cyd, floor, 20)) == [17, 10, 3] and crew.holds() == "Cyd 17 10 3"
  })
}

test "each way that a round ends frees its stops for good" {
  // A measured stop isn't free, and a new round holds its own, so those two have other tests.
  ending = each(Ending.all.filter(way => way is not :all_measured | :replacement))
  with_crew(crew => {
    Crew { floor, ann, bob, cyd, dee: _ } = crew
    bob_id = crew.id_of("bob")
    _ = take_round(bob, floor, 0)
    expect give_role(ann, floor, "bob", "planner").status() == 200
    expect next_from(cyd, floor, 20).text_at("outcome") == "held"
    expect give_role(ann, floor, "bob", "technician").status() == 200
    expect crew.holds() == "bob 3 10 17"

    crew.end_round(ending)
    expect crew.holds() == "" and next_from(cyd, floor, 20).text_at("outcome") == "measure"
    expect cyd.get("{floor}/rounds/{bob_id}?x=0&y=0").status() == 404
    expect give_role(ann, floor, "bob", "technician").status() == 200
    expect crew.holds() == "" and ann.delete("{floor}/rounds/{bob_id}").status() == 404

    record_at(bob, floor, [3])
    expect outline(ann, floor) == "good 0-6, unknown 7-20"
  })
}

test "a manager may not delete a round, even under her own id" {
  with_crew_on(wide_corridor(), crew => {
    expect crew.dee.delete("{crew.floor}/rounds/{crew.id_of("dee")}").status() == 403
  })
}
