// A floor with someone in each role, for the scenes to share.
import json
import server/scenarios { Reply, TestClient, wait }
import ../layout { Drawing }
import ../main { with_server }
import ../samples { corridor }
import ./requests {
  change_layout, create_floor, give_role, hire, record_at, sign_up, take_round, with_key,
}

// Ann is the planner, Bob and Cyd are technicians, and Dee is a manager.
pub data Crew { floor: Text, ann: TestClient, bob: TestClient, cyd: TestClient, dee: TestClient }

pub fn with_crew(scenario: fn(Crew)) { with_crew_on(corridor(), scenario) }

pub fn with_crew_on(drawing: Drawing, scenario: fn(Crew)) {
  with_server(() => {
    ann = sign_up("ann")
    floor = create_floor(ann, drawing)
    (cyd, bob) = (hire(ann, floor, "Cyd", "technician"), hire(ann, floor, "bob", "technician"))
    scenario(Crew { floor, ann, bob, cyd, dee: hire(ann, floor, "dee", "manager") })
  })
}

pub fn Crew.id_of(self, name: Str) -> Text {
  team = @ann.get("{@floor}/team")
  ids = List.filled_by(
    team.int_at("team.size"),
    i => (team.text_at("team.{i}.name"), team.text_at("team.{i}.member_id")),
  )
  (ids.first_where(((other, _)) => other == name) else panic("they're on the team")).1
}

// Lists the rounds as the manager sees them, as in "bob 3, Cyd 17 10".
pub fn Crew.holds(self) -> Text {
  listed = @dee.get("{@floor}/rounds")
  rounds = List.filled_by(listed.int_at("rounds.size"), i => {
    stops = List.filled_by(listed.int_at("rounds.{i}.stops.size"), j => {
      listed.text_at("rounds.{i}.stops.{j}.x")
    })

    "{listed.text_at("rounds.{i}.name")} {stops.join(" ")}"
  })

  rounds.join(", ")
}

pub fn reopen_the_end(crew: Crew) -> Reply {
  crew.ann.post("{crew.floor}/reopen", `{"at":{"x":20,"y":0},"within_cm":0}`)
}

pub type Ending =
  | time_up
  | holder_deletes
  | planner_deletes
  | reopening
  | new_layout
  | demotion
  | removal
  | all_measured
  | replacement

// Ends Bob's round, which has to be for 60 minutes, with stops at 3, 10 and 17.
pub fn Crew.end_round(self, ending: Ending) {
  Crew { floor, ann, bob, .. } = self
  bob_id = @id_of("bob")
  match ending {
    :time_up => wait(60m)
    :holder_deletes => expect bob.delete("{floor}/rounds/{bob_id}").status() == 204
    :planner_deletes => expect ann.delete("{floor}/rounds/{bob_id}").status() == 204
    :reopening => expect reopen_the_end(self).status() == 200
    :new_layout => {
      drawing = json.decode<Drawing>(ann.get(floor).json_at("layout"))
      expect change_layout(ann, floor, 1, drawing).status() == 200
    }
    :demotion => expect give_role(ann, floor, "bob", "manager").status() == 200
    :removal => expect ann.delete("{floor}/team/{bob_id}").status() == 204
    :all_measured => record_at(bob, floor, [3, 10, 17])
    :replacement => {
      wait(1m)
      expect take_round(with_key(bob, "other"), floor, 0, max_stops: 1).status() == 200
    }
  }
}
