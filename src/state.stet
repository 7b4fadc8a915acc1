// The stored data, and the rules that every change to it follows.
import server/private_rows { Private }
import server/saved_state { Tx }
import server/store
import ./evidence { Reading }
import ./grid { Cell }
import ./layout { Name }
import ./plan { Plan, Revision }

const max_floors_per_creator = 100
const max_readings_per_floor = 100_000
const max_team_size = 1_000

pub data Floor { name: Name, created_by: Text }
pub data FloorIndexes { creator: store.Index<Text> }

FloorIndexes is store.Indexes<Text, Private<Floor>> {
  fn add_keys(edit self, _id: Text, stored: Private<Floor>) {
    @creator.add(stored.read_for_index(@creator).created_by)
  }
}

pub type Role = planner | technician | manager
pub data SeatIndexes { member: store.Index<Text> }

SeatIndexes is store.Indexes<(Text, Text), Role> {
  fn add_keys(edit self, key: (Text, Text), _role: Role) { @member.add(key.1) }
}

pub data Round {
  revision: Revision,
  held_until: Moment,
  stops: List<Cell>,            // those that are still held, in their order
  blocked: List<Cell>? = none,  // none in a round that was taken before these were saved
  key: Text? = none,            // written by `key_to_save`, and read by `taken_with`
}

// The idempotency key of the request that took a round.
pub type TakenWith =
  | key(Text)
  | no_key
  | unrecorded  // The round is from a version that didn't save keys.

// A request's key can't be empty, so that stands for having none. Saving a `TakenWith` would be
// plainer, but earlier versions couldn't read it.
pub fn key_to_save(key: Text?) -> Text { key else "" }

pub fn Round.taken_with(self) -> TakenWith {
  key = @key else return :unrecorded
  if key.is_empty() { :no_key } else { :key(key) }
}

// Whether a round of that floor is the same one as before, with some or all of its stops.
pub fn is_rest_of(floor_id: Str, later: Private<Round>, earlier: Private<Round>?) -> Bool {
  reader = private_rows.read_as(floor_id)
  stored = earlier else return false
  whole = stored.read(reader) else return false
  rest = later.read(reader) else return false
  (rest.revision, rest.held_until) == (whole.revision, whole.held_until)
    and rest.blocked == whole.blocked
    and rest.key == whole.key
    and rest.stops.all(stop => whole.stops.has(stop))
}

pub data RoundIndexes { spot: store.Index<(Text, Int, Int)> }

// The store refuses any change that would leave a spot in two rounds.
RoundIndexes is store.Indexes<(Text, Text), Private<Round>> {
  fn add_keys(edit self, key: (Text, Text), stored: Private<Round>) {
    for stop in stored.read_for_index(@spot).stops { @spot.add_unique((key.0, stop.x, stop.y)) }
  }
}

// The owner of each `Private` row is its floor's id.
pub type State {
  pub floors: store.Table<Text, Private<Floor>, store.InMemory, FloorIndexes> = store.Table(),
  pub plans: store.Table<Text, Private<Plan>> = store.Table(),  // by floor

  // By floor, and then numbered from 0 in the order that they arrived.
  pub readings: store.Table<(Text, Int), Private<Reading>> = store.Table(),

  // Each floor's team, by floor and member.
  pub seats: store.Table<(Text, Text), Role, store.InMemory, SeatIndexes> = store.Table(),

  // By floor and holder. One that has run out stays until the floor's next round is taken.
  pub rounds: store.Table<(Text, Text), Private<Round>, store.InMemory, RoundIndexes> =
    store.Table(),
}

pub State is store.Tables

pub const database = saved_state.Database<State>.new()

pub fn State.role(self, floor_id: Str, member_id: Str) -> Role? {
  @seats.get((floor_id, member_id))
}

pub fn State.remove_floor(edit self, floor_id: Str) {
  // A new table has to be listed here.
  State { floors: _, plans: _, readings: _, seats: _, rounds: _ } = self
  @floors.remove(floor_id)
  @plans.remove(floor_id)
  _ = @readings.remove_range(:under(floor_id))
  _ = @seats.remove_range(:under(floor_id))
  _ = @rounds.remove_range(:under(floor_id))
}

fn State.has_planner(self, floor_id: Str) -> Bool {
  @seats.all().under(floor_id).values().has(:planner)
}

// Whoever creates a floor acts as its planner in that change.
fn State.lets_plan(self, floor_id: Str, member_id: Str) -> Bool {
  not @floors.has(floor_id) or @role(floor_id, member_id) == :planner
}

// `key` is a floor and a member.
fn State.may_have_its_round(self, key: (Text, Text)) -> Bool {
  not @rounds.has(key) or @seats.get(key) is some(:planner | :technician)
}

pub State is saved_state.Stored {
  keeps_members = true

  fn rules(before: State, after: State, edit tx: Tx) {
    // A new table won't compile until it's listed here.
    State { floors, plans, readings, seats, rounds } = after

    by_planner = floors.all_changes(before.floors, (id, _, _) => before.lets_plan(id, tx.user_id))
      and plans.all_changes(before.plans, (id, _, _) => before.lets_plan(id, tx.user_id))
      and seats.all_changes(before.seats, ((id, _), _, _) => before.lets_plan(id, tx.user_id))
    kept_by_planner =
      tx.keeps_rule("only its planners change a floor, its plan or its team", by_planner)
    proved require kept_by_planner

    tx.guard_rule(
      "a floor keeps a planner",
      seats.all_changes(
        before.seats,
        ((id, _), _, _) => not floors.has(id) or after.has_planner(id),
      ),
      message: "A floor needs at least one planner.",
    )

    tx.guard_rule(
      "a team has at most 1,000 people",
      seats.all_changes(before.seats, ((id, _), _, _) => seats.count_under(id) <= max_team_size),
      message: "The team is full.",
    )

    by_surveyor = readings.all_changes(before.readings, ((id, _), _, later) => {
      later is none or before.role(id, tx.user_id) is some(:planner | :technician)
    })

    kept_by_surveyor =
      tx.keeps_rule("only its planners and technicians record a floor's readings", by_surveyor)
    proved require kept_by_surveyor

    are_kept = readings.all_changes(before.readings, ((id, _), earlier, later) => {
      earlier is none or (later is none and not floors.has(id))
    })

    kept_readings =
      tx.keeps_rule("a reading is never altered, and only removed with its floor", are_kept)
    proved require kept_readings

    // A reading from a later revision would outlast the next reopening, and one with a later time
    // would pass for newer than it is.
    are_dated = readings.all_changes(before.readings, ((id, _), _, later) => {
      stored = later else return true
      reader = private_rows.read_as(id)
      reading = stored.read(reader) else return false
      reading.recorded_at == tx.now
        and plans.read(
          id,
          row => row.read(reader) is some(plan) and reading.revision <= plan.revision,
        ) == true
    })

    kept_dated = tx.keeps_rule(
      "a reading is stamped with the time, and a revision that its floor has had",
      are_dated,
    )
    proved require kept_dated

    // Going back, or starting again, would bring reopened readings back to life.
    moves_on = plans.all_changes(before.plans, (id, earlier, later) => {
      reader = private_rows.read_as(id)
      replaced = earlier else return true
      stored = later else return not floors.has(id)
      replaced.read(reader) is some(plan) and stored.read(reader)?.revision == plan.revision + 1
    })

    kept_moving_on = tx.keeps_rule(
      "a plan is only replaced by its next revision, or removed with its floor",
      moves_on,
    )
    proved require kept_moving_on

    // That revision reopens the cells near each change. This is too slow to test as the server
    // runs.
    proved require tx.skips_proof or every id: Text {
      if before.plans.row(id) is some(earlier)
          and plans.row(id) is some(later)
          and earlier != later {
        earlier.read(private_rows.read_as(id)) is some(plan)
          and later.read(private_rows.read_as(id)) is some(next)
          and plan.is_followed_by(next)
      }
    }

    by_holder = rounds.all_changes(before.rounds, ((id, holder), earlier, later) => {
      stored = later else return true
      holder == tx.user_id or is_rest_of(id, stored, earlier)
    })

    kept_by_holder = tx.keeps_rule("only its holder takes a round, or adds to it", by_holder)
    proved require kept_by_holder

    have_holders = rounds.all_changes(
      before.rounds,
      (key, earlier, _) => earlier is not none or after.may_have_its_round(key),
    ) and seats.all_changes(before.seats, (key, _, _) => after.may_have_its_round(key))
    kept_have_holders =
      tx.keeps_rule("only a floor's planners and technicians hold its rounds", have_holders)
    proved require kept_have_holders

    // A walk from an earlier revision might lead through a wall.
    are_current = rounds.all_changes(before.rounds, ((id, _), earlier, later) => {
      reader = private_rows.read_as(id)
      stored = later else return true
      if is_rest_of(id, stored, earlier) { return true }
      round = stored.read(reader) else return false
      plans.read(id, row => row.read(reader)?.revision == round.revision) == true
    })
      and plans.all_changes(
        before.plans,
        (id, earlier, _) => earlier is none or rounds.count_under(id) == 0,
      )

    kept_are_current =
      tx.keeps_rule("a round is for its floor's latest revision, and ends with it", are_current)
    proved require kept_are_current

    tx.guard_rule(
      "a floor has at most 100,000 readings",
      readings.all_changes(
        before.readings,
        ((id, _), _, later) => later is none or readings.count_under(id) <= max_readings_per_floor,
      ),
      message: "The floor has too many readings.",
    )

    created = floors.count_by(it => it.creator, tx.user_id)
    tx.guard_rule(
      "a member creates at most 100 floors",
      created <= max_floors_per_creator or floors.size() <= before.floors.size(),
      message: "You have created too many floors.",
    )
  }
}
