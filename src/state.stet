// The stored data, and the rules that every change to it follows.
import server/private_rows { Private }
import server/saved_state { Tx }
import server/store

pub type Name = Text where 1 <= it.char_count() <= 100

const max_floors_per_creator = 100

pub data Floor { name: Name, created_by: Text }
pub data FloorIndexes { creator: store.Index<Text> }

FloorIndexes is store.Indexes<Text, Private<Floor>> {
  fn add_keys(edit self, _id: Text, stored: Private<Floor>) {
    @creator.add(stored.read_for_index(@creator).created_by)
  }
}

// The owner of each `Private` row is its floor's id.
pub type State {
  pub floors: store.Table<Text, Private<Floor>, store.InMemory, FloorIndexes> = store.Table(),
}

pub State is store.Tables

pub const database = saved_state.Database<State>.new()

pub State is saved_state.Stored {
  keeps_members = true

  fn rules(before: State, after: State, edit tx: Tx) {
    // A new table won't compile until it's listed here.
    State { floors } = after

    created = floors.count_by(it => it.creator, tx.user_id)
    tx.guard_rule(
      "a member creates at most 100 floors",
      created <= max_floors_per_creator or floors.size() <= before.floors.size(),
      message: "You have created too many floors.",
    )
  }
}
