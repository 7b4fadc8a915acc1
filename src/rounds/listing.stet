// Lists a floor's rounds that haven't ended.
import json { Json }
import unicode
import server/http { Request, SignedIn }
import ../access
import ../grid { Cell }
import ../state { database }

pub data HeldRound is Json { member_id: Text, name: Text, held_until: Moment, stops: List<Cell> }
pub data RoundList is Json { rounds: List<HeldRound> }

pub fn list(caller: SignedIn<Text>, request: Request, id: Str) -> RoundList {
  claim if succeeds { access.viewer_for(floor_id: id) returned _ }

  now = Clock.now()
  held = database.read(request, state => {
    viewer = access.viewer_for(state, caller, id, :view)
    access.holders(state, viewer)
      .filter_map(holder => (copy holder, try access.round_of(state, viewer, holder, now)))
  })

  accounts = database.members()
  rounds = held.map(((member_id, round)) => {
    member = accounts.get(member_id) else panic("accounts are never removed")
    HeldRound { member_id, name: member.name, held_until: round.held_until, stops: round.stops }
  })

  RoundList { rounds: rounds.sorted_by(round => unicode.name_key(round.name)) }
}
