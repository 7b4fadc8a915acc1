// Decides what a retried request for a round gets. The store would repeat the first reply for as
// long as the key lasts, but a round's walks are only safe, and its stops only theirs, while it's
// held.
import error
import json
import server/http { Request, Response, SignedIn }
import ../access
import ../state { database, Round }
import ./taking { TakenRound }

// Calls `take_round` with the request's idempotency key, and returns its response, unless that
// repeats a round which has ended. This can't be checked sooner, since only the store's write finds
// out that a request is a retry, and it then runs none of our change.
pub fn unless_ended(
  caller: SignedIn<Text>,
  request: Request,
  id: Str,
  take_round: fn(Text?) -> Response fails error.Error,
) -> Response {
  key: Text? = request.header("idempotency-key")
  response = take_round(key)
  if not response.is_repeat { return response }

  (first, now) = (first_reply(response), Clock.now())
  held = database.read(request, state => {
    access.round_of(state, access.viewer_for(state, caller, id, :measure), caller.id, now)
  })

  if not may_repeat(first, key, held) {
    fail error.conflict("that round has ended, so take a new one", code: "round_ended")
  }

  response
}

// The reply is all that's left of the first try. A round with no stops was never stored, and one
// that has ended may be gone, so nothing else tells those two apart.
fn first_reply(repeated: Response) -> TakenRound {
  body = repeated.bytes()?.utf8() else panic("a round's reply is JSON")
  json.try_decode<TakenRound>(body) else panic("a round's reply can be read back")
}

// `held` is the round that its taker has now. A later one can have the same revision, time and
// stops, so the key tells them apart where it's known.
fn may_repeat(first: TakenRound, key: Text?, held: Round?) -> Bool {
  if first.stops.is_empty() { return true }
  round = held else return false
  round.revision == first.revision
    and round.held_until == first.held_until
    and match round.taken_with() {
      :key(own) => own == key
      :no_key => false
      :unrecorded => true
    }
}
