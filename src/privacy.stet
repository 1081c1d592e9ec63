// Proves what the reply to a request for a card can't give away. Nothing calls this code.
import error
import time { Date }
import server/members { Members }
import ./cards { Card }
import ./clock { Minute }
import ./driver_routes
import ./night { Driver }
import ./state { State }

// A request for a card, with the accounts that decide who is asking.
pub data Asked { accounts: read Members, caller_id: Str, date: Date, driver: Driver }

type Reply = replied(Card) | refused(error.Error)

fn Asked.reply(self, state: State) -> Reply {
  card = driver_routes.card_of(state, @accounts, @caller_id, @date, @driver) catch refusal {
    return :refused(refusal)
  }

  :replied(card)
}

// This doesn't call access.stet, or a mistake there would change the rule along with the code.
fn Asked.is_by_outsider_to(self, driver: Driver) -> Bool {
  caller = @accounts.get(@caller_id) else return true
  caller.role == 0 and caller.name != driver
}

// Asking for someone else's card gets the same refusal, whatever is stored.
pub fn hides_other_cards(asked: Asked, state: State, other_state: State) -> ProofOnly<Bool>
    fails nothing {
  claim result

  if not asked.is_by_outsider_to(asked.driver) { return proof_only(true) }
  (one, other) = (asked.reply(state), asked.reply(other_state))
  proof_only(one is :refused(_) and identical(one, other))
}

// With the same takeovers booked, the times that someone else asked for make no difference.
pub fn hides_other_requests(
  asked: Asked,
  edit state: State,
  date: Date,
  owner: Driver,
  other_times: List<Minute>,
) -> ProofOnly<Bool> fails nothing {
  claim result

  if not asked.is_by_outsider_to(owner) { return proof_only(true) }
  var night = state.nights.get(date) else return proof_only(true)
  before = asked.reply(state)
  night.requests[owner] = other_times
  state.nights.put(date, night)
  after = asked.reply(state)
  proof_only(identical(before, after))
}
