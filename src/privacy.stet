// Proves that a representative learns nothing by asking for a request that doesn't ask their party.
// Nothing calls this code.
import error
import ./lookup
import ./request_view { RequestView }
import ./requests
import ./review { Review }
import ./state { State }

type Outcome = shown(RequestView) | refused(error.Error)

fn outcome(state: State, member_id: Str, id: Str) -> Outcome {
  :shown(requests.view(state, member_id, id) catch refusal { return :refused(refusal) })
}

// Whatever id they ask for, the response or the refusal is the same with such a request as without.
// That also goes for any request and someone who has no role.
pub fn others_request_is_hidden(
  edit state: State,
  member_id: Str,
  asked_id: Str,
  hidden_id: Str,
  hidden: Review,
) -> ProofOnly<Bool> fails nothing {
  claim result

  // This doesn't ask src/access.stet, or a slip there would change the rule along with the code.
  may_see = match state.roles.get(member_id) {
    some(:manager) | some(:scheduler) => true
    some(:representative(speaker)) => hidden.asks.any(ask => ask.impact.party == speaker.party)
    none => false
  }

  if may_see { return proof_only(true) }

  state.requests.remove(hidden_id)
  without = outcome(state, member_id, asked_id)
  state.requests.put(hidden_id, hidden)
  proof_only(identical(without, outcome(state, member_id, asked_id)))
}

// Whatever car a representative looks up, each request that they're told of asks their party.
pub fn lookup_names_only_own_requests(state: State, member_id: Str, car: Str) -> ProofOnly<Bool>
    fails nothing {
  claim result

  some(:representative(speaker)) = state.roles.get(member_id) else return proof_only(true)
  found = lookup.view(state, member_id, car) catch _ { return proof_only(true) }
  proof_only(
    found.open_requests.all(id => asks(state, id, speaker.party))
      and if found.pulled_by is some(pull) {
        asks(state, pull.request, speaker.party)
          and state.requests.row(pull.request)?.submitted.comment == some(pull.comment)
      },
  )
}

spec fn asks(state: State, id: Str, party: Str) -> Bool {
  state.requests.row(id) is some(review) and review.asks.any(ask => ask.impact.party == party)
}
