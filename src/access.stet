// Who may do what. Handlers ask here, and don't test the caller themselves.
import error
import json { Json }
import ./names { Name }
import ./review { Review }
import ./state { State }

// A representative is a station's leader, or someone who speaks for a supplier.
pub type Role = manager | scheduler | representative(Representative)
pub data Representative { party: Name }
pub Representative is Json
pub Role is Json { tag = :member("role") }

pub type Action = look | manage | schedule

table may(role: Role, action: Action) -> Bool {
  _          | :look     => true
  :manager   | :manage   => true
  :scheduler | :schedule => true
  _          | _         => false
}

// Fails unless the member's role allows the action. Someone who has only joined may do nothing.
pub fn permit(state: State, member_id: Str, action: Action) {
  if not may(role_of(state, member_id), action) { fail not_allowed() }
}

// The party that a member answers for.
pub fn own_party(state: State, member_id: Str) -> Name {
  confined_to(state, member_id) else fail not_allowed()
}

// A representative sees only their own party's business. Returns none for those who see it all.
pub fn confined_to(state: State, member_id: Str) -> Name? {
  match role_of(state, member_id) {
    :manager | :scheduler => none
    :representative(Representative { party }) => party
  }
}

// A request that's none of the member's business gets 404, as if it didn't exist.
pub fn review(state: State, member_id: Str, id: Str) -> Review {
  confinement = confined_to(state, member_id)
  found = error.found(state.requests.get(id))
  if not may_see(confinement, found) { fail error.not_found() }
  found
}

// `confinement` is what `confined_to` says of the member.
pub fn may_see(confinement: Name?, review: Review) -> Bool {
  party = confinement else return true
  review.asks.any(ask => ask.impact.party == party)
}

pub fn permit_notices(state: State, member_id: Str, party: Str) {
  if confined_to(state, member_id) is some(own) and own != party { fail not_allowed() }
}

fn not_allowed() -> error.Error {
  error.forbidden("Your role doesn't allow this.", code: "not_allowed")
}

fn role_of(state: State, member_id: Str) -> Role {
  state.roles.get(member_id)
    else fail error.forbidden("Ask the plant manager for a role.", code: "no_role")
}
