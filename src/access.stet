// Who may do what. Handlers ask here, and don't test the caller themselves.
import error
import json { Json }
import ./names { Name }
import ./state { State }

// A representative is a station's leader, or someone who speaks for a supplier.
pub type Role = manager | scheduler | representative(Representative)
pub data Representative { party: Name }
pub Representative is Json
pub Role is Json { tag = :member("role") }

pub type Action = look | manage | schedule

table may(role: Role, action: Action) -> Bool {
  _          | :look     => true
  :manager   | :manage   => true
  :scheduler | :schedule => true
  _          | _         => false
}

// Fails unless the member's role allows the action. Someone who has only joined may do nothing.
pub fn permit(state: State, member_id: Str, action: Action) {
  if not may(role_of(state, member_id), action) {
    fail error.forbidden("Your role doesn't allow this.", code: "not_allowed")
  }
}

fn role_of(state: State, member_id: Str) -> Role {
  state.roles.get(member_id)
    else fail error.forbidden("Ask the plant manager for a role.", code: "no_role")
}
