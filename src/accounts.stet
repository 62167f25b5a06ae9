// Joining, logging in, and the roles that the plant manager gives out.
import error
import json { Json }
import server/account
import server/http { Anyone, NoLimit, Request, Response, SignedIn }
import server/members
import server/saved_state { Tx }
import server/verbs { Verbs }
import ./access { Role }
import ./state { database, State }

pub fn add_routes(edit router: http.Router<Text>) {
  router.write("POST /logout", log_out)
  router.read("GET /people", list_people)

  // allow(mass-assignment): a manager chooses the whole role.
  router.write("PUT /people/:name/role", give_role)
  router.write("DELETE /people/:name/role", remove_role)

  // These hash a password, so they get a longer time limit.
  router.with(members.slow, group => {
    group.write("POST /join", join)
    group.write("POST /login", log_in)
    group.write("POST /password", change_password)
  })
}

// server/members limits the rate of these two itself.
fn join(_: Anyone<NoLimit>, request: Request) -> Response {
  members.sign_up_by_name(request, database)
}

fn log_in(_: Anyone<NoLimit>, request: Request) -> Response {
  members.log_in_by_name(request, database)
}

fn log_out(caller: SignedIn<Text>, request: Request) -> Response {
  members.log_out(request, caller, database)
}

fn change_password(caller: SignedIn<Text>, request: Request) -> Response {
  (current, new) = (account.password_in(request), account.password_in(request, "new_password"))
  members.new_password(
    request,
    caller,
    current,
    new,
    database,
    (_, member) => http.json_of(200, member),
  )
}

data Person { name: Text, access: Role }
data People is Json { people: List<Person> }

fn list_people(caller: SignedIn<Text>) -> People {
  state = database.state()
  access.permit(state, caller.id, :manage)
  accounts = database.members()
  people = state.roles.all().to_list().map(((id, role)) => {
    member = accounts.get(id) else panic("accounts are never removed")
    Person { name: member.name, access: role }
  })

  People { people }
}

fn give_role(caller: SignedIn<Text>, request: Request, name: Str, role: Role) -> Response {
  database.write(request, caller, (state, tx) => {
    set_role(edit state, edit tx, name, role)
    http.empty(204)
  })
}

fn remove_role(caller: SignedIn<Text>, request: Request, name: Str) -> Response {
  database.write(request, caller, (state, tx) => {
    set_role(edit state, edit tx, name, none)
    http.empty(204)
  })
}

fn set_role(edit state: State, edit tx: Tx, name: Str, role: Role?) {
  access.permit(state, tx.user_id, :manage)

  // `by_name` skips names with an @, since nobody has confirmed them. No name is confirmed here.
  member = error.found(tx.members.any_by_name(name))

  // This also means that the plant always has a manager.
  if member.id == tx.user_id {
    fail error.conflict("Only another manager can change your role.", code: "own_role")
  }

  if role is some(:representative(speaker)) and not state.parties.has(speaker.party) {
    fail error.conflict("No station or supplier has that name.", code: "unknown_party")
  }

  match role {
    some(given) => state.roles.put(member.id, given)
    none => state.roles.remove(member.id)
  }

  tx.withhold_stored_responses(member.id)
}
