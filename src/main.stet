// A service that reviews requests to reorder the cars of an assembly line. NOTES.md lists the rules
// that must always hold, and rules.stet holds every write to them.

import cores
import settings
import system
import server/auth
import server/config
import server/http
import server/members
import server/saved_state
import ./accounts
import ./lookup
import ./notices
import ./parties
import ./previews
import ./privacy
import ./requests
import ./sequence
import ./state { database }

fn add_routes(edit router: http.Router<Text>) {
  accounts.add_routes(edit router)

  // At the largest size allowed, these can need more than the usual 250 ms.
  router.with(http.Options { cpu: 5s }, group => {
    sequence.add_routes(edit group)
    parties.add_routes(edit group)
    previews.add_routes(edit group)
    requests.add_routes(edit group)
  })

  lookup.add_routes(edit router)
  notices.add_routes(edit router)
  router.health("/healthz", () => true)
}

fn sign_in(request: http.SignInRequest) -> auth.SignIn<Text> {
  members.identify_caller(request, database.members())
}

fn main() {
  system.private_file_modes()  // so that this machine's other users can't read what it saves
  host = settings.host("HOST") else "127.0.0.1"
  port = settings.port("PORT") else 8080
  http_config = http.Config { max_body: 65_536, logged_params: ["id"] }

  // Check the settings first, since opening the data may upgrade it, and that can't be undone.
  http_config.validate(host)
  with saved_state.Store = database.open() {
    members.add_admin_from_env_with(
      "MANAGER_NAME",
      "MANAGER_PASSWORD",
      database,
      (draft, manager) => {
        if not draft.tx.caller_id.is_empty() { panic("nobody has called the server yet") }
        draft.state.roles.put(manager.id, :manager)
      },
    )

    cores.each(config.core_count(port), _ => {
      http.serve(
        host,
        port,
        http_config,
        sign_in,
        http.coded_errors,
        add_routes,
        store: database.upkeep(),
      )
    })
  }
}
