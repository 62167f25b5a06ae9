// The stored data, and the rules that every write has to pass. Rows are kept in memory, and each
// write is synced to a log on disk before its response is sent.
import server/saved_state { Tx }
import server/store
import ./access { Role }

pub type State {
  pub roles: store.Table<Text, Role> = store.Table(),  // by member id
}

pub State is store.Tables

pub const database = saved_state.Database<State>.new()

pub State is saved_state.Stored {
  keeps_members = true

  // This runs after every write, whichever route made it. If a rule is broken, nothing is saved.
  fn rules(before: State, after: State, edit tx: Tx) {
    // A new table won't compile until it's listed here.
    State { roles } = after

    // Only a manager who is named in the server's settings has a `tx.role`.
    is_manager = before.roles.get(tx.user_id) is some(:manager) or tx.role > 0
    tx.guard_rule(
      "only a manager gives out roles",
      roles.all_changes(before.roles, (_, _, _) => is_manager),
    )
  }
}
