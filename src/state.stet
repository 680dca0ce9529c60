// The stored data, and the rules that every change to it has to pass. Rows are kept in memory, and
// each change is synced to a log on disk before its response is sent.
import server/saved_state { Tx }
import server/store
import ./access { Role }

pub type State {
  pub roles: store.Table<Text, List<Role>> = store.Table(),  // by member id
}

pub State is store.Tables

pub const database = saved_state.Database<State>.new()

// An admin has no row here until they give themselves a role.
pub fn State.roles_of(self, member_id: Str) -> List<Role> { @roles.get(member_id) else [] }

pub State is saved_state.Stored {
  keeps_members = true

  // Routes refuse a bad request themselves. These rules are for the day that one has a bug.
  fn rules(before: State, after: State, edit tx: Tx) {
    State { roles } = after  // A new table won't compile until it's listed here.

    roles_kept = roles.all_changes(before.roles, (_, _, _) => false)
    tx.guard_rule("only an admin gives out roles", roles_kept or tx.role >= access.admin_rank)
  }
}
