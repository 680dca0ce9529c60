// The stored data, and the rules that every change to it has to pass. Rows are kept in memory, and
// each change is synced to a log on disk before its response is sent.
import server/saved_state { Tx }
import server/store
import ./access { Role }
import ./model { Model }

pub type State {
  pub roles: store.Table<Text, List<Role>> = store.Table(),  // by member id
  pub model: Model = Model {},
}

pub State is store.Tables

pub const database = saved_state.Database<State>.new()

// An admin has no row here until they give themselves a role.
pub fn State.roles_of(self, member_id: Str) -> List<Role> { @roles.get(member_id) else [] }

pub State is saved_state.Stored {
  keeps_members = true

  // Routes refuse a bad request themselves. These rules are for the day that one has a bug.
  fn rules(before: State, after: State, edit tx: Tx) {
    // A new table won't compile until it's listed here.
    State { roles, model: definitions } = after

    roles_kept = roles.all_changes(before.roles, (_, _, _) => false)
    tx.guard_rule("only an admin gives out roles", roles_kept or tx.role >= access.admin_rank)

    may_define = definitions.is_unchanged(before.model) or access.acts_as(before, tx, :regulatory)
    tx.guard_rule("only regulatory staff change the model", may_define)

    tx.guard_rule(
      "the model is within its quota",
      definitions.is_within_quota(),
      message: "There are too many definitions of this kind.",
    )
  }
}
