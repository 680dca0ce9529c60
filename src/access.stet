// Who may do what. Everyone who is signed in works for the same maker, and may read everything
// but the list of people.
import error
import json { Json }
import server/members { Members }
import server/saved_state { Tx }
import ./item { Stamp }
import ./link { Link }
import ./state { State }

// A person can have several roles, or none.
pub type Role = regulatory | engineer | reviewer
pub Role is Json

// The server library's lowest role that manages accounts. It gives none of the roles above.
pub const admin_rank = 1

// Staff can disable only those of a lower rank, so each new admin outranks everyone before them.
pub fn new_admin_rank(people: Members) -> Int {
  highest = people.list().items.map(member => member.role).max() else return admin_rank
  highest + 1
}

// Whether the person that this change is made for has the role.
pub fn acts_as(state: State, tx: Tx, role: Role) -> Bool {
  // The routes and the rules both call this, so their proof wouldn't notice a mistake in it.
  claim result == (state.roles.row(tx.user_id) is some(held) and held.has(role))

  state.roles_of(tx.user_id).has(role)
}

// Call this inside the change, so that a role which has just been taken away doesn't count.
pub fn permit(state: State, tx: Tx, role: Role) {
  if not acts_as(state, tx, role) {
    fail error.forbidden("this needs the {role} role", code: "needs_role")
  }
}

// A suspect link waits for a reviewer, so an engineer can't take it off their list.
pub fn role_to_remove(stored: Link) -> Role {
  if stored.is_suspect() { :reviewer } else { :engineer }
}

// Signs a change with the name of the person that it's made for.
pub fn stamp(tx: Tx) -> Stamp {
  member = tx.members.get(tx.user_id) else panic("accounts are never deleted")
  Stamp { by: member.name, at: tx.now }
}
