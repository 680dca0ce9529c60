// What it means for the stored data to fit the model. A new server's data does, and `State.rules`
// has it proved that no route changes that. These call none of the code that they judge.
import ./link { LinkKey }
import ./state { State }

// Both of the link's items exist, and its type allows a link between theirs.
spec fn link_fits(state: State, key: LinkKey) -> Bool {
  allowed = state.model.link_types.row(key.link_type) else return false
  state.items.row(key.from)?.item_type == allowed.from
    and state.items.row(key.to)?.item_type == allowed.to
    and key.from != key.to
}

pub spec fn links_fit(state: State) -> Bool {
  every key: LinkKey {
    if state.links.row(key) is not none { link_fits(state, key) }
  }
}

pub proof fn new_state_fits() { claim links_fit(State {}) }
