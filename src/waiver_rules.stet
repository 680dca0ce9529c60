// What any change to the stored data may do to waivers and to open links. `State.rules` has these
// proved for every route. They call none of the code that they judge.
import ./branch_rules { is_held }
import ./link { LinkKey }
import ./model { Model, Name }
import ./state { State }
import ./terms { applies, far_item }
import ./waiver { WaiverKey }

spec fn is_current(state: State, key: LinkKey) -> Bool {
  state.links.row(key) is some(stored) and stored.from_changes is none and stored.to_changes is none
}

spec fn is_in_variant(state: State, key: LinkKey, variant: Name) -> Bool {
  state.links.row(key) is not none
    and applies(state, key.from, variant)
    and applies(state, key.to, variant)
}

spec fn can_be_active(state: State, key: WaiverKey) -> Bool {
  is_current(state, key.link) and is_in_variant(state, key.link, key.variant)
}

// An active waiver's link is current, and both of its items apply to the waiver's variant.
pub spec fn waivers_fit(state: State) -> Bool {
  every key: WaiverKey {
    if state.active_waivers.row(key) is not none { can_be_active(state, key) }
  }
}

pub proof fn new_state_has_no_waivers() { claim waivers_fit(State {}) }

// A waiver is given only for a link that's open with none, and at its items' present revisions.
pub spec fn gives_rightly(before: State, after: State) -> Bool {
  every id: Text {
    if before.waivers.row(id) is none and after.waivers.row(id) is some(given) {
      is_held(before, given.key.link, given.key.variant)
        and before.active_waivers.row(given.key) is none
        and before.items.row(given.key.link.from)?.revision == given.revisions.from
        and before.items.row(given.key.link.to)?.revision == given.revisions.to
        and after.active_waivers.row(given.key) == id
    }
  }
}

// Whether some step along the link's type requires anything of the link's item `id`.
pub spec fn is_judged(definitions: Model, key: LinkKey, id: Name) -> Bool {
  any name: Name {
    definitions.chains.row(name) is some(chain) and any step in chain.steps {
      step.link == key.link_type and far_item(step, key) == id and not step.requires.is_empty()
    }
  }
}

spec fn has_judged_edit(before: State, after: State, key: LinkKey, id: Name) -> Bool {
  was = before.items.row(id) else return false
  now = after.items.row(id) else return false
  is_judged(before.model, key, id) and any field: Name {
    was.content.fields.get(field) != now.content.fields.get(field)
  }
}

// A waiver ends if its link goes or turns suspect, an item leaves its variant, or any field changes
// in an item that a step judges. Otherwise it stays, unless it may be withdrawn.
pub spec fn ends_rightly(before: State, after: State, may_withdraw: Bool) -> Bool {
  every key: WaiverKey {
    if before.active_waivers.row(key) is some(id) {
      if not can_be_active(after, key)
          or has_judged_edit(before, after, key.link, key.link.from)
          or has_judged_edit(before, after, key.link, key.link.to) {
        after.active_waivers.row(key) is none
      } else {
        after.active_waivers.row(key) == id
          or (may_withdraw and after.active_waivers.row(key) is none)
      }
    }
  }
}

// Rule 12. A held link stays in its variant, unless it's suspect and a
// reviewer removes it.
pub spec fn keeps_open_branches(before: State, after: State, by_reviewer: Bool) -> Bool {
  every key: LinkKey {
    every variant: Name {
      if is_held(before, key, variant) {
        is_in_variant(after, key, variant)
          or (by_reviewer and not is_current(before, key) and after.links.row(key) is none)
      }
    }
  }
}
