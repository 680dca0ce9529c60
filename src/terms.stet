// The terms that the rules and claims share. These call none of the code that they judge, so keep
// them apart from it.
import ./coverage { AllowedLinks }
import ./item { Value }
import ./link { Changes, Link, LinkKey }
import ./model { End, Model, Name, Step }
import ./state { State }

pub spec fn applies(state: State, id: Name, variant: Name) -> Bool {
  state.items.row(id) is some(found) and found.content.variants.has(variant)
}

pub spec fn value_now(state: State, id: Name, name: Name) -> Value? {
  (try state.items.row(id)).content.fields.get(name)
}

pub spec fn item_of(key: LinkKey, end: End) -> Name {
  if end == :from { key.from } else { key.to }
}

// The fields that the link's type now watches at this end.
pub spec fn watched_at(definitions: Model, key: LinkKey, end: End) -> [Name] {
  link_type = definitions.link_types.row(key.link_type) else return []
  if end == :from { link_type.watches.from } else { link_type.watches.to }
}

pub spec fn changes_of(stored: Link, end: End) -> Changes? {
  if end == :from { stored.from_changes } else { stored.to_changes }
}

// There are none if the link doesn't exist, or that end of it is current.
pub spec fn unreviewed(state: State, key: LinkKey, end: End) -> Changes? {
  changes_of(try state.links.row(key), end)
}

pub spec fn lists(changes: Changes?, name: Name) -> Bool {
  changes is some(found) and found.fields.has(name)
}

// The item that the step leaves by this link.
pub spec fn near_item(step: Step, key: LinkKey) -> Name {
  if step.backward { key.to } else { key.from }
}

// The item that the step reaches by this link.
pub spec fn far_item(step: Step, key: LinkKey) -> Name {
  if step.backward { key.from } else { key.to }
}

// The link by which the step would go from one item to another.
pub spec fn key_along(step: Step, near: Name, far: Name) -> LinkKey {
  if step.backward {
    LinkKey { link_type: step.link, from: far, to: near }
  } else {
    LinkKey { link_type: step.link, from: near, to: far }
  }
}

// The step can take this link, to an item that applies to the variant and has the required values.
pub spec fn can_follow(
  state: State,
  step: Step,
  variant: Name,
  allowed: AllowedLinks,
  key: LinkKey,
) -> Bool {
  stored = state.links.row(key) else return false
  reached = state.items.row(if step.backward { key.from } else { key.to }) else return false
  key.link_type == step.link
    and (allowed == :any_links or (stored.from_changes is none and stored.to_changes is none))
    and reached.content.variants.has(variant)
    and every name, value in step.requires { reached.content.fields.get(name) == value }
}

// The item has a complete chain, which takes all of the steps.
pub spec fn has_chain(
  state: State,
  steps: [Step],
  variant: Name,
  allowed: AllowedLinks,
  id: Name,
) -> Bool {
  step = steps.first() else return true
  any key: LinkKey {
    can_follow(state, step, variant, allowed, key)
      and (if step.backward { key.to } else { key.from }) == id
      and has_chain(
        state,
        steps[1..],
        variant,
        allowed,
        if step.backward { key.from } else { key.to },
      )
  }
}
