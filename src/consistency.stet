// What it means for the stored data to fit the model. A new server's data does, and `State.rules`
// has it proved that no route changes that. These call none of the code that they judge.
import ./item { Content }
import ./link { LinkKey }
import ./model { Chain, ItemType, LinkType, Model, Name }
import ./state { State }

// Both of the link's items exist, and its type allows a link between theirs.
spec fn link_fits(state: State, key: LinkKey) -> Bool {
  allowed = state.model.link_types.row(key.link_type) else return false
  state.items.row(key.from)?.item_type == allowed.from
    and state.items.row(key.to)?.item_type == allowed.to
    and key.from != key.to
}

pub spec fn links_fit(state: State) -> Bool {
  every key: LinkKey {
    if state.links.row(key) is not none { link_fits(state, key) }
  }
}

spec fn allows_value(definition: ItemType, name: Name, value: Str) -> Bool {
  field = definition.fields.get(name) else return false
  field.choices.is_empty() or any choice in field.choices { choice == value }
}

pub spec fn field_fits(definition: ItemType, content: Content, name: Name) -> Bool {
  if content.fields.get(name) is some(value) {
    allows_value(definition, name, value)
  } else {
    not (definition.fields.get(name) is some(field) and field.required)
  }
}

// The item has a known type and at least one variant, and only the values that its type allows.
pub spec fn content_fits(definitions: Model, item_type: Name, content: Content) -> Bool {
  definition = definitions.item_types.row(item_type) else return false
  not content.variants.is_empty()
    and (every variant in content.variants { definitions.variants.row(variant) is not none })
    and every name: Name { field_fits(definition, content, name) }
}

pub spec fn items_fit(state: State) -> Bool {
  every id: Name {
    if state.items.row(id) is some(found) {
      content_fits(state.model, found.item_type, found.content)
    }
  }
}

spec fn has_fields(definitions: Model, item_type: Name, names: [Name]) -> Bool {
  definition = definitions.item_types.row(item_type) else return false
  every name in names { definition.fields.has(name) }
}

// Its item types exist, and have the fields that it watches.
pub spec fn link_type_fits(definitions: Model, link_type: LinkType) -> Bool {
  has_fields(definitions, link_type.from, link_type.watches.from)
    and has_fields(definitions, link_type.to, link_type.watches.to)
}

// The item type that the first `count` steps of the chain lead to.
pub spec fn type_after(definitions: Model, chain: Chain, count: Int) -> Name? {
  step = chain.steps.get(count - 1) else return chain.start
  link_type = try definitions.link_types.row(step.link)
  if step.backward { link_type.from } else { link_type.to }
}

// The step begins where the one before it ended, and requires only values that are possible.
pub spec fn step_fits(definitions: Model, chain: Chain, at: Int) -> Bool {
  step = chain.steps.get(at) else return false
  link_type = definitions.link_types.row(step.link) else return false
  (near, far) = if step.backward {
    (link_type.to, link_type.from)
  } else {
    (link_type.from, link_type.to)
  }

  definition = definitions.item_types.row(far) else return false
  type_after(definitions, chain, at) == near
    and every name, value in step.requires { allows_value(definition, name, value) }
}

pub spec fn chain_fits(definitions: Model, chain: Chain) -> Bool {
  definitions.item_types.row(chain.start) is not none
    and every at in 0..chain.steps.size { step_fits(definitions, chain, at) }
}

pub spec fn definitions_fit(definitions: Model) -> Bool {
  every name: Name {
    (if definitions.link_types.row(name) is some(found) { link_type_fits(definitions, found) })
      and (if definitions.chains.row(name) is some(found) { chain_fits(definitions, found) })
  }
}

pub proof fn new_state_fits() {
  claim links_fit(State {})
  claim items_fit(State {})
  claim definitions_fit(State {}.model)
}
