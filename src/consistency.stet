// What it means for the stored data to fit the model. A new server's data does, and `State.rules`
// has it proved that no route changes that. These call none of the code that they judge.
import ./item { Content }
import ./link { LinkKey }
import ./model { ItemType, Model, Name }
import ./state { State }

// Both of the link's items exist, and its type allows a link between theirs.
spec fn link_fits(state: State, key: LinkKey) -> Bool {
  allowed = state.model.link_types.row(key.link_type) else return false
  state.items.row(key.from)?.item_type == allowed.from
    and state.items.row(key.to)?.item_type == allowed.to
    and key.from != key.to
}

pub spec fn links_fit(state: State) -> Bool {
  every key: LinkKey {
    if state.links.row(key) is not none { link_fits(state, key) }
  }
}

pub spec fn allows_value(definition: ItemType, name: Name, value: Str) -> Bool {
  field = definition.fields.get(name) else return false
  field.choices.is_empty() or any choice in field.choices { choice == value }
}

pub spec fn field_fits(definition: ItemType, content: Content, name: Name) -> Bool {
  if content.fields.get(name) is some(value) {
    allows_value(definition, name, value)
  } else {
    not (definition.fields.get(name) is some(field) and field.required)
  }
}

// The item has a known type and at least one variant, and only the values that its type allows.
pub spec fn content_fits(definitions: Model, item_type: Name, content: Content) -> Bool {
  definition = definitions.item_types.row(item_type) else return false
  not content.variants.is_empty()
    and (every variant in content.variants { definitions.variants.row(variant) is not none })
    and every name: Name { field_fits(definition, content, name) }
}

pub spec fn items_fit(state: State) -> Bool {
  every id: Name {
    if state.items.row(id) is some(found) {
      content_fits(state.model, found.item_type, found.content)
    }
  }
}

pub proof fn new_state_fits() {
  claim links_fit(State {})
  claim items_fit(State {})
}
