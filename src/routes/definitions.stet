// The routes by which regulatory staff build the model.
import error
import json { Json }
import server/http { Request, Response, SignedIn }
import server/verbs { Verbs }
import ../access
import ../consistency
import ../model { Chain, ItemType, LinkType, Model, Name, Variant }
import ../refusal
import ../state { database, State }

pub fn add_routes(edit router: http.Router<Text>) {
  router.read("GET /model", show_model)

  // allow(mass-assignment): regulatory staff set every field of a definition.
  router.write("PUT /variants/:name", put_variant)
  router.write("DELETE /variants/:name", delete_variant)

  // allow(mass-assignment): regulatory staff set every field of a definition.
  router.write("PUT /item-types/:name", put_item_type)
  router.write("DELETE /item-types/:name", delete_item_type)

  // allow(mass-assignment): regulatory staff set every field of a definition.
  router.write("PUT /link-types/:name", put_link_type)
  router.write("DELETE /link-types/:name", delete_link_type)

  // allow(mass-assignment): regulatory staff set every field of a definition.
  router.write("PUT /chains/:name", put_chain)
  router.write("DELETE /chains/:name", delete_chain)
}

data ModelView is Json {
  variants: Map<Name, Variant>,
  item_types: Map<Name, ItemType>,
  link_types: Map<Name, LinkType>,
  chains: Map<Name, Chain>,
}

fn show_model(_: SignedIn<Text>, request: Request) -> ModelView {
  database.read(request, state => {
    Model { variants, item_types, link_types, chains } = state.model
    ModelView {
      variants: variants.all().to_map(),
      item_types: item_types.all().to_map(),
      link_types: link_types.all().to_map(),
      chains: chains.all().to_map(),
    }
  })
}

fn put_variant(caller: SignedIn<Text>, request: Request, name: Name, variant: Variant) -> Response {
  database.write(request, caller, (state, tx) => {
    access.permit(state, tx, :regulatory)
    state.model.variants.put(name, variant)
    http.json_of(200, variant)
  })
}

fn delete_variant(caller: SignedIn<Text>, request: Request, name: Name) -> Response {
  database.write(request, caller, (state, tx) => {
    access.permit(state, tx, :regulatory)
    _ = error.found(state.model.variants.get(name))
    for id in state.items.all().keys() {
      if state.items.read(id, stored => stored.applies_to(name)) == true {
        fail refusal.in_use("items/{id}")
      }
    }

    state.model.variants.remove(name)
    http.empty(204)
  })
}

// Fails if an existing item wouldn't fit its type's new definition. Other writers wait for this, so
// it looks only at the fields whose definition differs.
fn check_items_fit(state: State, name: Name, definition: ItemType) {
  claim if succeeds and consistency.items_fit(state) {
    every id: Name {
      if state.items.row(id) is some(found) and found.item_type == name {
        every field: Name { consistency.field_fits(definition, found.content, field) }
      }
    }
  }

  previous = state.model.item_types.get(name) else return
  names = Set.of(previous.fields.keys() + definition.fields.keys()).keys()
  redefined = names.filter(field => previous.fields.get(field) != definition.fields.get(field))

  prove every field: Name {
    redefined.has(field) or previous.fields.get(field) == definition.fields.get(field)
  }

  ids = state.items.all_with_key(it => it.item_type, name).keys()
  prove every id: Name {
    if state.items.row(id) is some(found) and found.item_type == name { ids.has(id) }
  }

  for done, id in ids {
    invariant every earlier in ids[..done] {
      if state.items.row(earlier) is some(found) {
        every field in redefined { consistency.field_fits(definition, found.content, field) }
      }
    }

    _ = state.items.read(id, stored => {
      for field in redefined { stored.content.check_field(definition, field) }
    }) catch _ {
      fail refusal.in_use("items/{id}")
    }
  }
}

fn put_item_type(
  caller: SignedIn<Text>,
  request: Request,
  name: Name,
  item_type: ItemType,
) -> Response {
  database.write(request, caller, (state, tx) => {
    access.permit(state, tx, :regulatory)
    check_items_fit(state, name, item_type)
    state.model.item_types.put(name, item_type)
    state.model.check_references()
    http.json_of(200, item_type)
  })
}

fn delete_item_type(caller: SignedIn<Text>, request: Request, name: Name) -> Response {
  database.write(request, caller, (state, tx) => {
    access.permit(state, tx, :regulatory)
    _ = error.found(state.model.item_types.get(name))
    for row in state.items.all_with_key(it => it.item_type, name) {
      fail refusal.in_use("items/{row.key()}")
    }

    state.model.item_types.remove(name)
    state.model.check_references()
    http.empty(204)
  })
}

fn check_has_no_links(state: State, link_type: Name) {
  for row in state.links.all_with_key(it => it.link_type, link_type) {
    fail refusal.in_use(row.key().path())
  }
}

fn put_link_type(
  caller: SignedIn<Text>,
  request: Request,
  name: Name,
  link_type: LinkType,
) -> Response {
  database.write(request, caller, (state, tx) => {
    access.permit(state, tx, :regulatory)
    state.model.check_link_type(link_type)
    if state.model.link_types.get(name) is some(previous)
        and (previous.from, previous.to) != (link_type.from, link_type.to) {
      check_has_no_links(state, name)
    }

    state.model.link_types.put(name, link_type)
    state.model.check_references()
    http.json_of(200, link_type)
  })
}

fn delete_link_type(caller: SignedIn<Text>, request: Request, name: Name) -> Response {
  database.write(request, caller, (state, tx) => {
    access.permit(state, tx, :regulatory)
    _ = error.found(state.model.link_types.get(name))
    check_has_no_links(state, name)
    state.model.link_types.remove(name)
    state.model.check_references()
    http.empty(204)
  })
}

fn put_chain(caller: SignedIn<Text>, request: Request, name: Name, chain: Chain) -> Response {
  database.write(request, caller, (state, tx) => {
    access.permit(state, tx, :regulatory)
    state.model.check_chain(chain)
    state.model.chains.put(name, chain)
    http.json_of(200, chain)
  })
}

fn delete_chain(caller: SignedIn<Text>, request: Request, name: Name) -> Response {
  database.write(request, caller, (state, tx) => {
    access.permit(state, tx, :regulatory)
    _ = error.found(state.model.chains.get(name))
    state.model.chains.remove(name)
    http.empty(204)
  })
}
