// The routes by which regulatory staff build the model.
import error
import json { Json }
import server/http { Request, Response, SignedIn }
import server/verbs { Verbs }
import ../access
import ../model { ItemType, Model, Name, Variant }
import ../state { database, State }

pub fn add_routes(edit router: http.Router<Text>) {
  router.read("GET /model", show_model)

  // allow(mass-assignment): regulatory staff set every field of a definition.
  router.write("PUT /variants/:name", put_variant)
  router.write("DELETE /variants/:name", delete_variant)

  // allow(mass-assignment): regulatory staff set every field of a definition.
  router.write("PUT /item-types/:name", put_item_type)
  router.write("DELETE /item-types/:name", delete_item_type)
}

data ModelView is Json { variants: Map<Name, Variant>, item_types: Map<Name, ItemType> }

fn show_model(_: SignedIn<Text>, request: Request) -> ModelView {
  database.read(request, state => {
    Model { variants, item_types } = state.model
    ModelView { variants: variants.all().to_map(), item_types: item_types.all().to_map() }
  })
}

fn put_variant(caller: SignedIn<Text>, request: Request, name: Name, variant: Variant) -> Response {
  database.write(request, caller, (state, tx) => {
    access.permit(state, tx, :regulatory)
    state.model.variants.put(name, variant)
    http.json_of(200, variant)
  })
}

fn delete_variant(caller: SignedIn<Text>, request: Request, name: Name) -> Response {
  database.write(request, caller, (state, tx) => {
    access.permit(state, tx, :regulatory)
    _ = error.found(state.model.variants.get(name))
    state.model.variants.remove(name)
    http.empty(204)
  })
}

fn put_item_type(
  caller: SignedIn<Text>,
  request: Request,
  name: Name,
  item_type: ItemType,
) -> Response {
  database.write(request, caller, (state, tx) => {
    access.permit(state, tx, :regulatory)
    state.model.item_types.put(name, item_type)
    http.json_of(200, item_type)
  })
}

fn delete_item_type(caller: SignedIn<Text>, request: Request, name: Name) -> Response {
  database.write(request, caller, (state, tx) => {
    access.permit(state, tx, :regulatory)
    _ = error.found(state.model.item_types.get(name))
    state.model.item_types.remove(name)
    http.empty(204)
  })
}
