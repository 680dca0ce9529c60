// The routes by which engineers write items, and everyone reads them.
import error
import json { Json }
import server/http { Created, Request, Response, SignedIn }
import server/verbs { Verbs }
import ../access
import ../branch_rules { is_held }
import ../branches
import ../item { Content, Item, Value, Values }
import ../link { LinkKey }
import ../model { Model, Name }
import ../refusal
import ../state { database, State }
import ./paging { Paging }

pub fn add_routes(edit router: http.Router<Text>) {
  router.read("GET /items", list)
  router.write("POST /items", create)
  router.read("GET /items/:id", show)
  router.with(branches.route_options, group => group.write("PATCH /items/:id", update))
  router.write("DELETE /items/:id", delete)
  router.read("GET /items/:id/history", show_history)
}

data ItemView is Json {
  id: Name,
  item_type: Name,
  revision: Int,
  variants: List<Name>,
  fields: Values,
}

fn view(id: Name, stored: Item) -> ItemView {
  Item { item_type, revision, content } = stored
  ItemView { id, item_type, revision, variants: content.variants, fields: content.fields }
}

data Filter is http.Query { item_type: Name?, variant: Name? }
data Items is Json { items: List<ItemView>, next: Text? }

// A misspelled name would otherwise read as an empty list.
fn Filter.check(self, definitions: Model) {
  if @item_type is some(name) { _ = definitions.item_type(name, "item_type") }
  if @variant is some(name) { definitions.check_variant(name) }
}

fn Filter.keeps(self, stored: Item) -> Bool {
  if @item_type is some(wanted) and stored.item_type != wanted { return false }
  if @variant is some(wanted) { stored.applies_to(wanted) } else { true }
}

fn list(_: SignedIn<Text>, request: Request, filter: Filter, wanted: Paging) -> Items {
  database.read(request, state => {
    filter.check(state.model)
    page = state.items.all().page(wanted.cursor, wanted.limit, (id, stored) => {
      if filter.keeps(stored) { some(view(id, stored)) } else { none }
    })

    Items { items: page.items, next: page.next }
  })
}

fn show(_: SignedIn<Text>, id: Name) -> ItemView {
  view(id, error.found(database.state().items.get(id)))
}

data NewItem is Json { id: Name, item_type: Name, variants: List<Name>, fields: Values = Map() }

fn create(caller: SignedIn<Text>, request: Request, new: NewItem) -> Response {
  database.write(request, caller, (state, tx) => {
    access.permit(state, tx, :engineer)
    content = Content(new.variants, new.fields)
    content.check(state.model, new.item_type)

    // A deleted item keeps its history, and so its id.
    if state.history.has((new.id, 1)) {
      fail error.conflict("that id has been used", code: "taken")
    }

    created = Item { item_type: new.item_type, revision: 1, content }
    state.add_item(new.id, created, access.stamp(tx))
    Created(view(new.id, created)).respond()
  })
}

// A field that's left out stays as it is, and a null removes its value. If `revision` is given, the
// item has to be at that revision still.
data Edit { revision: Int?, variants: List<Name>?, fields: Map<Name, Value?> = Map() }
Edit is Json { null_is_none = false }

fn Edit.applied_to(self, content: Content) -> Content {
  // A slip here could change a watched field that the engineer never named.
  claim every name: Name {
    result.fields.get(name)
      == if @fields.get(name) is some(value) { value } else { content.fields.get(name) }
  }

  claim every name: Name {
    result.variants.has(name) == (@variants else content.variants).has(name)
  }

  var fields = copy content.fields
  for name, value in @fields {
    if value is some(text) {
      fields[name] = text
    } else {
      fields.retain((other, _) => other != name)
    }
  }

  Content(@variants else content.variants, fields)
}

// Fails if the item would leave a variant in which one of its links is held.
fn check_can_leave_variants(state: State, id: Name, current: Item, content: Content) {
  proved require state.items.row(id)?.content == current.content
  claim if succeeds {
    every key: LinkKey {
      every variant: Name {
        if is_held(state, key, variant) and (key.from == id or key.to == id) {
          content.variants.has(variant)
        }
      }
    }
  }

  lost = current.content.variants.filter(name => not content.variants.has(name))
  if not lost.is_empty() {
    branches.check_can_take(state, state.links.all_with_key(it => it.item, id).keys(), lost)
  }
}

fn update(caller: SignedIn<Text>, request: Request, id: Name, change: Edit) -> Response {
  database.write(request, caller, (state, tx) => {
    access.permit(state, tx, :engineer)
    current = error.found(state.items.get(id))
    if change.revision is some(seen) and seen != current.revision {
      fail error.conflict("the item is now at revision {current.revision}", code: "stale")
    }

    // A misspelled name would otherwise seem to have been cleared.
    definition = state.model.item_type(current.item_type, "item_type")
    for name, _ in change.fields { _ = definition.field(name, "fields.{name}") }

    content = change.applied_to(current.content)
    content.check(state.model, current.item_type)
    check_can_leave_variants(state, id, current, content)

    state.revise_item(id, content, access.stamp(tx))
    http.json_of(200, view(id, error.found(state.items.get(id))))
  })
}

fn delete(caller: SignedIn<Text>, request: Request, id: Name) -> Response {
  database.write(request, caller, (state, tx) => {
    access.permit(state, tx, :engineer)
    for row in state.links.all_with_key(it => it.item, id) { fail refusal.in_use(row.key().path()) }

    state.remove_item(id, access.stamp(tx))
    http.empty(204)
  })
}

data RevisionView is Json {
  revision: Int,
  by: Text,
  at: Moment,
  deleted: Bool,
  variants: List<Name>?,
  fields: Values?,
}

data History is Json { revisions: List<RevisionView>, next: Text? }

fn show_history(_: SignedIn<Text>, request: Request, id: Name, wanted: Paging) -> History {
  database.read(request, state => {
    if not state.history.has((id, 1)) { fail error.not_found() }

    page = state.history.all()
      .under(id)
      .page(wanted.cursor, wanted.limit, ((_, revision), entry) => {
        RevisionView {
          revision,
          by: entry.made.by,
          at: entry.made.at,
          deleted: entry.content is none,
          variants: entry.content?.variants,
          fields: entry.content?.fields,
        }
      })

    History { revisions: page.items, next: page.next }
  })
}
