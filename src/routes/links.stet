// The routes by which engineers connect items.
import error
import json { Json }
import server/http { Created, Request, Response, SignedIn }
import server/verbs { Verbs }
import ../access
import ../item { Stamp }
import ../link { Link, LinkKey }
import ../model { Name }
import ../refusal
import ../state { database, State }
import ./paging { Paging }

pub fn add_routes(edit router: http.Router<Text>) {
  router.read("GET /links", list)
  router.write("POST /links", create)
  router.read("GET /links/:link_type/:from/:to", show)
  router.write("DELETE /links/:link_type/:from/:to", delete)
}

type Status = current | suspect

fn status_of(stored: Link) -> Status {
  if stored.is_suspect() { :suspect } else { :current }
}

data LinkView is Json { link_type: Name, from: Name, to: Name, status: Status, made: Stamp }

fn view(key: LinkKey, stored: Link) -> LinkView {
  LinkView {
    link_type: key.link_type,
    from: key.from,
    to: key.to,
    status: status_of(stored),
    made: stored.made,
  }
}

data Filter is http.Query { link_type: Name?, item: Name?, status: Status? }
data Links is Json { links: List<LinkView>, next: Text? }

fn Filter.view_if_kept(self, key: LinkKey, stored: Link) -> LinkView? {
  if @link_type is some(wanted) and key.link_type != wanted { return none }
  if @status is some(wanted) and status_of(stored) != wanted { return none }
  view(key, stored)
}

fn list(_: SignedIn<Text>, request: Request, filter: Filter, wanted: Paging) -> Links {
  database.read(request, state => {
    page = if filter.item is some(id) {
      state.links
        .all_with_key(it => it.item, id)
        .page(wanted.cursor, wanted.limit, (key, stored) => filter.view_if_kept(key, stored))
    } else {
      state.links.all()
        .page(wanted.cursor, wanted.limit, (key, stored) => filter.view_if_kept(key, stored))
    }

    Links { links: page.items, next: page.next }
  })
}

fn show(_: SignedIn<Text>, link_type: Name, from: Name, to: Name) -> LinkView {
  key = LinkKey { link_type, from, to }
  view(key, error.found(database.state().links.get(key)))
}

data NewLink is Json { link_type: Name, from: Name, to: Name }

fn check_end(state: State, id: Name, allowed_type: Name, path: Str) {
  found = state.items.get(id) else fail refusal.invalid(path, "isn't an item")
  if found.item_type != allowed_type {
    fail refusal.invalid(path, "has the wrong item type for this link")
  }
}

fn create(caller: SignedIn<Text>, request: Request, new: NewLink) -> Response {
  database.write(request, caller, (state, tx) => {
    access.permit(state, tx, :engineer)
    allowed = state.model.link_types.get(new.link_type)
      else fail refusal.invalid("link_type", "isn't a link type")
    check_end(state, new.from, allowed.from, "from")
    check_end(state, new.to, allowed.to, "to")
    if new.from == new.to {
      fail refusal.invalid("to", "can't be the item that the link is from")
    }

    key = LinkKey { link_type: new.link_type, from: new.from, to: new.to }
    if state.links.has(key) {
      fail error.conflict("those items are already linked", code: "taken")
    }

    created = Link { made: access.stamp(tx) }
    state.links.insert(key, created)
    Created(view(key, created)).respond()
  })
}

fn delete(
  caller: SignedIn<Text>,
  request: Request,
  link_type: Name,
  from: Name,
  to: Name,
) -> Response {
  database.write(request, caller, (state, tx) => {
    access.permit(state, tx, :engineer)
    key = LinkKey { link_type, from, to }
    _ = error.found(state.links.get(key))
    state.links.remove(key)
    http.empty(204)
  })
}
