// The routes by which engineers connect items, and reviewers deal with suspect links.
import error
import format
import json { Json }
import server/http { Created, Request, Response, SignedIn }
import server/verbs { Verbs }
import ../access
import ../branch_rules { is_held }
import ../branches
import ../item { Stamp }
import ../link { Changes, Link, LinkKey, Removal, Revisions, baseline_of }
import ../model { End, Name }
import ../move_rules
import ../moving
import ../refusal
import ../state { database, State }
import ../terms { applies, changes_of, item_of }
import ./paging { Paging }

pub fn add_routes(edit router: http.Router<Text>) {
  router.read("GET /links", list)
  router.write("POST /links", create)
  router.read("GET /links/:link_type/:from/:to", show)
  router.with(branches.route_options, group => {
    group.write("DELETE /links/:link_type/:from/:to", delete)
    group.write("POST /items/:id/move-links", move_links)
  })

  router.write("POST /links/:link_type/:from/:to/confirm", confirm)
  router.read("GET /removals", list_removals)
}

type Status = current | suspect

fn status_of(stored: Link) -> Status {
  if stored.is_suspect() { :suspect } else { :current }
}

data LinkView is Json {
  link_type: Name,
  from: Name,
  to: Name,
  status: Status,
  made: Stamp,
  confirmed: Stamp?,
}

fn view(key: LinkKey, stored: Link) -> LinkView {
  LinkView {
    link_type: key.link_type,
    from: key.from,
    to: key.to,
    status: status_of(stored),
    made: stored.made,
    confirmed: stored.confirmed,
  }
}

data Filter is http.Query { link_type: Name?, item: Name?, status: Status? }
data Links is Json { links: List<LinkView>, next: Text? }

// A misspelled name would otherwise read as nothing to review.
fn Filter.check(self, state: State) {
  if @link_type is some(name) and not state.model.link_types.has(name) {
    fail refusal.invalid("link_type", "isn't a link type")
  }

  if @item is some(id) and not state.items.has(id) { fail refusal.invalid("item", "isn't an item") }
}

fn Filter.view_if_kept(self, key: LinkKey, stored: Link) -> LinkView? {
  if @link_type is some(wanted) and key.link_type != wanted { return none }
  if @status is some(wanted) and status_of(stored) != wanted { return none }
  view(key, stored)
}

fn list(_: SignedIn<Text>, request: Request, filter: Filter, wanted: Paging) -> Links {
  database.read(request, state => {
    filter.check(state)
    page = if filter.item is some(id) {
      state.links
        .all_with_key(it => it.item, id)
        .page(wanted.cursor, wanted.limit, (key, stored) => filter.view_if_kept(key, stored))
    } else {
      state.links.all()
        .page(wanted.cursor, wanted.limit, (key, stored) => filter.view_if_kept(key, stored))
    }

    Links { links: page.items, next: page.next }
  })
}

// `was` is the value at the baseline of the link's changes. A field with no value has null.
data FieldChange { item: Name, field: Name, was: Text?, now: Text? }
FieldChange is Json { writes_null = true }

// All that a reviewer needs to decide on a link.
data LinkDetail is Json {
  link: format.Flat<LinkView>,
  revisions: Revisions,
  changes: List<FieldChange>,
}

fn field_changes(state: State, id: Name, changes: Changes) -> List<FieldChange> {
  baseline = changes.baseline()
  earlier = state.content_at(baseline.replaced else id, baseline.revision)
  current = state.linked_item(id).content
  changes.fields.map(field => FieldChange {
    item: id,
    field,
    was: earlier.fields.get(field),
    now: current.fields.get(field),
  })
}

// `shown` has each of these fields, with its value at the baseline and its value now.
spec fn shows_changes(shown: [FieldChange], state: State, id: Name, changes: Changes) -> Bool {
  (revision, replaced) = baseline_of(changes)
  earlier = state.history.row((replaced else id, revision))?.content else return false
  current = state.items.row(id) else return false
  every name in changes.fields {
    any change in shown {
      change.item == id
        and change.field == name
        and change.was == earlier.fields.get(name)
        and change.now == current.content.fields.get(name)
    }
  }
}

fn detail(state: State, key: LinkKey) -> LinkDetail {
  claim fails == (state.links.row(key) is none)

  // A reviewer who confirms the revisions that they're given has been shown all that this clears.
  claim if succeeds and state.links.row(key) is some(stored) {
    every end: End {
      if changes_of(stored, end) is some(unreviewed) {
        shows_changes(result.changes, state, item_of(key, end), unreviewed)
      }
    }
  }

  claim if succeeds {
    state.items.row(key.from)?.revision == result.revisions.from
      and state.items.row(key.to)?.revision == result.revisions.to
  }

  stored = error.found(state.links.get(key))
  var changes = List<FieldChange>()
  for end in End.all {
    if stored.changes_at(end) is some(unreviewed) {
      changes.append(field_changes(state, key.item_at(end), unreviewed))
    }
  }

  LinkDetail {
    link: format.Flat(view(key, stored)),
    revisions: state.current_revisions(key),
    changes,
  }
}

fn show(_: SignedIn<Text>, request: Request, link_type: Name, from: Name, to: Name) -> LinkDetail {
  database.read(request, state => detail(state, LinkKey { link_type, from, to }))
}

data NewLink is Json { link_type: Name, from: Name, to: Name }

fn check_end(state: State, id: Name, allowed_type: Name, path: Str) {
  found = state.items.get(id) else fail refusal.invalid(path, "isn't an item")
  if found.item_type != allowed_type {
    fail refusal.invalid(path, "has the wrong item type for this link")
  }
}

fn create(caller: SignedIn<Text>, request: Request, new: NewLink) -> Response {
  database.write(request, caller, (state, tx) => {
    access.permit(state, tx, :engineer)
    allowed = state.model.link_types.get(new.link_type)
      else fail refusal.invalid("link_type", "isn't a link type")
    check_end(state, new.from, allowed.from, "from")
    check_end(state, new.to, allowed.to, "to")
    if new.from == new.to {
      fail refusal.invalid("to", "can't be the item that the link is from")
    }

    key = LinkKey { link_type: new.link_type, from: new.from, to: new.to }
    if state.links.has(key) {
      fail error.conflict("those items are already linked", code: "taken")
    }

    state.add_link(key, access.stamp(tx))
    Created(view(key, error.found(state.links.get(key)))).respond()
  })
}

fn delete(
  caller: SignedIn<Text>,
  request: Request,
  link_type: Name,
  from: Name,
  to: Name,
) -> Response {
  database.write(request, caller, (state, tx) => {
    key = LinkKey { link_type, from, to }
    stored = error.found(state.links.get(key))
    access.permit(state, tx, access.role_to_remove(stored))

    // A reviewer may remove a suspect link even if it's open.
    if not stored.is_suspect() {
      branches.check_can_take(state, [key], state.linked_item(from).content.variants)
    }

    state.remove_link(key, access.stamp(tx))
    http.empty(204)
  })
}

// This isn't a Name, so that one which no item could have is refused like any other unknown one.
data Move is Json { replacement: Text }

// The id that the move gives, if that item can replace the item `id`.
fn Move.replacement_for(self, state: State, id: Name) -> Name {
  replaced = error.found(state.items.get(id))
  replacement = Name.of(@replacement) else fail refusal.invalid("replacement", "isn't an item")
  found = state.items.get(replacement) else fail refusal.invalid("replacement", "isn't an item")
  if found.item_type != replaced.item_type {
    fail refusal.invalid("replacement", "has another item type")
  }

  if replacement == id {
    fail refusal.invalid("replacement", "can't be the item itself")
  }

  replacement
}

// The links are all judged before any goes, since removing one can change whether another is open.
fn check_can_move(state: State, id: Name, replacement: Name) {
  claim if succeeds {
    move_rules.takes_no_suspicion(state, id, replacement) and every key: LinkKey {
      every variant: Name {
        if move_rules.leaves(state, id, replacement, key) and applies(state, id, variant) {
          not is_held(state, key, variant)
        }
      }
    }
  }

  keys = moving.leaving_links(state, id, replacement)
  for key in keys {
    if state.links.read(key, stored => stored.is_suspect()) == true {
      fail refusal.suspect_link(key.path())
    }
  }

  branches.check_can_take(state, keys, state.linked_item(id).content.variants)
}

fn move_links(caller: SignedIn<Text>, request: Request, id: Name, move: Move) -> Response {
  database.write(request, caller, (state, tx) => {
    access.permit(state, tx, :engineer)
    replacement = move.replacement_for(state, id)
    check_can_move(state, id, replacement)
    http.json_of(200, moving.move_links(edit state, id, replacement, access.stamp(tx)))
  })
}

data Confirmation is Json { revisions: Revisions }

fn confirm(
  caller: SignedIn<Text>,
  request: Request,
  link_type: Name,
  from: Name,
  to: Name,
  confirmation: Confirmation,
) -> Response {
  // What counts as seen is what the reviewer sent, and never what's current.
  claim before Link.confirm(_, named, _) { named == confirmation.revisions }

  database.write(request, caller, (state, tx) => {
    access.permit(state, tx, :reviewer)
    key = LinkKey { link_type, from, to }
    var stored = error.found(state.links.get(key))

    // A revision from the future would pass for having seen every edit.
    (seen, current) = (confirmation.revisions, state.current_revisions(key))
    if not (1 <= seen.from <= current.from and 1 <= seen.to <= current.to) {
      fail refusal.invalid("revisions", "names a revision that doesn't exist")
    }

    // A current link has no marks to go by, but may have been confirmed or made again since then.
    if not (state.is_as_seen(key, seen) and stored.confirm(seen, access.stamp(tx))) {
      fail error.conflict("a watched field has changed since those revisions", code: "stale")
    }

    state.links.put(key, stored)
    http.json_of(200, detail(state, key))
  })
}

data RemovalView is Json { link: format.Flat<LinkView>, removed: Stamp }

fn removal_view(removal: Removal) -> RemovalView {
  RemovalView { link: format.Flat(view(removal.key, removal.link)), removed: removal.removed }
}

// Like a move's replacement, this isn't a Name.
data RemovalFilter is http.Query { item: Text? }
data Removals is Json { removals: List<RemovalView>, next: Text? }

// The id of an item that exists, or has been deleted.
fn used_id(state: State, text: Str) -> Name {
  if Name.of(text) is some(id) and state.history.has((id, 1)) { return id }
  fail refusal.invalid("item", "has never been an item")
}

fn list_removals(
  _: SignedIn<Text>,
  request: Request,
  filter: RemovalFilter,
  wanted: Paging,
) -> Removals {
  database.read(request, state => {
    page = if filter.item is some(text) {
      state.removals
        .all_with_key(it => it.item, used_id(state, text))
        .page(wanted.cursor, wanted.limit, (_, removal) => removal_view(removal))
    } else {
      state.removals.all().page(wanted.cursor, wanted.limit, (_, removal) => removal_view(removal))
    }

    Removals { removals: page.items, next: page.next }
  })
}
