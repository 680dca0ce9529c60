// The routes by which reviewers accept a branch that isn't covered, and everyone reads why.
import error
import json { Json }
import server/http { Created, Request, Response, SignedIn }
import server/verbs { Verbs }
import ../access
import ../branches
import ../item { Stamp }
import ../link { LinkKey, Revisions }
import ../model { Name }
import ../refusal
import ../state { database, State }
import ../waiver { Reason, Waiver, WaiverKey }
import ./paging { Paging }

pub fn add_routes(edit router: http.Router<Text>) {
  router.read("GET /waivers", list)
  router.with(branches.route_options, group => group.write("POST /waivers", create))
  router.write("DELETE /waivers/:id", withdraw)
}

type Status = active | ended

data WaiverView is Json {
  id: Text,
  link_type: Name,
  from: Name,
  to: Name,
  variant: Name,
  reason: Reason,
  revisions: Revisions,
  made: Stamp,
  status: Status,
}

fn view(state: State, id: Str, stored: Waiver) -> WaiverView {
  Waiver { key, reason, revisions, made } = stored
  WaiverView {
    id,
    link_type: key.link.link_type,
    from: key.link.from,
    to: key.link.to,
    variant: key.variant,
    reason,
    revisions,
    made,
    status: if state.is_active(id, stored) { :active } else { :ended },
  }
}

data Filter is http.Query { variant: Name?, status: Status? }
data Waivers is Json { waivers: List<WaiverView>, next: Text? }

fn Filter.view_if_kept(self, state: State, id: Str, stored: Waiver) -> WaiverView? {
  shown = view(state, id, stored)
  if @status is some(wanted) and shown.status != wanted { return none }
  shown
}

fn list(_: SignedIn<Text>, request: Request, filter: Filter, wanted: Paging) -> Waivers {
  database.read(request, state => {
    if filter.variant is some(name) { state.model.check_variant(name) }

    // Ended waivers pile up without limit, so no filter reads through those that it leaves out.
    page = if filter.status == :active {
      state.active_waivers.all_by(it => it.id).page(wanted.cursor, wanted.limit, (key, id) => {
        if filter.variant is some(name) and key.variant != name { return none }
        some(view(state, id, state.waivers.get(id) else panic("a waiver is kept for good")))
      })
    } else if filter.variant is some(name) {
      state.waivers
        .all_with_key(it => it.variant, name)
        .page(wanted.cursor, wanted.limit, (id, stored) => filter.view_if_kept(state, id, stored))
    } else {
      state.waivers.all()
        .page(wanted.cursor, wanted.limit, (id, stored) => filter.view_if_kept(state, id, stored))
    }

    Waivers { waivers: page.items, next: page.next }
  })
}

data NewWaiver is Json {
  link_type: Name,
  from: Name,
  to: Name,
  variant: Name,
  reason: Reason,
  revisions: Revisions,
}

fn check_can_waive(state: State, key: WaiverKey, seen: Revisions) {
  stored =
    state.links.get(key.link) else fail refusal.invalid("link_type", "doesn't join those two items")
  state.model.check_variant(key.variant)

  if stored.is_suspect() {
    fail error.conflict("the link has to be reviewed first", code: "suspect_link")
  }

  if state.active_waivers.has(key) {
    fail error.conflict("the link is already waived in that variant", code: "taken")
  }

  if seen != state.current_revisions(key.link) {
    fail error.conflict("those aren't the items' present revisions", code: "stale")
  }

  if not branches.is_open(state, key.link, key.variant) {
    fail error.conflict("the link isn't open in that variant", code: "not_open")
  }
}

fn create(caller: SignedIn<Text>, request: Request, new: NewWaiver) -> Response {
  database.write(request, caller, (state, tx) => {
    access.permit(state, tx, :reviewer)
    link = LinkKey { link_type: new.link_type, from: new.from, to: new.to }
    key = WaiverKey { link, variant: new.variant }
    check_can_waive(state, key, new.revisions)

    id = tx.new_id()
    given = Waiver { key, reason: new.reason, revisions: new.revisions, made: access.stamp(tx) }
    state.add_waiver(id, given)
    Created(view(state, id, given)).respond()
  })
}

fn withdraw(caller: SignedIn<Text>, request: Request, id: Name) -> Response {
  database.write(request, caller, (state, tx) => {
    access.permit(state, tx, :reviewer)
    stored = error.found(state.waivers.get(id))
    if not state.is_active(id, stored) {
      fail error.conflict("that waiver has ended", code: "ended")
    }

    state.active_waivers.remove(stored.key)
    http.empty(204)
  })
}
