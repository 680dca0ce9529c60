// These tests break each rule in `State.rules` on purpose. The routes never do, so nothing else
// would notice if a rule were weakened or removed.

import ./model { Chain, ItemType, LinkType, Step, Variant, Watches }
import ./moving

const signed = Stamp { by: "ann", at: Moment.epoch() }

fn with_people() -> State {
  var state = State {}
  for role in Role.all { state.roles.put(role.name, [role]) }
  state
}

// Returns the name of the rule that stops this edit, or "" if it's allowed.
fn broken_rule(before: State, user_id: Str, make_edit: fn(edit State) fails error.Error) -> Text {
  rank = if user_id == "admin" { access.admin_rank } else { 0 }
  var after = copy before, tx = saved_state.fake_tx(user_id, Moment.epoch(), rank)
  make_edit(edit after)
  saved_state.run_rules(before, after, edit tx)
  if tx.broken_rule is some(rule) { "{rule.reason}" } else { "" }
}

test "only an admin gives out roles" {
  expect broken_rule(State {}, "admin", state => state.roles.put("ann", [:reviewer])) == ""
  expect broken_rule(State {}, "ann", state => state.roles.put("ann", [:reviewer]))
    .contains("only an admin")
}

fn add_variants(edit state: State, count: Int) {
  for n in 0..count { state.model.variants.put("v{n}", Variant { title: "Pump" }) }
}

// Adds one definition, to the table that `kind` names.
fn define(edit state: State, kind: Str) {
  match kind {
    "variant" => add_variants(edit state, 1)
    "item type" => state.model.item_types.put("risk", ItemType { fields: Map() })
    "link type" => state.model.link_types.put("repeats", refining)
    else => state.model.chains.put("refined", refined)
  }
}

test "only regulatory staff change the model" {
  kind = each("variant", "item type", "link type", "chain")
  expect broken_rule(with_needs(), "regulatory", state => define(edit state, kind)) == ""
  expect broken_rule(
    with_needs(),
    each("engineer", "reviewer", "admin"),
    state => define(edit state, kind),
  ).contains("only regulatory staff")
}

test "the model has at most 200 definitions of a kind" {
  expect broken_rule(with_people(), "regulatory", state => add_variants(edit state, 200)) == ""
  expect broken_rule(with_people(), "regulatory", state => add_variants(edit state, 201))
    .contains("too many")
}

fn saying(text: Str) -> Content { Content(["home"], Map.of_pairs([("text", text)])) }

fn add_need(edit state: State, id: Name) {
  state.add_item(id, Item { item_type: "need", revision: 1, content: saying("first") }, signed)
}

test "only engineers write items" {
  expect broken_rule(with_people(), "engineer", state => add_need(edit state, "N1")) == ""
  expect broken_rule(
    with_people(),
    each("regulatory", "reviewer", "admin"),
    state => add_need(edit state, "N1"),
  ).contains("only engineers")
}

test "only engineers add to an item's history" {
  expect broken_rule(with_needs(), each("regulatory", "reviewer", "admin"), state => {
    state.history.insert(("N1", 2), Revision { made: signed, content: saying("second") })
  }).contains("only engineers")
}

test "every change to an item is in its history, for good" {
  var before = with_people()
  add_need(edit before, "N1")
  expect broken_rule(before, "engineer", state => state.revise_item("N1", saying("second"), signed))
    == ""
  expect broken_rule(before, "engineer", state => state.items.remove("N1"))
    .contains("in its history")
  expect broken_rule(before, "engineer", state => {
    _ = state.items.update("N1", need => { need.content = saying("second") })
  }).contains("in its history")

  expect broken_rule(before, "engineer", state => state.history.remove(("N1", 1)))
    .contains("never rewritten")
}

const refines = LinkKey { link_type: "refines", from: "N1", to: "N2" }
const refining = LinkType { from: "need", to: "need", watches: Watches { from: ["text"] } }
const refined = Chain { start: "need", steps: [Step { link: "refines" }] }

// There are two needs, and one need may refine another.
fn with_needs() -> State {
  var state = with_people()
  state.model.link_types.put("refines", refining)
  add_need(edit state, "N1")
  add_need(edit state, "N2")
  state
}

fn connect(edit state: State, key: LinkKey) { state.links.put(key, Link { made: signed }) }

test "only engineers connect items" {
  expect broken_rule(with_needs(), "engineer", state => connect(edit state, refines)) == ""
  expect broken_rule(
    with_needs(),
    each("regulatory", "reviewer", "admin"),
    state => connect(edit state, refines),
  ).contains("only engineers")
}

test "a link joins existing items of the allowed types" {
  var before = with_needs()
  before.add_item("T1", Item { item_type: "test", revision: 1, content: saying("first") }, signed)
  connect(edit before, refines)
  for key in [
    LinkKey { ..refines, to: "N3" },
    LinkKey { ..refines, from: "T1" },
    LinkKey { ..refines, link_type: "other" },
  ] {
    expect broken_rule(before, "engineer", state => connect(edit state, key))
      .contains("joins existing")
  }

  expect broken_rule(before, "engineer", state => state.remove_item("N2", signed))
    .contains("joins existing")
}

fn with_link() -> State {
  var state = with_needs()
  connect(edit state, refines)
  state
}

test "a link type's ends can't change from under a link" {
  for changed in [LinkType { ..refining, from: "test" }, LinkType { ..refining, to: "test" }] {
    expect broken_rule(
      with_needs(),
      "regulatory",
      state => state.model.link_types.put("refines", changed),
    ) == ""
    expect broken_rule(
      with_link(),
      "regulatory",
      state => state.model.link_types.put("refines", changed),
    ).contains("joins existing")
  }

  expect broken_rule(with_link(), "regulatory", state => state.model.link_types.remove("refines"))
    .contains("joins existing")
  expect broken_rule(with_link(), "regulatory", state => {
    state.model.link_types.put("refines", LinkType { ..refining, watches: Watches {} })
  }) == ""
}

test "an item's type never changes" {
  expect broken_rule(with_link(), "engineer", state => {
    state.revise_item("N2", saying("second"), signed)
    _ = state.items.update("N2", need => { need.item_type = "test" })
  }).contains("type never changes")
}

test "only engineers remove a current link" {
  expect broken_rule(with_link(), "engineer", state => state.remove_link(refines, signed)) == ""
  expect broken_rule(
    with_link(),
    each("regulatory", "reviewer", "admin"),
    state => state.remove_link(refines, signed),
  ).contains("only engineers")
}

test "a change to a watched field makes its link suspect" {
  expect broken_rule(
    with_link(),
    "engineer",
    state => state.revise_item("N1", saying("second"), signed),
  ) == ""
  expect broken_rule(with_link(), "engineer", state => {
    state.revise_item("N1", saying("second"), signed)
    connect(edit state, refines)
  }).contains("makes its link suspect")
}

test "nothing else makes a link suspect" {
  expect broken_rule(with_link(), "engineer", state => {
    state.revise_item("N2", saying("second"), signed)
    _ = state.links.update(refines, stored => stored.mark(:to, 2, ["text"]))
  }).contains("nothing else")
}

// The link waits for a review of N1's second revision.
fn with_suspect_link() -> State {
  var state = with_link()
  state.revise_item("N1", saying("second"), signed)
  state
}

// Makes the link current, whether or not that revision of N1 is the one that it waits for.
fn clear_at(edit state: State, revision: Int) {
  reviewed = Revisions { from: revision, to: 1 }
  state.links.put(refines, Link { made: signed, confirmed: signed, reviewed })
}

test "only a reviewer lifts suspicion" {
  before = with_suspect_link()
  other = each("engineer", "regulatory", "admin")
  expect broken_rule(before, "reviewer", state => clear_at(edit state, 2)) == ""
  expect broken_rule(before, "reviewer", state => state.remove_link(refines, signed)) == ""
  expect broken_rule(before, other, state => clear_at(edit state, 2)).contains("only a reviewer")
  expect broken_rule(before, other, state => connect(edit state, refines))
    .contains("only a reviewer")
  expect broken_rule(before, other, state => state.remove_link(refines, signed))
    .contains("only a reviewer")
}

test "a confirmation clears only what the reviewer saw" {
  before = with_suspect_link()
  expect broken_rule(before, "reviewer", state => clear_at(edit state, 1)).contains("reviewer saw")
  expect broken_rule(before, "reviewer", state => connect(edit state, refines))
    .contains("reviewer saw")
}

test "a link is signed only by a reviewer who saw its values" {
  var before = with_suspect_link()
  clear_at(edit before, 2)
  before.revise_item("N2", saying("second"), signed)  // The link doesn't watch this end.
  before.revise_item("N1", Content(["clinic"], saying("second").fields), signed)

  expect broken_rule(before, "reviewer", state => clear_at(edit state, 3)) == ""
  expect broken_rule(before, "reviewer", state => clear_at(edit state, each(1, 4)))
    .contains("signed only")
  expect broken_rule(before, "engineer", state => clear_at(edit state, 3)).contains("signed only")
}

test "a removed link is kept as it stood" {
  expect broken_rule(with_link(), "engineer", state => state.links.remove(refines))
    .contains("is kept")
  expect broken_rule(with_suspect_link(), "reviewer", state => {
    connect(edit state, refines)
    state.remove_link(refines, signed)
  }).contains("is kept")
}

test "a removal is never rewritten" {
  var before = with_link()
  before.remove_link(refines, signed)
  expect broken_rule(before, "engineer", state => state.removals.remove(0))
    .contains("a removal is never")
  expect broken_rule(before, "engineer", state => {
    _ = state.removals.update(0, removal => { removal.removed.by = "bo" })
  }).contains("a removal is never")
}

test "a link that's owed a review can't come back current" {
  var suspect = with_suspect_link(), edited = with_link()
  suspect.remove_link(refines, signed)
  edited.remove_link(refines, signed)
  edited.revise_item("N1", saying("second"), signed)
  for before in [suspect, edited] {
    expect broken_rule(before, "engineer", state => state.add_link(refines, signed)) == ""
    expect broken_rule(before, "engineer", state => connect(edit state, refines))
      .contains("owed a review starts suspect")
  }
}

test "a link that's owed no review can't start suspect" {
  var removed = with_link()
  removed.remove_link(refines, signed)
  for before in [with_needs(), removed] {
    expect broken_rule(before, "engineer", state => {
      connect(edit state, refines)
      _ = state.links.update(refines, stored => stored.mark(:from, 1, ["text"]))
    }).contains("starts suspect only if")
  }
}

const moved = LinkKey { ..refines, from: "N3" }

// N3 can replace N1, and has had other text since its second revision.
fn with_replacement() -> State {
  var state = with_link()
  add_need(edit state, "N3")
  state.revise_item("N3", saying("second"), signed)
  state
}

fn move_link(edit state: State) { _ = moving.move_links(edit state, "N1", "N3", signed) }

test "a link is suspect for a move only if the old one goes" {
  expect broken_rule(with_replacement(), "engineer", state => move_link(edit state)) == ""
  expect broken_rule(with_replacement(), "engineer", state => {
    move_link(edit state)
    connect(edit state, refines)
  }).contains("starts suspect only if")
}

test "a moved link waits for an edit from before edits were recorded" {
  var state = with_replacement()
  state.last_edits.remove(("N3", "text"))
  move_link(edit state)
  expect state.links.get(moved)?.from_changes?.latest_revision == 2
}

test "an item has at most 5,000 links" {
  var before = with_needs()
  for n in 0..4_999 {
    add_need(edit before, "M{n}")
    connect(edit before, LinkKey { ..refines, from: "M{n}" })
  }

  expect broken_rule(before, "engineer", state => connect(edit state, refines)) == ""
  connect(edit before, LinkKey { ..refines, from: "N2", to: "N1" })
  expect broken_rule(before, "engineer", state => connect(edit state, refines)).contains("too many")
}

const at_home = WaiverKey { link: refines, variant: "home" }

const accepted = Waiver {
  key: at_home,
  reason: "Harmless",
  revisions: Revisions { from: 1, to: 1 },
  made: signed,
}

test "only a reviewer gives a waiver" {
  expect broken_rule(with_link(), "reviewer", state => state.add_waiver("w1", accepted)) == ""
  expect broken_rule(
    with_link(),
    each("regulatory", "engineer", "admin"),
    state => state.add_waiver("w1", accepted),
  ).contains("gives a waiver")
}

test "a waiver is kept as it was given, and can't come back or move" {
  var ended = with_link()
  ended.add_waiver("w1", accepted)
  ended.active_waivers.remove(at_home)
  expect broken_rule(ended, "reviewer", state => state.add_waiver("w2", accepted)) == ""
  expect broken_rule(ended, "reviewer", state => state.waivers.remove("w1"))
    .contains("never rewritten")
  expect broken_rule(ended, "reviewer", state => {
    state.waivers.put("w1", Waiver { ..accepted, reason: "Minor" })
  }).contains("never rewritten")

  expect broken_rule(
    ended,
    "reviewer",
    state => state.active_waivers.put(at_home, each("w1", "w2")),
  ).contains("only as it's given")
  expect broken_rule(ended, "reviewer", state => {
    state.add_waiver("w2", accepted)
    state.active_waivers.put(WaiverKey { ..at_home, variant: "clinic" }, "w2")
  }).contains("only as it's given")
}
