// The rules that every change to the tables has to pass. Routes refuse a bad request themselves, so
// apart from the quotas, these are for the day that a route has a bug.
//
// The `check_` functions run as each change is saved, and a rule there that has a `proved require`
// is proved for every route too. The rules at the end of `rules` are only proved, and never run.
part of state

pub State is saved_state.Stored {
  keeps_members = true

  fn rules(before: State, after: State, edit tx: Tx) {
    // A new table won't compile until it's listed here. Give it rules below.
    State {
      roles: _,
      model: _,
      items: _,
      history: _,
      last_edits: _,
      links: _,
      relink_records: _,
      removals: _,
      waivers: _,
      active_waivers: _,
    } = after

    check_roles(before, after, edit tx)
    check_items(before, after, edit tx)
    check_links(before, after, edit tx)
    check_new_links(before, after, edit tx)
    check_marks(before, after, edit tx)
    check_reviews(before, after, edit tx)
    check_waivers(before, after, edit tx)
    check_quotas(before, after, edit tx)

    // These are only proved, since they go through every row or every field. The tests that break a
    // rule on purpose skip them. Stet passes the proofs in the functions above on to the routes
    // only because this function has some of its own.
    if not tx.skips_proof {
      spec by_reviewer = access.acts_as(before, tx, :reviewer)

      // Everything fits the model.
      proved require if consistency.definitions_fit(before.model) {
        consistency.definitions_fit(after.model)
      }

      proved require if consistency.items_fit(before) { consistency.items_fit(after) }
      proved require if consistency.links_fit(before) { consistency.links_fit(after) }

      // Edits mark links, and only reviews clear the marks.
      proved require suspicion_rules.marks_watched_edits(before, after)
      proved require suspicion_rules.marks_nothing_else(before, after)
      proved require if suspicion_rules.marks_fit(before) {
        suspicion_rules.keeps_unreviewed_changes(before, after, by_reviewer)
      }

      // What's kept of the past is right.
      proved require relink_rules.keeps_relink_records(before, after)
      proved require removal_rules.lists_removals(before, after)
      proved require if relink_rules.past_fits(before) and suspicion_rules.marks_fit(before) {
        relink_rules.past_fits(after) and suspicion_rules.marks_fit(after)
      }

      // A new link starts with what needs a review.
      proved require relink_rules.marks_new_links(before, after)
      proved require if relink_rules.past_fits(before) {
        relink_rules.new_links_wait(before, after)
      }

      proved require move_rules.marks_takeovers(before, after)
      proved require move_rules.skips_no_review(before, after)

      // Waivers begin and end when they should, and held links stay.
      proved require waiver_rules.gives_rightly(before, after)
      proved require if consistency.links_fit(before) and waiver_rules.waivers_fit(before) {
        waiver_rules.waivers_fit(after) and waiver_rules.ends_rightly(before, after, by_reviewer)
      }

      proved require waiver_rules.keeps_open_branches(before, after, by_reviewer)
    }
  }
}

// Who may write to each table. `check_reviews` has what only a reviewer may do to a link.
fn check_roles(before: State, after: State, edit tx: Tx) {
  State { roles, model: definitions, items, history, links, waivers, .. } = after

  same_roles = roles.all_changes(before.roles, (_, _, _) => false)
  kept_roles =
    tx.keeps_rule("only an admin gives out roles", same_roles or tx.role >= access.admin_rank)
  proved require kept_roles

  may_define = definitions.is_unchanged(before.model) or access.acts_as(before, tx, :regulatory)
  kept_may_define = tx.keeps_rule("only regulatory staff change the model", may_define)
  proved require kept_may_define

  is_engineer = access.acts_as(before, tx, :engineer)
  may_write = items.all_changes(before.items, (_, _, _) => is_engineer)
    and history.all_changes(before.history, (_, _, _) => is_engineer)
  kept_may_write = tx.keeps_rule("only engineers write items", may_write)
  proved require kept_may_write

  // Removing a suspect link is left to `check_reviews`.
  may_connect = links.all_changes(before.links, (_, old_link, new_link) => {
    is_engineer or (old_link is some(was) and (new_link is not none or was.is_suspect()))
  })

  kept_may_connect = tx.keeps_rule("only engineers connect items", may_connect)
  proved require kept_may_connect

  is_reviewer = access.acts_as(before, tx, :reviewer)
  may_waive = waivers.all_changes(before.waivers, (_, _, _) => is_reviewer)
  kept_may_waive = tx.keeps_rule("only a reviewer gives a waiver", may_waive)
  proved require kept_may_waive
}

// An item keeps its type and its history.
fn check_items(before: State, after: State, edit tx: Tx) {
  State { items, history, .. } = after

  is_recorded = items.all_changes(before.items, (id, old_item, new_item) => {
    revision = (old_item?.revision else 0) + 1
    history.get((id, revision)) is some(entry)
      and entry.content == new_item?.content
      and (new_item?.revision else revision) == revision
  })

  kept_is_recorded = tx.keeps_rule("every change to an item is in its history", is_recorded)
  proved require kept_is_recorded

  kept_history =
    tx.keeps_rule("history is never rewritten", history.all_old_rows(before.history, _ => false))
  proved require kept_history

  same_types = items.all_changes(before.items, (_, old_item, new_item) => {
    old_item is none or new_item is none or old_item?.item_type == new_item?.item_type
  })

  kept_same_types = tx.keeps_rule("an item's type never changes", same_types)
  proved require kept_same_types
}

// A link fits the model for as long as it exists, and is kept once it's removed.
fn check_links(before: State, after: State, edit tx: Tx) {
  State { model: definitions, items, links, relink_records, removals, .. } = after

  is_allowed = links.all_changes(
    before.links,
    (key, _, new_link) => new_link is none or after.allows_link(key),
  )
  none_dangle = items.all_changes(
    before.items,
    (id, _, new_item) => new_item is not none or after.link_count(id) == 0,
  )
  same_ends = definitions.link_types.all_changes(before.model.link_types, (name, was, now) => {
    was is none
      or (was?.from == now?.from and was?.to == now?.to)
      or links.count_by(it => it.link_type, name) == 0
  })

  links_allowed = is_allowed and none_dangle and same_ends
  tx.guard_rule("a link joins existing items of the allowed types", links_allowed)
  if not tx.skips_proof {
    proved require if consistency.links_fit(before) { links_allowed }
  }

  is_on_record = links.all_changes(before.links, (key, old_link, new_link) => {
    new_link is not none or relink_records.get(key)?.link == old_link
  })

  kept_is_on_record = tx.keeps_rule("a removed link is kept as it stood", is_on_record)
  proved require kept_is_on_record

  kept_removals = tx.keeps_rule(
    "a removal is never rewritten",
    removals.all_old_rows(before.removals, _ => false),
  )
  proved require kept_removals
}

// Whether both of the link's items exist, and its type allows a link between theirs.
fn State.allows_link(self, key: LinkKey) -> Bool {
  allowed = @model.link_types.get(key.link_type) else return false
  @items.read(key.from, found => found.item_type == allowed.from) == true
    and @items.read(key.to, found => found.item_type == allowed.to) == true
}

// Whether a new link starts suspect.
fn check_new_links(before: State, after: State, edit tx: Tx) {
  starts_suspect = after.links.all_changes(before.links, (key, old_link, new_link) => {
    old_link is not none or is_suspect(new_link) or not after.is_owed_review(key)
  })

  kept_starts_suspect = tx.keeps_rule("a link that's owed a review starts suspect", starts_suspect)
  proved require kept_starts_suspect

  has_cause = after.links.all_changes(before.links, (key, old_link, new_link) => {
    old_link is not none
      or not is_suspect(new_link)
      or replaces_link(before, after, key, new_link)
      or after.is_owed_review(key)
  })

  kept_has_cause =
    tx.keeps_rule("a link starts suspect only if it's owed a review or replaces one", has_cause)
  proved require kept_has_cause
}

fn is_suspect(row: Link?) -> Bool { row is some(stored) and stored.is_suspect() }

// Whether the link has been removed, and was suspect then or now watches a value that differs.
fn State.is_owed_review(self, key: LinkKey) -> Bool {
  claim result == relink_rules.needs_review(self, key)

  removed = @relink_records.get(key) else return false
  removed.link.is_suspect() or not @is_as_seen(key, removed.revisions)
}

// Whether the link's baseline is another item, whose own link is removed by the same change.
fn replaces_link(before: State, after: State, key: LinkKey, row: Link?) -> Bool {
  stored = row else return false
  End.all.any(end => {
    replaced = stored.changes_at(end)?.baseline().replaced else return false
    gone = key.replacing(key.item_at(end), replaced)
    before.links.has(gone) and not after.links.has(gone)
  })
}

// What makes an existing link suspect.
fn check_marks(before: State, after: State, edit tx: Tx) {
  all_marked = after.items.all_changes(before.items, (id, _, _) => {
    after.links.all_with_key(it => it.item, id).to_list().all(((key, stored)) => {
      stored.is_suspect() or not has_watched_edit(before, after, key)
    })
  })

  kept_all_marked = tx.keeps_rule("a change to a watched field makes its link suspect", all_marked)
  proved require kept_all_marked

  only_watched = after.links.all_changes(before.links, (key, old_link, new_link) => {
    old_link is none
      or not is_suspect(new_link)
      or is_suspect(old_link)
      or has_watched_edit(before, after, key)
  })

  kept_only_watched = tx.keeps_rule("nothing else makes a link suspect", only_watched)
  proved require kept_only_watched
}

// Whether a field that the link watches has a different value in the two states.
fn has_watched_edit(before: State, after: State, key: LinkKey) -> Bool {
  claim if identical(before.model, after.model) {
    result == any end: End {
      any name: Name { suspicion_rules.is_edited(before, after, key, end, name) }
    }
  }

  link_type = after.model.link_types.get(key.link_type) else return false
  End.all.any(end => {
    id = key.item_at(end)
    before.items.read(
      id,
      was => after.items.read(id, now => {
        link_type.watches.at(end)
          .any(name => was.content.fields.get(name) != now.content.fields.get(name))
      }) == true,
    ) == true
  })
}

// What makes a link current again.
fn check_reviews(before: State, after: State, edit tx: Tx) {
  is_reviewer = access.acts_as(before, tx, :reviewer)
  is_reviewed = after.links.all_changes(before.links, (_, old_link, new_link) => {
    is_suspect(new_link) or not is_suspect(old_link) or is_reviewer
  })

  kept_is_reviewed = tx.keeps_rule("only a reviewer lifts suspicion", is_reviewed)
  proved require kept_is_reviewed

  was_seen = after.links.all_changes(before.links, (_, old_link, new_link) => {
    clears_only_seen(old_link else return true, new_link else return true)
  })

  kept_was_seen = tx.keeps_rule("a confirmation clears only what the reviewer saw", was_seen)
  proved require kept_was_seen

  is_fairly_signed = after.links.all_changes(before.links, (key, old_link, new_link) => {
    now = new_link else return true
    (now.confirmed == old_link?.confirmed and now.reviewed == old_link?.reviewed)
      or (is_reviewer and now.reviewed is some(seen) and after.is_as_seen(key, seen))
  })

  kept_is_fairly_signed =
    tx.keeps_rule("a link is signed only by a reviewer who saw its values", is_fairly_signed)
  proved require kept_is_fairly_signed
}

fn clears_only_seen(before: Link, after: Link) -> Bool {
  End.all.all(end => {
    changes = before.changes_at(end) else return true
    after.changes_at(end) is not none
      or (after.reviewed is some(seen) and seen.at(end) >= changes.latest_revision)
  })
}

// A waiver is kept as it was given, and never comes back.
fn check_waivers(before: State, after: State, edit tx: Tx) {
  State { waivers, active_waivers, .. } = after

  kept_waivers =
    tx.keeps_rule("a waiver is never rewritten", waivers.all_old_rows(before.waivers, _ => false))
  proved require kept_waivers

  are_new = active_waivers.all_changes(before.active_waivers, (key, _, new_id) => {
    id = new_id else return true
    not before.waivers.has(id) and waivers.get(id)?.key == key
  })

  kept_are_new = tx.keeps_rule("a waiver becomes active only as it's given", are_new)
  proved require kept_are_new
}

const max_items = 50_000
const max_links = 200_000

// An edit marks all of an item's links in one change, which other writers wait for.
const max_links_per_item = 5_000

// An honest request can go over a quota, and then gets 409. No route tests these itself.
fn check_quotas(before: State, after: State, edit tx: Tx) {
  State { model: definitions, items, links, .. } = after

  tx.guard_rule(
    "the model is within its quota",
    definitions.is_within_quota(),
    message: "There are too many definitions of this kind.",
  )

  tx.guard_rule(
    "the items are within their quota",
    items.size() <= max_items,
    message: "There are too many items.",
  )

  within_quota = links.size() <= max_links
    and links.all_changes(before.links, (key, old_link, _) => {
      old_link is not none
        or max(after.link_count(key.from), after.link_count(key.to)) <= max_links_per_item
    })

  tx.guard_rule(
    "the links are within their quota",
    within_quota,
    message: "There are too many links, in all or on one of these items.",
  )
}
