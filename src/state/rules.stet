// The rules that every change to the tables has to pass.
part of state

const max_items = 50_000
const max_links = 200_000

// An edit marks all of an item's links in one change, which other writers wait for.
const max_links_per_item = 5_000

pub State is saved_state.Stored {
  keeps_members = true

  // Routes refuse a bad request themselves. These rules are for the day that one has a bug. Each is
  // checked as a change is saved, and one that has `proved require` is proved for every route too.
  fn rules(before: State, after: State, edit tx: Tx) {
    // A new table won't compile until it's listed here.
    State {
      roles,
      model: definitions,
      items,
      history,
      last_edits: _,
      links,
      removed_links,
      removals,
      waivers,
      active_waivers,
    } = after

    same_roles = roles.all_changes(before.roles, (_, _, _) => false)
    kept_roles =
      tx.keeps_rule("only an admin gives out roles", same_roles or tx.role >= access.admin_rank)
    proved require kept_roles

    may_define = definitions.is_unchanged(before.model) or access.acts_as(before, tx, :regulatory)
    kept_may_define = tx.keeps_rule("only regulatory staff change the model", may_define)
    proved require kept_may_define

    tx.guard_rule(
      "the model is within its quota",
      definitions.is_within_quota(),
      message: "There are too many definitions of this kind.",
    )

    is_engineer = access.acts_as(before, tx, :engineer)
    may_write = items.all_changes(before.items, (_, _, _) => is_engineer)
      and history.all_changes(before.history, (_, _, _) => is_engineer)
    kept_may_write = tx.keeps_rule("only engineers write items", may_write)
    proved require kept_may_write

    is_recorded = items.all_changes(before.items, (id, old_item, new_item) => {
      revision = (old_item?.revision else 0) + 1
      history.get((id, revision)) is some(entry)
        and entry.content == new_item?.content
        and (new_item?.revision else revision) == revision
    })

    kept_is_recorded = tx.keeps_rule("every change to an item is in its history", is_recorded)
    proved require kept_is_recorded

    kept_history =
      tx.keeps_rule("history is never rewritten", history.all_old_rows(before.history, _ => false))
    proved require kept_history

    tx.guard_rule(
      "the items are within their quota",
      items.size() <= max_items,
      message: "There are too many items.",
    )

    // Removing a suspect link is left to the rule on who lifts suspicion.
    may_connect = links.all_changes(before.links, (_, old_link, new_link) => {
      is_engineer or (old_link is some(was) and (new_link is not none or was.is_suspect()))
    })

    kept_may_connect = tx.keeps_rule("only engineers connect items", may_connect)
    proved require kept_may_connect

    is_allowed = links.all_changes(
      before.links,
      (key, _, new_link) => new_link is none or after.allows_link(key),
    )
    none_dangle = items.all_changes(
      before.items,
      (id, _, new_item) => new_item is not none or after.link_count(id) == 0,
    )
    same_ends = definitions.link_types.all_changes(before.model.link_types, (name, was, now) => {
      was is none
        or (was?.from == now?.from and was?.to == now?.to)
        or links.count_by(it => it.link_type, name) == 0
    })

    links_allowed = is_allowed and none_dangle and same_ends
    tx.guard_rule("a link joins existing items of the allowed types", links_allowed)

    same_types = items.all_changes(before.items, (_, old_item, new_item) => {
      old_item is none or new_item is none or old_item?.item_type == new_item?.item_type
    })

    kept_same_types = tx.keeps_rule("an item's type never changes", same_types)
    proved require kept_same_types

    all_marked = items.all_changes(before.items, (id, _, _) => {
      links.all_with_key(it => it.item, id).to_list().all(((key, stored)) => {
        stored.is_suspect() or not has_watched_edit(before, after, key)
      })
    })

    kept_all_marked =
      tx.keeps_rule("a change to a watched field makes its link suspect", all_marked)
    proved require kept_all_marked

    is_remembered = links.all_changes(before.links, (key, old_link, new_link) => {
      new_link is not none or removed_links.get(key)?.link == old_link
    })

    kept_is_remembered = tx.keeps_rule("a removed link is kept as it stood", is_remembered)
    proved require kept_is_remembered

    kept_removals = tx.keeps_rule(
      "a removal is never rewritten",
      removals.all_old_rows(before.removals, _ => false),
    )
    proved require kept_removals

    starts_suspect = links.all_changes(before.links, (key, old_link, new_link) => {
      old_link is not none or is_suspect(new_link) or not after.is_owed_review(key)
    })

    kept_starts_suspect =
      tx.keeps_rule("a link that's owed a review starts suspect", starts_suspect)
    proved require kept_starts_suspect

    has_cause = links.all_changes(before.links, (key, old_link, new_link) => {
      old_link is not none
        or not is_suspect(new_link)
        or replaces_link(before, after, key, new_link)
        or after.is_owed_review(key)
    })

    kept_has_cause =
      tx.keeps_rule("a link starts suspect only if it's owed a review or replaces one", has_cause)
    proved require kept_has_cause

    only_watched = links.all_changes(before.links, (key, old_link, new_link) => {
      old_link is none
        or not is_suspect(new_link)
        or is_suspect(old_link)
        or has_watched_edit(before, after, key)
    })

    kept_only_watched = tx.keeps_rule("nothing else makes a link suspect", only_watched)
    proved require kept_only_watched

    is_reviewer = access.acts_as(before, tx, :reviewer)
    is_reviewed = links.all_changes(before.links, (_, old_link, new_link) => {
      is_suspect(new_link) or not is_suspect(old_link) or is_reviewer
    })

    kept_is_reviewed = tx.keeps_rule("only a reviewer lifts suspicion", is_reviewed)
    proved require kept_is_reviewed

    was_seen = links.all_changes(before.links, (_, old_link, new_link) => {
      clears_only_seen(old_link else return true, new_link else return true)
    })

    kept_was_seen = tx.keeps_rule("a confirmation clears only what the reviewer saw", was_seen)
    proved require kept_was_seen

    is_fairly_signed = links.all_changes(before.links, (key, old_link, new_link) => {
      now = new_link else return true
      (now.confirmed == old_link?.confirmed and now.reviewed == old_link?.reviewed)
        or (is_reviewer and now.reviewed is some(seen) and after.is_as_seen(key, seen))
    })

    kept_is_fairly_signed =
      tx.keeps_rule("a link is signed only by a reviewer who saw its values", is_fairly_signed)
    proved require kept_is_fairly_signed

    within_quota = links.size() <= max_links
      and links.all_changes(before.links, (key, old_link, _) => {
        old_link is not none
          or max(after.link_count(key.from), after.link_count(key.to)) <= max_links_per_item
      })

    tx.guard_rule(
      "the links are within their quota",
      within_quota,
      message: "There are too many links, in all or on one of these items.",
    )

    may_waive = waivers.all_changes(before.waivers, (_, _, _) => is_reviewer)
    kept_may_waive = tx.keeps_rule("only a reviewer gives a waiver", may_waive)
    proved require kept_may_waive

    kept_waivers =
      tx.keeps_rule("a waiver is never rewritten", waivers.all_old_rows(before.waivers, _ => false))
    proved require kept_waivers

    are_new = active_waivers.all_changes(before.active_waivers, (key, _, new_id) => {
      id = new_id else return true
      not before.waivers.has(id) and waivers.get(id)?.key == key
    })

    kept_are_new = tx.keeps_rule("a waiver becomes active only as it's given", are_new)
    proved require kept_are_new

    // These are only proved. The tests that break a rule on purpose skip them.
    if not tx.skips_proof {
      proved require if consistency.definitions_fit(before.model) {
        consistency.definitions_fit(after.model)
      }

      proved require if consistency.items_fit(before) { consistency.items_fit(after) }
      proved require if consistency.links_fit(before) { consistency.links_fit(after) }
      proved require if consistency.links_fit(before) { links_allowed }
      proved require suspicion_rules.marks_watched_edits(before, after)
      proved require suspicion_rules.marks_nothing_else(before, after)
      proved require relink_rules.remembers_removals(before, after)
      proved require removal_rules.lists_removals(before, after)
      proved require relink_rules.marks_new_links(before, after)
      proved require move_rules.marks_takeovers(before, after)
      proved require move_rules.skips_no_review(before, after)
      proved require if suspicion_rules.marks_fit(before) {
        suspicion_rules.keeps_unreviewed_changes(before, after, is_reviewer)
      }

      proved require if relink_rules.past_fits(before) and suspicion_rules.marks_fit(before) {
        relink_rules.past_fits(after) and suspicion_rules.marks_fit(after)
      }

      proved require if relink_rules.past_fits(before) {
        relink_rules.new_links_wait(before, after)
      }

      proved require waiver_rules.gives_rightly(before, after)
      proved require waiver_rules.keeps_open_branches(before, after, is_reviewer)
      proved require if consistency.links_fit(before) and waiver_rules.waivers_fit(before) {
        waiver_rules.waivers_fit(after) and waiver_rules.ends_rightly(before, after, is_reviewer)
      }
    }
  }
}

// Whether both of the link's items exist, and its type allows a link between theirs.
fn State.allows_link(self, key: LinkKey) -> Bool {
  allowed = @model.link_types.get(key.link_type) else return false
  @items.read(key.from, found => found.item_type == allowed.from) == true
    and @items.read(key.to, found => found.item_type == allowed.to) == true
}

// Whether the link has been removed, and was suspect then or now watches a value that differs.
fn State.is_owed_review(self, key: LinkKey) -> Bool {
  claim result == relink_rules.needs_review(self, key)

  removed = @removed_links.get(key) else return false
  removed.link.is_suspect() or not @is_as_seen(key, removed.revisions)
}

fn is_suspect(row: Link?) -> Bool { row is some(stored) and stored.is_suspect() }

// Whether the link's baseline is another item, whose own link is removed by the same change.
fn replaces_link(before: State, after: State, key: LinkKey, row: Link?) -> Bool {
  stored = row else return false
  End.all.any(end => {
    replaced = stored.changes_at(end)?.baseline().replaced else return false
    gone = key.replacing(key.item_at(end), replaced)
    before.links.has(gone) and not after.links.has(gone)
  })
}

// Whether a field that the link watches has a different value in the two states.
fn has_watched_edit(before: State, after: State, key: LinkKey) -> Bool {
  claim if identical(before.model, after.model) {
    result == any end: End {
      any name: Name { suspicion_rules.is_edited(before, after, key, end, name) }
    }
  }

  link_type = after.model.link_types.get(key.link_type) else return false
  End.all.any(end => {
    id = key.item_at(end)
    before.items.read(
      id,
      was => after.items.read(id, now => {
        link_type.watches.at(end)
          .any(name => was.content.fields.get(name) != now.content.fields.get(name))
      }) == true,
    ) == true
  })
}

fn clears_only_seen(before: Link, after: Link) -> Bool {
  End.all.all(end => {
    changes = before.changes_at(end) else return true
    after.changes_at(end) is not none
      or (after.reviewed is some(seen) and seen.at(end) >= changes.latest_revision)
  })
}
