// The stored data, and the rules that every change to it has to pass. Each change is synced to a
// log on disk before its response is sent. The present is kept in memory. The past has no quota, so
// its tables have to be on disk.
import error
import server/saved_state { Tx }
import server/store
import ./access { Role }
import ./consistency
import ./item { Content, Item, Revision, Stamp }
import ./link { Baseline, Changes, Link, LinkKey, Removal, RemovedLink, Revisions }
import ./model { End, Model, Name }
import ./move_rules
import ./relink_rules
import ./removal_rules
import ./starting { Takeover }
import ./suspicion
import ./suspicion_rules
import ./waiver { Waiver, WaiverKey }
import ./waiver_rules

const max_items = 50_000
const max_links = 200_000

// An edit marks all of an item's links in one change, which other writers wait for.
const max_links_per_item = 5_000

pub data ItemIndexes { item_type: store.Index<Name> }

pub ItemIndexes is store.Indexes<Name, Item> {
  fn add_keys(edit self, _id: Name, stored: Item) { @item_type.add(stored.item_type) }
}

pub data LinkIndexes { link_type: store.Index<Name>, item: store.Index<Name> }

pub LinkIndexes is store.Indexes<LinkKey, Link> {
  fn add_keys(edit self, key: LinkKey, _link: Link) {
    @link_type.add(key.link_type)
    @item.add(key.from)
    @item.add(key.to)
  }
}

pub type Links = store.Table<LinkKey, Link, store.InMemory, LinkIndexes>

// By item and field, the revision that last changed it. It has no edits from before removed links
// were kept.
pub type LastEdits = store.Table<(Name, Name), Int, store.OnDisk>

pub data RemovalIndexes { item: store.Index<Name> }

pub RemovalIndexes is store.Indexes<Int, Removal> {
  fn add_keys(edit self, _number: Int, removal: Removal) {
    @item.add(removal.key.from)
    @item.add(removal.key.to)
  }
}

pub data WaiverIndexes { variant: store.Index<Name> }

pub WaiverIndexes is store.Indexes<Text, Waiver> {
  fn add_keys(edit self, _id: Text, stored: Waiver) { @variant.add(stored.key.variant) }
}

pub data ActiveIndexes {
  id: store.Index<Text>,
  link: store.Index<LinkKey>,
  item: store.Index<Name>,
}

pub ActiveIndexes is store.Indexes<WaiverKey, Text> {
  fn add_keys(edit self, key: WaiverKey, id: Text) {
    @id.add(id)
    @link.add(key.link)
    @item.add(key.link.from)
    @item.add(key.link.to)
  }
}

// The id of each waiver that hasn't ended. A waiver is ended by removing its row here.
pub type ActiveWaivers = store.Table<WaiverKey, Text, store.InMemory, ActiveIndexes>

pub type State {
  pub roles: store.Table<Text, List<Role>> = store.Table(),  // by member id
  pub model: Model = Model {},
  pub items: store.Table<Name, Item, store.InMemory, ItemIndexes> = store.Table(),
  // By item and revision.
  pub history: store.Table<(Name, Int), Revision, store.OnDisk> = store.Table(),
  pub last_edits: LastEdits = store.Table(),
  pub links: Links = store.Table(),
  // Each link's last removal, even if it has been made again since.
  pub removed_links: store.Table<LinkKey, RemovedLink, store.OnDisk> = store.Table(),
  // Every removal of a link since this table was added, numbered in order from 0.
  pub removals: store.Table<Int, Removal, store.OnDisk, RemovalIndexes> = store.Table(),
  // Every waiver ever given, by id. Later ones have greater ids.
  pub waivers: store.Table<Text, Waiver, store.OnDisk, WaiverIndexes> = store.Table(),
  pub active_waivers: ActiveWaivers = store.Table(),
}

pub State is store.Tables

pub const database = saved_state.Database<State>.new()

// An admin has no row here until they give themselves a role.
pub fn State.roles_of(self, member_id: Str) -> List<Role> { @roles.get(member_id) else [] }

pub fn State.add_item(edit self, id: Name, created: Item, made: Stamp) {
  @items.insert(id, created)
  @history.insert((id, created.revision), Revision { made, content: created.content })
}

// Saves an edit, marks the links that watch a field which it changes, and ends the waivers that
// relied on what it changes. Saving the same content again isn't a revision.
pub fn State.revise_item(edit self, id: Name, content: Content, made: Stamp) {
  claim fails == ((old self).items.row(id) is none)
  claim if succeeds { @items.row(id) is some(saved) and saved.content == content }

  claim @items.differs_only_at((old self).items, id)

  // Each end of each link adds the changed fields that it watches to its unreviewed edits. If it
  // watches none of them, it's left as it was.
  claim if (old self).items.row(id) is some(was) {
    every key: LinkKey {
      every end: End {
        suspicion.is_marked_with(
          suspicion.edited_fields((old self).model, key, end, id, was.content, content),
          (old self).links.row(key),
          @links.row(key),
          end,
          was.revision + 1,
        )
      }
    }
  }

  // These are what `State.rules` needs of an edit.
  claim suspicion_rules.marks_watched_edits(old self, self)
  claim suspicion_rules.marks_nothing_else(old self, self)
  claim if relink_rules.past_fits(old self) { relink_rules.past_fits(self) }
  claim if suspicion_rules.marks_fit(old self) {
    suspicion_rules.marks_fit(self)
      and suspicion_rules.keeps_unreviewed_changes(old self, self, false)
  }

  claim if waiver_rules.waivers_fit(old self) {
    waiver_rules.waivers_fit(self) and waiver_rules.ends_rightly(old self, self, false)
  }

  claim every key: WaiverKey {
    @active_waivers.row(key) is none
      or @active_waivers.row(key) == (old self).active_waivers.row(key)
  }

  claim every key: LinkKey {
    if (old self).links.row(key) is some(was) {
      is_suspect(@links.row(key)) == (was.is_suspect() or has_watched_edit(old self, self, key))
    } else {
      @links.row(key) is none
    }
  }

  current = error.found(@items.get(id))
  if content == current.content { return }

  revised = Item { ..current, revision: current.revision + 1, content }
  @items.put(id, revised)
  @history.insert((id, revised.revision), Revision { made, content })

  changed = item.changed_fields(current.content.fields, content.fields)
  record_edits(edit @last_edits, id, changed, revised.revision)
  suspicion.mark_links(edit @links, @model, id, revised.revision, changed)
  waiver.end_for_edit(edit @active_waivers, @links, @model, id, content, changed)
}

fn record_edits(edit last_edits: LastEdits, id: Name, changed: [Name], revision: Int) {
  claim every other: Name {
    every name: Name {
      last_edits.row((other, name))
        == if other == id and changed.has(name) {
          some(revision)
        } else {
          (old last_edits).row((other, name))
        }
    }
  }

  for name in changed { last_edits.put((id, name), revision) }
}

pub fn State.remove_item(edit self, id: Name, made: Stamp) {
  current = error.found(@items.get(id))
  @items.remove(id)
  @history.insert((id, current.revision + 1), Revision { made, content: none })
}

pub fn State.linked_item(self, id: Name) -> Item {
  @items.get(id) else panic("a linked item can't be deleted")
}

pub fn State.current_revisions(self, key: LinkKey) -> Revisions {
  Revisions { from: @linked_item(key.from).revision, to: @linked_item(key.to).revision }
}

pub fn State.content_at(self, id: Name, revision: Int) -> Content {
  @history.get((id, revision))?.content else panic("history has every revision")
}

// Makes a link, by hand or as part of a move. starting.stet says whether it starts suspect.
pub fn State.add_link(edit self, key: LinkKey, made: Stamp, takeover: Takeover? = none) {
  proved require if takeover is some(move) { move.is_right(self) }
  claim @links.row(key) is some(created)
    and starting.starts_rightly(old self, key, created, made, takeover)
  claim @links.differs_only_at((old self).links, key)

  @links.insert(key, starting.new_link(self, key, made, takeover))
}

pub fn State.remove_link(edit self, key: LinkKey, removed: Stamp) {
  claim removal_rules.lists_removals(old self, self)

  stored = error.found(@links.get(key))
  @removed_links.put(key, RemovedLink { link: stored, revisions: @current_revisions(key) })
  @removals.insert(@removals.size(), Removal { key, link: stored, removed })
  @links.remove(key)
  waiver.end_for_link(edit @active_waivers, key)
}

pub fn State.add_waiver(edit self, id: Str, given: Waiver) {
  @waivers.insert(id, given)
  @active_waivers.insert(given.key, id)
}

pub fn State.is_active(self, id: Str, stored: Waiver) -> Bool {
  @active_waivers.get(stored.key) == id
}

pub fn State.link_count(self, id: Name) -> Int { @links.count_by(it => it.item, id) }

// Whether both of the link's items exist, and its type allows a link between theirs.
fn State.allows_link(self, key: LinkKey) -> Bool {
  allowed = @model.link_types.get(key.link_type) else return false
  @items.read(key.from, found => found.item_type == allowed.from) == true
    and @items.read(key.to, found => found.item_type == allowed.to) == true
}

// Whether each field that the link watches has the value that it had in these revisions.
pub fn State.is_as_seen(self, key: LinkKey, seen: Revisions) -> Bool {
  link_type = @model.link_types.get(key.link_type) else return false
  End.all.all(end => {
    id = key.item_at(end)
    was = @history.get((id, seen.at(end)))?.content else return false
    now = @items.get(id)?.content else return false
    link_type.watches.at(end).all(name => was.fields.get(name) == now.fields.get(name))
  })
}

// Whether the link has been removed, and was suspect then or now watches a value that differs.
fn State.is_owed_review(self, key: LinkKey) -> Bool {
  claim result == relink_rules.needs_review(self, key)

  removed = @removed_links.get(key) else return false
  removed.link.is_suspect() or not @is_as_seen(key, removed.revisions)
}

fn is_suspect(row: Link?) -> Bool { row is some(stored) and stored.is_suspect() }

// Whether the link's baseline is another item, whose own link is removed by the same change.
fn replaces_link(before: State, after: State, key: LinkKey, row: Link?) -> Bool {
  stored = row else return false
  End.all.any(end => {
    replaced = stored.changes_at(end)?.baseline().replaced else return false
    gone = key.replacing(key.item_at(end), replaced)
    before.links.has(gone) and not after.links.has(gone)
  })
}

// Whether a field that the link watches has a different value in the two states.
fn has_watched_edit(before: State, after: State, key: LinkKey) -> Bool {
  claim if identical(before.model, after.model) {
    result == any end: End {
      any name: Name { suspicion_rules.is_edited(before, after, key, end, name) }
    }
  }

  link_type = after.model.link_types.get(key.link_type) else return false
  End.all.any(end => {
    id = key.item_at(end)
    before.items.read(
      id,
      was => after.items.read(id, now => {
        link_type.watches.at(end)
          .any(name => was.content.fields.get(name) != now.content.fields.get(name))
      }) == true,
    ) == true
  })
}

fn clears_only_seen(before: Link, after: Link) -> Bool {
  End.all.all(end => {
    changes = before.changes_at(end) else return true
    after.changes_at(end) is not none
      or (after.reviewed is some(seen) and seen.at(end) >= changes.latest_revision)
  })
}

pub State is saved_state.Stored {
  keeps_members = true

  // Routes refuse a bad request themselves. These rules are for the day that one has a bug. Each is
  // checked as a change is saved, and one that has `proved require` is proved for every route too.
  fn rules(before: State, after: State, edit tx: Tx) {
    // A new table won't compile until it's listed here.
    State {
      roles,
      model: definitions,
      items,
      history,
      last_edits: _,
      links,
      removed_links,
      removals,
      waivers,
      active_waivers,
    } = after

    same_roles = roles.all_changes(before.roles, (_, _, _) => false)
    kept_roles =
      tx.keeps_rule("only an admin gives out roles", same_roles or tx.role >= access.admin_rank)
    proved require kept_roles

    may_define = definitions.is_unchanged(before.model) or access.acts_as(before, tx, :regulatory)
    kept_may_define = tx.keeps_rule("only regulatory staff change the model", may_define)
    proved require kept_may_define

    tx.guard_rule(
      "the model is within its quota",
      definitions.is_within_quota(),
      message: "There are too many definitions of this kind.",
    )

    is_engineer = access.acts_as(before, tx, :engineer)
    may_write = items.all_changes(before.items, (_, _, _) => is_engineer)
      and history.all_changes(before.history, (_, _, _) => is_engineer)
    kept_may_write = tx.keeps_rule("only engineers write items", may_write)
    proved require kept_may_write

    is_recorded = items.all_changes(before.items, (id, old_item, new_item) => {
      revision = (old_item?.revision else 0) + 1
      history.get((id, revision)) is some(entry)
        and entry.content == new_item?.content
        and (new_item?.revision else revision) == revision
    })

    kept_is_recorded = tx.keeps_rule("every change to an item is in its history", is_recorded)
    proved require kept_is_recorded

    kept_history =
      tx.keeps_rule("history is never rewritten", history.all_old_rows(before.history, _ => false))
    proved require kept_history

    tx.guard_rule(
      "the items are within their quota",
      items.size() <= max_items,
      message: "There are too many items.",
    )

    // Removing a suspect link is left to the rule on who lifts suspicion.
    may_connect = links.all_changes(before.links, (_, old_link, new_link) => {
      is_engineer or (old_link is some(was) and (new_link is not none or was.is_suspect()))
    })

    kept_may_connect = tx.keeps_rule("only engineers connect items", may_connect)
    proved require kept_may_connect

    is_allowed = links.all_changes(
      before.links,
      (key, _, new_link) => new_link is none or after.allows_link(key),
    )
    none_dangle = items.all_changes(
      before.items,
      (id, _, new_item) => new_item is not none or after.link_count(id) == 0,
    )
    same_ends = definitions.link_types.all_changes(before.model.link_types, (name, was, now) => {
      was is none
        or (was?.from == now?.from and was?.to == now?.to)
        or links.count_by(it => it.link_type, name) == 0
    })

    links_allowed = is_allowed and none_dangle and same_ends
    tx.guard_rule("a link joins existing items of the allowed types", links_allowed)

    same_types = items.all_changes(before.items, (_, old_item, new_item) => {
      old_item is none or new_item is none or old_item?.item_type == new_item?.item_type
    })

    kept_same_types = tx.keeps_rule("an item's type never changes", same_types)
    proved require kept_same_types

    all_marked = items.all_changes(before.items, (id, _, _) => {
      links.all_with_key(it => it.item, id).to_list().all(((key, stored)) => {
        stored.is_suspect() or not has_watched_edit(before, after, key)
      })
    })

    kept_all_marked =
      tx.keeps_rule("a change to a watched field makes its link suspect", all_marked)
    proved require kept_all_marked

    is_remembered = links.all_changes(before.links, (key, old_link, new_link) => {
      new_link is not none or removed_links.get(key)?.link == old_link
    })

    kept_is_remembered = tx.keeps_rule("a removed link is kept as it stood", is_remembered)
    proved require kept_is_remembered

    kept_removals = tx.keeps_rule(
      "a removal is never rewritten",
      removals.all_old_rows(before.removals, _ => false),
    )
    proved require kept_removals

    starts_suspect = links.all_changes(before.links, (key, old_link, new_link) => {
      old_link is not none or is_suspect(new_link) or not after.is_owed_review(key)
    })

    kept_starts_suspect =
      tx.keeps_rule("a link that's owed a review starts suspect", starts_suspect)
    proved require kept_starts_suspect

    has_cause = links.all_changes(before.links, (key, old_link, new_link) => {
      old_link is not none
        or not is_suspect(new_link)
        or replaces_link(before, after, key, new_link)
        or after.is_owed_review(key)
    })

    kept_has_cause =
      tx.keeps_rule("a link starts suspect only if it's owed a review or replaces one", has_cause)
    proved require kept_has_cause

    only_watched = links.all_changes(before.links, (key, old_link, new_link) => {
      old_link is none
        or not is_suspect(new_link)
        or is_suspect(old_link)
        or has_watched_edit(before, after, key)
    })

    kept_only_watched = tx.keeps_rule("nothing else makes a link suspect", only_watched)
    proved require kept_only_watched

    is_reviewer = access.acts_as(before, tx, :reviewer)
    is_reviewed = links.all_changes(before.links, (_, old_link, new_link) => {
      is_suspect(new_link) or not is_suspect(old_link) or is_reviewer
    })

    kept_is_reviewed = tx.keeps_rule("only a reviewer lifts suspicion", is_reviewed)
    proved require kept_is_reviewed

    was_seen = links.all_changes(before.links, (_, old_link, new_link) => {
      clears_only_seen(old_link else return true, new_link else return true)
    })

    kept_was_seen = tx.keeps_rule("a confirmation clears only what the reviewer saw", was_seen)
    proved require kept_was_seen

    is_fairly_signed = links.all_changes(before.links, (key, old_link, new_link) => {
      now = new_link else return true
      (now.confirmed == old_link?.confirmed and now.reviewed == old_link?.reviewed)
        or (is_reviewer and now.reviewed is some(seen) and after.is_as_seen(key, seen))
    })

    kept_is_fairly_signed =
      tx.keeps_rule("a link is signed only by a reviewer who saw its values", is_fairly_signed)
    proved require kept_is_fairly_signed

    within_quota = links.size() <= max_links
      and links.all_changes(before.links, (key, old_link, _) => {
        old_link is not none
          or max(after.link_count(key.from), after.link_count(key.to)) <= max_links_per_item
      })

    tx.guard_rule(
      "the links are within their quota",
      within_quota,
      message: "There are too many links, in all or on one of these items.",
    )

    may_waive = waivers.all_changes(before.waivers, (_, _, _) => is_reviewer)
    kept_may_waive = tx.keeps_rule("only a reviewer gives a waiver", may_waive)
    proved require kept_may_waive

    kept_waivers =
      tx.keeps_rule("a waiver is never rewritten", waivers.all_old_rows(before.waivers, _ => false))
    proved require kept_waivers

    are_new = active_waivers.all_changes(before.active_waivers, (key, _, new_id) => {
      id = new_id else return true
      not before.waivers.has(id) and waivers.get(id)?.key == key
    })

    kept_are_new = tx.keeps_rule("a waiver becomes active only as it's given", are_new)
    proved require kept_are_new

    // These are only proved. The tests that break a rule on purpose skip them.
    if not tx.skips_proof {
      proved require if consistency.definitions_fit(before.model) {
        consistency.definitions_fit(after.model)
      }

      proved require if consistency.items_fit(before) { consistency.items_fit(after) }
      proved require if consistency.links_fit(before) { consistency.links_fit(after) }
      proved require if consistency.links_fit(before) { links_allowed }
      proved require suspicion_rules.marks_watched_edits(before, after)
      proved require suspicion_rules.marks_nothing_else(before, after)
      proved require relink_rules.remembers_removals(before, after)
      proved require removal_rules.lists_removals(before, after)
      proved require relink_rules.marks_new_links(before, after)
      proved require move_rules.marks_takeovers(before, after)
      proved require move_rules.skips_no_review(before, after)
      proved require if suspicion_rules.marks_fit(before) {
        suspicion_rules.keeps_unreviewed_changes(before, after, is_reviewer)
      }

      proved require if relink_rules.past_fits(before) and suspicion_rules.marks_fit(before) {
        relink_rules.past_fits(after) and suspicion_rules.marks_fit(after)
      }

      proved require if relink_rules.past_fits(before) {
        relink_rules.new_links_wait(before, after)
      }

      proved require waiver_rules.gives_rightly(before, after)
      proved require waiver_rules.keeps_open_branches(before, after, is_reviewer)
      proved require if consistency.links_fit(before) and waiver_rules.waivers_fit(before) {
        waiver_rules.waivers_fit(after) and waiver_rules.ends_rightly(before, after, is_reviewer)
      }
    }
  }
}
