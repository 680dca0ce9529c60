// What moving the links of the item `id` has to do. These call none of the code that they judge.
import ./item { Stamp }
import ./link { Changes, Link, LinkKey, baseline_of }
import ./model { End, Name }
import ./relink_rules { is_newly_made, is_right_start, needs_review, past_fits, waits_for_values }
import ./state { State }
import ./terms { changes_of, item_of, lists, unreviewed, value_now, watched_at }

// The link exists, and joins the item to one that isn't its replacement.
pub spec fn leaves(before: State, id: Name, replacement: Name, key: LinkKey) -> Bool {
  before.links.row(key) is not none
    and (key.from == id or key.to == id)
    and key.from != replacement
    and key.to != replacement
}

// Rule 4. No link that goes has an unreviewed change, whether it would be moved or merged.
pub spec fn takes_no_suspicion(before: State, id: Name, replacement: Name) -> Bool {
  every key: LinkKey {
    if leaves(before, id, replacement, key) {
      every end: End { unreviewed(before, key, end) is none }
    }
  }
}

// The link with each of the two items in the other's place.
pub spec fn swapped(key: LinkKey, a: Name, b: Name) -> LinkKey {
  LinkKey {
    link_type: key.link_type,
    from: if key.from == a { b } else if key.from == b { a } else { key.from },
    to: if key.to == a { b } else if key.to == b { a } else { key.to },
  }
}

// `changes` has just the watched fields that differ between the item at this end and the item `id`,
// and goes back to that one's present revision.
spec fn is_right_takeover(
  state: State,
  key: LinkKey,
  end: End,
  id: Name,
  changes: Changes?,
) -> Bool {
  (every name: Name {
    lists(changes, name)
      == (watched_at(state.model, key, end).has(name)
        and value_now(state, id, name) != value_now(state, item_of(key, end), name))
  })
    and if changes is some(found) {
      not found.fields.is_empty()
        and state.items.row(id) is some(replaced)
        and baseline_of(found) == (replaced.revision, some(id))
    }
}

// How an end of a link starts, if a move makes it and it has never existed.
pub spec fn is_right_first_start(
  state: State,
  key: LinkKey,
  end: End,
  id: Name,
  replacement: Name,
  changes: Changes?,
) -> Bool {
  if item_of(key, end) != replacement { return changes is none }

  is_right_takeover(state, key, end, id, changes)
    and if past_fits(state) and changes is some(found) { waits_for_values(state, key, end, found) }
}

// The link has this maker and no confirmation. If it's made again, it starts as it would by hand.
pub spec fn is_made_by_move(
  state: State,
  key: LinkKey,
  created: Link,
  id: Name,
  replacement: Name,
  made: Stamp,
) -> Bool {
  if state.relink_records.row(key) is not none { return is_newly_made(state, key, created, made) }

  created.made == made
    and created.confirmed is none
    and created.reviewed is none
    and every end: End {
      is_right_first_start(state, key, end, id, replacement, changes_of(created, end))
    }
}

// Each link in `gone` has given way to the replacement's, which is new unless it was there already.
// Every other link is as it was.
pub spec fn have_given_way(
  before: State,
  after: State,
  gone: [LinkKey],
  id: Name,
  replacement: Name,
  made: Stamp,
) -> Bool {
  every key: LinkKey {
    if gone.has(key) {
      after.links.row(key) is none
    } else if before.links.row(key) is none and gone.has(swapped(key, id, replacement)) {
      after.links.row(key) is some(created)
        and is_made_by_move(before, key, created, id, replacement, made)
    } else {
      after.links.row(key) == before.links.row(key)
    }
  }
}

// Rule 13. Every other item that was linked to the old one is linked to the replacement in the
// same way.
pub spec fn loses_no_link(before: State, after: State, id: Name, replacement: Name) -> Bool {
  every key: LinkKey {
    if before.links.row(key) is not none and key.from != key.to {
      (if key.from == id and key.to != replacement {
        after.links.row(LinkKey { ..key, from: replacement }) is not none
      })
        and if key.to == id and key.from != replacement {
          after.links.row(LinkKey { ..key, to: replacement }) is not none
        }
    }
  }
}

// Nothing differs but the links, their records and removals, and which waivers are active.
pub spec fn changes_only_links(before: State, after: State) -> Bool {
  identical(after, State {
    ..before,
    links: after.links,
    relink_records: after.relink_records,
    removals: after.removals,
    active_waivers: after.active_waivers,
  })
}

// How a link starts doesn't depend on the other links that have come or gone.
pub proof fn starts_alike(before: State, after: State, key: LinkKey, id: Name) {
  require changes_only_links(before, after)
  claim if after.relink_records.row(key) == before.relink_records.row(key) {
    needs_review(after, key) == needs_review(before, key) and every end: End {
      (every changes: Changes? {
        is_right_start(after, key, end, changes) == is_right_start(before, key, end, changes)
          and is_right_takeover(after, key, end, id, changes)
            == is_right_takeover(before, key, end, id, changes)
      })
        and every changes: Changes {
          waits_for_values(after, key, end, changes) == waits_for_values(before, key, end, changes)
        }
    }
  }
}

// Rule 13. No item changes, and no existing link that the old item wasn't part of.
pub spec fn spares_the_rest(before: State, after: State, id: Name) -> Bool {
  changes_only_links(before, after) and every key: LinkKey {
    if before.links.row(key) is not none and key.from != id and key.to != id {
      after.links.row(key) == before.links.row(key)
    }
  }
}

// The link as it would be with the item `id` at this end.
spec fn with_item(key: LinkKey, end: End, id: Name) -> LinkKey {
  swapped(key, id, item_of(key, end))
}

// The change makes this link for the first time, and removes the one that had `id` at this end.
pub spec fn takes_over(before: State, after: State, key: LinkKey, end: End, id: Name) -> Bool {
  before.links.row(key) is none
    and before.relink_records.row(key) is none
    and after.links.row(key) is not none
    and before.links.row(with_item(key, end, id)) is not none
    and after.links.row(with_item(key, end, id)) is none
}

// Where a link takes over from another, it starts with just the watched fields that differ.
pub spec fn marks_takeovers(before: State, after: State) -> Bool {
  every key: LinkKey {
    every end: End {
      every id: Name {
        if takes_over(before, after, key, end, id) {
          is_right_takeover(before, key, end, id, unreviewed(after, key, end))
        }
      }
    }
  }
}

// The harm in rule 4, for any change that puts one link in another's place.
pub spec fn skips_no_review(before: State, after: State) -> Bool {
  every key: LinkKey {
    every end: End {
      every id: Name {
        if takes_over(before, after, key, end, id) and unreviewed(after, key, end) is none {
          (every side: End { unreviewed(before, with_item(key, end, id), side) is none })
            and every name in watched_at(after.model, key, end) {
              value_now(after, item_of(key, end), name) == value_now(before, id, name)
            }
        }
      }
    }
  }
}
