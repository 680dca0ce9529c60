// Moves an item's links to the item that replaces it.
import json { Json }
import ./item { Stamp }
import ./link { LinkKey, baseline_of }
import ./model { End, Name }
import ./move_rules {
  changes_only_links, have_given_way, is_made_by_move, leaves, swapped, takes_over,
}
import ./relink_rules { is_right_start, needs_review, past_fits, waits_for_values }
import ./removal_rules
import ./starting { Takeover }
import ./state { State }
import ./terms { changes_of }
import ./waiver { WaiverKey }

// `moved` links gave way to a new one, and `merged` links to one that the replacement had already.
pub data Counts { moved: Int, merged: Int }
pub Counts is Json

// The links that a move removes: all of the item's, but for any that join it to its replacement.
pub fn leaving_links(state: State, id: Name, replacement: Name) -> List<LinkKey> {
  claim every key: LinkKey { result.has(key) == leaves(state, id, replacement, key) }
  claim every at in 0..result.size { not result[..at].has(result[at]) }

  state.links
    .all_with_key(it => it.item, id)
    .keys()
    .filter(key => key.from != replacement and key.to != replacement)
}

pub fn move_links(edit state: State, id: Name, replacement: Name, made: Stamp) -> Counts {
  proved require move_rules.takes_no_suspicion(state, id, replacement)
  spec leaving = leaving_links(old state, id, replacement)
  claim succeeds
  claim have_given_way(old state, state, leaving, id, replacement, made)
  claim move_rules.loses_no_link(old state, state, id, replacement)
  claim move_rules.spares_the_rest(old state, state, id)
  claim if succeeds {
    result.moved + result.merged == leaving.size
      and result.moved
        == leaving.count(key => (old state).links.row(swapped(key, id, replacement)) is none)
  }

  // These are what `State.rules` needs of a move.
  claim if past_fits(old state) { relink_rules.new_links_wait(old state, state) }
  claim every key: LinkKey {
    if (old state).links.row(key) is none and state.links.row(key) is some(created) {
      created.is_suspect() == needs_review(state, key) or any end: End {
        changes_of(created, end) is some(changes)
          and baseline_of(changes).1 == id
          and takes_over(old state, state, key, end, id)
      }
    }
  }

  claim relink_rules.marks_new_links(old state, state)
  claim move_rules.marks_takeovers(old state, state)
  claim move_rules.skips_no_review(old state, state)
  claim relink_rules.keeps_relink_records(old state, state)
  claim removal_rules.lists_removals(old state, state)
  claim every key: WaiverKey {
    state.active_waivers.row(key)
      == if leaving.has(key.link) { none } else { (old state).active_waivers.row(key) }
  }

  keys = leaving_links(state, id, replacement)
  missing = keys
    .filter(key => not state.links.has(key.replacing(id, replacement)))
    .map(key => key.replacing(id, replacement))

  prove every key: LinkKey {
    missing.has(key) == (state.links.row(key) is none and keys.has(swapped(key, id, replacement)))
  }

  // The quotas are checked as the change is saved, so they apply only to what's left after both.
  add_links(edit state, missing, id, replacement, made)
  remove_links(edit state, keys, made)
  prove have_given_way(old state, state, keys, id, replacement, made)

  prove every key: LinkKey {
    if (old state).links.row(key) is none and state.links.row(key) is some(created) {
      needs_review(state, key) == needs_review(old state, key) and every end: End {
        is_right_start(state, key, end, changes_of(created, end))
            == is_right_start(old state, key, end, changes_of(created, end))
          and if past_fits(old state) and changes_of(created, end) is some(changes) {
            waits_for_values(state, key, end, changes)
          }
      }
    }
  } by {
    move_rules.starts_alike(old state, state, key, id)
  }

  Counts { moved: missing.size, merged: keys.size - missing.size }
}

fn add_links(edit state: State, keys: [LinkKey], id: Name, replacement: Name, made: Stamp) {
  claim are_added(old state, state, keys, id, replacement, made)

  takeover = some(Takeover(state, id, replacement))
  for done, key in keys {
    invariant are_added(old state, state, keys[..done], id, replacement, made)

    proof move_rules.starts_alike(old state, state, key, id)
    state.add_link(key, made, takeover)
  }
}

spec fn are_added(
  before: State,
  after: State,
  keys: [LinkKey],
  id: Name,
  replacement: Name,
  made: Stamp,
) -> Bool {
  identical(after, State { ..before, links: after.links }) and every key: LinkKey {
    if keys.has(key) {
      after.links.row(key) is some(created)
        and is_made_by_move(before, key, created, id, replacement, made)
    } else {
      after.links.row(key) == before.links.row(key)
    }
  }
}

fn remove_links(edit state: State, keys: [LinkKey], removed: Stamp) {
  proved require every at in 0..keys.size {
    state.links.row(keys[at]) is not none and not keys[..at].has(keys[at])
  }

  claim succeeds and are_removed(old state, state, keys)
  claim removal_rules.lists_removals(old state, state)

  for done, key in keys {
    invariant are_removed(old state, state, keys[..done])

    // Each removal lists its own link, and keeps those before it.
    invariant removal_rules.lists_removals(old state, state)

    state.remove_link(key, removed)
  }
}

spec fn are_removed(before: State, after: State, keys: [LinkKey]) -> Bool {
  changes_only_links(before, after)
    and relink_rules.keeps_relink_records(before, after)
    and (every key: LinkKey {
      after.links.row(key) == if keys.has(key) { none } else { before.links.row(key) }
    })
    and every key: WaiverKey {
      after.active_waivers.row(key)
        == if keys.has(key.link) { none } else { before.active_waivers.row(key) }
    }
}
