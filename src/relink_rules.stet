// What any change to the stored data has to do when it removes a link or makes one. `State.rules`
// has these proved for every route. They call none of the code that they judge.
import ./item { Stamp, Value }
import ./link { Changes, Link, LinkKey, RelinkRecord, baseline_of }
import ./model { End, Name }
import ./move_rules { takes_over }
import ./state { State }
import ./terms { changes_of, item_of, lists, unreviewed, value_now, watched_at }

spec fn revision_of(removed: RelinkRecord, end: End) -> Int {
  if end == :from { removed.revisions.from } else { removed.revisions.to }
}

spec fn value_at(state: State, id: Name, revision: Int, name: Name) -> Value? {
  (try state.history.row((id, revision))?.content).fields.get(name)
}

// A link that's removed gets a record of how it stood, and nothing else touches those records.
pub spec fn keeps_relink_records(before: State, after: State) -> Bool {
  every key: LinkKey {
    if before.links.row(key) is some(was) and after.links.row(key) is none {
      after.relink_records.row(key) is some(removed)
        and removed.link == was
        and before.items.row(key.from)?.revision == removed.revisions.from
        and before.items.row(key.to)?.revision == removed.revisions.to
    } else {
      after.relink_records.row(key) == before.relink_records.row(key)
    }
  }
}

// Whether the link now watches this field at this end, and it had another value at the removal.
pub spec fn differs(
  state: State,
  key: LinkKey,
  removed: RelinkRecord,
  end: End,
  name: Name,
) -> Bool {
  id = item_of(key, end)
  watched_at(state.model, key, end).has(name)
    and value_at(state, id, revision_of(removed, end), name) != value_now(state, id, name)
}

// `changes` has the fields that were unreviewed at the link's last removal and those that differ
// since, and no others. It goes back to the first unreviewed edit, or else to the removal.
pub spec fn is_right_start(state: State, key: LinkKey, end: End, changes: Changes?) -> Bool {
  removed = state.relink_records.row(key) else return changes is none
  was = changes_of(removed.link, end)
  (every name: Name {
    lists(changes, name) == (lists(was, name) or differs(state, key, removed, end, name))
  })
    and match (was, changes) {
      (none, none) => true
      (none, some(now)) =>
        not now.fields.is_empty() and baseline_of(now) == (revision_of(removed, end), none)
      (some(_), none) => false
      (some(earlier), some(now)) =>
        baseline_of(now) == baseline_of(earlier) and now.latest_revision >= earlier.latest_revision
    }
}

// Rules 3 and 4. A link starts with just the changes that need a review, and no confirmation.
// move_rules.stet says which those are at an end where it takes over from another link.
pub spec fn marks_new_links(before: State, after: State) -> Bool {
  every key: LinkKey {
    if before.links.row(key) is none and after.links.row(key) is some(made) {
      made.confirmed is none and every end: End {
        is_right_start(after, key, end, changes_of(made, end))
          or any id: Name { takes_over(before, after, key, end, id) }
      }
    }
  }
}

// The item has reached this revision, or is deleted. Its history keeps its id from being used
// again.
spec fn has_reached(state: State, id: Name, revision: Int) -> Bool {
  state.history.row((id, 1)) is not none
    and if state.items.row(id) is some(found) { revision <= found.revision }
}

// The field has had its present value in this revision and every later one.
spec fn is_same_since(state: State, id: Name, name: Name, revision: Int) -> Bool {
  found = state.items.row(id) else return true
  every later: Int {
    if revision <= later <= found.revision {
      value_at(state, id, later, name) == found.content.fields.get(name)
    }
  }
}

// The revision exists. If the field's last edit is known, it has had its present value since then.
pub spec fn is_settled_at(state: State, id: Name, name: Name, revision: Int) -> Bool {
  has_reached(state, id, revision)
    and if state.last_edits.row((id, name)) is not none { is_same_since(state, id, name, revision) }
}

// The changes wait for a revision that exists. No revision which would clear them lacks the present
// value of a field that differs since the removal. With no removal, the same goes for each field
// that they list, if its last edit is known.
pub spec fn waits_for_values(state: State, key: LinkKey, end: End, changes: Changes) -> Bool {
  id = item_of(key, end)
  has_reached(state, id, changes.latest_revision) and every name: Name {
    is_awaited = if state.relink_records.row(key) is some(removed) {
      differs(state, key, removed, end, name)
    } else {
      changes.fields.has(name) and state.last_edits.row((id, name)) is not none
    }

    if is_awaited { is_same_since(state, id, name, changes.latest_revision) }
  }
}

// Rule 4, for what changed while a link was removed, or as it was moved.
pub spec fn new_links_wait(before: State, after: State) -> Bool {
  every key: LinkKey {
    every end: End {
      if before.links.row(key) is none and unreviewed(after, key, end) is some(changes) {
        waits_for_values(after, key, end, changes)
      }
    }
  }
}

// The link's type exists, and so does the item at this end, both now and as it was at the removal.
pub spec fn can_compare(state: State, key: LinkKey, removed: RelinkRecord, end: End) -> Bool {
  id = item_of(key, end)
  state.model.link_types.row(key.link_type) is not none
    and state.items.row(id) is not none
    and state.history.row((id, revision_of(removed, end)))?.content is not none
}

// The link has been removed, and was suspect then or isn't known to have the same watched values.
pub spec fn needs_review(state: State, key: LinkKey) -> Bool {
  removed = state.relink_records.row(key) else return false
  any end: End {
    changes_of(removed.link, end) is not none
      or not can_compare(state, key, removed, end)
      or any name: Name { differs(state, key, removed, end, name) }
  }
}

// The link has this maker and no confirmation, and starts as the rules above require.
pub spec fn is_newly_made(state: State, key: LinkKey, created: Link, made: Stamp) -> Bool {
  created.made == made
    and created.confirmed is none
    and created.reviewed is none
    and created.is_suspect() == needs_review(state, key)
    and every end: End {
      is_right_start(state, key, end, changes_of(created, end))
        and if past_fits(state) and changes_of(created, end) is some(changes) {
          waits_for_values(state, key, end, changes)
        }
    }
}

// What's kept of the past agrees with the items as they are now.
pub spec fn past_fits(state: State) -> Bool {
  (every id: Name {
    if state.items.row(id) is some(found) {
      state.history.row((id, 1)) is not none
        and found.revision >= 1
        and state.history.row((id, found.revision))?.content == found.content
    }
  })
    and (every key: LinkKey {
      every end: End {
        if state.relink_records.row(key) is some(removed)
            and changes_of(removed.link, end) is some(changes) {
          has_reached(state, item_of(key, end), changes.latest_revision)
        }
      }
    })
    and every id: Name {
      every name: Name {
        if state.last_edits.row((id, name)) is some(edited) {
          has_reached(state, id, edited) and is_same_since(state, id, name, edited)
        }
      }
    }
}

pub proof fn new_state_has_no_past() { claim past_fits(State {}) }

// The harm, with no mention of what's kept. One change takes `linked` to `unlinked`, and a later
// one takes `away` to `back`. Those between leave the link removed, and never rewrite history.
pub proof fn relinking_skips_no_review(
  linked: State,
  unlinked: State,
  away: State,
  back: State,
  key: LinkKey,
) {
  require linked.links.row(key) is not none and unlinked.links.row(key) is none
  require away.links.row(key) is none and back.links.row(key) is not none
  require past_fits(linked) and keeps_relink_records(linked, unlinked)
  require away.relink_records.row(key) == unlinked.relink_records.row(key)
  require keeps_relink_records(away, back) and marks_new_links(away, back)
  require every at: (Name, Int) {
    if linked.history.row(at) is not none { back.history.row(at) == linked.history.row(at) }
  }

  // An end comes back current exactly if it left current, and has the watched values that it left
  // with.
  claim every end: End {
    (unreviewed(back, key, end) is none)
      == (unreviewed(linked, key, end) is none and every name in watched_at(back.model, key, end) {
        value_now(back, item_of(key, end), name) == value_now(linked, item_of(key, end), name)
      })
  }

  removed = back.relink_records.row(key) else return
  prove every end: End {
    every name: Name {
      value_at(back, item_of(key, end), revision_of(removed, end), name)
        == value_now(linked, item_of(key, end), name)
    }
  }

  prove every end: End {
    if unreviewed(back, key, end) is some(now) and not now.fields.is_empty() {
      lists(now, now.fields[0])
    }
  }
}
