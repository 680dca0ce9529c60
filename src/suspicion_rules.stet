// What any change to the stored data may do to a link's suspicion. `State.rules` has these proved
// for every route. They go field by field, which would be too slow to check as a change is saved.
import ./link { Changes, LinkKey, baseline_of }
import ./model { End, Name }
import ./state { State }
import ./terms { item_of, lists, unreviewed, watched_at }

// Whether the link watches this field at this end, and its value differs in the two states.
pub spec fn is_edited(before: State, after: State, key: LinkKey, end: End, name: Name) -> Bool {
  was = before.items.row(item_of(key, end)) else return false
  now = after.items.row(item_of(key, end)) else return false
  watched_at(before.model, key, end).has(name)
    and was.content.fields.get(name) != now.content.fields.get(name)
}

// Rule 2. A link lists each watched field that changed, and waits for a review of the new revision.
pub spec fn marks_watched_edits(before: State, after: State) -> Bool {
  every key: LinkKey {
    every end: End {
      every name: Name {
        if before.links.row(key) is not none and is_edited(before, after, key, end, name) {
          lists(unreviewed(after, key, end), name)
            and unreviewed(after, key, end)?.latest_revision
              == after.items.row(item_of(key, end))?.revision
        }
      }
    }
  }
}

// Rule 3. Only an edit of a watched field marks an end of a link, and no other field is listed.
// relink_rules.stet says what a link starts with.
pub spec fn marks_nothing_else(before: State, after: State) -> Bool {
  every key: LinkKey {
    every end: End {
      if before.links.row(key) is not none
          and unreviewed(after, key, end) is some(now)
          and unreviewed(before, key, end) != now {
        (any name: Name { is_edited(before, after, key, end, name) }) and every name in now.fields {
          lists(unreviewed(before, key, end), name) or is_edited(before, after, key, end, name)
        }
      }
    }
  }
}

// No link waits for the review of a revision that its item hasn't reached. Rule 4 relies on this.
pub spec fn marks_fit(state: State) -> Bool {
  every key: LinkKey {
    every end: End {
      if unreviewed(state, key, end) is some(changes) {
        state.items.row(item_of(key, end)) is some(found)
          and changes.latest_revision <= found.revision
      }
    }
  }
}

pub proof fn new_state_has_no_marks() { claim marks_fit(State {}) }

spec fn includes(now: Changes, was: Changes) -> Bool {
  baseline_of(now) == baseline_of(was)
    and now.latest_revision >= was.latest_revision
    and every name in was.fields { now.fields.has(name) }
}

// The link is gone, or it's confirmed at a revision that exists and has all of these changes.
spec fn is_dealt_with(after: State, key: LinkKey, end: End, changes: Changes) -> Bool {
  stored = after.links.row(key) else return true
  reviewed = stored.reviewed else return false
  found = after.items.row(item_of(key, end)) else return false
  changes.latest_revision
    <= (if end == :from { reviewed.from } else { reviewed.to })
    <= found.revision
}

// Rule 4. An unreviewed change stays on its link until a reviewer deals with it.
pub spec fn keeps_unreviewed_changes(before: State, after: State, by_reviewer: Bool) -> Bool {
  every key: LinkKey {
    every end: End {
      if unreviewed(before, key, end) is some(was) {
        if unreviewed(after, key, end) is some(now) {
          includes(now, was)
        } else {
          by_reviewer and is_dealt_with(after, key, end, was)
        }
      }
    }
  }
}
