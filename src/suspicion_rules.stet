// What any change to the stored data may do to a link's suspicion. `State.rules` has these proved
// for every route. They go field by field, which would be too slow to check as a change is saved.
import ./link { Changes, LinkKey, changes_of }
import ./model { End, Name }
import ./state { State }
import ./suspicion { item_of, watched_at }

spec fn unreviewed(state: State, key: LinkKey, end: End) -> Changes? {
  changes_of(try state.links.row(key), end)
}

spec fn lists(changes: Changes?, name: Name) -> Bool {
  changes is some(found) and found.fields.has(name)
}

// Whether the link watches this field at this end, and its value differs in the two states.
pub spec fn is_edited(before: State, after: State, key: LinkKey, end: End, name: Name) -> Bool {
  was = before.items.row(item_of(key, end)) else return false
  now = after.items.row(item_of(key, end)) else return false
  watched_at(before.model, key, end).has(name)
    and was.content.fields.get(name) != now.content.fields.get(name)
}

// Rule 2. A link lists each watched field that changed, and waits for a review of the new revision.
pub spec fn marks_watched_edits(before: State, after: State) -> Bool {
  every key: LinkKey {
    every end: End {
      every name: Name {
        if before.links.row(key) is not none and is_edited(before, after, key, end, name) {
          lists(unreviewed(after, key, end), name)
            and unreviewed(after, key, end)?.latest_revision
              == after.items.row(item_of(key, end))?.revision
        }
      }
    }
  }
}

// Rule 3. Only an edit of a watched field marks an end of a link, and no other field is listed.
pub spec fn marks_nothing_else(before: State, after: State) -> Bool {
  every key: LinkKey {
    every end: End {
      if unreviewed(after, key, end) is some(now) and unreviewed(before, key, end) != now {
        (any name: Name { is_edited(before, after, key, end, name) }) and every name in now.fields {
          lists(unreviewed(before, key, end), name) or is_edited(before, after, key, end, name)
        }
      }
    }
  }
}
