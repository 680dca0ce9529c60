// Moves an item's links to the item that replaces it.
import json { Json }
import ./item { Stamp }
import ./link { LinkKey }
import ./model { Name }
import ./state { State }

// `moved` links gave way to a new one, and `merged` links to one that the replacement had already.
pub data Counts { moved: Int, merged: Int }
pub Counts is Json

// The links that a move removes: all of the item's, but for any that join it to its replacement.
pub fn leaving_links(state: State, id: Name, replacement: Name) -> List<LinkKey> {
  state.links
    .all_with_key(it => it.item, id)
    .keys()
    .filter(key => key.from != replacement and key.to != replacement)
}

pub fn move_links(edit state: State, id: Name, replacement: Name, made: Stamp) -> Counts {
  keys = leaving_links(state, id, replacement)
  var counts = Counts { moved: 0, merged: 0 }
  for key in keys {
    state.remove_link(key)
    successor = key.replacing(id, replacement)
    if state.links.has(successor) {
      counts.merged += 1
    } else {
      _ = state.add_link(successor, made)
      counts.moved += 1
    }
  }

  counts
}
