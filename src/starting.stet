// How a new link starts. `State.add_link` makes every link by `new_link`, whether it's made by hand
// or by a move.
import ./item { Stamp }
import ./link { Baseline, Changes, Link, LinkKey, RelinkRecord, baseline_of }
import ./model { End, LinkType, Name }
import ./move_rules { is_made_by_move, is_right_first_start }
import ./relink_rules {
  can_compare, differs, is_newly_made, is_right_start, is_settled_at, past_fits, waits_for_values,
}
import ./state { State }
import ./terms { lists, value_now }

// Each end of the link is compared with a baseline, and starts suspect if a watched field differs.
// - If the link was removed before, the baseline is the item at that removal. But an end that was
//   suspect then keeps the changes and the baseline that it had, and only adds to them.
// - Otherwise, at the end that a move replaces, it's the old item at the move.
// - Any other end has nothing to be compared with, and starts current.
pub fn new_link(state: State, key: LinkKey, made: Stamp, takeover: Takeover?) -> Link {
  proved require if takeover is some(move) { move.is_right(state) }
  claim starts_rightly(state, key, result, made, takeover)

  if state.relink_records.get(key) is some(removed) {
    Link {
      made,
      from_changes: changes_since_removal(state, key, :from, removed),
      to_changes: changes_since_removal(state, key, :to, removed),
    }
  } else if takeover is some(move) {
    Link {
      made,
      from_changes: changes_since_takeover(state, key, :from, move),
      to_changes: changes_since_takeover(state, key, :to, move),
    }
  } else {
    Link { made }
  }
}

pub spec fn starts_rightly(
  state: State,
  key: LinkKey,
  created: Link,
  made: Stamp,
  takeover: Takeover?,
) -> Bool {
  move = takeover else return is_newly_made(state, key, created, made)
  is_made_by_move(state, key, created, move.id, move.replacement, made)
}

// How an item differs from a baseline. Each field that differs has the revision which gave it its
// present value.
data Comparison { baseline: Baseline, differing: Map<Name, Int> }

// Adds the watched fields that differ to those that were unreviewed already.
fn Comparison.added_to(self, unreviewed: Changes?, watched: [Name]) -> Changes? {
  claim every name: Name {
    lists(result, name) == (lists(unreviewed, name) or (watched.has(name) and @differing.has(name)))
  }

  claim (result is none)
    == (unreviewed is none and every name in watched { not @differing.has(name) })
  claim if result is some(changes) {
    (if unreviewed is some(earlier) {
      baseline_of(changes) == baseline_of(earlier)
        and changes.latest_revision >= earlier.latest_revision
    } else {
      baseline_of(changes) == (@baseline.revision, @baseline.replaced)
        and not changes.fields.is_empty()
    })
      and (changes.latest_revision == unreviewed?.latest_revision
        or any name in watched { @differing.get(name) == changes.latest_revision })
      and every name in watched {
        if @differing.get(name) is some(since) { since <= changes.latest_revision }
      }
  }

  fields = watched.filter(name => @differing.has(name))
  if fields.is_empty() { return unreviewed }

  // This isn't the item's revision, since later edits to other fields mustn't hold up a
  // confirmation.
  edited = @latest_of(fields)
  var changes = unreviewed else Changes(@baseline, edited)
  changes.latest_revision = max(changes.latest_revision, edited)
  changes.fields = Set.of(changes.fields + fields).keys()
  changes
}

fn Comparison.latest_of(self, fields: [Name]) -> Int {
  require not fields.is_empty()
  claim any name in fields { @differing.get(name) == result }
  claim every name in fields { @differing.get(name) is some(since) and since <= result }

  revisions = fields.map(name => @differing.get(name) else panic("the field differs"))
  revisions.max() else panic("there's a field")
}

fn link_type_of(state: State, key: LinkKey) -> LinkType {
  state.model.link_types.get(key.link_type) else panic("a link's type has to exist")
}

fn changes_since_removal(state: State, key: LinkKey, end: End, removed: RelinkRecord) -> Changes? {
  proved require state.relink_records.row(key) == removed
  claim is_right_start(state, key, end, result) and can_compare(state, key, removed, end)
  claim if past_fits(state) and result is some(changes) {
    waits_for_values(state, key, end, changes)
  }

  link_type = link_type_of(state, key)
  watched = link_type.watches.at(end)
  (id, revision) = (key.item_at(end), removed.revisions.at(end))
  (was, now) = (state.content_at(id, revision), state.linked_item(id).content)
  names = watched.filter(name => was.fields.get(name) != now.fields.get(name))
  prove every name: Name { names.has(name) == differs(state, key, removed, end, name) }

  var differing = Map<Name, Int>()
  for done, name in names {
    invariant every other: Name {
      differing.has(other) == names[..done].has(other)
        and if differing.get(other) is some(since) { state.last_edits.row((id, other)) == since }
    }

    differing[name] = state.last_edits.get((id, name)) else panic("the edit was recorded")
  }

  Comparison { baseline: Baseline { revision }, differing }.added_to(
    removed.link.changes_at(end),
    watched,
  )
}

// A move of links from the item `id` to its replacement. Items can be large, so a move compares the
// two once for all of its links.
pub type Takeover { pub readonly id: Name, pub readonly replacement: Name, compared: Comparison }

pub spec fn Takeover.is_right(self, state: State) -> Bool {
  Comparison { baseline, differing } = @compared
  baseline.replaced == @id
    and state.items.row(@id)?.revision == baseline.revision
    and every name: Name {
      differing.has(name) == (value_now(state, @id, name) != value_now(state, @replacement, name))
        and if past_fits(state) and differing.get(name) is some(since) {
          is_settled_at(state, @replacement, name, since)
        }
    }
}

pub fn Takeover.new(state: State, id: Name, replacement: Name) -> Takeover {
  claim result.id == id and result.replacement == replacement and result.is_right(state)

  (was, now) = (state.linked_item(id), state.linked_item(replacement))
  names = item.changed_fields(was.content.fields, now.content.fields)
  var differing = Map<Name, Int>()
  for done, name in names {
    invariant every other: Name {
      differing.has(other) == names[..done].has(other)
        and if past_fits(state) and differing.get(other) is some(since) {
          is_settled_at(state, replacement, other, since)
        }
    }

    differing[name] = revision_of_value(state, replacement, name)
  }

  baseline = Baseline { revision: was.revision, replaced: id }
  Takeover { id, replacement, compared: Comparison { baseline, differing } }
}

// The revision that gave the field its present value. If that edit is older than `last_edits`, this
// is the present revision, which certainly has the value.
fn revision_of_value(state: State, id: Name, name: Name) -> Int {
  claim if past_fits(state) { is_settled_at(state, id, name, result) }

  if state.last_edits.get((id, name)) is some(edited) { return edited }

  (first, now) = (state.content_at(id, 1), state.linked_item(id))
  if first.fields.get(name) == now.content.fields.get(name) { 1 } else { now.revision }
}

fn changes_since_takeover(state: State, key: LinkKey, end: End, move: Takeover) -> Changes? {
  proved require move.is_right(state) and state.relink_records.row(key) is none
  claim is_right_first_start(state, key, end, move.id, move.replacement, result)

  if key.item_at(end) != move.replacement { return none }

  move.compared.added_to(none, link_type_of(state, key).watches.at(end))
}
