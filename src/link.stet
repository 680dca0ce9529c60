// A link between two items, and the suspicion that edits cast on it.
import json { Json }
import ./item { Stamp }
import ./model { End, Name, Step }

// Two items can have only one link of each type in each direction.
pub data LinkKey { link_type: Name, from: Name, to: Name }
pub LinkKey is Ordered

pub fn LinkKey.path(self) -> Text { "links/{@link_type}/{@from}/{@to}" }

pub fn LinkKey.item_at(self, end: End) -> Name {
  match end {
    :from => @from
    :to => @to
  }
}

// The same link, with `replacement` in place of the item `id`.
pub fn LinkKey.replacing(self, id: Name, replacement: Name) -> LinkKey {
  LinkKey {
    link_type: @link_type,
    from: if @from == id { replacement } else { @from },
    to: if @to == id { replacement } else { @to },
  }
}

// The item that the step leaves by this link, and the one that it reaches.
pub fn LinkKey.ends_along(self, step: Step) -> (Name, Name) {
  if step.backward { (@to, @from) } else { (@from, @to) }
}

// The unreviewed edits to the watched fields of one of a link's items. The first and the latest of
// them made these revisions of that item. If they began while the link was removed, the first is
// the revision after its removal.
pub data Changes {
  first_revision: Int,
  latest_revision: Int,
  fields: List<Name>,
  // If they began with a move, the item that the link was moved from. The old values are then that
  // item's, and `first_revision` is one past the revision that it had.
  replaced: Name? = none,
}

pub data Link {
  made: Stamp,
  confirmed: Stamp? = none,
  from_changes: Changes? = none,
  to_changes: Changes? = none,
  reviewed: Revisions? = none,  // what the reviewer who last confirmed it had seen
}

pub fn Link.is_suspect(self) -> Bool { @from_changes is not none or @to_changes is not none }

pub fn Link.changes_at(self, end: End) -> Changes? {
  match end {
    :from => @from_changes
    :to => @to_changes
  }
}

pub spec fn changes_of(stored: Link, end: End) -> Changes? {
  if end == :from { stored.from_changes } else { stored.to_changes }
}

// `after` has the unreviewed edits in `before`, and one more, which changed `fields` at `revision`.
pub spec fn adds_edit(before: Changes?, after: Changes?, fields: [Name], revision: Int) -> Bool {
  now = after else return false
  now.first_revision == (before?.first_revision else revision)
    and now.replaced == before?.replaced
    and now.latest_revision == revision
    and every name: Name {
      now.fields.has(name) == (fields.has(name) or (before is some(was) and was.fields.has(name)))
    }
}

// Records that `revision` of the item at one end changed these watched fields.
pub fn Link.mark(edit self, end: End, revision: Int, fields: [Name]) {
  claim adds_edit(changes_of(old self, end), changes_of(self, end), fields, revision)
  claim every other: End {
    other == end or changes_of(self, other) == changes_of(old self, other)
  }

  claim @made == old @made and @confirmed == old @confirmed and @reviewed == old @reviewed

  edit slot = match end {
    :from => @from_changes
    :to => @to_changes
  }

  var changes = slot
    else Changes { first_revision: revision, latest_revision: revision, fields: [] }
  changes.latest_revision = revision
  for name in fields { changes.fields.push_unique(name) }
  slot = changes
}

// A revision of each of a link's two items.
pub data Revisions { from: Int, to: Int }
pub Revisions is Json

pub fn Revisions.at(self, end: End) -> Int {
  match end {
    :from => @from
    :to => @to
  }
}

// A link as it stood when it was removed, and the revisions that its items had then.
pub data RemovedLink { link: Link, revisions: Revisions }

// An entry in the list of removals: a link as it stood, and who removed it and when.
pub data Removal { key: LinkKey, link: Link, removed: Stamp }

// Makes the link current on a reviewer's word. Returns false if a watched field has changed since
// the revisions that they saw.
pub fn Link.confirm(edit self, seen: Revisions, by: Stamp) -> Bool {
  claim result
    == (not is_later((old self).from_changes, seen.from)
      and not is_later((old self).to_changes, seen.to))
  claim if result {
    not @is_suspect() and @confirmed == by and @reviewed == seen
  } else {
    self == old self
  }

  if @from_changes is some(changes) and changes.latest_revision > seen.from { return false }
  if @to_changes is some(changes) and changes.latest_revision > seen.to { return false }

  self = Link { made: @made, confirmed: by, reviewed: seen }
  true
}

spec fn is_later(changes: Changes?, revision: Int) -> Bool {
  changes is some(unreviewed) and revision < unreviewed.latest_revision
}
