// A link between two items, and the suspicion that edits cast on it.
import json { Json }
import server/store
import ./item { Stamp }
import ./model { End, Name, Step }
import ./terms { changes_of }

// Two items can have only one link of each type in each direction.
pub data LinkKey { link_type: Name, from: Name, to: Name }
pub LinkKey is Ordered

pub fn LinkKey.path(self) -> Text { "links/{@link_type}/{@from}/{@to}" }

pub fn LinkKey.item_at(self, end: End) -> Name {
  match end {
    :from => @from
    :to => @to
  }
}

// The same link, with `replacement` in place of the item `id`.
pub fn LinkKey.replacing(self, id: Name, replacement: Name) -> LinkKey {
  LinkKey {
    link_type: @link_type,
    from: if @from == id { replacement } else { @from },
    to: if @to == id { replacement } else { @to },
  }
}

// The item that the step leaves by this link, and the one that it reaches.
pub fn LinkKey.ends_along(self, step: Step) -> (Name, Name) {
  if step.backward { (@to, @from) } else { (@from, @to) }
}

// Where the old values of a link's unreviewed fields come from. It's a revision of the link's own
// item, or of the item that this one `replaced` in a move.
pub data Baseline { revision: Int, replaced: Name? = none }

// What a reviewer has yet to see at one end of a link: the watched fields that have changed since a
// baseline. Confirming `latest_revision` of the link's item, or a later one, clears them.
pub type Changes {
  after_baseline: Int,
  pub latest_revision: Int,
  pub fields: List<Name>,
  replaced: Name? = none,
}

// Saved links have always held one more than the baseline's revision. Only the three functions
// below know that.
pub Changes is store.Row { after_baseline as "first_revision" }

pub fn Changes.new(baseline: Baseline, latest_revision: Int) -> Changes {
  Baseline { revision, replaced } = baseline
  Changes { after_baseline: revision + 1, latest_revision, fields: [], replaced }
}

pub fn Changes.baseline(self) -> Baseline {
  Baseline { revision: @after_baseline - 1, replaced: @replaced }
}

pub spec fn baseline_of(changes: Changes) -> (Int, Name?) {
  (changes.after_baseline - 1, changes.replaced)
}

pub data Link {
  made: Stamp,
  confirmed: Stamp? = none,
  from_changes: Changes? = none,
  to_changes: Changes? = none,
  reviewed: Revisions? = none,  // what the reviewer who last confirmed it had seen
}

pub fn Link.is_suspect(self) -> Bool { @from_changes is not none or @to_changes is not none }

pub fn Link.changes_at(self, end: End) -> Changes? {
  match end {
    :from => @from_changes
    :to => @to_changes
  }
}

// `after` has the unreviewed edits in `before`, and one more, which changed `fields` at `revision`.
pub spec fn adds_edit(before: Changes?, after: Changes?, fields: [Name], revision: Int) -> Bool {
  now = after else return false
  baseline_of(now) == (if before is some(was) { baseline_of(was) } else { (revision - 1, none) })
    and now.latest_revision == revision
    and every name: Name {
      now.fields.has(name) == (fields.has(name) or (before is some(was) and was.fields.has(name)))
    }
}

// Records that `revision` of the item at one end changed these watched fields. If that end was
// current, its baseline is the revision before.
pub fn Link.mark(edit self, end: End, revision: Int, fields: [Name]) {
  claim adds_edit(changes_of(old self, end), changes_of(self, end), fields, revision)
  claim every other: End {
    other == end or changes_of(self, other) == changes_of(old self, other)
  }

  claim @made == old @made and @confirmed == old @confirmed and @reviewed == old @reviewed

  edit slot = match end {
    :from => @from_changes
    :to => @to_changes
  }

  var changes = slot else Changes(Baseline { revision: revision - 1 }, revision)
  changes.latest_revision = revision
  for name in fields { changes.fields.push_unique(name) }
  slot = changes
}

// A revision of each of a link's two items.
pub data Revisions { from: Int, to: Int }
pub Revisions is Json

pub fn Revisions.at(self, end: End) -> Int {
  match end {
    :from => @from
    :to => @to
  }
}

// What it takes to make a removed link again: the link as it stood, and the revisions that its
// items had then.
pub data RelinkRecord { link: Link, revisions: Revisions }

// An entry in the list of removals: a link as it stood, and who removed it and when.
pub data Removal { key: LinkKey, link: Link, removed: Stamp }

// Makes the link current on a reviewer's word. Returns false if a watched field has changed since
// the revisions that they saw.
pub fn Link.confirm(edit self, seen: Revisions, by: Stamp) -> Bool {
  claim result
    == (not is_later((old self).from_changes, seen.from)
      and not is_later((old self).to_changes, seen.to))
  claim if result {
    not @is_suspect() and @confirmed == by and @reviewed == seen
  } else {
    self == old self
  }

  if @from_changes is some(changes) and changes.latest_revision > seen.from { return false }
  if @to_changes is some(changes) and changes.latest_revision > seen.to { return false }

  self = Link { made: @made, confirmed: by, reviewed: seen }
  true
}

spec fn is_later(changes: Changes?, revision: Int) -> Bool {
  changes is some(unreviewed) and revision < unreviewed.latest_revision
}
