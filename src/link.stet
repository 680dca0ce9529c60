// A link between two items, and the suspicion that edits cast on it.
import ./item { Stamp }
import ./model { End, Name }

// Two items can have only one link of each type in each direction.
pub data LinkKey { link_type: Name, from: Name, to: Name }
pub LinkKey is Ordered

pub fn LinkKey.path(self) -> Text { "links/{@link_type}/{@from}/{@to}" }

pub fn LinkKey.item_at(self, end: End) -> Name {
  match end {
    :from => @from
    :to => @to
  }
}

// The unreviewed edits to the watched fields of one of a link's items. The first and the latest of
// them made these revisions of that item.
pub data Changes { first_revision: Int, latest_revision: Int, fields: List<Name> }

pub data Link { made: Stamp, from_changes: Changes? = none, to_changes: Changes? = none }

pub fn Link.is_suspect(self) -> Bool { @from_changes is not none or @to_changes is not none }

pub fn Link.changes_at(self, end: End) -> Changes? {
  match end {
    :from => @from_changes
    :to => @to_changes
  }
}

// Records that `revision` of the item at one end changed these watched fields.
pub fn Link.mark(edit self, end: End, revision: Int, fields: [Name]) {
  edit slot = match end {
    :from => @from_changes
    :to => @to_changes
  }

  var changes = slot
    else Changes { first_revision: revision, latest_revision: revision, fields: [] }
  changes.latest_revision = revision
  for name in fields { changes.fields.push_unique(name) }
  slot = changes
}
