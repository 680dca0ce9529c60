// Which links an edit casts suspicion on. The spec functions say what that means, for the claims
// here and on `State.revise_item`. They call none of the code that they judge.
import ./item { Content }
import ./link { Changes, Link, LinkKey }
import ./model { End, Model, Name }
import ./state { Links }

spec fn item_of(key: LinkKey, end: End) -> Name {
  if end == :from { key.from } else { key.to }
}

spec fn changes_of(stored: Link, end: End) -> Changes? {
  if end == :from { stored.from_changes } else { stored.to_changes }
}

spec fn watched_at(definitions: Model, key: LinkKey, end: End) -> [Name] {
  link_type = definitions.link_types.row(key.link_type) else return []
  if end == :from { link_type.watches.from } else { link_type.watches.to }
}

// Whether the item is at this end of the link, and its edit changes a value that's watched there.
pub spec fn is_affected(
  definitions: Model,
  key: LinkKey,
  end: End,
  id: Name,
  before: Content,
  after: Content,
) -> Bool {
  item_of(key, end) == id and any name in watched_at(definitions, key, end) {
    before.fields.get(name) != after.fields.get(name)
  }
}

// This end of the link now has an unreviewed change at `revision` if it should, and is otherwise as
// it was. No link comes or goes.
pub spec fn is_marked_if(
  should_mark: Bool,
  before: Link?,
  after: Link?,
  end: End,
  revision: Int,
) -> Bool {
  was = before else return after is none
  now = after else return false
  if should_mark {
    changes_of(now, end) is some(changes) and changes.latest_revision == revision
  } else {
    changes_of(now, end) == changes_of(was, end)
  }
}

// Like `is_affected`, given the names of the fields that changed.
spec fn is_hit(definitions: Model, key: LinkKey, end: End, id: Name, changed: [Name]) -> Bool {
  item_of(key, end) == id and any name in watched_at(definitions, key, end) { changed.has(name) }
}

// Marks the links that watch any of the fields which this revision of the item changed.
pub fn mark_links(edit links: Links, definitions: Model, id: Name, revision: Int, changed: [Name]) {
  claim every key: LinkKey {
    every end: End {
      is_marked_if(
        is_hit(definitions, key, end, id, changed),
        (old links).row(key),
        links.row(key),
        end,
        revision,
      )
    }
  }

  keys = links.all_with_key(it => it.item, id).keys()
  prove every key: LinkKey {
    if links.row(key) is not none and (key.from == id or key.to == id) { keys.has(key) }
  }

  for done, key in keys {
    invariant every other: LinkKey {
      every end: End {
        is_marked_if(
          keys[..done].has(other) and is_hit(definitions, other, end, id, changed),
          (old links).row(other),
          links.row(other),
          end,
          revision,
        )
      }
    }

    mark_link(edit links, definitions, key, id, revision, changed)
  }
}

fn mark_link(
  edit links: Links,
  definitions: Model,
  key: LinkKey,
  id: Name,
  revision: Int,
  changed: [Name],
) {
  claim links.differs_only_at(old links, key)
  claim every end: End {
    is_marked_if(
      is_hit(definitions, key, end, id, changed),
      (old links).row(key),
      links.row(key),
      end,
      revision,
    )
  }

  link_type = definitions.link_types.get(key.link_type) else panic("a link's type can't be deleted")
  at_from = link_type.watches.from.filter(name => key.from == id and changed.has(name))
  at_to = link_type.watches.to.filter(name => key.to == id and changed.has(name))
  if at_from.is_empty() and at_to.is_empty() { return }

  _ = links.update(key, affected => {
    if not at_from.is_empty() { affected.mark(:from, revision, at_from) }
    if not at_to.is_empty() { affected.mark(:to, revision, at_to) }
  })
}
