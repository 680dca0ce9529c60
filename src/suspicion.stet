// Which links an edit casts suspicion on. The spec functions say what that means, for the claims
// here and on `State.revise_item`. They call none of the code that they judge.
import ./item { Content }
import ./link { Link, LinkKey, adds_edit }
import ./model { End, Model, Name }
import ./state { Links }
import ./terms { changes_of, item_of, watched_at }

// The fields that the link watches at this end, and that an edit of the item `id` changes.
pub spec fn edited_fields(
  definitions: Model,
  key: LinkKey,
  end: End,
  id: Name,
  before: Content,
  after: Content,
) -> [Name] {
  watched_at(definitions, key, end)
    .filter(name => item_of(key, end) == id and before.fields.get(name) != after.fields.get(name))
}

// Like `edited_fields`, given the names of the fields that changed.
spec fn hit_fields(
  definitions: Model,
  key: LinkKey,
  end: End,
  id: Name,
  changed: [Name],
) -> [Name] {
  watched_at(definitions, key, end).filter(name => item_of(key, end) == id and changed.has(name))
}

// This end of the link has gained an unreviewed edit of `fields`, or is as it was if there are
// none. No link comes or goes.
pub spec fn is_marked_with(
  fields: [Name],
  before: Link?,
  after: Link?,
  end: End,
  revision: Int,
) -> Bool {
  was = before else return after is none
  now = after else return false
  now.made == was.made
    and now.confirmed == was.confirmed
    and now.reviewed == was.reviewed
    and if fields.is_empty() {
      changes_of(now, end) == changes_of(was, end)
    } else {
      adds_edit(changes_of(was, end), changes_of(now, end), fields, revision)
    }
}

// Marks the links that watch any of the fields which this revision of the item changed.
pub fn mark_links(edit links: Links, definitions: Model, id: Name, revision: Int, changed: [Name]) {
  claim every key: LinkKey {
    every end: End {
      is_marked_with(
        hit_fields(definitions, key, end, id, changed),
        (old links).row(key),
        links.row(key),
        end,
        revision,
      )
    }
  }

  keys = links.all_with_key(it => it.item, id).keys()
  prove every key: LinkKey {
    if links.row(key) is not none and (key.from == id or key.to == id) { keys.has(key) }
  }

  for done, key in keys {
    invariant every other: LinkKey {
      every end: End {
        is_marked_with(
          if keys[..done].has(other) {
            hit_fields(definitions, other, end, id, changed)
          } else {
            []
          },
          (old links).row(other),
          links.row(other),
          end,
          revision,
        )
      }
    }

    mark_link(edit links, definitions, key, id, revision, changed)
  }
}

fn mark_link(
  edit links: Links,
  definitions: Model,
  key: LinkKey,
  id: Name,
  revision: Int,
  changed: [Name],
) {
  claim links.differs_only_at(old links, key)
  claim every end: End {
    is_marked_with(
      hit_fields(definitions, key, end, id, changed),
      (old links).row(key),
      links.row(key),
      end,
      revision,
    )
  }

  link_type = definitions.link_types.get(key.link_type) else panic("a link's type can't be deleted")
  at_from = link_type.watches.from.filter(name => key.from == id and changed.has(name))
  at_to = link_type.watches.to.filter(name => key.to == id and changed.has(name))
  if at_from.is_empty() and at_to.is_empty() { return }

  _ = links.update(key, affected => {
    if not at_from.is_empty() { affected.mark(:from, revision, at_from) }
    if not at_to.is_empty() { affected.mark(:to, revision, at_to) }
  })
}
