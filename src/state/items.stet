// Writing and reading items and their history.
part of state

pub fn State.add_item(edit self, id: Name, created: Item, made: Stamp) {
  @items.insert(id, created)
  @history.insert((id, created.revision), Revision { made, content: created.content })
}

// Saves an edit, marks the links that watch a field which it changes, and ends the waivers that
// relied on what it changes. Saving the same content again isn't a revision.
pub fn State.revise_item(edit self, id: Name, content: Content, made: Stamp) {
  claim fails == ((old self).items.row(id) is none)
  claim if succeeds { @items.row(id) is some(saved) and saved.content == content }

  claim @items.differs_only_at((old self).items, id)

  // Each end of each link adds the changed fields that it watches to its unreviewed edits. If it
  // watches none of them, it's left as it was.
  claim if (old self).items.row(id) is some(was) {
    every key: LinkKey {
      every end: End {
        suspicion.is_marked_with(
          suspicion.edited_fields((old self).model, key, end, id, was.content, content),
          (old self).links.row(key),
          @links.row(key),
          end,
          was.revision + 1,
        )
      }
    }
  }

  // These are what `State.rules` needs of an edit.
  claim suspicion_rules.marks_watched_edits(old self, self)
  claim suspicion_rules.marks_nothing_else(old self, self)
  claim if relink_rules.past_fits(old self) { relink_rules.past_fits(self) }
  claim if suspicion_rules.marks_fit(old self) {
    suspicion_rules.marks_fit(self)
      and suspicion_rules.keeps_unreviewed_changes(old self, self, by_reviewer: false)
  }

  claim if waiver_rules.waivers_fit(old self) {
    waiver_rules.waivers_fit(self)
      and waiver_rules.ends_rightly(old self, self, may_withdraw: false)
  }

  claim every key: WaiverKey {
    @active_waivers.row(key) is none
      or @active_waivers.row(key) == (old self).active_waivers.row(key)
  }

  claim every key: LinkKey {
    if (old self).links.row(key) is some(was) {
      is_suspect(@links.row(key)) == (was.is_suspect() or has_watched_edit(old self, self, key))
    } else {
      @links.row(key) is none
    }
  }

  current = error.found(@items.get(id))
  if content == current.content { return }

  revised = Item { ..current, revision: current.revision + 1, content }
  @items.put(id, revised)
  @history.insert((id, revised.revision), Revision { made, content })

  changed = item.changed_fields(current.content.fields, content.fields)
  record_edits(edit @last_edits, id, changed, revised.revision)
  suspicion.mark_links(edit @links, @model, id, revised.revision, changed)
  waiver.end_for_edit(edit @active_waivers, @links, @model, id, content, changed)
}

fn record_edits(edit last_edits: LastEdits, id: Name, changed: [Name], revision: Int) {
  claim every other: Name {
    every name: Name {
      last_edits.row((other, name))
        == if other == id and changed.has(name) {
          some(revision)
        } else {
          (old last_edits).row((other, name))
        }
    }
  }

  for name in changed { last_edits.put((id, name), revision) }
}

pub fn State.remove_item(edit self, id: Name, made: Stamp) {
  current = error.found(@items.get(id))
  @items.remove(id)
  @history.insert((id, current.revision + 1), Revision { made, content: none })
}

pub fn State.linked_item(self, id: Name) -> Item {
  @items.get(id) else panic("a linked item can't be deleted")
}

pub fn State.content_at(self, id: Name, revision: Int) -> Content {
  @history.get((id, revision))?.content else panic("history has every revision")
}
