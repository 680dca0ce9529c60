// Writing and reading links and their waivers.
part of state

// Makes a link, by hand or as part of a move. starting.stet says whether it starts suspect.
pub fn State.add_link(edit self, key: LinkKey, made: Stamp, takeover: Takeover? = none) {
  proved require if takeover is some(move) { move.is_right(self) }
  claim @links.row(key) is some(created)
    and starting.starts_rightly(old self, key, created, made, takeover)
  claim @links.differs_only_at((old self).links, key)

  @links.insert(key, starting.new_link(self, key, made, takeover))
}

pub fn State.remove_link(edit self, key: LinkKey, removed: Stamp) {
  claim removal_rules.lists_removals(old self, self)

  stored = error.found(@links.get(key))
  @relink_records.put(key, RelinkRecord { link: stored, revisions: @current_revisions(key) })
  @removals.insert(@removals.size(), Removal { key, link: stored, removed })
  @links.remove(key)
  waiver.end_for_link(edit @active_waivers, key)
}

pub fn State.link_count(self, id: Name) -> Int { @links.count_by(it => it.item, id) }

pub fn State.current_revisions(self, key: LinkKey) -> Revisions {
  Revisions { from: @linked_item(key.from).revision, to: @linked_item(key.to).revision }
}

// Whether each field that the link watches has the value that it had in these revisions.
pub fn State.is_as_seen(self, key: LinkKey, seen: Revisions) -> Bool {
  link_type = @model.link_types.get(key.link_type) else return false
  End.all.all(end => {
    id = key.item_at(end)
    was = @history.get((id, seen.at(end)))?.content else return false
    now = @items.get(id)?.content else return false
    link_type.watches.at(end).all(name => was.fields.get(name) == now.fields.get(name))
  })
}

pub fn State.add_waiver(edit self, id: Str, given: Waiver) {
  @waivers.insert(id, given)
  @active_waivers.insert(given.key, id)
}

pub fn State.is_active(self, id: Str, stored: Waiver) -> Bool {
  @active_waivers.get(stored.key) == id
}
