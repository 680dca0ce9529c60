// The keys by which each table's rows can be found, besides their own.
part of state

pub data ItemIndexes { item_type: store.Index<Name> }

pub ItemIndexes is store.Indexes<Name, Item> {
  fn add_keys(edit self, _id: Name, stored: Item) { @item_type.add(stored.item_type) }
}

pub data LinkIndexes { link_type: store.Index<Name>, item: store.Index<Name> }

pub LinkIndexes is store.Indexes<LinkKey, Link> {
  fn add_keys(edit self, key: LinkKey, _link: Link) {
    @link_type.add(key.link_type)
    @item.add(key.from)
    @item.add(key.to)
  }
}

pub data RemovalIndexes { item: store.Index<Name> }

pub RemovalIndexes is store.Indexes<Int, Removal> {
  fn add_keys(edit self, _number: Int, removal: Removal) {
    @item.add(removal.key.from)
    @item.add(removal.key.to)
  }
}

pub data WaiverIndexes { variant: store.Index<Name> }

pub WaiverIndexes is store.Indexes<Text, Waiver> {
  fn add_keys(edit self, _id: Text, stored: Waiver) { @variant.add(stored.key.variant) }
}

pub data ActiveIndexes {
  id: store.Index<Text>,
  link: store.Index<LinkKey>,
  item: store.Index<Name>,
}

pub ActiveIndexes is store.Indexes<WaiverKey, Text> {
  fn add_keys(edit self, key: WaiverKey, id: Text) {
    @id.add(id)
    @link.add(key.link)
    @item.add(key.link.from)
    @item.add(key.link.to)
  }
}
