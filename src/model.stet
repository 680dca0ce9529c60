// What regulatory staff define: the product variants, the item types, the allowed links and the
// required chains of evidence.
import json { Json }
import server/store

// Names appear in paths, so they're kept to characters that need no escaping. Case matters.
pub type Name = Text
  where is_name(it), "must be 1 to 64 letters, digits or - _ . and begin with a letter or digit"

const name_chars = ascii_set_where(c => c is 'a'..='z' | 'A'..='Z' | '0'..='9' | '-' | '_' | '.')

fn is_name(text: Str) -> Bool {
  first = text.get(0) else return false
  text.size <= 64
    and (first.is_letter() or first.is_digit())
    and text.bytes.all(c => name_chars.has(c))
}

pub type Title = Text
  where it.size <= 200 and not it.is_blank(), "must be 1 to 200 bytes, and not blank"

pub data Variant { title: Title }
pub Variant is Json

pub const max_fields = 50

pub type Choices = List<Title> where it.size <= 100

// A field with no choices takes any text.
pub data Field { required: Bool = false, choices: Choices = [] }

pub fn Field.allows(self, value: Str) -> Bool {
  @choices.is_empty() or @choices.any(choice => choice == value)
}

pub type Fields = Map<Name, Field> where it.size <= max_fields

pub data ItemType { fields: Fields }
pub ItemType is Json

// The most definitions of each kind.
pub const max_definitions = 200

pub type Model {
  pub variants: store.Table<Name, Variant> = store.Table(),
  pub item_types: store.Table<Name, ItemType> = store.Table(),
}

pub Model is store.Tables

pub fn Model.is_within_quota(self) -> Bool {
  Model { variants, item_types } = self
  [variants.size(), item_types.size()].all(size => size <= max_definitions)
}

pub fn Model.is_unchanged(self, before: Model) -> Bool {
  Model { variants, item_types } = self
  variants.all_changes(before.variants, (_, _, _) => false)
    and item_types.all_changes(before.item_types, (_, _, _) => false)
}
