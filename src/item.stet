// What engineers write, and whether it fits the model.
import json { Json }
import ./consistency
import ./model { Conditions, ItemType, Model, Name }
import ./refusal

pub type Value = Text where not it.is_blank(), "can't be blank"

// A field with no value has no entry.
pub type Values = Map<Name, Value>

// The most bytes in all of an item's values together.
const max_bytes = 100_000

// The part of an item that can be edited.
pub data Content { variants: List<Name>, fields: Values }

// The variants are sorted, so that listing them in another order isn't an edit.
pub fn Content.new(variants: [Name], take fields: Values) -> Content {
  var sorted = variants.sorted()
  sorted.dedup()
  Content { variants: sorted, fields }
}

pub data Item { item_type: Name, revision: Int, content: Content }

pub fn Item.applies_to(self, variant: Name) -> Bool { @content.variants.has(variant) }

pub fn Item.meets(self, conditions: Conditions) -> Bool {
  conditions.all((name, value) => @content.fields.get(name) == value)
}

// Who did something, by their name, and when.
pub data Stamp { by: Text, at: Moment }
pub Stamp is Json

// An entry in an item's history. It has no content if the item was deleted.
pub data Revision { made: Stamp, content: Content? }

pub fn Content.check(self, definitions: Model, item_type: Name) {
  claim if succeeds { consistency.content_fits(definitions, item_type, self) }

  // An item with no variant would be missing from every coverage table.
  if @variants.is_empty() {
    fail refusal.invalid("variants", "needs at least one variant")
  }

  if not @variants.all(name => definitions.variants.has(name)) {
    fail refusal.invalid("variants", "has a name that isn't a variant")
  }

  definition = definitions.item_type(item_type, "item_type")
  for name in definition.fields.keys() + @fields.keys() { @check_field(definition, name) }

  if @fields.map((_, value) => value.size).sum() > max_bytes {
    fail refusal.invalid("fields", "can have at most {max_bytes} bytes in all")
  }
}

pub fn Content.check_field(self, definition: ItemType, name: Name) {
  claim succeeds == consistency.field_fits(definition, self, name)

  if @fields.get(name) is some(value) {
    definition.check_value(name, value, "fields.{name}")
  } else if definition.fields.get(name) is some(field) and field.required {
    fail refusal.invalid("fields.{name}", "is required")
  }
}

// The fields whose values differ, including any that has gained or lost its value.
pub fn changed_fields(before: Values, after: Values) -> List<Name> {
  claim every name: Name { result.has(name) == (before.get(name) != after.get(name)) }
  claim result.is_empty() or any name: Name { before.get(name) != after.get(name) }

  (before.keys() + after.keys()).filter(name => before.get(name) != after.get(name))
}
