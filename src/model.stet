// What regulatory staff define: the product variants, the item types, the allowed links and the
// required chains of evidence.
import json { Json }
import server/store
import ./consistency
import ./refusal

// Names appear in paths, so they're kept to characters that need no escaping. Case matters.
pub type Name = Text
  where is_name(it), "must be 1 to 64 letters, digits or - _ . and begin with a letter or digit"

const name_chars = ascii_set_where(c => c is 'a'..='z' | 'A'..='Z' | '0'..='9' | '-' | '_' | '.')

fn is_name(text: Str) -> Bool {
  first = text.get(0) else return false
  text.size <= 64
    and (first.is_letter() or first.is_digit())
    and text.bytes.all(c => name_chars.has(c))
}

type Title = Text
  where it.size <= 200 and not it.is_blank(), "must be 1 to 200 bytes, and not blank"

pub data Variant { title: Title }
pub Variant is Json

const max_fields = 50

type Choices = List<Title> where it.size <= 100

// A field with no choices takes any text.
pub data Field { required: Bool = false, choices: Choices = [] }

fn Field.allows(self, value: Str) -> Bool {
  @choices.is_empty() or @choices.any(choice => choice == value)
}

type Fields = Map<Name, Field> where it.size <= max_fields

pub data ItemType { fields: Fields }
pub ItemType is Json

type FieldNames = List<Name> where it.size <= max_fields

// The fields that matter to a link, at each of its ends.
pub data Watches { from: FieldNames = [], to: FieldNames = [] }

pub type End = from | to
pub End is Json

pub fn Watches.at(self, end: End) -> [Name] {
  match end {
    :from => @from
    :to => @to
  }
}

// Allows links from items of one type to items of another, or of the same type.
pub data LinkType { from: Name, to: Name, watches: Watches }
pub LinkType is Json

// Values that an item has to have, by field, such as a test's passing result.
pub type Conditions = Map<Name, Title> where it.size <= max_fields

// A step follows a link to the next item of a chain, or against the link's arrow if it's backward.
// It's as good as its best branch, or with `every`, as its worst.
pub data Step {
  link: Name,
  backward: Bool = false,
  requires: Conditions = Map(),
  every: Bool = false,
}

type Steps = List<Step> where 1 <= it.size <= 10

// The evidence that every item of the type `start` has to lead to.
pub data Chain { start: Name, steps: Steps }
pub Chain is Json

pub fn Chain.has_every_step(self) -> Bool {
  claim result == any step in @steps { step.every }

  @steps.any(step => step.every)
}

// The most definitions of each kind.
const max_definitions = 200

pub type Model {
  pub variants: store.Table<Name, Variant> = store.Table(),
  pub item_types: store.Table<Name, ItemType> = store.Table(),
  pub link_types: store.Table<Name, LinkType> = store.Table(),
  pub chains: store.Table<Name, Chain> = store.Table(),
}

pub Model is store.Tables

pub fn Model.is_within_quota(self) -> Bool {
  Model { variants, item_types, link_types, chains } = self
  [variants.size(), item_types.size(), link_types.size(), chains.size()].all(
    size => size <= max_definitions
  )
}

pub fn Model.is_unchanged(self, before: Model) -> Bool {
  Model { variants, item_types, link_types, chains } = self
  variants.all_changes(before.variants, (_, _, _) => false)
    and item_types.all_changes(before.item_types, (_, _, _) => false)
    and link_types.all_changes(before.link_types, (_, _, _) => false)
    and chains.all_changes(before.chains, (_, _, _) => false)
}

// Returns the item type, or refuses the input at `path` that named it.
pub fn Model.item_type(self, name: Name, path: Str) -> ItemType {
  @item_types.get(name) else fail refusal.invalid(path, "isn't an item type")
}

// Refuses a `variant` input that names none.
pub fn Model.check_variant(self, name: Name) {
  if not @variants.has(name) { fail refusal.invalid("variant", "isn't a variant") }
}

pub fn ItemType.field(self, name: Name, path: Str) -> read Field {
  @fields.get(name) else fail refusal.invalid(path, "isn't a field of this item type")
}

pub fn ItemType.check_value(self, name: Name, value: Str, path: Str) {
  if not @field(name, path).allows(value) {
    fail refusal.invalid(path, "isn't one of the field's choices")
  }
}

fn ItemType.check_watched(self, names: [Name], path: Str) {
  for at, name in names { _ = @field(name, "{path}[{at}]") }
}

pub fn Model.check_link_type(self, link_type: LinkType) {
  claim succeeds == consistency.link_type_fits(self, link_type)

  @item_type(link_type.from, "from").check_watched(link_type.watches.from, "watches.from")
  @item_type(link_type.to, "to").check_watched(link_type.watches.to, "watches.to")
}

// Each step has to begin at the item type where the one before it ended.
pub fn Model.check_chain(self, chain: Chain) {
  claim succeeds == consistency.chain_fits(self, chain)

  _ = @item_type(chain.start, "start")
  var reached = chain.start
  for at, step in chain.steps {
    invariant consistency.type_after(self, chain, at) == reached
    invariant every earlier in 0..at { consistency.step_fits(self, chain, earlier) }

    path = "steps[{at}]"
    LinkType { from, to, .. } =
      @link_types.get(step.link) else fail refusal.invalid("{path}.link", "isn't a link type")
    (near, far) = if step.backward { (to, from) } else { (from, to) }
    if near != reached {
      fail refusal.invalid(
        "{path}.link",
        "doesn't begin at the item type that the chain has reached",
      )
    }

    item_type = @item_type(far, "{path}.link")
    for name, value in step.requires {
      item_type.check_value(name, value, "{path}.requires.{name}")
    }

    reached = far
  }
}

// Call this after changing a definition. It fails if another one relied on what was changed.
pub fn Model.check_references(self) {
  claim succeeds == consistency.definitions_fit(self)

  link_types = @link_types.all().to_list()
  for done, (name, link_type) in link_types {
    invariant every (_, earlier) in link_types[..done] { consistency.link_type_fits(self, earlier) }

    @check_link_type(link_type) catch _ { fail refusal.in_use("link-types/{name}") }
  }

  chains = @chains.all().to_list()
  for (name, chain) in chains {
    @check_chain(chain) catch _ { fail refusal.in_use("chains/{name}") }
  }
}
