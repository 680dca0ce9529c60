// A reviewer's written acceptance of a branch that isn't covered, for one product variant.
import ./item { Content, Stamp }
import ./link { LinkKey, Revisions }
import ./model { End, Model, Name }
import ./state { ActiveWaivers, Links }

// A link has at most one active waiver in each variant.
pub data WaiverKey { link: LinkKey, variant: Name }
pub WaiverKey is Ordered

pub type Reason = Text
  where it.size <= 2_000 and not it.is_blank(), "must be 1 to 2,000 bytes, and not blank"

// A waiver as it was given. Its ending doesn't change this.
pub data Waiver { key: WaiverKey, reason: Reason, revisions: Revisions, made: Stamp }

// Ends the link's waivers, in every variant.
pub fn end_for_link(edit active: ActiveWaivers, link: LinkKey) {
  for key in active.all_with_key(it => it.link, link).keys() { active.remove(key) }
}

// Ends the waivers that don't outlast an edit of the item `id`, which has marked its links.
pub fn end_for_edit(
  edit active: ActiveWaivers,
  links: Links,
  definitions: Model,
  id: Name,
  content: Content,
  changed: [Name],
) {
  keys = active.all_with_key(it => it.item, id).keys()
  if keys.is_empty() { return }

  required = ends_requiring(definitions, changed)
  for key in keys {
    if not content.variants.has(key.variant)
        or links.read(key.link, stored => stored.is_suspect()) == true
        or End.all.any(
          end => key.link.item_at(end) == id and required.has((key.link.link_type, end))
        ) {
      active.remove(key)
    }
  }
}

// The link types along which some step requires one of these fields, each with the end it reaches.
fn ends_requiring(definitions: Model, fields: [Name]) -> Set<(Name, End)> {
  var ends = Set<(Name, End)>()
  for chain in definitions.chains.all().values() {
    for step in chain.steps {
      if fields.any(name => step.requires.has(name)) {
        ends.add((step.link, if step.backward { End.from } else { End.to }))
      }
    }
  }

  ends
}
