// A reviewer's written acceptance of a branch that isn't covered, for one product variant.
import ./item { Content, Stamp }
import ./link { LinkKey, Revisions }
import ./model { Chain, End, Model, Name }
import ./state { ActiveWaivers, Links }
import ./waiver_rules { is_judged }

// A link has at most one active waiver in each variant.
pub data WaiverKey { link: LinkKey, variant: Name }
pub WaiverKey is Ordered

pub type Reason = Text
  where it.size <= 2_000 and not it.is_blank(), "must be 1 to 2,000 bytes, and not blank"

// A waiver as it was given. Its ending doesn't change this.
pub data Waiver { key: WaiverKey, reason: Reason, revisions: Revisions, made: Stamp }

// Ends the link's waivers, in every variant.
pub fn end_for_link(edit active: ActiveWaivers, link: LinkKey) {
  claim every key: WaiverKey {
    active.row(key) == if key.link == link { none } else { (old active).row(key) }
  }

  keys = active.all_with_key(it => it.link, link).keys()
  for done, key in keys {
    invariant every other: WaiverKey {
      active.row(other) == if keys[..done].has(other) { none } else { (old active).row(other) }
    }

    active.remove(key)
  }
}

// Ends the waivers that don't outlast an edit of the item `id`, which has marked its links.
pub fn end_for_edit(
  edit active: ActiveWaivers,
  links: Links,
  definitions: Model,
  id: Name,
  content: Content,
  changed: [Name],
) {
  claim every key: WaiverKey {
    active.row(key)
      == if is_ended_by(links, definitions, id, content, changed, key) {
        none
      } else {
        (old active).row(key)
      }
  }

  keys = active.all_with_key(it => it.item, id).keys()
  prove every key: WaiverKey {
    keys.has(key) == (active.row(key) is not none and (key.link.from == id or key.link.to == id))
  }

  if keys.is_empty() { return }

  judged = judged_ends(definitions)
  for done, key in keys {
    invariant every other: WaiverKey {
      active.row(other)
        == if keys[..done].has(other)
            and is_ended_by(links, definitions, id, content, changed, other) {
              none
            } else {
              (old active).row(other)
            }
    }

    link = key.link
    judges_item = End.all.any(end => link.item_at(end) == id and judged.has((link.link_type, end)))
    if not content.variants.has(key.variant)
        or links.read(link, stored => stored.is_suspect()) == true
        or (judges_item and not changed.is_empty()) {
      active.remove(key)
    }
  }
}

spec fn is_ended_by(
  links: Links,
  definitions: Model,
  id: Name,
  content: Content,
  changed: [Name],
  key: WaiverKey,
) -> Bool {
  (key.link.from == id or key.link.to == id)
    and (not content.variants.has(key.variant)
      or (links.row(key.link) is some(stored) and stored.is_suspect())
      or (is_judged(definitions, key.link, id) and not changed.is_empty()))
}

spec fn requires_at(chain: Chain, link_type: Name, end: End) -> Bool {
  any step in chain.steps {
    step.link == link_type and step.backward == (end == :from) and not step.requires.is_empty()
  }
}

// The link types along which some step requires anything, each with the end that it reaches.
fn judged_ends(definitions: Model) -> Set<(Name, End)> {
  claim every link_type: Name {
    every end: End {
      result.has((link_type, end)) == any name: Name {
        definitions.chains.row(name) is some(chain) and requires_at(chain, link_type, end)
      }
    }
  }

  var ends = Set<(Name, End)>()
  chains = definitions.chains.all().to_list()
  for done, (_, chain) in chains {
    invariant every link_type: Name {
      every end: End {
        ends.has((link_type, end))
          == any (_, earlier) in chains[..done] { requires_at(earlier, link_type, end) }
      }
    }

    ends.extend(ends_judged_by(chain))
  }

  ends
}

fn ends_judged_by(chain: Chain) -> List<(Name, End)> {
  claim every link_type: Name {
    every end: End {
      result.has((link_type, end)) == requires_at(chain, link_type, end)
    }
  }

  chain.steps
    .filter(step => not step.requires.is_empty())
    .map(step => (step.link, if step.backward { End.from } else { End.to }))
}
