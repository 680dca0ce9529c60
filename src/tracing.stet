// Follows the chains from one item, to show its evidence and where each incomplete chain stops.
import json { Json }
import ./model { Name, Step }
import ./state { State }

pub type Reason =
  | no_link            // The item has no link for this step.
  | other_variant      // Its links all lead to items that don't apply to the variant.
  | condition_not_met  // The linked item lacks a value that the step requires.
  | suspect_link       // The link needs a review. What lies beyond it is traced too.

// A chain stops at the last item of `path`, short of `linked_item` if there is one. Chains that
// meet are traced as one from there on, so `path` is one of the ways to get that far.
pub data Stop { path: List<Name>, link_type: Name, reason: Reason, linked_item: Name? }
pub Stop is Json

pub const max_stops = 1_000

pub data Trace {
  evidence: List<Name>? = none,  // a complete chain, with no suspect link if there is such a one
  stops: List<Stop> = [],
  has_more_stops: Bool = false,
  links_read: Int = 0,
}

// How a chain got to an item, and whether all of its links were current.
data Arrival { previous: Name?, is_current: Bool }

// `reached[n]` has the items that chains get to in n steps.
type Tracer { variant: Name, reached: List<Map<Name, Arrival>>, found: Trace = Trace {} }

pub fn trace_item(state: State, steps: [Step], variant: Name, start: Name) -> Trace {
  var tracer = Tracer {
    variant,
    reached: [Map.of_pairs([(start, Arrival { previous: none, is_current: true })])],
  }

  for step in steps { tracer.take_step(state, step) }

  ends = tracer.reached[steps.size].entry_list()
  best = ends.first_where(end => end.value.is_current) else ends.first()
  Trace { ..tracer.found, evidence: best.map(end => tracer.path_to(end.key)) }
}

fn Tracer.take_step(edit self, state: State, step: Step) {
  var next = Map<Name, Arrival>()
  for MapEntry { key: id, value: arrival } in @reached[@reached.size - 1].entry_list() {
    @found.links_read += state.link_count(id)
    hops = hops_from(state, id, step, @variant)
    if hops.is_empty() { @add_stop(id, step, :no_link, none) }

    // Links to other variants' items are normal, so they're only shown if there's no other.
    has_variant = hops.any(hop => hop.has_variant)
    for hop in hops {
      if not hop.has_variant {
        if not has_variant { @add_stop(id, step, :other_variant, hop.to) }
      } else if not hop.meets_conditions {
        @add_stop(id, step, :condition_not_met, hop.to)
      } else {
        if hop.is_suspect { @add_stop(id, step, :suspect_link, hop.to) }

        is_current = arrival.is_current and not hop.is_suspect
        is_better = if next.get(hop.to) is some(earlier) {
          is_current and not earlier.is_current
        } else {
          true
        }

        if is_better { next[hop.to] = Arrival { previous: id, is_current } }
      }
    }
  }

  @reached.push(next)
}

// A link that a step could follow, and what it finds at the far end.
data Hop { to: Name, is_suspect: Bool, has_variant: Bool, meets_conditions: Bool }

fn hops_from(state: State, id: Name, step: Step, variant: Name) -> List<Hop> {
  var hops = List<Hop>()
  for row in state.links.all_with_key(it => it.item, id) {
    key = row.key()
    (near, far) = key.ends_along(step)
    if key.link_type != step.link or near != id { continue }

    hop = state.items.read(far, found => Hop {
      to: far,
      is_suspect: row.value().is_suspect(),
      has_variant: found.applies_to(variant),
      meets_conditions: found.meets(step.requires),
    })

    hops.push(hop else panic("a linked item can't be deleted"))
  }

  hops
}

fn Tracer.add_stop(edit self, id: Name, step: Step, reason: Reason, linked_item: Name?) {
  if @found.stops.size == max_stops {
    @found.has_more_stops = true
  } else {
    @found.stops.push(Stop { path: @path_to(id), link_type: step.link, reason, linked_item })
  }
}

// The chain from the start to an item that the latest step reached.
fn Tracer.path_to(self, id: Name) -> List<Name> {
  var path = List<Name>(), at: Name? = id
  for _, arrivals in reverse @reached {
    here = at else break
    path.push(here)
    at = (arrivals.get(here) else panic("each step leaves from an item that was reached")).previous
  }

  path.reversed()
}
