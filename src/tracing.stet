// Follows the chains from one item, to show its evidence and where each incomplete chain stops.
part tracing_proof

import json { Json }
import ./coverage { AllowedLinks }
import ./model { Name, Step }
import ./state { State }
import ./terms { has_chain, key_along }
import ./trace_rules {
  can_step, has_every_stop, has_stop, has_stops_at, is_path, is_right_evidence, is_true_stop,
  stops_at,
}

pub type Reason =
  | no_link            // The item has no link for this step.
  | other_variant      // Its links all lead to items that don't apply to the variant.
  | condition_not_met  // The linked item lacks a value that the step requires.
  | suspect_link       // The link needs a review. What lies beyond it is traced too.

// A chain stops at the last item of `path`, short of `linked_item` if there is one. Chains that
// meet are traced as one from there on, so `path` is one of the ways to get that far.
pub data Stop { path: List<Name>, link_type: Name, reason: Reason, linked_item: Name? }
pub Stop is Json

const max_stops = 1_000

pub data Trace {
  evidence: List<Name>? = none,  // a complete chain, with no suspect link if there is such a one
  stops: List<Stop> = [],
  has_more_stops: Bool = false,
  links_read: Int = 0,
}

// How a chain got to an item, and whether all of its links were current.
data Arrival { previous: Name?, is_current: Bool }

// The items that chains get to in some number of steps.
type Arrivals = Map<Name, Arrival>

pub fn trace_item(state: State, steps: [Step], variant: Name, start: Name) -> Trace {
  claim is_right_evidence(state, steps, variant, start, result.evidence)
  claim every stop in result.stops { is_true_stop(state, steps, variant, start, stop) }
  claim if result.has_more_stops {
    result.stops.size == 1_000
  } else {
    has_every_stop(state, steps, variant, start, result.stops)
  }

  // The harm, whatever counts as a stop: an item is never left short of covered with no reason
  // given.
  claim has_chain(state, steps, variant, :current_links, start) or not result.stops.is_empty()

  // `reached[n]` has the items that chains get to in n steps.
  var reached: List<Arrivals> = [
    Map.of_pairs([(start, Arrival { previous: none, is_current: true })]),
  ]
  var found = Trace {}
  for at, step in steps {
    invariant reached.size == at + 1 and is_search(state, steps, variant, start, reached)
    invariant every stop in found.stops { is_true_stop(state, steps, variant, start, stop) }
    invariant if found.has_more_stops {
      found.stops.size == max_stops
    } else {
      has_stops_before(state, steps, variant, reached, found.stops, at)
    }

    Progress { arrivals, obstacles, links_read } = take_step(state, step, variant, reached[at])
    found.links_read += links_read
    spec earlier = found.stops
    found.add_stops(reached, step, obstacles)
    prove every stop in found.stops {
      earlier.has(stop) or is_true_stop(state, steps, variant, start, stop)
    } by {
      if not earlier.has(stop) {
        way_back_is_path(
          state,
          steps,
          variant,
          :any_links,
          start,
          reached,
          stop.path[at],
          stop.path,
        )
      }
    }

    prove found.has_more_stops or every id: Name {
      if reached[at].has(id) { has_stops_at(state, step, variant, found.stops, at, id) }
    }

    prove found.has_more_stops or has_stops_before(state, steps, variant, reached, found.stops, at)
    reached.push(arrivals)
  }

  prove if not found.has_more_stops {
    has_every_stop(state, steps, variant, start, found.stops)
  } by {
    search_finds_every_stop(state, steps, variant, start, reached, found.stops)
  }

  prove if found.stops.is_empty() { has_chain(state, steps, variant, :current_links, start) } by {
    no_stop_means_chain(state, steps, variant, start, reached, 0, start)
  }

  best = best_arrival(reached[steps.size])
  found.evidence = best.map(id => path_to(reached, id))
  proof best_way_back_is_evidence(state, steps, variant, start, reached, best, found.evidence)
  found
}

// A stop at the item `at`, before its path is worked out.
data Obstacle { at: Name, reason: Reason, linked_item: Name? }

data Progress { arrivals: Arrivals = Map(), obstacles: List<Obstacle> = [], links_read: Int = 0 }

fn take_step(state: State, step: Step, variant: Name, from: Arrivals) -> Progress {
  claim is_next(state, step, variant, from, result.arrivals)
  claim every obstacle: Obstacle {
    result.obstacles.has(obstacle)
      == (from.has(obstacle.at) and is_real(state, step, variant, obstacle))
  }

  var progress = Progress {}
  for id, arrival in from {
    invariant is_sound(state, step, variant, from, progress.arrivals)
    invariant every near: Name {
      _rest.has(near) or is_followed(state, step, variant, from, progress.arrivals, near)
    }

    invariant every obstacle: Obstacle {
      progress.obstacles.has(obstacle)
        == (from.has(obstacle.at)
          and not _rest.has(obstacle.at)
          and is_real(state, step, variant, obstacle))
    }

    hops = hops_from(state, id, step, variant)
    proof hops_show_obstacles(state, step, variant, id, hops)
    progress.links_read += state.link_count(id)
    progress.obstacles.append(obstacles_among(id, hops))
    follow_hops(edit progress.arrivals, id, arrival.is_current, hops)
  }

  progress
}

// A link that a step could follow, and what it finds at the far end.
data Hop { to: Name, is_suspect: Bool, has_variant: Bool, meets_conditions: Bool }

fn hops_from(state: State, id: Name, step: Step, variant: Name) -> List<Hop> {
  claim lists_hops(state, step, variant, id, result)

  var hops = List<Hop>()
  for row in state.links.all_with_key(it => it.item, id) {
    invariant every hop in hops { hop_between(state, step, variant, id, hop.to) == hop }
    invariant every far: Name {
      if hop_between(state, step, variant, id, far) is some(hop) {
        hops.has(hop) or _rest.rows_left().has(key_along(step, id, far))
      }
    }

    key = row.key()
    (near, far) = key.ends_along(step)
    if key.link_type != step.link or near != id { continue }

    hop = state.items.read(far, found => Hop {
      to: far,
      is_suspect: row.value().is_suspect(),
      has_variant: found.applies_to(variant),
      meets_conditions: found.meets(step.requires),
    })

    hops.push(hop else panic("a linked item can't be deleted"))
  }

  hops
}

fn obstacles_among(at: Name, hops: [Hop]) -> List<Obstacle> {
  claim every obstacle: Obstacle {
    result.has(obstacle) == (obstacle.at == at and is_among(hops, obstacle))
  }

  if hops.is_empty() {
    return [Obstacle { at, reason: :no_link, linked_item: none }]
  }

  // Links to other variants' items are normal, so they're only shown if there's no other.
  if not hops.any(hop => hop.has_variant) {
    return hops.map(hop => Obstacle { at, reason: :other_variant, linked_item: hop.to })
  }

  hops
    .filter(hop => hop.has_variant and (hop.is_suspect or not hop.meets_conditions))
    .map(hop => Obstacle {
      at,
      reason: if hop.meets_conditions { :suspect_link } else { :condition_not_met },
      linked_item: hop.to,
    })
}

// Adds the items that the hops lead to. A chain of current links replaces one that has a suspect
// link.
fn follow_hops(edit arrivals: Arrivals, from: Name, was_current: Bool, hops: [Hop]) {
  claim adds_arrivals(old arrivals, arrivals, from, was_current, hops)

  for done, hop in hops {
    invariant adds_arrivals(old arrivals, arrivals, from, was_current, hops[..done])

    if not hop.has_variant or not hop.meets_conditions { continue }

    is_current = was_current and not hop.is_suspect
    is_better = if arrivals.get(hop.to) is some(earlier) {
      is_current and not earlier.is_current
    } else {
      true
    }

    if is_better { arrivals[hop.to] = Arrival { previous: from, is_current } }
  }
}

fn Trace.add_stops(edit self, reached: [Arrivals], step: Step, obstacles: [Obstacle]) {
  require not reached.is_empty()
  claim adds_stops(old @stops, @stops, reached, step, obstacles)
  claim if old @has_more_stops and (old @stops).size == max_stops {
    @has_more_stops and @stops.size == max_stops
  }

  claim if not old @has_more_stops {
    if @has_more_stops {
      @stops.size == max_stops
    } else {
      shows_all(@stops, reached.size - 1, obstacles)
    }
  }

  for Obstacle { at, reason, linked_item } in obstacles {
    if @stops.size == max_stops {
      @has_more_stops = true
      return
    }

    @stops.push(Stop { path: path_to(reached, at), link_type: step.link, reason, linked_item })
  }
}

// An item that a chain of current links gets to, or else one that any chain does.
fn best_arrival(arrivals: Arrivals) -> Name? {
  claim is_best(arrivals, result)

  ends = arrivals.entry_list()
  (ends.first_where(end => end.value.is_current) else ends.first())?.key
}

// The chain from the start to an item that the latest step reached.
fn path_to(reached: [Arrivals], id: Name) -> List<Name> {
  require not reached.is_empty()
  claim is_way_back(reached, id, result)

  var path = List.filled(reached.size, id)
  for n in reverse 1..reached.size {
    invariant every i in n..path.size { reached[i].get(path[i])?.previous == path[i - 1] }

    path[n - 1] =
      reached[n].get(path[n])?.previous else panic("each step leaves from an item that was reached")
  }

  path
}
