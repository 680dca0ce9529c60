// What the tracer's own values mean, and the lemmas that lead from there to `trace_item`'s claims.
part of tracing

// The hop that leaves `near` for `far`, if they're linked.
spec fn hop_between(state: State, step: Step, variant: Name, near: Name, far: Name) -> Hop? {
  stored = try state.links.row(key_along(step, near, far))
  found = try state.items.row(far)
  Hop {
    to: far,
    is_suspect: stored.from_changes is not none or stored.to_changes is not none,
    has_variant: found.content.variants.has(variant),
    meets_conditions: every name, value in step.requires {
      found.content.fields.get(name) == value
    },
  }
}

spec fn lists_hops(state: State, step: Step, variant: Name, near: Name, hops: [Hop]) -> Bool {
  (every hop in hops { hop_between(state, step, variant, near, hop.to) == hop })
    and every far: Name {
      if hop_between(state, step, variant, near, far) is some(hop) { hops.has(hop) }
    }
}

// Whether a chain gets to the item, by current links alone unless suspect ones are allowed.
spec fn gets_to(arrivals: Arrivals, allowed: AllowedLinks, id: Name) -> Bool {
  arrivals.get(id) is some(arrival) and (allowed == :any_links or arrival.is_current)
}

// `after` has all that `before` has, what the hops from `near` lead to, and nothing else.
spec fn adds_arrivals(
  before: Arrivals,
  after: Arrivals,
  near: Name,
  was_current: Bool,
  hops: [Hop],
) -> Bool {
  (every far: Name {
    every allowed: AllowedLinks {
      if gets_to(before, allowed, far) { gets_to(after, allowed, far) }
    }
  })
    and (every hop in hops {
      if hop.has_variant and hop.meets_conditions {
        gets_to(
          after,
          if was_current and not hop.is_suspect { :current_links } else { :any_links },
          hop.to,
        )
      }
    })
    and every far: Name {
      if after.get(far) is some(arrival) and before.get(far) != arrival {
        arrival.previous == near and any hop in hops {
          hop.to == far
            and hop.has_variant
            and hop.meets_conditions
            and arrival.is_current == (was_current and not hop.is_suspect)
        }
      }
    }
}

// Each arrival in `next` comes by the step from one in `from`.
spec fn is_sound(state: State, step: Step, variant: Name, from: Arrivals, next: Arrivals) -> Bool {
  every far: Name {
    if next.get(far) is some(arrival) {
      arrival.previous is some(near)
        and from.has(near)
        and can_step(state, step, variant, :any_links, near, far)
        and (if arrival.is_current {
          gets_to(from, :current_links, near)
            and can_step(state, step, variant, :current_links, near, far)
        })
    }
  }
}

// `next` has every item that the step leads to from `near`.
spec fn is_followed(
  state: State,
  step: Step,
  variant: Name,
  from: Arrivals,
  next: Arrivals,
  near: Name,
) -> Bool {
  every far: Name {
    every allowed: AllowedLinks {
      if gets_to(from, allowed, near) and can_step(state, step, variant, allowed, near, far) {
        gets_to(next, allowed, far)
      }
    }
  }
}

spec fn is_next(state: State, step: Step, variant: Name, from: Arrivals, next: Arrivals) -> Bool {
  is_sound(state, step, variant, from, next)
    and every near: Name { is_followed(state, step, variant, from, next, near) }
}

// `reached[n]` has just the items that chains from `start` get to in n steps.
spec fn is_search(
  state: State,
  steps: [Step],
  variant: Name,
  start: Name,
  reached: [Arrivals],
) -> Bool {
  1 <= reached.size <= steps.size + 1
    and gets_to(reached[0], :current_links, start)
    and (every id: Name {
      if reached[0].has(id) { id == start }
    })
    and every n in 0..reached.size - 1 {
      is_next(state, steps[n], variant, reached[n], reached[n + 1])
    }
}

// `path` is what you get by going back from `id` to the item before it, and so on.
spec fn is_way_back(reached: [Arrivals], id: Name, path: [Name]) -> Bool {
  path.size == reached.size >= 1
    and path[path.size - 1] == id
    and every i in 1..path.size { reached[i].get(path[i])?.previous == path[i - 1] }
}

proof fn way_back_is_path(
  state: State,
  steps: [Step],
  variant: Name,
  allowed: AllowedLinks,
  start: Name,
  reached: [Arrivals],
  id: Name,
  path: [Name],
) {
  require is_search(state, steps, variant, start, reached), is_way_back(reached, id, path)
  require gets_to(reached[reached.size - 1], allowed, id)
  claim is_path(state, steps, variant, allowed, start, path)

  last = path.size - 1
  if last > 0 {
    way_back_is_path(
      state,
      steps,
      variant,
      allowed,
      start,
      reached[..last],
      path[last - 1],
      path[..last],
    )
  }
}

proof fn whole_path_is_chain(
  state: State,
  steps: [Step],
  variant: Name,
  allowed: AllowedLinks,
  start: Name,
  path: [Name],
) {
  require is_path(state, steps, variant, allowed, start, path), path.size == steps.size + 1
  claim has_chain(state, steps, variant, allowed, start)

  if steps.size > 0 {
    whole_path_is_chain(state, steps[1..], variant, allowed, path[1], path[1..])
  }
}

// If a chain goes on to the end from an item that was reached, then so does the search.
proof fn chain_is_found(
  state: State,
  steps: [Step],
  variant: Name,
  allowed: AllowedLinks,
  start: Name,
  reached: [Arrivals],
  n: Int,
  id: Name,
) {
  require is_search(state, steps, variant, start, reached), reached.size == steps.size + 1
  require 0 <= n <= steps.size, gets_to(reached[n], allowed, id)
  require every end: Name { not gets_to(reached[steps.size], allowed, end) }
  claim not has_chain(state, steps[n..], variant, allowed, id)
  decreases steps.size - n

  if n < steps.size {
    prove every far: Name {
      if can_step(state, steps[n], variant, allowed, id, far) {
        not has_chain(state, steps[n..][1..], variant, allowed, far)
      }
    } by {
      chain_is_found(state, steps, variant, allowed, start, reached, n + 1, far)
    }
  }
}

spec fn is_best(arrivals: Arrivals, best: Name?) -> Bool {
  id = best else return every other: Name { not arrivals.has(other) }
  arrivals.has(id) and every other: Name {
    if gets_to(arrivals, :current_links, other) { gets_to(arrivals, :current_links, id) }
  }
}

proof fn best_way_back_is_evidence(
  state: State,
  steps: [Step],
  variant: Name,
  start: Name,
  reached: [Arrivals],
  best: Name?,
  evidence: List<Name>?,
) {
  require is_search(state, steps, variant, start, reached), reached.size == steps.size + 1
  require is_best(reached[steps.size], best)
  require if best is some(id) {
    evidence is some(path) and is_way_back(reached, id, path)
  } else {
    evidence is none
  }

  claim is_right_evidence(state, steps, variant, start, evidence)

  if best is some(id) and evidence is some(path) {
    way_back_is_path(state, steps, variant, :any_links, start, reached, id, path)
    whole_path_is_chain(state, steps, variant, :any_links, start, path)
    if gets_to(reached[steps.size], :current_links, id) {
      way_back_is_path(state, steps, variant, :current_links, start, reached, id, path)
    } else {
      chain_is_found(state, steps, variant, :current_links, start, reached, 0, start)
    }

    if is_path(state, steps, variant, :current_links, start, path) {
      whole_path_is_chain(state, steps, variant, :current_links, start, path)
    }
  } else {
    chain_is_found(state, steps, variant, :any_links, start, reached, 0, start)
  }
}

spec fn is_real(state: State, step: Step, variant: Name, obstacle: Obstacle) -> Bool {
  stops_at(state, step, variant, obstacle.at, obstacle.reason, obstacle.linked_item)
}

// Like `is_real`, given the hops from the obstacle's item.
spec fn is_among(hops: [Hop], obstacle: Obstacle) -> Bool {
  far = obstacle.linked_item else return obstacle.reason == :no_link and hops.is_empty()
  any hop in hops {
    hop.to == far and match obstacle.reason {
      :no_link => false
      :other_variant => every other in hops { not other.has_variant }
      :condition_not_met => hop.has_variant and not hop.meets_conditions
      :suspect_link => hop.has_variant and hop.meets_conditions and hop.is_suspect
    }
  }
}

proof fn hops_show_obstacles(state: State, step: Step, variant: Name, near: Name, hops: [Hop]) {
  require lists_hops(state, step, variant, near, hops)
  claim every obstacle: Obstacle {
    if obstacle.at == near {
      is_among(hops, obstacle) == is_real(state, step, variant, obstacle)
    }
  }
}

// `after` has the stops in `before`, and each of its others is one of the obstacles.
spec fn adds_stops(
  before: [Stop],
  after: [Stop],
  reached: [Arrivals],
  step: Step,
  obstacles: [Obstacle],
) -> Bool {
  (every stop in before { after.has(stop) }) and every stop in after {
    before.has(stop) or any obstacle in obstacles {
      is_way_back(reached, obstacle.at, stop.path)
        and stop.link_type == step.link
        and stop.reason == obstacle.reason
        and stop.linked_item == obstacle.linked_item
    }
  }
}

spec fn shows_all(stops: [Stop], taken: Int, obstacles: [Obstacle]) -> Bool {
  every obstacle in obstacles {
    has_stop(stops, taken, obstacle.at, obstacle.reason, obstacle.linked_item)
  }
}

// `stops` has all that hold up one of the first `count` steps.
spec fn has_stops_before(
  state: State,
  steps: [Step],
  variant: Name,
  reached: [Arrivals],
  stops: [Stop],
  count: Int,
) -> Bool {
  count <= steps.size and count <= reached.size and every n in 0..count {
    every id: Name {
      if reached[n].has(id) { has_stops_at(state, steps[n], variant, stops, n, id) }
    }
  }
}

proof fn path_is_reached(
  state: State,
  steps: [Step],
  variant: Name,
  start: Name,
  reached: [Arrivals],
  path: [Name],
  n: Int,
) {
  require is_search(state, steps, variant, start, reached), reached.size == steps.size + 1
  require is_path(state, steps, variant, :any_links, start, path), 0 <= n < path.size
  claim reached[n].has(path[n])

  if n > 0 {
    path_is_reached(state, steps, variant, start, reached, path, n - 1)
    prove is_followed(state, steps[n - 1], variant, reached[n - 1], reached[n], path[n - 1])
  }
}

proof fn search_finds_every_stop(
  state: State,
  steps: [Step],
  variant: Name,
  start: Name,
  reached: [Arrivals],
  stops: [Stop],
) {
  require is_search(state, steps, variant, start, reached), reached.size == steps.size + 1
  require has_stops_before(state, steps, variant, reached, stops, steps.size)
  claim has_every_stop(state, steps, variant, start, stops)

  prove every path: List<Name> {
    if is_path(state, steps, variant, :any_links, start, path) {
      reached[path.size - 1].has(path[path.size - 1])
    }
  } by {
    path_is_reached(state, steps, variant, start, reached, path, path.size - 1)
  }
}

// With nothing to hold it up, a chain can take the step by a current link.
pub proof fn no_stop_means_step(state: State, step: Step, variant: Name, taken: Int, near: Name) {
  require has_stops_at(state, step, variant, [], taken, near)
  claim any far: Name { can_step(state, step, variant, :current_links, near, far) }

  prove not stops_at(state, step, variant, near, :no_link, none)
  prove every far: Name {
    not stops_at(state, step, variant, near, :other_variant, far)
      and not stops_at(state, step, variant, near, :condition_not_met, far)
      and not stops_at(state, step, variant, near, :suspect_link, far)
  }
}

proof fn no_stop_means_chain(
  state: State,
  steps: [Step],
  variant: Name,
  start: Name,
  reached: [Arrivals],
  n: Int,
  id: Name,
) {
  require is_search(state, steps, variant, start, reached), reached.size == steps.size + 1
  require has_stops_before(state, steps, variant, reached, [], steps.size)
  require 0 <= n <= steps.size, reached[n].has(id)
  claim has_chain(state, steps[n..], variant, :current_links, id)
  decreases steps.size - n

  if n < steps.size {
    no_stop_means_step(state, steps[n], variant, n, id)
    prove is_followed(state, steps[n], variant, reached[n], reached[n + 1], id)
    prove every far: Name {
      if can_step(state, steps[n], variant, :current_links, id, far) {
        has_chain(state, steps[n..][1..], variant, :current_links, far)
      }
    } by {
      no_stop_means_chain(state, steps, variant, start, reached, n + 1, far)
    }
  }
}
