// What a row's evidence and stops have to be, in the terms that define its status. These call none
// of the code that they judge.
import ./coverage { AllowedLinks }
import ./model { Name, Step }
import ./state { State }
import ./terms { applies, can_follow, has_chain, key_along }
import ./tracing { Reason, Stop }

pub spec fn can_step(
  state: State,
  step: Step,
  variant: Name,
  allowed: AllowedLinks,
  near: Name,
  far: Name,
) -> Bool {
  can_follow(state, step, variant, allowed, key_along(step, near, far))
}

// `path` is the items of a chain from `start`, which has taken some or all of the steps.
pub spec fn is_path(
  state: State,
  steps: [Step],
  variant: Name,
  allowed: AllowedLinks,
  start: Name,
  path: [Name],
) -> Bool {
  1 <= path.size <= steps.size + 1 and path[0] == start and every i in 0..path.size - 1 {
    can_step(state, steps[i], variant, allowed, path[i], path[i + 1])
  }
}

// There's evidence exactly if the item has a complete chain. It is such a chain, and all of its
// links are current exactly if the item has one like that.
pub spec fn is_right_evidence(
  state: State,
  steps: [Step],
  variant: Name,
  start: Name,
  evidence: List<Name>?,
) -> Bool {
  path = evidence else return not has_chain(state, steps, variant, :any_links, start)
  has_chain(state, steps, variant, :any_links, start)
    and path.size == steps.size + 1
    and is_path(state, steps, variant, :any_links, start, path)
    and is_path(state, steps, variant, :current_links, start, path)
      == has_chain(state, steps, variant, :current_links, start)
}

spec fn is_linked(state: State, step: Step, near: Name, far: Name) -> Bool {
  state.links.row(key_along(step, near, far)) is not none and state.items.row(far) is not none
}

// Whether this is a reason that a chain which has got to `near` can't take the step as it should.
pub spec fn stops_at(
  state: State,
  step: Step,
  variant: Name,
  near: Name,
  reason: Reason,
  linked_item: Name?,
) -> Bool {
  far = linked_item
    else return reason == :no_link and every other: Name { not is_linked(state, step, near, other) }
  is_linked(state, step, near, far) and match reason {
    :no_link => false
    :other_variant => every other: Name {
      not (is_linked(state, step, near, other) and applies(state, other, variant))
    }
    :condition_not_met =>
      applies(state, far, variant) and not can_step(state, step, variant, :any_links, near, far)
    :suspect_link => can_step(state, step, variant, :any_links, near, far)
      and not can_step(state, step, variant, :current_links, near, far)
  }
}

// A chain from `start` takes the stop's path, and its next step is held up for the stop's reason.
pub spec fn is_true_stop(
  state: State,
  steps: [Step],
  variant: Name,
  start: Name,
  stop: Stop,
) -> Bool {
  taken = stop.path.size - 1
  step = steps.get(taken) else return false
  is_path(state, steps, variant, :any_links, start, stop.path)
    and stop.link_type == step.link
    and stops_at(state, step, variant, stop.path[taken], stop.reason, stop.linked_item)
}

pub spec fn has_stop(
  stops: [Stop],
  taken: Int,
  near: Name,
  reason: Reason,
  linked_item: Name?,
) -> Bool {
  any stop in stops {
    stop.path.size == taken + 1
      and stop.path.get(taken) == near
      and stop.reason == reason
      and stop.linked_item == linked_item
  }
}

// `stops` has every reason that holds up a chain which has got to `near` in `taken` steps.
pub spec fn has_stops_at(
  state: State,
  step: Step,
  variant: Name,
  stops: [Stop],
  taken: Int,
  near: Name,
) -> Bool {
  every reason: Reason {
    every linked_item: Name? {
      if stops_at(state, step, variant, near, reason, linked_item) {
        has_stop(stops, taken, near, reason, linked_item)
      }
    }
  }
}

// `stops` shows where each incomplete chain from `start` stops.
pub spec fn has_every_stop(
  state: State,
  steps: [Step],
  variant: Name,
  start: Name,
  stops: [Stop],
) -> Bool {
  every path: List<Name> {
    if is_path(state, steps, variant, :any_links, start, path) and path.size <= steps.size {
      has_stops_at(state, steps[path.size - 1], variant, stops, path.size - 1, path[path.size - 1])
    }
  }
}
