// What a row's evidence has to be, in the terms that define its status. These call none of the code
// that they judge.
import ./coverage { can_follow, has_chain }
import ./link { LinkKey }
import ./model { Name, Step }
import ./state { State }

// The link by which the step would go from one item to another.
pub spec fn key_along(step: Step, near: Name, far: Name) -> LinkKey {
  if step.backward {
    LinkKey { link_type: step.link, from: far, to: near }
  } else {
    LinkKey { link_type: step.link, from: near, to: far }
  }
}

pub spec fn can_step(
  state: State,
  step: Step,
  variant: Name,
  allows_suspect: Bool,
  near: Name,
  far: Name,
) -> Bool {
  can_follow(state, step, variant, allows_suspect, key_along(step, near, far))
}

// `path` is the items of a chain from `start`, which has taken some or all of the steps.
pub spec fn is_path(
  state: State,
  steps: [Step],
  variant: Name,
  allows_suspect: Bool,
  start: Name,
  path: [Name],
) -> Bool {
  1 <= path.size <= steps.size + 1 and path[0] == start and every i in 0..path.size - 1 {
    can_step(state, steps[i], variant, allows_suspect, path[i], path[i + 1])
  }
}

// There's evidence exactly if the item has a complete chain. It is such a chain, and all of its
// links are current exactly if the item has one like that.
pub spec fn is_right_evidence(
  state: State,
  steps: [Step],
  variant: Name,
  start: Name,
  evidence: List<Name>?,
) -> Bool {
  path = evidence else return not has_chain(state, steps, variant, true, start)
  has_chain(state, steps, variant, true, start)
    and path.size == steps.size + 1
    and is_path(state, steps, variant, true, start, path)
    and is_path(state, steps, variant, false, start, path)
      == has_chain(state, steps, variant, false, start)
}
