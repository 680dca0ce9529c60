// What a status means once steps may have `every`, and when a link is open or held. These call none
// of the code that they judge.
import ./branches { WaiverUse }
import ./coverage { AllowedLinks, Grade, Status }
import ./link { LinkKey }
import ./model { Name, Step }
import ./state { State }
import ./terms { applies, can_follow, far_item, has_chain, key_along, near_item }
import ./trace_rules { has_every_stop, is_path, stops_at }
import ./tracing
import ./waiver { WaiverKey }

pub spec fn has_waiver(state: State, key: LinkKey, variant: Name) -> Bool {
  state.active_waivers.row(WaiverKey { link: key, variant }) is not none
}

pub spec fn is_branch(state: State, step: Step, variant: Name, key: LinkKey) -> Bool {
  key.link_type == step.link
    and state.links.row(key) is not none
    and applies(state, far_item(step, key), variant)
}

// Whether the item is covered over the steps from `at` on, or with `any_links`, at least suspect.
pub spec fn passes(
  state: State,
  steps: [Step],
  variant: Name,
  waivers: WaiverUse,
  allowed: AllowedLinks,
  at: Int,
  id: Name,
) -> Bool {
  decreases (max(steps.size - at, 0), 1)

  step = steps.get(at) else return true
  (any key: LinkKey {
    near_item(step, key) == id and branch_passes(state, steps, variant, waivers, allowed, at, key)
  })
    and (not step.every or every key: LinkKey {
      if near_item(step, key) == id and is_branch(state, step, variant, key) {
        branch_passes(state, steps, variant, waivers, allowed, at, key)
          or (waiver_counts(state, steps, variant, waivers, at, key)
            and not branch_passes(state, steps, variant, waivers, :any_links, at, key))
      }
    })
}

// The same for the branch that step `at` has along this link.
pub spec fn branch_passes(
  state: State,
  steps: [Step],
  variant: Name,
  waivers: WaiverUse,
  allowed: AllowedLinks,
  at: Int,
  key: LinkKey,
) -> Bool {
  decreases (max(steps.size - at, 0), 0)

  step = steps.get(at) else return false
  can_follow(state, step, variant, allowed, key)
    and passes(state, steps, variant, waivers, allowed, at + 1, far_item(step, key))
}

// A waiver doesn't count at step `at` while its link reaches an item that has the required values,
// and at which the next step has a gap.
pub spec fn waiver_counts(
  state: State,
  steps: [Step],
  variant: Name,
  waivers: WaiverUse,
  at: Int,
  key: LinkKey,
) -> Bool {
  decreases (max(steps.size - at, 0), 0)

  step = steps.get(at) else return false
  waivers == :with_waivers
    and has_waiver(state, key, variant)
    and not (can_follow(state, step, variant, :any_links, key)
      and has_gap(state, steps, variant, waivers, at + 1, far_item(step, key)))
}

// Step `at` has `every`, and an uncovered branch at this item with no waiver that counts.
pub spec fn has_gap(
  state: State,
  steps: [Step],
  variant: Name,
  waivers: WaiverUse,
  at: Int,
  id: Name,
) -> Bool {
  decreases (max(steps.size - at, 0), 1)

  step = steps.get(at) else return false
  step.every and any key: LinkKey {
    near_item(step, key) == id
      and is_branch(state, step, variant, key)
      and not branch_passes(state, steps, variant, waivers, :any_links, at, key)
      and not waiver_counts(state, steps, variant, waivers, at, key)
  }
}

pub spec fn has_status(
  state: State,
  steps: [Step],
  variant: Name,
  waivers: WaiverUse,
  at: Int,
  id: Name,
  status: Status,
) -> Bool {
  (status == :covered) == passes(state, steps, variant, waivers, :current_links, at, id)
    and (status != :uncovered) == passes(state, steps, variant, waivers, :any_links, at, id)
}

// Whether the item's status would be worse with no waivers.
pub spec fn needs_waivers(state: State, steps: [Step], variant: Name, id: Name) -> Bool {
  any allowed: AllowedLinks {
    passes(state, steps, variant, :with_waivers, allowed, 0, id)
      and not passes(state, steps, variant, :without_waivers, allowed, 0, id)
  }
}

pub spec fn is_right_grade(state: State, steps: [Step], variant: Name, grade: Grade) -> Bool {
  has_status(state, steps, variant, :with_waivers, 0, grade.id, grade.status)
    and grade.waived == needs_waivers(state, steps, variant, grade.id)
}

// There's evidence exactly if the item isn't uncovered. It's a complete chain that takes no branch
// which is worse than the item, and all of its links are current exactly if the item is covered.
pub spec fn bears_out_status(
  state: State,
  steps: [Step],
  variant: Name,
  start: Name,
  evidence: List<Name>?,
) -> Bool {
  path = evidence else return not passes(state, steps, variant, :with_waivers, :any_links, 0, start)
  is_covered = passes(state, steps, variant, :with_waivers, :current_links, 0, start)
  passes(state, steps, variant, :with_waivers, :any_links, 0, start)
    and path.size == steps.size + 1
    and is_path(state, steps, variant, :any_links, start, path)
    and is_path(state, steps, variant, :current_links, start, path) == is_covered
    and every at in 0..steps.size {
      branch_passes(
        state,
        steps,
        variant,
        :with_waivers,
        if is_covered { :current_links } else { :any_links },
        at,
        key_along(steps[at], path[at], path[at + 1]),
      )
    }
}

// Step `at` has `every`, and the link is a branch of it that isn't covered.
spec fn is_open_at(state: State, steps: [Step], variant: Name, at: Int, key: LinkKey) -> Bool {
  step = steps.get(at) else return false
  step.every
    and applies(state, near_item(step, key), variant)
    and is_branch(state, step, variant, key)
    and not branch_passes(state, steps, variant, :with_waivers, :current_links, at, key)
}

pub spec fn is_open_in_some_chain(state: State, key: LinkKey, variant: Name) -> Bool {
  any name: Name {
    state.model.chains.row(name) is some(chain)
      and any at in 0..chain.steps.size { is_open_at(state, chain.steps, variant, at, key) }
  }
}

// The link is open at step `at`, and has no waiver that counts there.
pub spec fn is_held_at(state: State, steps: [Step], variant: Name, at: Int, key: LinkKey) -> Bool {
  is_open_at(state, steps, variant, at, key)
    and not waiver_counts(state, steps, variant, :with_waivers, at, key)
}

pub spec fn is_held_along(state: State, steps: [Step], variant: Name, key: LinkKey) -> Bool {
  any at in 0..steps.size { is_held_at(state, steps, variant, at, key) }
}

// The link is held in the variant, at a step of some chain.
pub spec fn is_held(state: State, key: LinkKey, variant: Name) -> Bool {
  claim if result {
    state.links.row(key) is not none
      and applies(state, key.from, variant)
      and applies(state, key.to, variant)
  }

  any name: Name {
    state.model.chains.row(name) is some(chain) and is_held_along(state, chain.steps, variant, key)
  }
}

pub proof fn waivers_never_worsen(
  state: State,
  steps: [Step],
  variant: Name,
  allowed: AllowedLinks,
  at: Int,
  id: Name,
) {
  require 0 <= at <= steps.size
  claim if passes(state, steps, variant, :without_waivers, allowed, at, id) {
    passes(state, steps, variant, :with_waivers, allowed, at, id)
  }

  decreases steps.size - at

  if at < steps.size {
    prove every far: Name {
      if passes(state, steps, variant, :without_waivers, allowed, at + 1, far) {
        passes(state, steps, variant, :with_waivers, allowed, at + 1, far)
      }
    } by {
      waivers_never_worsen(state, steps, variant, allowed, at + 1, far)
    }
  }
}

// Rules 1 and 11. Whatever is waived, a covered item has a complete chain of current links, and a
// suspect one has a complete chain. With no `every`, that's all that it takes.
pub proof fn status_rests_on_a_chain(
  state: State,
  steps: [Step],
  variant: Name,
  waivers: WaiverUse,
  allowed: AllowedLinks,
  at: Int,
  id: Name,
) {
  require 0 <= at <= steps.size
  claim agrees_with_chain(state, steps, variant, waivers, allowed, at, id)
  decreases steps.size - at

  if at < steps.size {
    prove every far: Name {
      agrees_with_chain(state, steps, variant, waivers, allowed, at + 1, far)
    } by {
      status_rests_on_a_chain(state, steps, variant, waivers, allowed, at + 1, far)
    }
  }
}

spec fn agrees_with_chain(
  state: State,
  steps: [Step],
  variant: Name,
  waivers: WaiverUse,
  allowed: AllowedLinks,
  at: Size,
  id: Name,
) -> Bool {
  at <= steps.size
    and if passes(state, steps, variant, waivers, allowed, at, id) {
      has_chain(state, steps[at..], variant, allowed, id)
    } else {
      not has_chain(state, steps[at..], variant, allowed, id) or any step in steps { step.every }
    }
}

// Wherever a chain from this item gets to one that lacks a required value, such as a failed test,
// the link to that one is itself waived.
spec fn failures_are_waived(state: State, steps: [Step], variant: Name, at: Int, id: Name) -> Bool {
  decreases max(steps.size - at, 0)

  step = steps.get(at) else return true
  every key: LinkKey {
    if near_item(step, key) == id and is_branch(state, step, variant, key) {
      if can_follow(state, step, variant, :any_links, key) {
        failures_are_waived(state, steps, variant, at + 1, far_item(step, key))
      } else {
        has_waiver(state, key, variant)
      }
    }
  }
}

// The harm in rule 10, however waivers are counted.
pub proof fn covered_hides_no_failure(state: State, steps: [Step], variant: Name, id: Name) {
  require every step in steps { step.every }
  require passes(state, steps, variant, :with_waivers, :current_links, 0, id)
  claim failures_are_waived(state, steps, variant, 0, id)

  covered_is_enough(state, steps, variant, 0, id)
  no_gap_hides_no_failure(state, steps, variant, 0, id)
}

proof fn covered_is_enough(state: State, steps: [Step], variant: Name, at: Int, id: Name) {
  require 0 <= at <= steps.size
    and passes(state, steps, variant, :with_waivers, :current_links, at, id)
  claim passes(state, steps, variant, :with_waivers, :any_links, at, id)
  decreases steps.size - at

  if at < steps.size {
    prove every far: Name {
      if passes(state, steps, variant, :with_waivers, :current_links, at + 1, far) {
        passes(state, steps, variant, :with_waivers, :any_links, at + 1, far)
      }
    } by {
      covered_is_enough(state, steps, variant, at + 1, far)
    }
  }
}

proof fn no_gap_hides_no_failure(state: State, steps: [Step], variant: Name, at: Int, id: Name) {
  require every step in steps { step.every }
  require 0 <= at <= steps.size and not has_gap(state, steps, variant, :with_waivers, at, id)
  claim failures_are_waived(state, steps, variant, at, id)
  decreases steps.size - at

  if at < steps.size {
    prove every far: Name {
      if not has_gap(state, steps, variant, :with_waivers, at + 1, far) {
        failures_are_waived(state, steps, variant, at + 1, far)
      }
    } by {
      no_gap_hides_no_failure(state, steps, variant, at + 1, far)
    }
  }
}

// Rule 11. Other variants' waivers make no difference.
pub proof fn waivers_stay_in_their_variant(
  one: State,
  other: State,
  steps: [Step],
  variant: Name,
  at: Int,
  id: Name,
) {
  require identical(one.items, other.items) and identical(one.links, other.links)
  require every key: LinkKey {
    has_waiver(one, key, variant) == has_waiver(other, key, variant)
  }

  require 0 <= at <= steps.size
  claim are_graded_alike(one, other, steps, variant, at, id)
  decreases steps.size - at

  if at < steps.size {
    prove every far: Name { are_graded_alike(one, other, steps, variant, at + 1, far) } by {
      waivers_stay_in_their_variant(one, other, steps, variant, at + 1, far)
    }

    prove every key: LinkKey {
      waiver_counts(one, steps, variant, :with_waivers, at, key)
        == waiver_counts(other, steps, variant, :with_waivers, at, key)
    }

    prove every key: LinkKey {
      every allowed: AllowedLinks {
        branch_passes(one, steps, variant, :with_waivers, allowed, at, key)
          == branch_passes(other, steps, variant, :with_waivers, allowed, at, key)
      }
    }
  }
}

spec fn are_graded_alike(
  one: State,
  other: State,
  steps: [Step],
  variant: Name,
  at: Int,
  id: Name,
) -> Bool {
  has_gap(one, steps, variant, :with_waivers, at, id)
      == has_gap(other, steps, variant, :with_waivers, at, id)
    and every allowed: AllowedLinks {
      passes(one, steps, variant, :with_waivers, allowed, at, id)
        == passes(other, steps, variant, :with_waivers, allowed, at, id)
    }
}

// Rule 6. With no stop on any of its chains, the item at the end of `path` is covered from there
// on.
pub proof fn no_stop_means_covered(
  state: State,
  steps: [Step],
  variant: Name,
  start: Name,
  path: List<Name>,
) {
  require steps.size <= 10 and has_every_stop(state, steps, variant, start, [])
  require is_path(state, steps, variant, :any_links, start, path)
  claim passes(
    state,
    steps,
    variant,
    :with_waivers,
    :current_links,
    path.size - 1,
    path[path.size - 1],
  )
  decreases steps.size + 1 - path.size

  at = path.size - 1
  if at < steps.size {
    (step, id) = (steps[at], path[at])
    tracing.no_stop_means_step(state, step, variant, at, id)
    prove every key: LinkKey {
      if near_item(step, key) == id and is_branch(state, step, variant, key) {
        branch_passes(state, steps, variant, :with_waivers, :current_links, at, key)
      }
    } by {
      far = far_item(step, key)
      prove not stops_at(state, step, variant, id, :condition_not_met, far)
      prove not stops_at(state, step, variant, id, :suspect_link, far)
      no_stop_means_covered(state, steps, variant, start, path + [far])
    }
  }
}
