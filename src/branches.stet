// Grades an item by its branches, for the chains in which some step needs every one of them.
//
// A link is open if it's a branch of such a step, and isn't covered. It's held if it's open and has
// no waiver that counts. So a held link may have an active waiver.
import server/http
import ./branch_rules {
  bears_out_status, branch_passes, is_held, is_held_along, is_held_at, has_gap, has_status,
  has_waiver, is_branch, is_open_in_some_chain, is_right_grade, passes, waiver_counts,
  waivers_never_worsen,
}
import ./coverage { AllowedLinks, Grade, Status }
import ./link { LinkKey }
import ./model { Name, Step }
import ./refusal
import ./state { State }
import ./terms { key_along, near_item }
import ./trace_rules { can_step }
import ./waiver { WaiverKey }

// For the routes that ask whether a link is open, which can take a pass over the links for each
// later step of a chain.
pub const route_options = http.Options { cpu: 30s }

// A row is graded both ways, to tell whether it's `waived`.
pub type WaiverUse = with_waivers | without_waivers

// How an item fares over the remaining steps. It has a gap if the first of those has `every`, and
// an uncovered branch with no waiver that counts. A waiver of a link to the item then doesn't
// count.
data Standing { status: Status, has_gap: Bool = false }

// The standings that have been worked out, by the number of steps taken and the item reached. With
// these, each step looks at a link once, however many chains pass through it.
pub type Known = Map<(Int, Name), Standing>

spec fn is_right(
  known: Known,
  state: State,
  steps: [Step],
  variant: Name,
  waivers: WaiverUse,
) -> Bool {
  every at: Int {
    every id: Name {
      if known.get((at, id)) is some(standing) {
        has_status(state, steps, variant, waivers, at, id, standing.status)
          and standing.has_gap == has_gap(state, steps, variant, waivers, at, id)
      }
    }
  }
}

spec fn is_enough(status: Status, allowed: AllowedLinks) -> Bool {
  status == :covered or (allowed == :any_links and status == :suspect)
}

fn better(a: Status, b: Status) -> Status {
  if a == :covered or b == :uncovered { a } else { b }
}

fn worse(a: Status, b: Status) -> Status {
  if a == :covered or b == :uncovered { b } else { a }
}

// The links by which the step leaves this item.
fn links_from(state: State, step: Step, id: Name) -> List<LinkKey> {
  claim every key: LinkKey {
    result.has(key)
      == (state.links.row(key) is not none
        and key.link_type == step.link
        and near_item(step, key) == id)
  }

  state.links
    .all_with_key(it => it.item, id)
    .keys()
    .filter(key => key.link_type == step.link and key.ends_along(step).0 == id)
}

// The item's standing over the steps from `at` on. Leaving out an uncovered branch can't change
// which is best, so waivers matter only to a step with `every`.
fn item_standing(
  state: State,
  steps: [Step],
  variant: Name,
  waivers: WaiverUse,
  at: Int,
  id: Name,
  edit known: Known,
) -> Standing {
  require 0 <= at <= steps.size
  proved require is_right(known, state, steps, variant, waivers)
  claim is_right(known, state, steps, variant, waivers)
  claim has_status(state, steps, variant, waivers, at, id, result.status)
  claim result.has_gap == has_gap(state, steps, variant, waivers, at, id)
  claim terminates
  decreases (steps.size - at, 1)

  if at == steps.size { return Standing { status: :covered } }
  if known.get((at, id)) is some(standing) { return standing }

  step = steps[at]
  var best = Status.uncovered, worst = Status.covered
  keys = links_from(state, step, id)
  for done, key in keys {
    invariant every allowed: AllowedLinks {
      is_enough(best, allowed) == any earlier in keys[..done] {
        branch_passes(state, steps, variant, waivers, allowed, at, earlier)
      }
    }

    invariant every allowed: AllowedLinks {
      is_enough(worst, allowed) == every earlier in keys[..done] {
        not is_branch(state, step, variant, earlier)
          or branch_passes(state, steps, variant, waivers, allowed, at, earlier)
          or (waiver_counts(state, steps, variant, waivers, at, earlier)
            and not branch_passes(state, steps, variant, waivers, :any_links, at, earlier))
      }
    }

    // allow(deep-input): a chain has at most 10 steps.
    branch = branch_standing(state, steps, variant, waivers, at, key, edit known) else continue
    can_waive = waivers == :with_waivers and branch.status == :uncovered and not branch.has_gap
    if can_waive and is_waived(state, key, variant) { continue }

    best = better(best, branch.status)
    worst = worse(worst, branch.status)
    is_settled = if step.every { worst == :uncovered } else { best == :covered }
    if is_settled { break }
  }

  // With no branch left, it's `best` that is uncovered.
  status = if step.every { worse(best, worst) } else { best }
  standing = Standing { status, has_gap: step.every and worst == :uncovered }
  prove standing.has_gap == has_gap(state, steps, variant, waivers, at, id)
  prove has_status(state, steps, variant, waivers, at, id, status)
  known[(at, id)] = standing
  standing
}

// The standing of the branch that step `at` has along this link. There's none if the item that it
// reaches doesn't apply to the variant.
fn branch_standing(
  state: State,
  steps: [Step],
  variant: Name,
  waivers: WaiverUse,
  at: Int,
  key: LinkKey,
  edit known: Known,
) -> Standing? {
  require 0 <= at < steps.size
  proved require is_right(known, state, steps, variant, waivers)
  claim is_right(known, state, steps, variant, waivers)
  claim if key.link_type == steps[at].link and state.links.row(key) is not none {
    (result is not none) == is_branch(state, steps[at], variant, key)
      and every allowed: AllowedLinks {
        is_enough(result?.status else :uncovered, allowed)
          == branch_passes(state, steps, variant, waivers, allowed, at, key)
      }
  }

  claim if is_branch(state, steps[at], variant, key) and result is some(branch) {
    waiver_counts(state, steps, variant, waivers, at, key)
      == (waivers == :with_waivers and has_waiver(state, key, variant) and not branch.has_gap)
  }

  decreases (steps.size - at, 0)

  step = steps[at]
  (_, far) = key.ends_along(step)
  (applies, meets) = state.items.read(
    far,
    found => (found.applies_to(variant), found.meets(step.requires)),
  ) else panic("a linked item can't be deleted")
  if not applies { return none }
  if not meets { return Standing { status: :uncovered } }

  onward = item_standing(state, steps, variant, waivers, at + 1, far, edit known)
  if state.links.read(key, stored => stored.is_suspect()) == true {
    Standing { ..onward, status: worse(onward.status, :suspect) }
  } else {
    onward
  }
}

pub fn grade(state: State, steps: [Step], variant: Name, ids: [Name]) -> List<Grade> {
  claim result.size == ids.size and every i in 0..ids.size { result[i].id == ids[i] }
  claim every graded in result { is_right_grade(state, steps, variant, graded) }

  var known = Known(), known_without_waivers = Known(), grades = List<Grade>()
  for id in ids {
    status = item_standing(state, steps, variant, :with_waivers, 0, id, edit known).status

    // Waivers never make a status worse, so one that differs without them is worse.
    proof waivers_never_worsen(state, steps, variant, :current_links, 0, id)
    var waived = false
    if status != :uncovered {
      bare =
        item_standing(state, steps, variant, :without_waivers, 0, id, edit known_without_waivers)
      waived = bare.status != status
    }

    grades.push(Grade { id, status, waived })
  }

  grades
}

// A complete chain from the item, unless it's uncovered. At each item it takes a branch that has
// that item's own status, so a suspect row's evidence leads to a suspect link.
pub fn evidence_from(
  state: State,
  steps: [Step],
  variant: Name,
  start: Name,
  edit known: Known,
) -> List<Name>? {
  proved require is_right(known, state, steps, variant, :with_waivers)
  claim is_right(known, state, steps, variant, :with_waivers)
  claim bears_out_status(state, steps, variant, start, result)

  standing = item_standing(state, steps, variant, :with_waivers, 0, start, edit known)
  if standing.status == :uncovered { return none }

  var path: List<Name> = [start]
  spec is_covered = passes(state, steps, variant, :with_waivers, :current_links, 0, start)
  for at in 0..steps.size {
    invariant path.size == at + 1 and path[0] == start
    invariant passes(state, steps, variant, :with_waivers, :any_links, at, path[at])
    invariant is_covered
      == (passes(state, steps, variant, :with_waivers, :current_links, at, path[at])
        and every i in 0..at {
          can_step(state, steps[i], variant, :current_links, path[i], path[i + 1])
        })

    invariant every i in 0..at {
      can_step(state, steps[i], variant, :any_links, path[i], path[i + 1])
        and branch_passes(
          state,
          steps,
          variant,
          :with_waivers,
          if is_covered { :current_links } else { :any_links },
          i,
          key_along(steps[i], path[i], path[i + 1]),
        )
    }

    path.push(next_item(state, steps, variant, at, path[at], edit known))
  }

  path
}

fn next_item(
  state: State,
  steps: [Step],
  variant: Name,
  at: Int,
  id: Name,
  edit known: Known,
) -> Name {
  require 0 <= at < steps.size
  proved require is_right(known, state, steps, variant, :with_waivers)
  claim is_right(known, state, steps, variant, :with_waivers)
  claim every allowed: AllowedLinks {
    branch_passes(
      state,
      steps,
      variant,
      :with_waivers,
      allowed,
      at,
      key_along(steps[at], id, result),
    ) == passes(state, steps, variant, :with_waivers, allowed, at, id)
  }

  status = item_standing(state, steps, variant, :with_waivers, at, id, edit known).status
  for key in links_from(state, steps[at], id) {
    branch = branch_standing(state, steps, variant, :with_waivers, at, key, edit known)
    if branch?.status == status { return key.ends_along(steps[at]).1 }
  }

  panic("an item that isn't uncovered has the status of one of its branches")
}

// Fails if one of these links is held in one of these variants, so that an engineer can't take it
// out.
pub fn check_can_take(state: State, keys: [LinkKey], variants: [Name]) {
  claim succeeds == every key in keys {
    every variant in variants { not is_held(state, key, variant) }
  }

  if find_held(state, keys, variants) is some(key) { fail refusal.open_branch(key.path()) }
}

// Whether a link with no active waiver is open. For such a link, that's the same as being held.
pub fn is_open(state: State, key: LinkKey, variant: Name) -> Bool {
  proved require not has_waiver(state, key, variant)
  claim result == is_open_in_some_chain(state, key, variant)
    and result == is_held(state, key, variant)

  find_held(state, [key], [variant]) is not none
}

// One of these links that's held in one of these variants.
pub fn find_held(state: State, keys: [LinkKey], variants: [Name]) -> LinkKey? {
  claim if result is some(key) {
    keys.has(key) and any variant in variants { is_held(state, key, variant) }
  } else {
    every key in keys {
      every variant in variants { not is_held(state, key, variant) }
    }
  }

  chains = state.model.chains.all().to_list()
  for done, (_, chain) in chains {
    invariant every (_, earlier) in chains[..done] {
      every variant in variants { none_is_held(state, earlier.steps, variant, keys) }
    }

    if not chain.has_every_step() { continue }

    for variant in variants {
      if find_held_in(state, chain.steps, variant, keys) is some(key) { return key }
    }
  }

  none
}

spec fn none_is_held(state: State, steps: [Step], variant: Name, keys: [LinkKey]) -> Bool {
  every key in keys { not is_held_along(state, steps, variant, key) }
}

fn find_held_in(state: State, steps: [Step], variant: Name, keys: [LinkKey]) -> LinkKey? {
  claim if result is some(key) {
    keys.has(key) and is_held_along(state, steps, variant, key)
  } else {
    none_is_held(state, steps, variant, keys)
  }

  var known = Known()
  for key in keys {
    if is_held_in(state, steps, variant, key, edit known) { return key }
  }

  none
}

// Whether the link is held at one of these steps.
fn is_held_in(state: State, steps: [Step], variant: Name, key: LinkKey, edit known: Known) -> Bool {
  proved require is_right(known, state, steps, variant, :with_waivers)
  claim is_right(known, state, steps, variant, :with_waivers)
  claim result == is_held_along(state, steps, variant, key)

  if not state.links.has(key) { return false }

  waived = is_waived(state, key, variant)
  for at, step in steps {
    invariant every earlier in 0..at { not is_held_at(state, steps, variant, earlier, key) }

    if not step.every or step.link != key.link_type { continue }

    // There can be no gap, so this saves following the rest of the chain.
    if waived and steps.get(at + 1)?.every != true { continue }

    (near, _) = key.ends_along(step)
    if state.items.read(near, found => found.applies_to(variant)) == true
        and branch_standing(state, steps, variant, :with_waivers, at, key, edit known)
          is some(branch)
        and branch.status != :covered
        and (branch.has_gap or not waived) {
      return true
    }
  }

  false
}

fn is_waived(state: State, key: LinkKey, variant: Name) -> Bool {
  state.active_waivers.has(WaiverKey { link: key, variant })
}
