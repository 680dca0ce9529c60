// Grades an item by its branches, for the chains in which some step needs every one of them.
import server/http
import ./coverage { Grade, Status }
import ./link { LinkKey }
import ./model { Name, Step }
import ./refusal
import ./state { State }
import ./waiver { WaiverKey }

// For the routes that ask whether a link is open, which can take a pass over the links for each
// later step of a chain.
pub const route_options = http.Options { cpu: 30s }

// The statuses that have been worked out, by the number of steps taken and the item reached. With
// these, each step looks at a link once, however many chains pass through it.
pub type Known = Map<(Int, Name), Status>

fn better(a: Status, b: Status) -> Status {
  if a == :covered or b == :uncovered { a } else { b }
}

fn worse(a: Status, b: Status) -> Status {
  if a == :covered or b == :uncovered { b } else { a }
}

// The links by which the step leaves this item.
fn links_from(state: State, step: Step, id: Name) -> List<LinkKey> {
  state.links
    .all_with_key(it => it.item, id)
    .keys()
    .filter(key => key.link_type == step.link and key.ends_along(step).0 == id)
}

// The item's status over the steps from `at` on. Leaving out an uncovered branch can't change which
// is best, so waivers matter only to a step with `every`.
fn item_status(
  state: State,
  steps: [Step],
  variant: Name,
  uses_waivers: Bool,
  at: Int,
  id: Name,
  edit known: Known,
) -> Status {
  require 0 <= at <= steps.size
  claim terminates
  decreases (steps.size - at, 1)

  if at == steps.size { return :covered }
  if known.get((at, id)) is some(status) { return status }

  step = steps[at]
  var best = Status.uncovered, worst = Status.covered
  for key in links_from(state, step, id) {
    // allow(deep-input): a chain has at most 10 steps.
    branch = branch_status(state, steps, variant, uses_waivers, at, key, edit known) else continue
    if branch == :uncovered and uses_waivers and is_waived(state, key, variant) { continue }

    best = better(best, branch)
    worst = worse(worst, branch)
    is_settled = if step.every { worst == :uncovered } else { best == :covered }
    if is_settled { break }
  }

  // With no branch left, it's `best` that is uncovered.
  status = if step.every { worse(best, worst) } else { best }
  known[(at, id)] = status
  status
}

// The status of the branch that step `at` has along this link. There's none if the item that it
// reaches doesn't apply to the variant.
fn branch_status(
  state: State,
  steps: [Step],
  variant: Name,
  uses_waivers: Bool,
  at: Int,
  key: LinkKey,
  edit known: Known,
) -> Status? {
  require 0 <= at < steps.size
  decreases (steps.size - at, 0)

  step = steps[at]
  (_, far) = key.ends_along(step)
  (applies, meets) = state.items.read(
    far,
    found => (found.applies_to(variant), found.meets(step.requires)),
  ) else panic("a linked item can't be deleted")
  if not applies { return none }
  if not meets { return :uncovered }

  onward = item_status(state, steps, variant, uses_waivers, at + 1, far, edit known)
  if state.links.read(key, stored => stored.is_suspect()) == true {
    worse(onward, :suspect)
  } else {
    onward
  }
}

pub fn grade(state: State, steps: [Step], variant: Name, ids: [Name]) -> List<Grade> {
  var known = Known(), known_unwaived = Known(), grades = List<Grade>()
  for id in ids {
    status = item_status(state, steps, variant, true, 0, id, edit known)

    // Waivers never make a status worse, so one that differs without them is worse.
    waived = status != :uncovered
      and status != item_status(state, steps, variant, false, 0, id, edit known_unwaived)
    grades.push(Grade { id, status, waived })
  }

  grades
}

// A complete chain from the item, unless it's uncovered. At each item it takes a branch that has
// that item's own status, so a suspect row's evidence leads to a suspect link.
pub fn evidence_from(
  state: State,
  steps: [Step],
  variant: Name,
  start: Name,
  edit known: Known,
) -> List<Name>? {
  if item_status(state, steps, variant, true, 0, start, edit known) == :uncovered { return none }

  var path: List<Name> = [start]
  for at in 0..steps.size {
    path.push(next_item(state, steps, variant, at, path[at], edit known))
  }

  path
}

fn next_item(
  state: State,
  steps: [Step],
  variant: Name,
  at: Int,
  id: Name,
  edit known: Known,
) -> Name {
  status = item_status(state, steps, variant, true, at, id, edit known)
  for key in links_from(state, steps[at], id) {
    if branch_status(state, steps, variant, true, at, key, edit known) == status {
      return key.ends_along(steps[at]).1
    }
  }

  panic("an item that isn't uncovered has the status of one of its branches")
}

// Fails unless an engineer may take these links out of these variants.
pub fn check_can_take(state: State, keys: [LinkKey], variants: [Name]) {
  if find_unwaived(state, keys, variants) is some(key) { fail refusal.open_branch(key.path()) }
}

// One of these links that's open in one of these variants, and has no active waiver there.
pub fn find_unwaived(state: State, keys: [LinkKey], variants: [Name]) -> LinkKey? {
  for chain in state.model.chains.all().values() {
    if not chain.has_every_step() { continue }

    for variant in variants {
      if find_unwaived_in(state, chain.steps, variant, keys) is some(key) { return key }
    }
  }

  none
}

fn find_unwaived_in(state: State, steps: [Step], variant: Name, keys: [LinkKey]) -> LinkKey? {
  var known = Known()
  for key in keys {
    if not is_waived(state, key, variant) and is_open_in(state, steps, variant, key, edit known) {
      return key
    }
  }

  none
}

// Whether the link is a branch, not covered, of one of these steps that has `every`.
fn is_open_in(state: State, steps: [Step], variant: Name, key: LinkKey, edit known: Known) -> Bool {
  for at, step in steps {
    if not step.every or step.link != key.link_type { continue }

    (near, _) = key.ends_along(step)
    if state.items.read(near, found => found.applies_to(variant)) == true
        and branch_status(state, steps, variant, true, at, key, edit known) is some(status)
        and status != :covered {
      return true
    }
  }

  false
}

fn is_waived(state: State, key: LinkKey, variant: Name) -> Bool {
  state.active_waivers.has(WaiverKey { link: key, variant })
}
