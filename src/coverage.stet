// Which items lead to the evidence that a chain requires, for one product variant.
import json { Json }
import ./branch_rules { is_right_grade, passes }
import ./branches
import ./link { LinkKey }
import ./model { Chain, Name, Step }
import ./state { State }
import ./terms { can_follow, has_chain }

// An item is covered if it has a complete chain of current links, and suspect if each of its
// complete chains has a suspect link. A step with `every` asks for more (branches.stet).
pub type Status = covered | suspect | uncovered
pub Status is Json

// It's `waived` if its status would be worse with no waivers.
pub data Grade { id: Name, status: Status, waived: Bool = false }

// Whether a chain has to keep to current links, as a covered item's does, or may take suspect ones
// too.
pub type AllowedLinks = current_links | any_links

pub proof fn current_chain_is_complete(state: State, steps: [Step], variant: Name, id: Name) {
  claim if has_chain(state, steps, variant, :current_links, id) {
    has_chain(state, steps, variant, :any_links, id)
  }

  if steps.size > 0 {
    prove every next: Name {
      if has_chain(state, steps[1..], variant, :current_links, next) {
        has_chain(state, steps[1..], variant, :any_links, next)
      }
    } by {
      current_chain_is_complete(state, steps[1..], variant, next)
    }
  }
}

// The harm, however the links run: a variant is never passed with no final evidence of its own,
// such as a passing test.
pub proof fn no_chain_without_evidence(state: State, steps: [Step], variant: Name, id: Name) {
  require steps.size > 0
  require every other: Name {
    not is_evidence(state, steps[steps.size - 1], variant, other)
  }

  claim not has_chain(state, steps, variant, :current_links, id)

  if steps.size > 1 {
    prove every next: Name {
      not has_chain(state, steps[1..], variant, :current_links, next)
    } by {
      no_chain_without_evidence(state, steps[1..], variant, next)
    }
  }
}

spec fn is_evidence(state: State, last_step: Step, variant: Name, id: Name) -> Bool {
  found = state.items.row(id) else return false
  found.content.variants.has(variant)
    and every name, value in last_step.requires { found.content.fields.get(name) == value }
}

pub spec fn belongs_in_table(state: State, chain: Chain, variant: Name, id: Name) -> Bool {
  state.items.row(id) is some(found)
    and found.item_type == chain.start
    and found.content.variants.has(variant)
}

// Grades each item that has the chain's first type and applies to the variant, in order of id.
pub fn grade_items(state: State, chain: Chain, variant: Name) -> List<Grade> {
  claim every grade in result { is_right_grade(state, chain.steps, variant, grade) }

  claim chain.has_every_step() or every grade in result {
    (grade.status == :covered) == has_chain(state, chain.steps, variant, :current_links, grade.id)
  }

  claim chain.has_every_step() or every grade in result {
    (grade.status == :suspect)
      == (has_chain(state, chain.steps, variant, :any_links, grade.id)
        and not has_chain(state, chain.steps, variant, :current_links, grade.id))
  }

  // No item is left out of the table or counted twice, and they come in order.
  claim every id: Name {
    result.any(grade => grade.id == id) == belongs_in_table(state, chain, variant, id)
  }

  claim every i in 0..result.size {
    every j in 0..i { result[j].id < result[i].id }
  }

  ids = state.items.all().keys().filter(id => is_listed(state, chain, variant, id))
  if chain.has_every_step() { return branches.grade(state, chain.steps, variant, ids) }

  // One complete chain is enough, and sets of items find that faster.
  by_current_links = complete_from(state, chain.steps, variant, :current_links)
  by_any_links = complete_from(state, chain.steps, variant, :any_links)

  prove every id: Name {
    every waivers: branches.WaiverUse {
      passes(state, chain.steps, variant, waivers, :current_links, 0, id)
          == by_current_links.has(id)
        and passes(state, chain.steps, variant, waivers, :any_links, 0, id)
          == (by_current_links.has(id) or by_any_links.has(id))
    }
  } by {
    branch_rules.status_rests_on_a_chain(
      state,
      chain.steps,
      variant,
      waivers,
      :current_links,
      0,
      id,
    )
    branch_rules.status_rests_on_a_chain(state, chain.steps, variant, waivers, :any_links, 0, id)
    current_chain_is_complete(state, chain.steps, variant, id)
  }

  ids.map(id => Grade {
    id,
    status: if by_current_links.has(id) {
      :covered
    } else if by_any_links.has(id) {
      :suspect
    } else {
      :uncovered
    },
  })
}

fn is_listed(state: State, chain: Chain, variant: Name, id: Name) -> Bool {
  claim result == belongs_in_table(state, chain, variant, id)

  state.items.read(id, found => found.item_type == chain.start and found.applies_to(variant))
    == true
}

// Returns the items from which all of `steps` can be followed. It works back from the last step,
// so each step looks at a link once, however many chains pass through it.
fn complete_from(state: State, steps: [Step], variant: Name, allowed: AllowedLinks) -> Set<Name> {
  require not steps.is_empty()
  claim terminates
  claim every id: Name {
    result.has(id) == has_chain(state, steps, variant, allowed, id)
  }

  step = steps[0]
  is_last = steps.size == 1
  onward = if is_last {
    Set<Name>()
  } else {
    // allow(deep-input): a chain has at most 10 steps.
    complete_from(state, steps[1..], variant, allowed)
  }

  var starts = Set<Name>()
  keys = state.links.all_with_key(it => it.link_type, step.link).keys()
  prove every key in keys { key.link_type == step.link }
  prove every key: LinkKey {
    if can_follow(state, step, variant, allowed, key) { keys.has(key) }
  }

  for done, key in keys {
    invariant every id in starts { has_chain(state, steps, variant, allowed, id) }
    invariant every earlier in keys[..done] {
      if can_follow(state, step, variant, allowed, earlier)
          and has_chain(
            state,
            steps[1..],
            variant,
            allowed,
            if step.backward { earlier.from } else { earlier.to },
          ) {
        starts.has(if step.backward { earlier.to } else { earlier.from })
      }
    }

    (near, far) = key.ends_along(step)
    if starts.has(near) or (not is_last and not onward.has(far)) { continue }
    if is_usable(state, step, variant, allowed, key) { starts.add(near) }
  }

  starts
}

fn is_usable(state: State, step: Step, variant: Name, allowed: AllowedLinks, key: LinkKey) -> Bool {
  claim if key.link_type == step.link { result == can_follow(state, step, variant, allowed, key) }

  (_, far) = key.ends_along(step)
  state.links.read(key, stored => allowed == :any_links or not stored.is_suspect()) == true
    and state.items.read(far, found => found.applies_to(variant) and found.meets(step.requires))
      == true
}

// The waived items count under their status too.
pub data Totals { total: Int, covered: Int, suspect: Int, uncovered: Int, waived: Int }
pub Totals is Json

pub fn add_up(grades: [Grade]) -> Totals {
  claim result.covered + result.suspect + result.uncovered == result.total == grades.size
  claim result.covered == grades.count(grade => grade.status == :covered)
  claim result.suspect == grades.count(grade => grade.status == :suspect)
  claim result.uncovered == grades.count(grade => grade.status == :uncovered)
  claim result.waived == grades.count(grade => grade.waived)

  Totals {
    total: grades.size,
    covered: grades.count(grade => grade.status == :covered),
    suspect: grades.count(grade => grade.status == :suspect),
    uncovered: grades.count(grade => grade.status == :uncovered),
    waived: grades.count(grade => grade.waived),
  }
}
