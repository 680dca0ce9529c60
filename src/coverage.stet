// Which items lead to the evidence that a chain requires, for one product variant.
import json { Json }
import ./model { Chain, Name, Step }
import ./state { State }

// An item is covered if it has a complete chain of current links, and suspect if each of its
// complete chains has a suspect link.
pub type Status = covered | suspect | uncovered
pub Status is Json

pub data Grade { id: Name, status: Status }

// Grades each item that has the chain's first type and applies to the variant, in order of id.
pub fn grade_items(state: State, chain: Chain, variant: Name) -> List<Grade> {
  by_current_links = complete_from(state, chain.steps, variant, allows_suspect: false)
  by_any_links = complete_from(state, chain.steps, variant, allows_suspect: true)

  state.items.all()
    .keys()
    .filter(
      id => state.items.read(
        id,
        found => found.item_type == chain.start and found.applies_to(variant),
      ) == true
    )
    .map(id => Grade {
      id,
      status: if by_current_links.has(id) {
        :covered
      } else if by_any_links.has(id) {
        :suspect
      } else {
        :uncovered
      },
    })
}

// Returns the items from which all of `steps` can be followed. It works back from the last step,
// so each step looks at a link once, however many chains pass through it.
fn complete_from(state: State, steps: [Step], variant: Name, allows_suspect: Bool) -> Set<Name> {
  require not steps.is_empty()

  step = steps[0]
  is_last = steps.size == 1
  onward = if is_last {
    Set<Name>()
  } else {
    complete_from(state, steps[1..], variant, allows_suspect)
  }

  var starts = Set<Name>()
  for row in state.links.all_with_key(it => it.link_type, step.link) {
    if row.value().is_suspect() and not allows_suspect { continue }

    (near, far) = row.key().ends_along(step)
    if starts.has(near) or (not is_last and not onward.has(far)) { continue }
    if state.items.read(far, found => found.applies_to(variant) and found.meets(step.requires))
        == true {
      starts.add(near)
    }
  }

  starts
}

pub data Totals { total: Int, covered: Int, suspect: Int, uncovered: Int }
pub Totals is Json

pub fn add_up(grades: [Grade]) -> Totals {
  Totals {
    total: grades.size,
    covered: grades.count(grade => grade.status == :covered),
    suspect: grades.count(grade => grade.status == :suspect),
    uncovered: grades.count(grade => grade.status == :uncovered),
  }
}
