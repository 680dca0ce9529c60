// What any change to the stored data has to do to the list of removals. `State.rules` has this
// proved for every route. It calls none of the code that it judges.
import ./link { LinkKey }
import ./state { State }

// Rule 9. The list keeps what it had, and gains just the links that have gone, as they stood.
pub spec fn lists_removals(before: State, after: State) -> Bool {
  (every number: Int {
    if before.removals.row(number) is not none {
      after.removals.row(number) == before.removals.row(number)
    } else if after.removals.row(number) is some(added) {
      before.links.row(added.key) == added.link and after.links.row(added.key) is none
    }
  })
    and every key: LinkKey {
      if before.links.row(key) is not none and after.links.row(key) is none {
        any number: Int {
          before.removals.row(number) is none and after.removals.row(number)?.key == key
        }
      }
    }
}
