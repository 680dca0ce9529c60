# Notes

## Open questions for the owner
- **Is one complete chain enough?** A need with two requirements is covered once either of them
  leads to a passing test. The other branch is still listed among the row's stops. To demand a test
  for every requirement, define a second chain that starts at requirements.
- **Should a new link need a review?** It starts as current, on the word of the engineer who made
  it. So an engineer can remove a current link, edit an item and link it again with no review.
- **Should a change of variants cast suspicion?** It doesn't, since only fields can be watched. So
  adding a variant to a passing test makes it count for that variant at once.
- **May an item appear twice in a chain?** It may, if the chain passes through its type twice.

## Rules that must always hold
1. A chain counts only if every link in it is current, and every item in it applies to the same
   product variant and has the values that the chain requires, such as a passing result.
2. Changing a field that a link watches always makes that link suspect.
3. Editing a field that a link doesn't watch never makes it suspect.
4. A link stays suspect until a reviewer has dealt with it, and a confirmation never clears a
   change that the reviewer hadn't seen.
5. Covered, suspect and uncovered items add up exactly to the total.
6. Every item that isn't covered shows where its chains stop.
7. Only regulatory staff change the model, and only engineers write and connect items.
