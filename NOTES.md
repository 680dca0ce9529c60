# Notes

## Open questions for the owner
None.

## Rules that must always hold
1. A chain counts only if every link in it is current, and every item in it applies to the same
   product variant and has the values that the chain requires, such as a passing result.
2. Changing a field that a link watches always makes that link suspect.
3. Editing a field that a link doesn't watch never makes it suspect. A link that was current when
   removed, and whose watched values are the same, comes back current.
4. No change to a watched field gets past a reviewer. A link stays suspect until a reviewer has dealt
   with it, and a confirmation never clears a change that they hadn't seen, or puts their name to a
   watched value that they hadn't. Removing the link and making it again is no way round that, whoever
   removed it and however often. Nor is a move: a link that it makes for the first time is current only
   if the old link was, with the same watched values.
5. Covered, suspect and uncovered items add up exactly to the total.
6. Every item that isn't covered shows where its chains stop.
7. Only regulatory staff change the model, only engineers write and connect items, and only reviewers
   give or withdraw waivers.
8. Every stored item, link, link type and chain fits the model as it is now.
9. The past can always be read, unchanged: every change to an item, every waiver as it was given, and
   every removal of a link since the server began to list them.
10. An `every` step is covered only if it has a covered branch, and all its others are covered or have a
    waiver that counts, for that variant. With `every` on each step, a covered row reaches no failed test
    whose own link isn't waived.
11. A waiver never stands in for evidence, lifts suspicion, counts in another variant or comes back
    once ended.
12. No engineer's request takes away an open branch that has no waiver that counts. A request is judged
    by the data before it.
13. A move of an item's links happens whole or not at all. Afterward, every other item that was linked to
    the old one is linked to the replacement in the same way. It changes no item, and no existing link
    that the old item wasn't part of.

## Other rules
- Accounts are disabled, and never deleted.
- Names and ids have 1 to 64 ASCII letters, digits or `-_.`, and begin with a letter or digit. Case
  matters in them, and in values. A path with any other name gets 404.
- A value can't be blank.
- A change to the model is refused with 409 if an item, a link or another definition would no longer fit.
- An edit that doesn't fit the model gets its 400 before any 409 `open_branch`.
- An item can't be linked to itself, or deleted while it has links. A deleted item keeps its history,
  and its id can't be used again.
- Giving a watched field a value, or clearing it, is a change. Saving the same content isn't.
- Changing an item's variants casts no suspicion.
- Undoing an edit doesn't lift suspicion. Changing what a link type watches neither lifts nor casts it
  on the links that exist.
- A confirmation gets 409 if a field that the link now watches differs from what the reviewer saw,
  even if the link is current. It isn't held up by later edits to other fields.
- A link that a move made suspect can be confirmed at any revision of the replacement from the last edit
  of the differing fields on.
- A link shows who made it and who last confirmed it.
- A link's removals are kept even if its link type is deleted and defined again.
- An item may appear twice in a chain, so one that goes along a link type and back again is complete
  with a single link.
- In a row's stops, chains that meet are traced as one.
- Whether a link is open depends on the waivers further along the chain, as a row's status does.
- The step by which an edit ends a waiver can be in any chain as it's defined at the time of the edit,
  with or without `every`. It has to reach the edited item's end of the link.
- The quotas are 50,000 items, 200,000 links, 5,000 links on one item, and 200 definitions of each
  kind. An item type has up to 50 fields, a field 100 choices, and a chain 10 steps. An item's values
  take up to 100,000 bytes, a title, choice or required value 200, and a request 256 KiB.
  A waiver's reason takes up to 2,000 bytes.
- History, removals and ended waivers have no quota, and are limited by the disk and not by
  memory. Writes get 507 when the disk is full, or when the items, links and active waivers that exist
  now fill the memory.
