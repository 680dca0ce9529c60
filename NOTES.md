# Notes

## Open questions for the owner
None.

## Rules that must always hold
1. A chain counts only if every link in it is current, and every item in it applies to the same
   product variant and has the values that the chain requires, such as a passing result.
2. Changing a field that a link watches always makes that link suspect.
3. Editing a field that a link doesn't watch never makes it suspect.
4. A link stays suspect until a reviewer has dealt with it, and a confirmation never clears a
   change that the reviewer hadn't seen, or puts their name to a watched value that they hadn't.
5. Covered, suspect and uncovered items add up exactly to the total.
6. Every item that isn't covered shows where its chains stop.
7. Only regulatory staff change the model, and only engineers write and connect items.
8. Every stored item, link, link type and chain fits the model as it is now.
9. Every change to an item is in its history, which is never rewritten. Every revision ever saved can
   still be read, unchanged.
10. Removing a link and making it again never gets an unreviewed change to a watched field past a
    reviewer, whoever removed it and however often.
11. A link that was current when removed, and whose watched values are the same, comes back current.
12. An `every` step is covered only if it has a covered branch, and all its others are covered or
    have a waiver that counts, for that variant.
13. A waiver never stands in for evidence, lifts suspicion, counts in another variant or comes back
    once ended.
14. No engineer's request takes away an open branch that has no waiver that counts. A request is judged
    by the data before it.
15. Only a reviewer gives or withdraws a waiver, and every waiver ever given can still be read as
    it was given.
16. A move of an item's links happens whole or not at all.
17. After a move, every other item that was linked to the old one is linked to the replacement in the
    same way.
18. A move changes no item, and no existing link that the old item wasn't part of.
19. In a chain with `every` on each step, a covered row reaches no failed test whose own link isn't
    waived.
20. A link that a move makes for the first time is current only if the old link was, with the same
    watched values.
21. Every removal of a link since the server began to list them can still be read, unchanged.

## Other rules
- Everyone who is signed in can read the model, items, links and tables.
- A person can hold several roles, and one who is both engineer and reviewer can confirm their own edit.
- The admin sets first and forgotten passwords, and so could log in as anyone. Accounts are disabled,
  and never deleted.
- Names and ids have 1 to 64 ASCII letters, digits or `-_.`, and begin with a letter or digit. Case
  matters in them, and in values. A path with any other name gets 404.
- An item applies to at least one variant, and its type never changes. A value can't be blank.
- One branch is enough for a step without `every`, so a requirement with one passing and one failing
  test is covered. With `every` it's uncovered until that test passes or its link is waived. Either
  way, the failure is listed among the row's stops.
- Whether a link is open depends on the waivers further along the chain, as a row's status does.
- A waiver belongs to a link and a variant, and so applies in every chain, even one that's defined later.
  Whether it counts is decided step by step. A link is held by `open_branch` if any step of any chain
  finds it open with no waiver that counts, even if the waiver counts at another.
- A waiver ends when its link is removed or turns suspect, either item leaves its variant, or an edit
  changes any field of an item that a step along its link type `requires` anything of. That's any step
  of any chain as it's defined at the time of the edit, with or without `every`, which reaches that end
  of the link. Confirming a link, adding a variant or changing the model ends none.
- An edit that doesn't fit the model gets its 400 before any 409 `open_branch`.
- An item may appear twice in a chain, so one that goes along a link type and back again is complete
  with a single link.
- A link that has never existed starts current if it's made by hand. If a move makes it, it starts
  suspect exactly if a field that it watches at the replaced end differs between the two items. It's
  then confirmed at any revision of the replacement from the last edit of those fields on.
- A move is refused whole if a link that would go is suspect, or is open with no waiver that counts.
  That's so even if the caller is also a reviewer, or the replacement has the link already.
- In a move, an old link's waivers end and don't pass to the new one, and a new link that was removed
  before is made again, as it would be by hand.
- A move's 404 and 400 come before any refusal over one of its links. Then 409 `suspect_link` comes
  before 409 `open_branch`, and the quotas come last.
- Changing an item's variants casts no suspicion, so a passing test counts for a new variant at once.
- Giving a watched field a value, or clearing it, is a change. Saving the same content isn't.
- Undoing an edit doesn't lift suspicion. Changing what a link type watches neither lifts nor casts it
  on the links that exist.
- A confirmation gets 409 if a field that the link now watches differs from what the reviewer saw,
  even if the link is current. It isn't held up by later edits to other fields.
- An item can't be linked to itself, or deleted while it has links. A deleted item keeps its history,
  and its id can't be used again.
- Only items have a history. A link shows who made it and who last confirmed it. Its removals
  are kept for good, even if its link type is deleted and defined again. A link that a move merges is
  listed among them too.
- A change to the model is refused with 409 if an item, a link or another definition would no longer fit.
- Each page of a table is worked out afresh, so an edit between two pages can change the totals.
- A row lists its first 1,000 stops, and says if it has more. Chains that meet are traced as one.
- The quotas are 50,000 items, 200,000 links, 5,000 links on one item, and 200 definitions of each
  kind. An item type has up to 50 fields, a field 100 choices, and a chain 10 steps. An item's values
  take up to 100,000 bytes, a title, choice or required value 200, and a request 256 KiB.
  A waiver's reason takes up to 2,000 bytes.
- History, removals and ended waivers have no quota, and are limited by the disk and not by
  memory. Writes get 507 when the disk is full, or when the items, links and active waivers that exist
  now fill the memory.
