# Traceability Model Builder

An HTTP service that shows whether each design need of a medical device leads to the evidence that
it requires. Regulatory staff define item types, allowed links and required chains. Engineers write
and connect items for several product variants. An edit marks the links that watch what it changed
as suspect, and reviewers get a coverage table that shows where each incomplete chain stops.

NOTES.md has the rules.

## Running it

    stet build
    ADMIN_NAME=admin ADMIN_PASSWORD='a long password' tmp/main

It listens on 127.0.0.1:8080 (`HOST`, `PORT`), and keeps its data in data/ (`DATA`). One server holds
one maker's model. If it's reached by a domain name, list that in `HOSTS`.

The model, items and links are held in memory (`STET_MEMORY`), along with which waivers are active.
History, removals and the waivers themselves are read from the disk, where each revision has the
whole item, and up to 350 MB more is held in reserve. The first start on data whose history was in
memory moves it, and going back to such a build then takes a backup.

To replace an admin, start the server with a new `ADMIN_NAME` and `ADMIN_PASSWORD`. The new admin can
disable any earlier one, or set their password. No admin can do either to a later one.

## A tour
The admin logs in. Here they take every role, though they'd usually add people instead.

```sh
url=127.0.0.1:8080
token=$(curl -s $url/login --json '{"name":"admin","password":"a long password"}' | sed 's/.*"token":"\([^"]*\)".*/\1/')
api() { curl -s -w '\n' -H "Authorization: Bearer $token" -X "$1" "$url$2" ${3:+--json} ${3:+"$3"}; }
me=$(api GET /me | cut -d'"' -f4)
api PATCH /people/$me '{"roles":["regulatory","engineer","reviewer"]}'

# Regulatory staff define the model.
api PUT /variants/home '{"title":"Home pump"}'
api PUT /item-types/need '{"fields":{"text":{"required":true}}}'
api PUT /item-types/requirement '{"fields":{"text":{"required":true},"owner":{}}}'
api PUT /item-types/test '{"fields":{"result":{"choices":["pass","fail"]}}}'
api PUT /link-types/leads-to '{"from":"need","to":"requirement","watches":{"from":["text"]}}'
api PUT /link-types/verifies '{"from":"test","to":"requirement","watches":{"to":["text"]}}'
api PUT /chains/verified '{"start":"need","steps":[{"link":"leads-to"},
  {"link":"verifies","backward":true,"requires":{"result":"pass"}}]}'

# Engineers write and connect items.
api POST /items '{"id":"N-1","item_type":"need","variants":["home"],"fields":{"text":"Warn of a blockage"}}'
api POST /items '{"id":"R-1","item_type":"requirement","variants":["home"],"fields":{"text":"Alarm in 60 s"}}'
api POST /items '{"id":"T-1","item_type":"test","variants":["home"],"fields":{"result":"pass"}}'
api POST /links '{"link_type":"leads-to","from":"N-1","to":"R-1"}'
api POST /links '{"link_type":"verifies","from":"T-1","to":"R-1"}'
api PATCH /items/R-1 '{"fields":{"owner":"Ann"}}'            # No link watches this.
api PATCH /items/R-1 '{"fields":{"text":"Alarm in 30 s"}}'   # The test's link does.

# A reviewer finds N-1 suspect, sees what changed, and confirms the link. N-1 is then covered.
api GET /coverage/verified/home
api GET /links/verifies/T-1/R-1
api POST /links/verifies/T-1/R-1/confirm '{"revisions":{"from":1,"to":3}}'
api GET /coverage/verified/home
```

The first of those two tables is:

```json
{"chain":"verified","variant":"home",
 "totals":{"total":1,"covered":0,"suspect":1,"uncovered":0,"waived":0},
 "rows":[{"item":"N-1","status":"suspect","waived":false,"evidence":["N-1","R-1","T-1"],
   "stops":[{"path":["N-1","R-1"],"link_type":"verifies","reason":"suspect_link","linked_item":"T-1"}],
   "has_more_stops":false}]}
```

## The coverage table
It has a row for each item that has the chain's `start` type and applies to the variant. Unless a step
has `every` (below), the statuses are these.

| Status | The item has |
|-|-|
| `covered` | a complete chain whose links are all current |
| `suspect` | complete chains, but each has a suspect link |
| `uncovered` | no complete chain |

A chain is complete if it takes every step, through items that apply to the variant and have the
values that the step `requires`. A `backward` step goes against its link's arrow. `evidence` is one
complete chain, and `stops` says where the incomplete ones end, even in a covered row.

| Reason | The last item of the stop's `path` |
|-|-|
| `no_link` | has no link of the type that the next step needs |
| `other_variant` | has such links, but only to items of other variants |
| `condition_not_met` | is linked to an item that lacks a required value, such as a failed test |
| `suspect_link` | has a link that needs a review. What lies beyond it is traced too |

## Needing every branch
A step's *branches* at an item are its links to items that apply to the variant. A branch is uncovered
if the item that it reaches lacks a required value. Otherwise it has that item's status over the
remaining steps, but is at best suspect if its link is. A step gives its best branch's status, or with
`"every":true` its worst. With no branch, it's uncovered. `evidence` takes no branch that's worse than
its row, and its links are all current exactly if the row is covered. Stops are the same either way.

A link is *open* in a variant if both its items apply to that variant and it's a branch, not covered,
of an `every` step in any chain, even if no row reaches it. It's *held* unless it has a waiver that counts at each
such step. An engineer can't remove a held link, or take that variant from either item. That gets 409
`open_branch`, whose `field` names the link. A reviewer still removes suspect links.

Each request is judged by the data before it. So an engineer can set a failed test to "pass", remove or
move its link, and set it back to "fail". No table then shows that failure. The test's history has the
two edits, and `GET /removals` has the link.

To tell whether a link is open, the server follows the rest of each such chain in each variant, while
other writes wait. That usually takes a millisecond. At the quotas, a ten-step chain that leads from
the link to every item takes about half a second for each variant. With dozens of those to follow, the
request can run out of time, and then changes nothing.

## Waivers
A reviewer accepts an open branch in writing, for one variant. To go on with the tour:

```sh
api PUT /chains/strict '{"start":"need","steps":[{"link":"leads-to","every":true},
  {"link":"verifies","backward":true,"requires":{"result":"pass"},"every":true}]}'
api POST /items '{"id":"T-2","item_type":"test","variants":["home"],"fields":{"result":"fail"}}'
api POST /links '{"link_type":"verifies","from":"T-2","to":"R-1"}'
api GET /coverage/strict/home   # N-1 is uncovered.
api POST /waivers '{"link_type":"verifies","from":"T-2","to":"R-1","variant":"home",
  "reason":"The rig was faulty","revisions":{"from":1,"to":3}}'
api GET /coverage/strict/home   # N-1 is covered, with `waived` true.
```

An unknown link or variant gets 400. A 409 says that the link is suspect (`suspect_link`), has an active
waiver there (`taken`) or isn't open there (`not_open`), or that `revisions` aren't the present ones
(`stale`). A waiver shows what was sent, its `id`, who gave it and when (`made`), and its `status`.

In its variant, `every` steps leave out a waived branch while it's uncovered. If none is left, the step
is uncovered. Other steps ignore waivers. A row is `waived` if its status would be worse with no waivers.
The totals count such rows under `waived`, and under their status too.

At a step, an active waiver *doesn't count* while:
- the item that its link reaches has the required values;
- the next step has `every`; and
- that next step has an uncovered branch at that item, with no waiver that counts.

It stays active, but the step treats its link as unwaived, for statuses and for `open_branch`. So in
`strict`, a waiver of a need's link to an untested requirement doesn't accept a test that fails later,
until that test's link is waived too. **Where the next step has no `every`, a waiver still accepts
whatever fails beyond it.**

A waiver ends for good when:
- a reviewer withdraws it;
- its link is removed or turns suspect;
- either item leaves the variant; or
- an edit changes any field of an item that a step along its link type `requires` anything of. So
  another failed run ends it, as long as the run changes some field of the test.

Nothing else ends it, even a change further along the chain. Ended waivers are kept like history, and
block nothing.

## Making a link again
A link is made again if one with the same link type name, `from` and `to` was removed before. It has
its new maker and no confirmation. It starts suspect exactly if it was suspect when it was last
removed, or a field that its type now watches has a different value than it had then. Gaining or losing
a value counts. From then on it's like any other link.

Its `changes` list the fields that were unreviewed and those that differ. `was` is from before the
item's first unreviewed edit, or if it had none, from the removal.

A removed link is in no table or quota, and no list but the one below. It blocks no deletion or change
to the model. Links that were removed before the server began to remember them count as never made.

## Reading removals
`GET /removals` lists every removal of a link, by hand or by a move, oldest first. Each shows the link as
`GET /links` last did, and `removed`, which says who and when. `?item=` keeps those of one item, even a
deleted one. They're kept like history. The list begins with the first build that had this route.

## Moving an item's links
When an item is superseded, an engineer moves all of its links in one call. To go on with the tour:

```sh
api POST /items '{"id":"R-2","item_type":"requirement","variants":["home"],"fields":{"text":"Alarm in 20 s"}}'
api POST /items/R-1/move-links '{"replacement":"R-2"}'   # {"moved":3,"merged":0}
```

Each link of the old item gives way to one of the same type and direction, with the replacement in the
old item's place. That's `moved` if it's new, and then has the caller as its maker and no confirmation.
It's `merged` if the replacement had it already, and then stays as it is. A link between the two items
stays too, and isn't counted. No item changes, and the two needn't have the same variants or values.

A move happens whole or not at all. These refuse it, in this order:

| Reply | If |
|-|-|
| 403 `needs_role` | the caller isn't an engineer |
| 404 | the old item is unknown or deleted |
| 400 `invalid` | the `replacement` is unknown, deleted, of another item type or the old item itself |
| 409 `suspect_link` | a link that would go is suspect, even if the caller is also a reviewer or the link would be merged. `field` names one, and `GET /links?item=R-1&status=suspect` lists the item's |
| 409 `open_branch` | a link that would go is open in a variant, with no waiver that counts there |
| 409 | it would leave more than 5,000 links on the replacement |

As when that's done by hand, an old link's waivers end and don't pass to the new one, and a new link
that was removed before is made again, so it may start suspect.

A new link that has never existed starts suspect exactly if a field that it watches at the replaced end
differs between the two items. Gaining or losing a value counts. So above, both tests' links to R-2 are
suspect. Such a link's `changes` list those fields under the replacement's id. Until it's confirmed, each
`was` at that end is the old item's value at the move. Otherwise it's like any suspect link. The two
items aren't compared for a link that's merged, made again or made by hand.

Other writes wait for a move. One of 5,000 links takes about 0.3 s, or about 1 s between items of the
largest size, besides the time to tell whether they're open. Ending 200,000 waivers takes about 3 s.

## Routes
All but `/login` and `/healthz` need the bearer token from a login.

| Route | Role | Body or query |
|-|-|-|
| `POST /login` | | `name`, `password` |
| `GET /me`, `POST /logout` | any | |
| `PUT /me/password` | any | `current_password`, `password` |
| `GET /people`, `POST /people` | admin | `name`, `password`, `roles` |
| `PATCH /people/:id` | admin | any of `roles`, `disabled`, `password` |
| `GET /model` | any | |
| `PUT`, `DELETE` on `/variants/:name`, `/item-types/:name`, `/link-types/:name`, `/chains/:name` | regulatory | as in the tour |
| `POST /items`, `DELETE /items/:id` | engineer | `id`, `item_type`, `variants`, `fields` |
| `PATCH /items/:id` | engineer | any of `variants`, `fields` (null clears one), and the `revision` that it must still have |
| `GET /items`, `/items/:id`, `/items/:id/history` | any | `?item_type=&variant=` on the list |
| `POST /links` | engineer | `link_type`, `from`, `to` |
| `POST /items/:id/move-links` | engineer | `replacement` |
| `GET /links`, `/links/:link_type/:from/:to` | any | `?status=suspect&item=&link_type=` on the list |
| `DELETE /links/:link_type/:from/:to` | engineer, or reviewer if it's suspect | |
| `POST /links/:link_type/:from/:to/confirm` | reviewer | `revisions`, as the link showed them |
| `GET /removals` | any | `?item=` |
| `POST /waivers` | reviewer | `link_type`, `from`, `to`, `variant`, `reason`, `revisions` |
| `DELETE /waivers/:id` | reviewer | It gets 409 if the waiver has ended |
| `GET /waivers` | any | `?status=&variant=`. It lists `active` and `ended` ones, oldest first |
| `GET /coverage/:chain/:variant` | any | `?status=`, which doesn't change the totals |

Lists of items, revisions, links, removals, waivers and rows take `limit` (up to 500) and `cursor`, which
is the last page's `next`. A page may be short, so read on until there's no `next`. An error has an `error`
code and a `message`, and its `field` names the bad input, or what relies on the thing being changed.

A `link_type`, `item`, `item_type` or `variant` filter gets 400 `invalid` if nothing of that kind has
its name. A deleted item counts as no item, except in `/removals`. A real name that matches nothing
gives an empty list.

## What's proved, and what's tested
The numbers are those of the rules in NOTES.md. Every proof takes the store's tables to work as
documented, and says nothing of a request that panics, or runs out of time or memory.

### Proved for every route, including any that's added later
- Changing a watched field makes the link suspect, and lists that field as unreviewed (2). Nothing else
  makes an existing link suspect, or adds to that list (3).
- An unreviewed change stays on its link, whatever is edited later, until a reviewer removes the link
  or confirms it at a revision that exists and has that change (4).
- A link is made with no confirmation. If it has never existed, it starts current, unless it takes the
  place of a link that the same request removes, as in a move. It then lists exactly the watched fields
  that differ at the replaced end, and is current only if there are none and the old link was (4).
- Each link that goes is added to the removals as it stood, and nothing else is. No removal is ever
  changed or dropped (9).
- A removed link comes back current exactly if it left current and its watched values are the same.
  Otherwise it lists the fields that were unreviewed when it left, and the watched ones that now differ
  (3, 4). Confirming a revision from before they got those values doesn't clear it (4).
- Only a reviewer confirms a link, even a current one, and only if each watched field still has the
  value that it had in the revisions which they name (4).
- Only regulatory staff change the model. Only engineers write items, make links and remove current
  ones (7). Only an admin gives out roles.
- Every item fits its type and has at least one variant, all of which exist. Its type never changes.
  Every link joins two different items of the types that it allows. Every link type and chain names
  only types, fields and values that exist, and a chain's steps join up (8).
- Every change to an item is in its history, which is never rewritten (9).
- While a link is open in a variant with no waiver that counts, neither of its items can leave that
  variant. Nor can the link be removed, except by a reviewer if it's suspect (12). An engineer can still
  cover the branch for a moment, by an edit or by linking a passing test, and remove it then. It's then
  among the removals.
- Only a reviewer gives a waiver, and only for a link that's current, open in that variant and without
  an active waiver there, at its items' present revisions. What was given is never changed or removed (7, 9).
- A waiver ends when its link is removed or turns suspect, either item leaves the variant, or any field
  changes in an item that a step along its link type `requires` anything of. Otherwise only a reviewer
  can end it (7). It's never active again (11). That withdrawing a waiver does end it is only tested.

These are about what's saved. They trust the login to say who is calling, and a server that refused
every write would keep them too. Several of the proofs show that a new server's data is sound, and that
each change keeps it so. Nothing rechecks the data that's already on disk.

### Proved of the functions that work out a reply or an edit
- In a chain without `every`, an item is graded covered exactly if it has a complete chain of current
  links within the variant, and suspect exactly if it has a complete chain but none of current links (1).
- In any chain, an item has the status that its branches give it. An `every` step is covered exactly if
  it has a covered branch, and each other one is covered, or uncovered with a waiver that counts (10).
- With `every` on each step, wherever a covered item's chains get to one that lacks a required value,
  such as a failed test, the link to that one is itself waived (10). Chains go no further than that item.
- Whatever is waived, a covered item has a complete chain of current links, and a suspect one has a
  complete chain. So it isn't covered if the variant has no item with the values that the last step
  requires. Other variants' waivers make no difference to a status (1, 11).
- A row is `waived` exactly if its status would be worse with no waivers, and that total counts those.
- The check for `open_branch` refuses exactly if a link that it's asked about is open at a step where
  it has no waiver that counts, in a variant that it's asked about.
- Each item of the starting type and the variant is graded once, and no other is. Each total counts
  the items with that status, and the three add up to the number that were graded (5).
- A row has `evidence` exactly if it isn't uncovered. That's a complete chain from its item, and all
  of its links are current exactly if the row is covered. It takes no branch that's worse than the row.
- A row that isn't covered has at least one stop. Each stop has a real path and a true reason, and
  none is missing unless the row has 1,000 and says that it has more (6).
- A page of a table has each row that was asked for, once and in order, from its cursor up to its
  `next`. The data may change before the next page is read.
- A suspect link shows its items' present revisions, and each unreviewed field with its old and present
  values (4). The old one is from before that item's first unreviewed edit, or from the link's removal
  if that came first. At an end that a move made suspect, it's the old item's at the move.
- A confirmation is judged by the revisions that the reviewer sent. It either makes the link current
  or changes nothing. It changes nothing if the link has an unreviewed edit later than those (4).
- An edit sets or clears the fields that it names, and leaves the others as they were.
- After a move, every other item that was linked to the old one is linked to the replacement in the
  same way (13). The old item keeps just its links with the replacement, as they were. No item or
  history changes, nor any existing link that the old item wasn't part of (13).
- No move is begun while a link that would go is suspect, even one that would be merged (4).
- A move makes just the links that the replacement lacked, and counts those as `moved`, and the rest
  of the ones that went as `merged`. It ends the waivers of the links that went, and no others. It can
  still be refused as it's saved, as by a quota, and that it then changes nothing is only tested (13).

These stop at the functions' answers. It's only tested that a route reads the request rightly, gives
them the chain, items or edit that it names, and saves or sends what they return.

### Checked at run time, on every change that's saved
The quotas on items, links and definitions are only checked, and not proved. These are both:
- Who may change what, except who may withdraw a waiver, which is only proved.
- History is kept, an item keeps its type, and links join existing items of the allowed types.
- A watched edit makes an existing link suspect, and nothing else does.
- A removed link is remembered, and a new one starts suspect exactly if it needs a review. For one that
  a move makes for the first time, the check is just that it's suspect only if the old link goes.
- A removal is never rewritten.
- A confirmation's revisions have the present watched values, and the changes that it clears.
- A waiver is never rewritten, and becomes active only as it's given.

### Only tested
- That a valid request is accepted, and which error an invalid one gets. That includes a confirmation
  of a link that was moved or made again, if only other fields were edited after the revisions that it
  names.
- Which revision of the replacement a moved link waits for, if a field that differs was never edited,
  or only before the server began to remember removed links.
- Logins, which admin can disable whom, and the names and times in a history, on a link or on a waiver.
- That each removal is listed just once and in order, with who removed the link and when.
- That a waiver is for the link, variant, reason and revisions that were sent, and that a withdrawal
  ends the one that it names, and no other.
- The `status` that a reply shows for a link or a waiver.
- That a move is saved whole or not at all, even if it's over a quota, the disk fails or the server
  crashes (13). It's one change to the store.
- That no reply gives away another person's password or roles, unless it's to the admin.
- That a row lists no stop twice, and says that it has more only if it does. Grades, evidence, stops
  and open links are also compared with a plain model on random graphs, and edits and reviews with
  another over HTTP.
- A page's size, the lists of items, revisions, links, removals and waivers, their filters, and the limit
  on an item's size.
- Races, crashes and disk faults, in simulations. test/run.stet fills the built server to its quotas
  and kills it.
- That the past doesn't fill the memory, and reads back after a crash (9). test/past.stet tries that
  on a small server, and `slow/run.sh`, which the gate doesn't run, on one with 512 MB.
