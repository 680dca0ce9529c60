# Traceability Model Builder

A maker of medical devices has to show that each design need leads to a requirement and a passing test.
This HTTP service keeps that evidence, and shows where it's missing or out of date.

- **Regulatory staff** define the *model*: the product variants, the types of item, the links that are
  allowed, the fields that each link *watches*, and the *chains* of links that have to exist.
- **Engineers** write items and link them. When they edit a watched field, its link turns *suspect*.
- **Reviewers** confirm suspect links, which makes them *current* again. They read a *coverage table*,
  which shows whether each need has its evidence, and where each incomplete chain stops.

## Running it
Build the server, and start it with a name and a password for its first admin.

```sh
stet build
ADMIN_NAME=admin ADMIN_PASSWORD='a long password' tmp/main
```

It listens on 127.0.0.1:8080, and keeps its data in the folder data/.

## A tour
Run this in another terminal, on a new server. It links a need to a requirement and a test, edits the
requirement, and reviews the link that the edit made suspect. The admin takes every role here, though
they'd usually add people instead.

```sh
url=127.0.0.1:8080
token=$(curl -s $url/login --json '{"name":"admin","password":"a long password"}' | sed 's/.*"token":"\([^"]*\)".*/\1/')
api() { curl -s -w '\n' -H "Authorization: Bearer $token" -X "$1" "$url$2" ${3:+--json} ${3:+"$3"}; }
me=$(api GET /me | cut -d'"' -f4)
api PATCH /people/$me '{"roles":["regulatory","engineer","reviewer"]}'

# Regulatory staff define the model.
api PUT /variants/home '{"title":"Home pump"}'
api PUT /item-types/need '{"fields":{"text":{"required":true}}}'
api PUT /item-types/requirement '{"fields":{"text":{"required":true},"owner":{}}}'
api PUT /item-types/test '{"fields":{"result":{"choices":["pass","fail"]}}}'
api PUT /link-types/leads-to '{"from":"need","to":"requirement","watches":{"from":["text"]}}'
api PUT /link-types/verifies '{"from":"test","to":"requirement","watches":{"to":["text"]}}'
api PUT /chains/verified '{"start":"need","steps":[{"link":"leads-to"},
  {"link":"verifies","backward":true,"requires":{"result":"pass"}}]}'

# Engineers write and connect items.
api POST /items '{"id":"N-1","item_type":"need","variants":["home"],"fields":{"text":"Warn of a blockage"}}'
api POST /items '{"id":"R-1","item_type":"requirement","variants":["home"],"fields":{"text":"Alarm in 60 s"}}'
api POST /items '{"id":"T-1","item_type":"test","variants":["home"],"fields":{"result":"pass"}}'
api POST /links '{"link_type":"leads-to","from":"N-1","to":"R-1"}'
api POST /links '{"link_type":"verifies","from":"T-1","to":"R-1"}'
api PATCH /items/R-1 '{"fields":{"owner":"Ann"}}'            # No link watches this.
api PATCH /items/R-1 '{"fields":{"text":"Alarm in 30 s"}}'   # The test's link does.

# A reviewer finds N-1 suspect, sees what changed, and confirms the link. N-1 is then covered.
api GET /coverage/verified/home
api GET /links/verifies/T-1/R-1
api POST /links/verifies/T-1/R-1/confirm '{"revisions":{"from":1,"to":3}}'
api GET /coverage/verified/home
```

The first of those two tables is:

```json
{"chain":"verified","variant":"home",
 "totals":{"total":1,"covered":0,"suspect":1,"uncovered":0,"waived":0},
 "rows":[{"item":"N-1","status":"suspect","waived":false,"evidence":["N-1","R-1","T-1"],
   "stops":[{"path":["N-1","R-1"],"link_type":"verifies","reason":"suspect_link","linked_item":"T-1"}],
   "has_more_stops":false}]}
```

N-1 is suspect because the test passed before the requirement's text changed. In the second table, a
reviewer has confirmed that the test still applies, so N-1 is covered and has no stops.

## What's proved, and what's only tested
A rule that's *proved* has been shown by the compiler to hold for all data. That's of two kinds:
- **Proved for every route** means that no request can save data that breaks the rule, even by a route
  that's added later.
- **Proved of the calculation** means that the function which works out the answer is right. It's only
  tested that the route gives it what the request names, and sends or saves what it returns.

These are the rules that must always hold. NOTES.md has their full wording, under the same numbers.

| | Rule | How sure it is |
|-|-|-|
| 1 | A chain counts only if its links are current, and its items apply to one variant and have the required values. | Proved of the calculation |
| 2 | Changing a watched field makes its link suspect. | Proved for every route |
| 3 | Changing any other field doesn't, even while the link is removed. | Proved for every route |
| 4 | A link stays suspect until a reviewer removes it or confirms revisions that have the change. Making it again or moving it is no way round that. | Proved for every route, but for one case of a moved link (below) |
| 5 | Covered, suspect and uncovered items add up to the total. | Proved of the calculation |
| 6 | Every item that isn't covered shows where its chains stop. | Proved of the calculation |
| 7 | Only regulatory staff change the model, only engineers write and connect items, and only reviewers give or withdraw waivers. | Proved for every route. The login is only tested |
| 8 | Every item, link, link type and chain fits the model. | Proved for every route |
| 9 | Every revision, waiver and removal of a link is kept, unchanged. | Proved for every route. Reading them back is only tested |
| 10 | A step that needs every branch is covered only if one is covered, and the rest are covered or have a waiver that counts. | Proved of the calculation |
| 11 | A waiver is never evidence, and counts only in its own variant. | Proved of the calculation |
| | A waiver never lifts suspicion, or comes back once it has ended. | Proved for every route |
| 12 | No engineer's request takes away an open branch that has no waiver that counts. | Proved for every route |
| 13 | A move gives the replacement the old item's links, and changes no item or other link. | Proved of the calculation |
| | A move is saved whole or not at all. | Only tested |

These are only tested:
- A valid request is accepted, and an invalid one gets the right error. A server that refused every
  write would keep all the rules that are proved for every route.
- Logins work, and each admin can disable just the right people. No reply gives away another person's
  password or roles, unless it's to the admin.
- The names and times on revisions, links, waivers and removals are right, and so is the `status` that a
  reply shows for a link or a waiver.
- A waiver is for the link, variant, reason and revisions that were sent, and a withdrawal ends the one
  that it names, and no other.
- A moved link waits for the right revision of the replacement, in the case that a field which differs
  was never edited, or only before the server began to remember removed links.
- The lists, their filters and their pages are right. Each removal is listed once and in order. A row
  lists no stop twice, and says that it has more only if it does.
- The quotas and the limit on an item's size are enforced, and the past doesn't fill the memory.
- Races, crashes and disk faults break none of the rules.

Every proof takes the store to work as documented, and says nothing of a request that panics, or runs out
of time or memory. Several show that a new server's data is sound and that each change keeps it so, and
nothing rechecks the data that's already on disk. [The last section](#the-proofs-and-tests-in-detail) has
the details.

## Limits that you should know
- **Some changes need no review.** Adding a variant to a need, its requirement and its test covers the
  need for that variant at once. A link stays current if a field was edited before its type began to watch
  it. A link that's first made by hand starts current, even to an item that replaces another.
- **A failure can leave a table without a waiver.** An engineer can cover a branch for a moment, by an edit
  or by linking a passing test, and remove it then. A reviewer can remove a failed test's link while it's
  suspect. Both show in `GET /removals`, with no reason.
- **So can a need.** An engineer can delete a need that has no links, or take its variant away. Only its
  history shows that, and no list has deleted items.
- **A waiver applies in every chain,** even one that's defined later. It outlasts another failed run if
  that changes no field of the test.
- **A name doesn't prove a second person.** Someone who is both engineer and reviewer can confirm their own
  edit. The admin sets first and forgotten passwords, and so could log in as anyone.
- **Only items have a history.** A `PUT` replaces a whole definition, including all that a link type
  watched, and no route shows the old one. A link shows only its last confirmation.
- **A row lists only its first 1,000 stops,** which may leave out the one that makes it uncovered.
- **Large data is slow.** Each page of a table is worked out afresh, so use `limit=500`, and expect an edit
  between two pages to change the totals. Near the quotas, a table with `every` can take minutes to read,
  and a page of a ten-step chain can get 504. With hundreds of variants or a million active waivers, a
  move, a removal or an edit can get 503 or 413, and then changes nothing.
- **Damage on disk can go unnoticed.** Damaged history gets 500 only when it's read, and a journal that has
  been cut short is taken for a crash. Keep backups, by stopping the server and copying its data folder.

## The coverage table
It has a row for each item that has the chain's `start` type and applies to the variant. Unless a step
has `every` (below), the statuses are these.

| Status | The item has |
|-|-|
| `covered` | a complete chain whose links are all current |
| `suspect` | complete chains, but each has a suspect link |
| `uncovered` | no complete chain |

A chain is complete if it takes every step, through items that apply to the variant and have the
values that the step `requires`. A `backward` step goes against its link's arrow. `evidence` is one
complete chain, and `stops` says where the incomplete ones end, even in a covered row.

| Reason | The last item of the stop's `path` |
|-|-|
| `no_link` | has no link of the type that the next step needs |
| `other_variant` | has such links, but only to items of other variants |
| `condition_not_met` | is linked to an item that lacks a required value, such as a failed test |
| `suspect_link` | has a link that needs a review. What lies beyond it is traced too |

## Needing every branch
A step's *branches* at an item are its links to items that apply to the variant. A branch is uncovered
if the item that it reaches lacks a required value. Otherwise it has that item's status over the
remaining steps, but is at best suspect if its link is. A step gives its best branch's status, or with
`"every":true` its worst. With no branch, it's uncovered. `evidence` takes no branch that's worse than
its row, and its links are all current exactly if the row is covered. Stops are the same either way.

A link is *open* in a variant if both its items apply to that variant and it's a branch, not covered,
of an `every` step in any chain, even if no row reaches it. An open link is *held*, unless it has a waiver
that counts at each such step. An engineer can't remove a held link, or take that variant from either of
its items. That gets 409 `open_branch`, whose `field` names the link. A reviewer still removes suspect links.

Each request is judged by the data before it. So an engineer can set a failed test to "pass", remove or
move its link, and set it back to "fail". No table then shows that failure. The test's history has the
two edits, and `GET /removals` has the link.

To tell whether a link is open, the server follows the rest of each such chain in each variant, while
other writes wait. That usually takes a millisecond. At the quotas, a ten-step chain that leads from
the link to every item takes about half a second for each variant. With dozens of those to follow, the
request can run out of time, and then changes nothing.

## Waivers
A reviewer accepts an open branch in writing, for one variant. To go on with the tour:

```sh
api PUT /chains/strict '{"start":"need","steps":[{"link":"leads-to","every":true},
  {"link":"verifies","backward":true,"requires":{"result":"pass"},"every":true}]}'
api POST /items '{"id":"T-2","item_type":"test","variants":["home"],"fields":{"result":"fail"}}'
api POST /links '{"link_type":"verifies","from":"T-2","to":"R-1"}'
api GET /coverage/strict/home   # N-1 is uncovered.
api POST /waivers '{"link_type":"verifies","from":"T-2","to":"R-1","variant":"home",
  "reason":"The rig was faulty","revisions":{"from":1,"to":3}}'
api GET /coverage/strict/home   # N-1 is covered, with `waived` true.
```

An unknown link or variant gets 400. A 409 says that the link is suspect (`suspect_link`), has an active
waiver there (`taken`) or isn't open there (`not_open`), or that `revisions` aren't the present ones
(`stale`). A waiver shows what was sent, its `id`, who gave it and when (`made`), and its `status`.

In its variant, `every` steps leave out a waived branch while it's uncovered. If none is left, the step
is uncovered. Other steps ignore waivers. A row is `waived` if its status would be worse with no waivers.
The totals count such rows under `waived`, and under their status too.

At a step, an active waiver *doesn't count* while:
- the item that its link reaches has the required values;
- the next step has `every`; and
- that next step has an uncovered branch at that item, with no waiver that counts.

It stays active, but the step treats its link as unwaived, for statuses and for `open_branch`. So in
`strict`, a waiver of a need's link to an untested requirement doesn't accept a test that fails later,
until that test's link is waived too. **Where the next step has no `every`, a waiver still accepts
whatever fails beyond it.**

A waiver ends for good when:
- a reviewer withdraws it;
- its link is removed or turns suspect;
- either item leaves the variant; or
- an edit changes any field of an item that a step along its link type `requires` anything of. So
  another failed run ends it, as long as the run changes some field of the test.

Nothing else ends it, even a change further along the chain. Ended waivers are kept like history, and
block nothing.

## Making a link again
A link is made again if one with the same link type name, `from` and `to` was removed before. It has
its new maker and no confirmation. It starts suspect exactly if it was suspect when it was last
removed, or a field that its type now watches has a different value than it had then. Gaining or losing
a value counts. From then on it's like any other link.

Its `changes` list the fields that were unreviewed and those that differ. `was` is from before the
item's first unreviewed edit, or if it had none, from the removal.

A removed link is in no table or quota, and no list but the one below. It blocks no deletion or change
to the model. Links that were removed before the server began to remember them count as never made.

## Reading removals
`GET /removals` lists every removal of a link, by hand or by a move, oldest first. Each shows the link as
`GET /links` last did, and `removed`, which says who and when. `?item=` keeps those of one item, even a
deleted one. They're kept like history. The list begins with the first build that had this route.

## Moving an item's links
When an item is superseded, an engineer moves all of its links in one call. To go on with the tour:

```sh
api POST /items '{"id":"R-2","item_type":"requirement","variants":["home"],"fields":{"text":"Alarm in 20 s"}}'
api POST /items/R-1/move-links '{"replacement":"R-2"}'   # {"moved":3,"merged":0}
```

Each link of the old item gives way to one of the same type and direction, with the replacement in the
old item's place. That's `moved` if it's new, and then has the caller as its maker and no confirmation.
It's `merged` if the replacement had it already, and then stays as it is. A link between the two items
stays too, and isn't counted. No item changes, and the two needn't have the same variants or values.

A move happens whole or not at all. Under `every`, a requirement that failed can't have its links moved
until a reviewer waives them. These refuse a move, in this order:

| Reply | If |
|-|-|
| 403 `needs_role` | the caller isn't an engineer |
| 404 | the old item is unknown or deleted |
| 400 `invalid` | the `replacement` is unknown, deleted, of another item type or the old item itself |
| 409 `suspect_link` | a link that would go is suspect, even if the caller is also a reviewer or the link would be merged. `field` names one, and `GET /links?item=R-1&status=suspect` lists the item's |
| 409 `open_branch` | a link that would go is held in a variant, even if it would be merged |
| 409 | it would leave more than 5,000 links on the replacement |

As when that's done by hand, an old link's waivers end and don't pass to the new one, and a new link
that was removed before is made again, so it may start suspect.

A new link that has never existed starts suspect exactly if a field that it watches at the replaced end
differs between the two items. Gaining or losing a value counts. So above, both tests' links to R-2 are
suspect. Such a link's `changes` list those fields under the replacement's id. Until it's confirmed, each
`was` at that end is the old item's value at the move. Otherwise it's like any suspect link. The two
items aren't compared for a link that's merged, made again or made by hand.

Other writes wait for a move. One of 5,000 links takes about 0.3 s, or about 1 s between items of the
largest size, besides the time to tell whether they're open. Ending 200,000 waivers takes about 3 s.

## Routes
All but `/login` and `/healthz` need the bearer token from a login.

| Route | Role | Body or query |
|-|-|-|
| `POST /login` | | `name`, `password` |
| `GET /me`, `POST /logout` | any | |
| `PUT /me/password` | any | `current_password`, `password` |
| `GET /people`, `POST /people` | admin | `name`, `password`, `roles` |
| `PATCH /people/:id` | admin | any of `roles`, `disabled`, `password` |
| `GET /model` | any | |
| `PUT`, `DELETE` on `/variants/:name`, `/item-types/:name`, `/link-types/:name`, `/chains/:name` | regulatory | as in the tour |
| `POST /items`, `DELETE /items/:id` | engineer | `id`, `item_type`, `variants`, `fields` |
| `PATCH /items/:id` | engineer | any of `variants`, `fields` (null clears one), and the `revision` that it must still have |
| `GET /items`, `/items/:id`, `/items/:id/history` | any | `?item_type=&variant=` on the list |
| `POST /links` | engineer | `link_type`, `from`, `to` |
| `POST /items/:id/move-links` | engineer | `replacement` |
| `GET /links`, `/links/:link_type/:from/:to` | any | `?status=suspect&item=&link_type=` on the list |
| `DELETE /links/:link_type/:from/:to` | engineer, or reviewer if it's suspect | |
| `POST /links/:link_type/:from/:to/confirm` | reviewer | `revisions`, as the link showed them |
| `GET /removals` | any | `?item=` |
| `POST /waivers` | reviewer | `link_type`, `from`, `to`, `variant`, `reason`, `revisions` |
| `DELETE /waivers/:id` | reviewer | It gets 409 if the waiver has ended |
| `GET /waivers` | any | `?status=&variant=`. It lists `active` and `ended` ones, oldest first |
| `GET /coverage/:chain/:variant` | any | `?status=`, which doesn't change the totals |

Lists of items, revisions, links, removals, waivers and rows take `limit` (up to 500) and `cursor`, which
is the last page's `next`. A page may be short, so read on until there's no `next`. An error has an `error`
code and a `message`, and its `field` names the bad input, or what relies on the thing being changed.

A `link_type`, `item`, `item_type` or `variant` filter gets 400 `invalid` if nothing of that kind has
its name. A deleted item counts as no item, except in `/removals`. A real name that matches nothing
gives an empty list.

## Operating a server
One server holds one maker's model. `HOST` and `PORT` say where it listens, and `DATA` names its data
folder. If it's reached by a domain name, list that in `HOSTS`. NOTES.md gives the quotas.

The model, items and links are held in memory (`STET_MEMORY`), along with which waivers are active.
History, removals and the waivers themselves are read from the disk, where each revision has the
whole item, and up to 350 MB more is held in reserve. The first start on data whose history was in
memory moves it, and going back to such a build then takes a backup.

To replace an admin, start the server with a new `ADMIN_NAME` and `ADMIN_PASSWORD`. The new admin can
disable any earlier one, or set their password. No admin can do either to a later one.

## The proofs and tests in detail
`stet prove` checks the proofs, and `stet test --scripts` runs the tests.

### Roles, the model and the past
It's proved for every route that:
- Each role is needed as rule 7 says. Only an engineer removes a current link, only a reviewer confirms a
  link, even a current one, and only an admin gives out roles.
- Every item fits its type, which never changes, and has at least one variant, all of which exist. Every
  link joins two different items of the types that it allows. Link types and chains name only types,
  fields and values that exist, and a chain's steps join up.
- Every change to an item is in its history. Each link that goes is added to the removals as it stood, and
  nothing else is. No revision, removal or waiver is ever changed or dropped.

It's proved of the calculation that an edit sets or clears the fields that it names, and no others.

### Suspicion
It's proved for every route that:
- A change to a watched field is listed on the link as unreviewed. Nothing else adds to an existing link's
  list, or makes it suspect.
- An unreviewed change stays on its link, whatever is edited later, until a reviewer removes the link or
  confirms it at a revision that exists and has that change. Each watched field must also still have the
  value that it had in the revisions which they name.
- A new link has no confirmation. If it has never existed, it starts current, unless it takes the place of
  a link that the same request removes. It then lists exactly the watched fields that differ at the
  replaced end, and is current only if there are none and the old link was.
- A removed link comes back current exactly if it left current and its watched values are the same.
  Otherwise it lists the fields that were unreviewed and the watched ones that now differ, and confirming a
  revision from before they got those values doesn't clear it.

It's proved of the calculation that a suspect link shows its items' present revisions, and each unreviewed
field's old and present values. The old one is from before that item's first unreviewed edit, or from the
link's removal if that came first. At an end that a move made suspect, it's the old item's at the move.
A confirmation is judged by the revisions that the reviewer sent. It makes the link current, or changes
nothing if the link has an unreviewed edit later than those. It's only tested that later edits to other
fields don't hold up the confirmation of a link that was moved or made again.

### Tables
It's proved of the calculation that:
- Each item of the starting type and the variant is graded once, and no other is. It has the status that
  this page defines, with or without `every`, and each total counts the right items.
- Whatever is waived, a covered item has a complete chain of current links, and a suspect one has a
  complete chain. So nothing is covered in a variant that has no item with the last step's required values.
- With `every` on each step, wherever a covered item's chains get to an item that lacks a required value,
  the link to that item is itself waived. Chains go no further than that item.
- A row is `waived` exactly if its status would be worse with no waivers.
- A row has `evidence` exactly if it isn't uncovered. That's a complete chain which takes no branch that's
  worse than the row, and all of its links are current exactly if the row is covered.
- A row that isn't covered has a stop. Each stop has a real path and a true reason, and none is missing
  unless the row has 1,000 and says that it has more.
- A page has each row that was asked for, once and in order, from its cursor up to its `next`.

### Waivers and held links
It's proved for every route that:
- Neither item of a held link can leave the variant. Nor can the link be removed, except by a reviewer if
  it's suspect.
- A waiver is given only for a link that's current, open in that variant and without an active waiver
  there, at its items' present revisions.
- A waiver ends whenever its link or its items change in one of the ways that are listed under "Waivers".
  Otherwise only a reviewer can end it.

It's proved of the calculation that the check for `open_branch` refuses exactly if a link that it's asked
about is held in a variant that it's asked about.

### Moves
It's proved of the calculation that:
- No move is begun while a link that would go is suspect, even one that would be merged.
- A move makes just the links that the replacement lacked, and counts those as `moved`, and the rest of the
  ones that went as `merged`. The old item keeps just its links with the replacement, as they were.
- It ends the waivers of the links that went, and no others, and changes no item or history.

A move is one change to the store. It's only tested that it changes nothing if it's over a quota, and that
it's never half saved if the disk fails or the server crashes.

### Checks as the server runs
The server checks each change before it's saved, in case a route has a bug. The quotas on items, links and
definitions are only checked. These are checked as well as proved:
- Each change is made by someone with the right role. Who may withdraw a waiver is only proved.
- History is kept, an item keeps its type, and links join existing items of the allowed types.
- A watched edit makes an existing link suspect, and nothing else does.
- A removed link is remembered, and starts suspect again if it needs a review. No other new link starts
  suspect, unless it takes the place of one that goes.
- A confirmation's revisions have the present watched values, and the changes that it clears.
- No removal or waiver is rewritten, and a waiver becomes active only as it's given.

### Tests
Grades, evidence, stops and held links are compared with a plain model on random graphs, and edits and
reviews with another over HTTP. Simulations try races, crashes and disk faults. test/run.stet fills the
built server to its quotas and kills it. test/past.stet tests that the past doesn't fill a small server's
memory, and reads back after a crash. `slow/run.sh`, which the gate doesn't run, does that with 512 MB.
