# Traceability Model Builder

An HTTP service that shows whether each design need of a medical device leads to the evidence that
it requires. Regulatory staff define item types, allowed links and required chains. Engineers write
and connect items for several product variants. An edit marks the links that watch what it changed
as suspect, and reviewers get a coverage table that shows where each incomplete chain stops.

NOTES.md has the rules, and the questions that the brief left open.

## Running it

    stet build
    ADMIN_NAME=admin ADMIN_PASSWORD='a long password' tmp/main

It listens on 127.0.0.1:8080 (`HOST`, `PORT`), and keeps its data in data/ (`DATA`). One server holds
one maker's model. If it's reached by a domain name, list that in `HOSTS`.

## A tour
The admin logs in. Here they take every role, though they'd usually add people instead.

```sh
url=127.0.0.1:8080
token=$(curl -s $url/login --json '{"name":"admin","password":"a long password"}' | sed 's/.*"token":"\([^"]*\)".*/\1/')
api() { curl -s -w '\n' -H "Authorization: Bearer $token" -X "$1" "$url$2" ${3:+--json} ${3:+"$3"}; }
me=$(api GET /me | cut -d'"' -f4)
api PATCH /people/$me '{"roles":["regulatory","engineer","reviewer"]}'

# Regulatory staff define the model.
api PUT /variants/home '{"title":"Home pump"}'
api PUT /item-types/need '{"fields":{"text":{"required":true}}}'
api PUT /item-types/requirement '{"fields":{"text":{"required":true},"owner":{}}}'
api PUT /item-types/test '{"fields":{"result":{"choices":["pass","fail"]}}}'
api PUT /link-types/leads-to '{"from":"need","to":"requirement","watches":{"from":["text"]}}'
api PUT /link-types/verifies '{"from":"test","to":"requirement","watches":{"to":["text"]}}'
api PUT /chains/verified '{"start":"need","steps":[{"link":"leads-to"},
  {"link":"verifies","backward":true,"requires":{"result":"pass"}}]}'

# Engineers write and connect items.
api POST /items '{"id":"N-1","item_type":"need","variants":["home"],"fields":{"text":"Warn of a blockage"}}'
api POST /items '{"id":"R-1","item_type":"requirement","variants":["home"],"fields":{"text":"Alarm in 60 s"}}'
api POST /items '{"id":"T-1","item_type":"test","variants":["home"],"fields":{"result":"pass"}}'
api POST /links '{"link_type":"leads-to","from":"N-1","to":"R-1"}'
api POST /links '{"link_type":"verifies","from":"T-1","to":"R-1"}'
api PATCH /items/R-1 '{"fields":{"owner":"Ann"}}'            # No link watches this.
api PATCH /items/R-1 '{"fields":{"text":"Alarm in 30 s"}}'   # The test's link does.

# A reviewer finds N-1 suspect, sees what changed, and confirms the link. N-1 is then covered.
api GET /coverage/verified/home
api GET /links/verifies/T-1/R-1
api POST /links/verifies/T-1/R-1/confirm '{"revisions":{"from":1,"to":3}}'
api GET /coverage/verified/home
```

The first of those two tables is:

```json
{"chain":"verified","variant":"home","totals":{"total":1,"covered":0,"suspect":1,"uncovered":0},
 "rows":[{"item":"N-1","status":"suspect","evidence":["N-1","R-1","T-1"],
   "stops":[{"path":["N-1","R-1"],"link_type":"verifies","reason":"suspect_link","linked_item":"T-1"}],
   "has_more_stops":false}]}
```

## The coverage table
It has a row for each item that has the chain's `start` type and applies to the variant.

| Status | The item has |
|-|-|
| `covered` | a complete chain whose links are all current |
| `suspect` | complete chains, but each has a suspect link |
| `uncovered` | no complete chain |

A chain is complete if it takes every step, through items that apply to the variant and have the
values that the step `requires`. A `backward` step goes against its link's arrow. `evidence` is one
complete chain, and `stops` says where the incomplete ones end, even in a covered row.

| Reason | The last item of the stop's `path` |
|-|-|
| `no_link` | has no link of the type that the next step needs |
| `other_variant` | has such links, but only to items of other variants |
| `condition_not_met` | is linked to an item that lacks a required value, such as a failed test |
| `suspect_link` | has a link that needs a review. What lies beyond it is traced too |

## Routes
All but `/login` and `/healthz` need the bearer token from a login.

| Route | Role | Body or query |
|-|-|-|
| `POST /login` | | `name`, `password` |
| `GET /me`, `POST /logout` | any | |
| `PUT /me/password` | any | `current_password`, `password` |
| `GET /people`, `POST /people` | admin | `name`, `password`, `roles` |
| `PATCH /people/:id` | admin | any of `roles`, `disabled`, `password` |
| `GET /model` | any | |
| `PUT`, `DELETE` on `/variants/:name`, `/item-types/:name`, `/link-types/:name`, `/chains/:name` | regulatory | as in the tour |
| `POST /items`, `DELETE /items/:id` | engineer | `id`, `item_type`, `variants`, `fields` |
| `PATCH /items/:id` | engineer | any of `variants`, `fields` (null clears one), and the `revision` that it must still have |
| `GET /items`, `/items/:id`, `/items/:id/history` | any | `?item_type=&variant=` on the list |
| `POST /links` | engineer | `link_type`, `from`, `to` |
| `GET /links`, `/links/:link_type/:from/:to` | any | `?status=suspect&item=&link_type=` on the list |
| `DELETE /links/:link_type/:from/:to` | engineer, or reviewer if it's suspect | |
| `POST /links/:link_type/:from/:to/confirm` | reviewer | `revisions`, as the link showed them |
| `GET /coverage/:chain/:variant` | any | `?status=`, which doesn't change the totals |

Lists of items, revisions, links and rows take `limit` (up to 500) and `cursor`, which is the last
page's `next`. A page may be short, so read on until there's no `next`. An error has an `error` code
and a `message`, and its `field` names the bad input, or what relies on the thing being changed.

## What's proved, and what's tested
Proved, taking the store's tables to work as documented:
- An item is graded covered exactly if it has a complete chain of current links within the variant,
  and suspect exactly if it has a complete chain but none of current links. It has no such chain if
  the variant has no item with the values that the last step requires.
- Each item of the starting type and the variant is graded once, and no other is. The covered,
  suspect and uncovered counts add up to the number that were graded.
- Saving an item's new content marks each link that watches a changed field at that item's end, and
  leaves the suspicion on every other link as it was.
- Confirming a link makes it current, unless it's marked with a later revision than the reviewer
  named. Then it's refused, and the link is unchanged.

Checked at run time, on every change that's saved: who may change roles, the model and items, make
links and lift suspicion; that links join existing items of the allowed types; that only a watched
edit makes a link suspect, and always does; and that history has every revision and is never rewritten.

Only tested: the routes that feed those functions and send their answers, paging, and validation.
A row's `evidence` and `stops` are compared with a plain model on random graphs. Simulations try
races, crashes and disk faults, and test/run.stet fills the built server to its quotas and kills it.
