// Fills the built server to its quotas, and checks its tables before and after a crash. This shows
// what a simulation can't: real sockets and files, speed and memory.
import exec
import json { Json }
import web
import ./driver {
  check_removals, for_each_page, in_parallel, log_in, send, set_field, start, timed, waive,
}

// With as many tests, and four links to each requirement, these fill both quotas.
const need_count = 5_000
const requirement_count = 40_000

fn define_model(api: web.Client) {
  send(api, "PUT", "/variants/home", `{'title':'Home pump'}`, 200)
  send(api, "PUT", "/variants/other", `{'title':'A pump with no items'}`, 200)
  for name in ["need", "requirement", "test"] {
    send(api, "PUT", "/item-types/{name}", `{'fields':{'text':{},'result':{}}}`, 200)
  }

  send(
    api,
    "PUT",
    "/link-types/leads-to",
    `{'from':'need','to':'requirement','watches':{'from':['text']}}`,
    200,
  )
  send(
    api,
    "PUT",
    "/link-types/verifies",
    `{'from':'test','to':'requirement','watches':{'from':['text']}}`,
    200,
  )

  define_chains(api, "verified", "longest", every: false)
}

// Defines a chain of two steps, and one of ten that goes there and back.
fn define_chains(api: web.Client, short: Str, long: Str, every: Bool) {
  rule = "'every':{every}"
  there = "\{'link':'leads-to',{rule}},\{'link':'verifies','backward':true,'requires':\{'result':'pass'},{rule}}"
  back = "\{'link':'verifies',{rule}},\{'link':'leads-to','backward':true,{rule}}"
  send(api, "PUT", "/chains/{short}", "\{'start':'need','steps':[{there}]}", 200)
  send(
    api,
    "PUT",
    "/chains/{long}",
    "\{'start':'need','steps':[{there},{back},{there},{back},{there}]}",
    200,
  )
}

fn add_item(api: web.Client, id: Str, item_type: Str, expected: Int = 201) {
  body = "\{'id':'{id}','item_type':'{item_type}','variants':['home'],'fields':\{'text':'{id}','result':'pass'}}"
  send(api, "POST", "/items", body, expected)
}

fn add_link(api: web.Client, link_type: Str, from: Str, to: Str, expected: Int = 201) {
  send(api, "POST", "/links", "\{'link_type':'{link_type}','from':'{from}','to':'{to}'}", expected)
}

fn need_of(requirement: Int) -> Text {
  if requirement < 5_000 { "N0" } else { "N{1 + requirement % (need_count - 2)}" }
}

// The first need has the most links that an item may have, and the last has none.
fn fill(api: web.Client) {
  in_parallel(need_count, n => {
    add_item(api, "N{n}", "need")
    add_item(api, "T{n}", "test")
  })

  in_parallel(requirement_count, n => {
    add_item(api, "R{n}", "requirement")
    add_link(api, "leads-to", need_of(n), "R{n}")
    for k in 0..4 {
      add_link(api, "verifies", "T{(n + k * 1_237) % need_count}", "R{n}")
    }
  })

  add_item(api, "one-more", "need", expected: 409)
  add_link(api, "leads-to", "N1", "R0", expected: 409)
}

data Totals is Json { total: Int, covered: Int, suspect: Int, uncovered: Int, waived: Int }
data Row is Json { item: Text }
data Page is Json { totals: Totals, rows: List<Row> }

// Reads a whole table, whose pages have to have each need once.
fn check_table(
  api: web.Client,
  suspect: Int,
  chain: Str = "verified",
  uncovered: Int = 1,
  waived: Int = 0,
) {
  covered = need_count - uncovered - suspect
  expected = Totals { total: need_count, covered, suspect, uncovered, waived }
  var listed = List<Text>()
  for_each_page<Page>(api, "/coverage/{chain}/home?limit=500", page => {
    if page.totals != expected { panic("wrong totals: {page.totals}") }
    listed.append(page.rows.map(row => row.item))
  })

  if listed.size != need_count or Set.of(listed).size != need_count { panic("wrong rows") }
}

data Counts is Json { moved: Int, merged: Int }

fn move_links(api: web.Client, id: Str, replacement: Str, expected: Counts) {
  body = json.object().put("replacement", replacement).finish()
  counts = api.post_json<Counts>("/items/{id}/move-links", body)
  if counts != expected { panic("wrong counts: {counts}") }
}

// With both quotas on links full, N0's go to the need that has none, and come back.
fn check_moves(api: web.Client) {
  spare = "N{need_count - 1}"
  send(api, "POST", "/items/N0/move-links", `{'replacement':'N1'}`, 409)
  send(api, "POST", "/items/N1/move-links", `{'replacement':'N0'}`, 409)
  timed("moving 5,000 links", () => move_links(api, "N0", spare, Counts {
    moved: 5_000,
    merged: 0,
  }))

  // The two needs' texts differ, so the links can't move again until they're confirmed.
  check_table(api, suspect: 1)
  send(api, "POST", "/items/{spare}/move-links", `{'replacement':'N0'}`, 409)
  in_parallel(5_000, n => {
    send(
      api,
      "POST",
      "/links/leads-to/{spare}/R{n}/confirm",
      `{'revisions':{'from':1,'to':1}}`,
      200,
    )
  })

  // The two needs have 5,001 links between them, but the move leaves 5,000.
  send(api, "DELETE", "/links/verifies/T0/R0", "", 204)
  add_link(api, "leads-to", "N0", "R0")
  timed("moving them back", () => move_links(api, spare, "N0", Counts { moved: 4_999, merged: 1 }))
  add_link(api, "verifies", "T0", "R0")
}

// N0's links are suspect, and the longest chain gets to them from anywhere. So in that chain it
// takes all of the links to tell that one is open.
fn check_every_branch(api: web.Client) {
  define_chains(api, "strict", "strictest", every: true)
  timed("the whole strict table", () => check_table(api, suspect: 1, chain: "strict"))
  timed("a page of the strictest chain", () => {
    _ = api.get("/coverage/strictest/home?limit=500")
  })

  timed("holding a link", () => send(api, "DELETE", "/links/leads-to/N4/R5001", "", 409))
  timed("holding a variant", () => send(api, "PATCH", "/items/N4", `{'variants':['other']}`, 409))
  timed(
    "holding a move",
    () => send(api, "POST", "/items/N4/move-links", `{'replacement':'N5'}`, 409),
  )
  timed("waiving", () => {
    _ = waive(api, "leads-to", "N4", "R5001", 1, "a".repeat(2_000))
  })

  send(api, "DELETE", "/links/leads-to/N4/R5001", "", 204)
  send(api, "DELETE", "/chains/strictest", "", 204)

  set_field(api, "T0", "result", "fail")
  failed = List
    .filled_by(requirement_count, n => n)
    .filter(n => [0, 1, 2, 3].any(k => (n + k * 1_237) % need_count == 0))
  needs = Set.of(failed.map(n => need_of(n))).size
  check_table(api, suspect: 0, chain: "strict", uncovered: 1 + needs)
  for n in failed {
    _ = waive(api, "verifies", "T0", "R{n}", 2, "The rig was faulty")
  }

  check_table(api, suspect: 1, chain: "strict", waived: needs)
}

fn main() {
  var server = start()
  api = log_in()
  define_model(api)
  timed("filling", () => fill(api))
  check_moves(api)
  timed("the whole table", () => check_table(api, suspect: 0))
  timed("a page of the longest chain", () => { _ = api.get("/coverage/longest/home?limit=500") })

  longest_edit = "\{'fields':\{'text':'{"a".repeat(99_996)}'}}"
  timed("marking 5,000 links", () => send(api, "PATCH", "/items/N0", longest_edit, 200))
  timed(
    "redefining a type",
    () => send(
      api,
      "PUT",
      "/item-types/requirement",
      `{'fields':{'text':{'required':true},'result':{'choices':['pass']}}}`,
      200,
    ),
  )
  timed("searching", () => {
    _ = api.get("/items?variant=other")
    _ = api.get("/links?status=suspect&link_type=verifies")
  })

  _ = exec.stop(server, :kill, 0s)
  timed("restarting", () => { server = start() })
  check_table(api, suspect: 1)
  timed("reading an item's removals", () => {
    check_removals(api, "N0", 5_000, (_, removal) => removal.from == "N0")
  })

  check_every_branch(api)
  if exec.stop(server, :term, 20s) is not :exited(0) { panic("the server didn't stop cleanly") }
}
