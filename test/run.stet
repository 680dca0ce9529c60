// Fills the built server to its quotas, and checks its tables before and after a crash. This shows
// what a simulation can't: real sockets and files, speed and memory.
import exec
import json { Json }
import web
import ./driver { in_parallel, log_in, send, start, timed }

// With as many tests, and four links to each requirement, these fill both quotas.
const need_count = 5_000
const requirement_count = 40_000

fn define_model(api: web.Client) {
  send(api, "PUT", "/variants/home", `{'title':'Home pump'}`, 200)
  send(api, "PUT", "/variants/other", `{'title':'A pump with no items'}`, 200)
  for name in ["need", "requirement", "test"] {
    send(api, "PUT", "/item-types/{name}", `{'fields':{'text':{},'result':{}}}`, 200)
  }

  send(
    api,
    "PUT",
    "/link-types/leads-to",
    `{'from':'need','to':'requirement','watches':{'from':['text']}}`,
    200,
  )
  send(
    api,
    "PUT",
    "/link-types/verifies",
    `{'from':'test','to':'requirement','watches':{'from':['text']}}`,
    200,
  )

  there = `{'link':'leads-to'},{'link':'verifies','backward':true,'requires':{'result':'pass'}}`
  back = `{'link':'verifies'},{'link':'leads-to','backward':true}`
  send(api, "PUT", "/chains/verified", "\{'start':'need','steps':[{there}]}", 200)
  send(
    api,
    "PUT",
    "/chains/longest",
    "\{'start':'need','steps':[{there},{back},{there},{back},{there}]}",
    200,
  )
}

fn add_item(api: web.Client, id: Str, item_type: Str, expected: Int = 201) {
  body = "\{'id':'{id}','item_type':'{item_type}','variants':['home'],'fields':\{'text':'{id}','result':'pass'}}"
  send(api, "POST", "/items", body, expected)
}

fn add_link(api: web.Client, link_type: Str, from: Str, to: Str, expected: Int = 201) {
  send(api, "POST", "/links", "\{'link_type':'{link_type}','from':'{from}','to':'{to}'}", expected)
}

// The first need has the most links that an item may have, and the last has none.
fn fill(api: web.Client) {
  in_parallel(need_count, n => {
    add_item(api, "N{n}", "need")
    add_item(api, "T{n}", "test")
  })

  in_parallel(requirement_count, n => {
    add_item(api, "R{n}", "requirement")
    add_link(api, "leads-to", if n < 5_000 { "N0" } else { "N{1 + n % (need_count - 2)}" }, "R{n}")
    for k in 0..4 {
      add_link(api, "verifies", "T{(n + k * 1_237) % need_count}", "R{n}")
    }
  })

  add_item(api, "one-more", "need", expected: 409)
  add_link(api, "leads-to", "N1", "R0", expected: 409)
}

data Totals is Json { total: Int, covered: Int, suspect: Int, uncovered: Int }
data Row is Json { item: Text }
data Page is Json { totals: Totals, rows: List<Row>, next: Text? }

// Reads a whole table, whose pages have to have each need once.
fn check_table(api: web.Client, suspect: Int) {
  expected = Totals { total: need_count, covered: need_count - 1 - suspect, suspect, uncovered: 1 }
  var cursor = "", listed = List<Text>()
  loop {
    page = api.get_json<Page>("/coverage/verified/home?limit=500&cursor={cursor}")
    if page.totals != expected { panic("wrong totals: {page.totals}") }
    listed.append(page.rows.map(row => row.item))
    cursor = page.next else break
  }

  if listed.size != need_count or Set.of(listed).size != need_count { panic("wrong rows") }
}

fn main() {
  var server = start()
  api = log_in()
  define_model(api)
  timed("filling", () => fill(api))
  timed("the whole table", () => check_table(api, suspect: 0))
  timed("a page of the longest chain", () => { _ = api.get("/coverage/longest/home?limit=500") })

  longest_edit = "\{'fields':\{'text':'{"a".repeat(99_996)}'}}"
  timed("marking 5,000 links", () => send(api, "PATCH", "/items/N0", longest_edit, 200))
  timed(
    "redefining a type",
    () => send(
      api,
      "PUT",
      "/item-types/requirement",
      `{'fields':{'text':{'required':true},'result':{'choices':['pass']}}}`,
      200,
    ),
  )
  timed("searching", () => {
    _ = api.get("/items?variant=other")
    _ = api.get("/links?status=suspect&link_type=verifies")
  })

  _ = exec.stop(server, :kill, 0s)
  timed("restarting", () => { server = start() })
  check_table(api, suspect: 1)
  if exec.stop(server, :term, 20s) is not :exited(0) { panic("the server didn't stop cleanly") }
}
