// Helpers for the scripts that drive the built server.
import exec
import format
import json { Json }
import settings
import tasks
import web

const password = "a long password"

// Starts the server, and waits until it says that it's ready. `memory` is a limit, such as "512M".
pub fn start(memory: Str? = none) -> exec.Child {
  program = settings.program("PROGRAM") else panic("PROGRAM isn't set")
  var options = exec.Start {
    output: :pipe,
    env: [
      exec.Variable { name: "ADMIN_NAME", value: "admin" },
      exec.Variable { name: "ADMIN_PASSWORD", value: password },
    ],
    overrides: exec.any_environment(),
  }

  if memory is some(value) {
    options.env.push(exec.Variable { name: "STET_MEMORY", value })
  }

  :started(server) = exec.start(program, options) else panic("the server didn't start")
  if Exec.stream(server, :output)?.next() is none { panic("the server didn't start") }
  server
}

// The body is JSON with single quotes in place of double ones.
pub fn send(api: web.Client, method: Str, path: Url, body: Str, expected: Int) {
  bytes = body.replace("'", "\"")
  result = api.send(path, web.Request { method, body: :bytes("application/json", bytes) })
  :response(response) = result else panic("no response to {method} {path}")
  if response.status != expected {
    panic("{method} {path}: {response.status} {response.lossy_text()}")
  }
}

data Login is Json { name: Text, password: Text }
data Session is Json { token: Text }
data Person is Json { id: Text }

// Logs in as the admin, who takes every role.
pub fn log_in() -> web.Client {
  url = settings.url("URL") else panic("URL isn't set")
  var api = web.Client { site: web.site(url), timeout: 30s }  // the server's own limit
  token = api.post_json<Session>("/login", json.encode(Login { name: "admin", password })).token
  api.auth = web.bearer_from_secret(copy token, url)
  id = api.get_json<Person>("/me").id
  send(api, "PATCH", "/people/{id}", "\{'roles':['regulatory','engineer','reviewer']}", 200)
  api
}

// Calls `f` for each number below `count`, 50 at a time.
pub fn in_parallel(count: Int, f: fn(Int)) {
  _ = tasks.map_index(50, worker => {
    for n in worker..count by 50 { f(n) }
  })
}

pub fn timed<E>(label: Str, f: fn() fails E) {
  began = Clock.monotonic()
  f()
  Log.line("{label}: {Clock.monotonic() - began}")
}

// Defines a test that has a long `protocol`, and a `run` that's set every night.
pub fn define_test_type(api: web.Client) {
  send(api, "PUT", "/variants/home", `{'title':'Home pump'}`, 200)
  send(api, "PUT", "/item-types/test", `{'fields':{'protocol':{},'run':{},'result':{}}}`, 200)
}

pub fn add_test(api: web.Client, id: Str, protocol: Str) {
  body = "\{'id':'{id}','item_type':'test','variants':['home'],'fields':\{'protocol':'{protocol}'}}"
  send(api, "POST", "/items", body, 201)
}

pub fn set_field(api: web.Client, id: Str, field: Str, value: Str) {
  send(api, "PATCH", "/items/{id}", "\{'fields':\{'{field}':'{value}'}}", 200)
}

data Waiver is Json { id: Text }

// Waives a link, whose `from` item is at this revision and whose `to` item is at its first. Returns
// the waiver's id.
pub fn waive(
  api: web.Client,
  link_type: Str,
  from: Str,
  to: Str,
  revision: Int,
  reason: Str,
) -> Text {
  body = json.object()
    .put("link_type", link_type)
    .put("from", from)
    .put("to", to)
    .put("variant", "home")
    .put("reason", reason)
    .object("revisions", json.object().put("from", revision).put("to", 1))
  api.post_json<Waiver>("/waivers", body.finish()).id catch e { panic("{from} wasn't waived: {e}") }
}

data Paged<T> { page: format.Flat<T>, next: Text? }
Paged<T: Json> is Json

// Calls `visit` with each page of the list at `path`, which has to end in a query.
pub fn for_each_page<T: Json + Owned>(api: web.Client, path: Url, visit: fn(T)) {
  var cursor = ""
  loop {
    reply = api.get_json<Paged<T>>("{path}&cursor={cursor}")
    visit(reply.page.value)
    cursor = reply.next else break
  }
}

pub data Revision { revision: Int, fields: Map<Text, Text> = Map() }
data History is Json { revisions: List<Revision> }

// Reads an item's whole history, which has to have `count` revisions, in order and each right.
pub fn check_history(api: web.Client, id: Str, count: Int, is_right: fn(Revision) -> Bool) {
  var seen = 0
  for_each_page<History>(api, "/items/{id}/history?limit=500", page => {
    for entry in page.revisions {
      seen += 1
      if entry.revision != seen or not is_right(entry) { panic("{id}'s revision {seen} is wrong") }
    }
  })

  if seen != count { panic("{id} has {seen} revisions, and not {count}") }
}

pub data Removal { from: Text, to: Text, status: Text }
data Removals is Json { removals: List<Removal> }

// Reads the removals of an item, or all of them if `id` is empty. There have to be `count`.
pub fn check_removals(api: web.Client, id: Str, count: Int, is_right: fn(Int, Removal) -> Bool) {
  var seen = 0
  for_each_page<Removals>(api, "/removals?item={id}&limit=500", page => {
    for removal in page.removals {
      if not is_right(seen, removal) { panic("removal {seen} is wrong") }
      seen += 1
    }
  })

  if seen != count { panic("{seen} removals read back, and not {count}") }
}
