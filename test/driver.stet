// Helpers for the scripts that drive the built server.
import exec
import json { Json }
import settings
import tasks
import web

const password = "a long password"

// Starts the server, and waits until it says that it's ready.
pub fn start() -> exec.Child {
  program = settings.program("PROGRAM") else panic("PROGRAM isn't set")
  options = exec.Start {
    output: :pipe,
    env: [
      exec.Variable { name: "ADMIN_NAME", value: "admin" },
      exec.Variable { name: "ADMIN_PASSWORD", value: password },
    ],
    overrides: exec.any_environment(),
  }

  :started(server) = exec.start(program, options) else panic("the server didn't start")
  if Exec.stream(server, :output)?.next() is none { panic("the server didn't start") }
  server
}

// The body is JSON with single quotes in place of double ones.
pub fn send(api: web.Client, method: Str, path: Url, body: Str, expected: Int) {
  bytes = body.replace("'", "\"")
  result = api.send(path, web.Request { method, body: :bytes("application/json", bytes) })
  :response(response) = result else panic("no response to {method} {path}")
  if response.status != expected {
    panic("{method} {path}: {response.status} {response.lossy_text()}")
  }
}

data Login is Json { name: Text, password: Text }
data Session is Json { token: Text }
data Person is Json { id: Text }

// Logs in as the admin, who takes every role.
pub fn log_in() -> web.Client {
  url = settings.url("URL") else panic("URL isn't set")
  var api = web.Client { site: web.site(url) }
  token = api.post_json<Session>("/login", json.encode(Login { name: "admin", password })).token
  api.auth = web.bearer_from_secret(copy token, url)
  id = api.get_json<Person>("/me").id
  send(api, "PATCH", "/people/{id}", "\{'roles':['regulatory','engineer','reviewer']}", 200)
  api
}

// Calls `f` for each number below `count`, 50 at a time.
pub fn in_parallel(count: Int, f: fn(Int)) {
  _ = tasks.map_index(50, worker => {
    for n in worker..count by 50 { f(n) }
  })
}

pub fn timed<E>(label: Str, f: fn() fails E) {
  began = Clock.monotonic()
  f()
  Log.line("{label}: {Clock.monotonic() - began}")
}
