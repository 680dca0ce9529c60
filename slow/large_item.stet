// A server with 512 MB saves 10,000 small edits to an item of nearly the largest size.
import exec
import ../test/driver { add_test, check_history, define_test_type, log_in, set_field, start }

fn main() {
  var server = start(memory: "512M")
  api = log_in()
  define_test_type(api)
  protocol = "a".repeat(99_000)
  add_test(api, "T", protocol)
  for run in 0..10_000 { set_field(api, "T", "run", "{run}") }

  _ = exec.stop(server, :kill, 0s)
  server = start(memory: "512M")
  set_field(api, "T", "result", "fail")
  check_history(api, "T", 10_002, entry => entry.fields.get("protocol") == protocol)
  _ = exec.stop(server, :kill, 0s)
}
