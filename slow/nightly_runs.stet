// A server with 512 MB saves 100 nightly runs of 2,000 tests.
import exec
import ../test/driver {
  add_test, check_history, define_test_type, in_parallel, log_in, set_field, start,
}

const test_count = 2_000
const night_count = 100

fn main() {
  server = start(memory: "512M")
  api = log_in()
  define_test_type(api)
  protocol = "a".repeat(4_000)
  in_parallel(test_count, n => add_test(api, "T{n}", protocol))
  for night in 0..night_count {
    in_parallel(test_count, n => set_field(api, "T{n}", "run", "{night}"))
  }

  for n in 0..test_count {
    check_history(api, "T{n}", night_count + 1, entry => entry.fields.get("protocol") == protocol)
  }

  _ = exec.stop(server, :kill, 0s)
}
