// These tests find every route by themselves, including any that's added later.
import server/access_test { Customer }
import server/request_search
import server/scenarios
import ./scenes { hire, log_in, with_server }

fn set_up(name: Str) -> Customer {
  admin = log_in("admin")
  engineer = hire(admin, "{name}-engineer", "engineer")
  spare = log_in("{name}-engineer")
  _ = spare.post("/logout", "")
  Customer { people: [engineer], staff: [admin], staff_only: ["/people/*"] }
}

test "each route refuses strangers, and those who lack its role" with scenarios {
  set_time_limit(5m)
  access_test.run(with_server, set_up, [:shared("/*")])
}

test "no sequence of requests breaks a rule" (seed: request_search.Seed) with scenarios {
  request_search.run(with_server, seed, set_up)
}
