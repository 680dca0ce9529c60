// These tests find every route by themselves, including any that's added later.
import server/access_test { Customer }
import server/request_search
import server/scenarios
import ./scenes { Team, hire, log_in, set_up_team, with_server }

fn set_up(name: Str) -> Customer {
  Team { admin, regulatory, engineer, reviewer } = set_up_team(name)
  spare = hire(admin, "{name}spare", "engineer")
  _ = spare.put(
    "/me/password",
    "current_password={name}spare+password&password={name}+secret",
    :form,
  )
  _ = log_in("{name}eng").post("/logout", "")

  Customer {
    people: [regulatory, engineer, reviewer],
    staff: [admin],
    staff_only: ["/people/*"],
    refused: [
      (engineer, "PUT DELETE /variants/*"),
      (reviewer, "PUT DELETE /item-types/*"),
      (engineer, "PUT DELETE /link-types/*"),
      (reviewer, "PUT DELETE /chains/*"),
    ],
  }
}

test "each route refuses strangers, and those who lack its role" with scenarios {
  set_time_limit(5m)
  access_test.run(with_server, set_up, [:shared("/*")])
}

test "no sequence of requests breaks a rule" (seed: request_search.Seed) with scenarios {
  request_search.run(with_server, seed, set_up)
}
