// Steps that need every branch, and the links that they hold, on the model in README.md's tour.
import server/scenarios
import ./branch_scenes { blocker, failed_stop, failing, leading, need, passing, set_up_failure }
import ./scenes { Team, confirm_at, hire, with_server }

with scenarios

test "one failed test leaves a need uncovered, if its step needs every branch" {
  with_server(() => {
    team = set_up_failure()
    shown = team.engineer.get("/model")
    for (name, flags) in [
      ("loose", "false false"),
      ("mixed", "false true"),
      ("strict", "true true"),
    ] {
      expect [0, 1].map(at => shown.json_at("chains.{name}.steps.{at}.every")).join(" ") == flags
    }

    expect need(team) == "uncovered"
    expect team.coverage("strict/home").json_at("totals")
      == `{"total":1,"covered":0,"suspect":0,"uncovered":1,"waived":0}`
    expect need(team, "loose/home") == "covered N-1 R-1 T-1"
    for path in ["strict/home", "loose/home"] {
      expect team.coverage(path).json_at("rows.0.stops") == "[{failed_stop}]"
    }
  })
}

test "a suspect row's evidence has a suspect link, even beside a chain of current ones" {
  with_server(() => {
    team = set_up_failure()
    team.set_field("T-2", "result", "pass")
    team.set_field("R-1", "text", "Alarm in 30 s")
    expect confirm_at(team.reviewer, passing, 1, 2).status() == 200
    expect need(team) == "suspect N-1 R-1 T-2"
    expect need(team, "loose/home") == "covered N-1 R-1 T-1"

    expect confirm_at(team.reviewer, failing, 2, 2).status() == 200
    expect need(team) == "covered N-1 R-1 T-1"
  })
}

test "an open link is held even if no row reaches it, and only a reviewer removes a suspect one" {
  with_server(() => {
    team = set_up_failure()
    Team { regulatory, engineer, reviewer, .. } = team
    expect regulatory.delete("/chains/strict").status() == 204
    expect engineer.delete(leading).status() == 204
    expect reviewer.delete(failing).status() == 403
    expect blocker(engineer.delete(failing)) == failing
    expect engineer.patch("/items/T-2", `{"variants":[]}`).status() == 400

    // Being a reviewer too is no way round a waiver.
    id = engineer.get("/me").text_at("id")
    expect team.admin.patch("/people/{id}", `{"roles":["engineer","reviewer"]}`).status() == 200
    expect blocker(engineer.delete(failing)) == failing

    // A branch that's only suspect is open too.
    team.set_field("R-1", "text", "Alarm in 30 s")
    expect blocker(engineer.patch("/items/T-1", `{"variants":["icu"]}`)) == passing
    expect hire(team.admin, "bo", "engineer").delete(failing).status() == 403
    expect reviewer.delete(failing).status() == 204
  })
}

test "a variant that only one of a link's items has holds nothing" {
  with_server(() => {
    team = set_up_failure()
    for id in ["T-2", "R-1"] {
      for variants in [`["clinic","home","icu"]`, `["home","icu"]`] {
        expect team.engineer.patch("/items/{id}", "\{\"variants\":{variants}}").status() == 200
      }
    }
  })
}
