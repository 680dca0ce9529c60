import tasks
import server/scenarios { kill, start }
import ../scenes { Rerun, Team, confirm_at, set_up_team, with_server }

with scenarios

fn set_variants(team: Team, id: Str, variants: Str) {
  expect team.engineer.patch("/items/{id}", "\{\"variants\":{variants}}").status() == 200
}

test "a need is covered only by current links that end at a passing test" {
  with_server(() => {
    team = set_up_team()
    team.add_chain()
    expect team.need_status() == "covered"

    team.set_field("R", "owner", "Ann")
    expect team.need_status() == "covered"

    team.set_field("R", "text", "second")
    expect team.need_status() == "suspect"
    _ = confirm_at(team.reviewer, "/links/leads-to/N/R", 1, 3)
    kill()
    start([])
    expect team.need_status() == "suspect"
    _ = confirm_at(team.reviewer, "/links/verifies/T/R", 1, 3)
    expect team.need_status() == "covered"

    team.set_field("T", "result", "fail")
    expect team.need_status() == "uncovered"
  })
}

test "every item of a chain has to apply to the same variant" {
  with_server(() => {
    team = set_up_team()
    team.add_chain()

    // Each link's two items share a variant, but all three don't.
    set_variants(team, "R", `["home","clinic"]`)
    set_variants(team, "T", `["clinic"]`)
    expect team.need_status("verified/home") == "uncovered"
    expect team.reviewer.get("/coverage/verified/clinic").int_at("totals.total") == 0

    set_variants(team, "N", `["home","clinic"]`)
    expect team.need_status("verified/home") == "uncovered"
      and team.need_status("verified/clinic") == "covered"

    set_variants(team, "R", `["home"]`)
    expect team.need_status("verified/clinic") == "uncovered"
  })
}

test "the totals count every need, whichever rows are asked for" {
  with_server(() => {
    team = set_up_team()
    for prefix in ["a", "b", "c"] { team.add_chain(prefix) }
    for id in ["dN", "eN", "fN"] { team.add_item(id, "need") }
    team.set_field("bN", "text", "second")

    path = "/coverage/verified/home?status=covered&limit=1"
    first = team.reviewer.get(path)
    second = team.reviewer.get("{path}&cursor={first.text_at("next")}")
    expect first.text_at("rows.0.item") == "aN" and second.text_at("rows.0.item") == "cN"
    expect not second.body.contains(`"next"`)
    for page in [first, second] {
      expect page.json_at("totals")
        == `{"total":6,"covered":2,"suspect":1,"uncovered":3,"waived":0}`
    }

    expect team.reviewer.get("/coverage/verified/mars").status() == 404
    expect team.reviewer.get("/coverage/validated/home").status() == 404
  })
}

fn stops_of_need(team: Team) -> Text {
  team.reviewer.get("/coverage/verified/home").json_at("rows.0.stops")
}

test "a row shows where its chain stops, until the chain is complete" {
  with_server(() => {
    team = set_up_team()
    for (id, item_type) in [("N", "need"), ("R", "requirement"), ("T", "test")] {
      team.add_item(id, item_type)
    }

    expect stops_of_need(team) == `[{"path":["N"],"link_type":"leads-to","reason":"no_link"}]`

    _ = team.try_link("leads-to", "N", "R")
    expect stops_of_need(team) == `[{"path":["N","R"],"link_type":"verifies","reason":"no_link"}]`

    _ = team.try_link("verifies", "T", "R")
    set_variants(team, "T", `["clinic"]`)
    team.set_field("T", "result", "fail")
    expect stops_of_need(team)
      == `[{"path":["N","R"],"link_type":"verifies","reason":"other_variant","linked_item":"T"}]`

    set_variants(team, "T", `["home"]`)
    expect stops_of_need(team)
      == `[{"path":["N","R"],"link_type":"verifies","reason":"condition_not_met","linked_item":"T"}]`

    team.set_field("T", "result", "pass")
    team.set_field("N", "text", "second")
    expect stops_of_need(team)
      == `[{"path":["N"],"link_type":"leads-to","reason":"suspect_link","linked_item":"R"}]`

    _ = confirm_at(team.reviewer, "/links/leads-to/N/R", 2, 1)
    expect team.reviewer.get("/coverage/verified/home").json_at("rows.0")
      == `{"item":"N","status":"covered","waived":false,"evidence":["N","R","T"],"stops":[],"has_more_stops":false}`
  })
}

test "a covered row still shows its incomplete chains, but not other variants' links" {
  with_server(() => {
    team = set_up_team()
    team.add_chain()
    for id in ["R2", "R3"] {
      team.add_item(id, "requirement")
      _ = team.try_link("leads-to", "N", id)
    }

    set_variants(team, "R3", `["clinic"]`)
    expect team.need_status() == "covered"
    expect stops_of_need(team) == `[{"path":["N","R2"],"link_type":"verifies","reason":"no_link"}]`
  })
}

test "a table that's read during two edits shows the data of one moment" (_: Rerun) {
  with_server(() => {
    team = set_up_team()
    team.add_chain()
    (page, _, _) = simulate(
      only: [],
      () => tasks.all(
        () => team.reviewer.get("/coverage/verified/home"),
        () => team.set_field("N", "text", "second"),
        () => team.set_field("T", "result", "fail"),
      ),
    )

    status = page.text_at("rows.0.status")
    expect page.int_at("totals.{status}") == 1 and page.int_at("totals.total") == 1
    expect page.contains(`"evidence"`) == (status != "uncovered")
    expect (page.int_at("rows.0.stops.size") == 0) == (status == "covered")
    expect team.need_status() == "uncovered"
  })
}
