// Links that are removed and made again, on the model in README.md's tour.
import tasks
import server/scenarios { kill, start }
import ./scenes { Rerun, Team, confirm_at, hire, refusal, set_up_tour, with_server }

with scenarios

const link_path = "/links/verifies/T-1/R-1"

// Returns the status that the link starts with.
fn make_link(team: Team) -> Text {
  reply = team.try_link("verifies", "T-1", "R-1")
  expect reply.status() == 201 and not reply.contains("confirmed")
  reply.text_at("status")
}

test "a link that's made again waits for a review of what changed" {
  with_server(() => {
    team = set_up_tour(has_strict: false)
    Team { regulatory, engineer, reviewer, .. } = team

    // A watched field is edited while the link is away.
    expect engineer.delete(link_path).status() == 204
    team.set_field("R-1", "text", "Alarm in 30 s")
    expect make_link(team) == "suspect"
    expect reviewer.get(link_path).json_at("revisions") == `{"from":1,"to":2}`
    expect team.changes(link_path)
      == `[{'item':'R-1','field':'text','was':'Alarm in 60 s','now':'Alarm in 30 s'}]`
    expect reviewer.get("/coverage/verified/home").json_at("totals")
      == `{"total":1,"covered":0,"suspect":1,"uncovered":0,"waived":0}`
    expect engineer.delete(link_path).status() == 403
    expect confirm_at(reviewer, link_path, 1, 1).status() == 409
    expect confirm_at(reviewer, link_path, 1, 2).status() == 200
    expect team.need_status() == "covered"

    // It's removed while it's suspect, twice, and the edit is undone.
    team.set_field("R-1", "text", "Alarm in 10 s")
    expect reviewer.delete(link_path).status() == 204
    expect team.need_status() == "uncovered"
    expect make_link(team) == "suspect"
    expect reviewer.delete(link_path).status() == 204
    team.set_field("R-1", "text", "Alarm in 30 s")
    expect make_link(team) == "suspect"
    expect team.changes(link_path)
      == `[{'item':'R-1','field':'text','was':'Alarm in 30 s','now':'Alarm in 30 s'}]`
    expect confirm_at(reviewer, link_path, 1, 3).status() == 409
    expect confirm_at(reviewer, link_path, 1, 4).status() == 200

    // It was current, and its watched values are the same again.
    expect engineer.delete(link_path).status() == 204
    team.set_field("R-1", "owner", "Ann")
    for text in ["Draft", "Alarm in 30 s"] { team.set_field("R-1", "text", text) }
    expect make_link(team) == "current"
    expect team.changes(link_path) == "[]" and not reviewer.get(link_path).contains("confirmed")
    expect team.need_status() == "covered"

    // The field that changed only comes to be watched afterward.
    expect engineer.delete(link_path).status() == 204
    team.set_field("T-1", "result", "fail")
    verifies = `{"from":"test","to":"requirement","watches":{"from":["result"],"to":["text"]}}`
    expect regulatory.put("/link-types/verifies", verifies).status() == 200
    kill()
    start([])
    expect make_link(team) == "suspect"
    expect team.changes(link_path) == `[{'item':'T-1','field':'result','was':'pass','now':'fail'}]`
    expect team.need_status() == "uncovered"

    // A link that has never existed starts current, and once removed is in nobody's way.
    team.add_item("T-2", "test")
    expect team.try_link("verifies", "T-2", "R-1").text_at("status") == "current"
    expect team.need_status() == "covered"
    expect engineer.delete("/links/verifies/T-2/R-1").status() == 204
    expect reviewer.get("/links?item=T-2").body == `{"links":[]}`
    expect engineer.delete("/items/T-2").status() == 204

    // No filter that names nothing can hide the link that's still suspect.
    for (path, field) in [
      ("/links?link_type=verifys&status=suspect", "link_type"),
      ("/links?item=T-2", "item"),
      ("/items?item_type=nead", "item_type"),
      ("/items?variant=hom", "variant"),
    ] {
      expect refusal(reviewer.get(path)) == "400 invalid {field}"
    }

    expect reviewer.get("/links?link_type=leads-to&status=suspect").body == `{"links":[]}`
    expect reviewer.get("/items/T-2/history").int_at("revisions.size") == 2
  })
}

test "a removed link blocks no change to the model, and outlasts its link type" {
  with_server(() => {
    team = set_up_tour(has_strict: false)
    expect team.engineer.delete(link_path).status() == 204
    for path in ["/chains/verified", "/link-types/verifies"] {
      expect team.regulatory.delete(path).status() == 204
    }

    team.set_field("R-1", "owner", "Ann")
    verifies = `{"from":"test","to":"requirement","watches":{"to":["owner","owner"]}}`
    for name in ["verifies", "checks"] {
      expect team.regulatory.put("/link-types/{name}", verifies).status() == 200
    }

    expect team.try_link("checks", "T-1", "R-1").text_at("status") == "current"
    expect make_link(Team { ..team, engineer: hire(team.admin, "bo", "engineer") }) == "suspect"
    expect team.reviewer.get(link_path).text_at("made.by") == "bo"
    expect team.changes(link_path) == `[{'item':'R-1','field':'owner','was':null,'now':'Ann'}]`
  })
}

test "an edit that races with removing a link and making it again leaves it suspect" (_: Rerun) {
  with_server(() => {
    team = set_up_tour(has_strict: false)
    _ = simulate(
      only: [],
      () => tasks.all(
        () => team.engineer.delete(link_path),
        () => team.try_link("verifies", "T-1", "R-1"),
        () => team.set_field("R-1", "text", "Alarm in 30 s"),
      ),
    )

    _ = team.try_link("verifies", "T-1", "R-1")  // The removal may have come last.
    expect team.changes(link_path)
      == `[{'item':'R-1','field':'text','was':'Alarm in 60 s','now':'Alarm in 30 s'}]`
  })
}

test "whatever fails, a suspect link that's removed is remembered" {
  set_time_limit(120s)
  with_server(() => {
    team = set_up_tour(has_strict: false)
    team.set_field("R-1", "text", "Alarm in 30 s")
    _ = simulate(() => team.reviewer.delete(link_path))

    _ = team.try_link("verifies", "T-1", "R-1")
    expect team.need_status() == "suspect"
  })
}
