import tasks
import server/scenarios
import ../scenes { Rerun, confirm_at, hire, refusal, set_up_team, with_server }

with scenarios

test "engineers connect items, as the link types allow" {
  with_server(() => {
    team = set_up_team()
    team.add_chain()
    expect refusal(team.try_link("mitigates", "N", "R")) == "400 invalid link_type"
    expect refusal(team.try_link("leads-to", "R", "N")) == "400 invalid from"
    expect refusal(team.try_link("leads-to", "N", "T")) == "400 invalid to"
    expect refusal(team.try_link("leads-to", "N", "R2")) == "400 invalid to"
    expect team.try_link("leads-to", "N", "R").status() == 409

    _ = team.regulatory.put("/link-types/refines", `{"from":"need","to":"need","watches":{}}`)
    expect refusal(team.try_link("refines", "N", "N")) == "400 invalid to"

    expect team.reviewer.get("/links/leads-to/N/R").text_at("made.by") == "eng"
    expect team.reviewer.get("/links?item=R").int_at("links.size") == 2
    expect team.reviewer.get("/links?item=T").int_at("links.size") == 1
    expect team.reviewer.get("/links?link_type=verifies").text_at("links.0.from") == "T"
  })
}

test "nothing that a link relies on can be removed until the link is" {
  with_server(() => {
    team = set_up_team()
    team.add_chain()
    _ = team.regulatory.delete("/chains/verified")
    reversed = `{"from":"requirement","to":"test","watches":{}}`
    expect refusal(team.engineer.delete("/items/T")) == "409 in_use links/verifies/T/R"
    expect refusal(team.regulatory.delete("/link-types/verifies"))
      == "409 in_use links/verifies/T/R"
    expect refusal(team.regulatory.put("/link-types/verifies", reversed))
      == "409 in_use links/verifies/T/R"

    expect team.engineer.delete("/links/verifies/T/R").status() == 204
    expect team.engineer.delete("/items/T").status() == 204
    expect team.regulatory.put("/link-types/verifies", reversed).status() == 200
  })
}

test "an item that's linked and deleted at the same time is only one of the two" (_: Rerun) {
  with_server(() => {
    team = set_up_team()
    team.add_item("N", "need")
    team.add_item("R", "requirement")
    statuses = simulate(
      only: [],
      () => tasks.all(
        () => team.try_link("leads-to", "N", "R").status(),
        () => team.engineer.delete("/items/R").status(),
      ),
    )
    expect statuses is (201, 409) | (400, 204)
  })
}

test "an edit casts suspicion on exactly the links that watch what it changed" {
  with_server(() => {
    team = set_up_team()
    team.add_chain("other")
    for at, (id, change, expected) in [
      ("N", `{"fields":{"text":"second"}}`, "suspect current"),
      ("R", `{"fields":{"text":"second"}}`, "suspect suspect"),
      ("R", `{"fields":{"text":"first"}}`, "current current"),
      ("R", `{"fields":{"text":"first","owner":"Ann"}}`, "current current"),
      ("R", `{"variants":["clinic"]}`, "current current"),
      ("T", `{"fields":{"text":"second"}}`, "current current"),  // It's watched at the other end.
    ] {
      team.add_chain("{at}")
      expect team.engineer.patch("/items/{at}{id}", change).status() == 200
      expect team.link_statuses("{at}") == expected
    }

    expect team.link_statuses("other") == "current current"
    expect team.reviewer.get("/links?status=suspect").int_at("links.size") == 3
  })
}

test "giving a watched field a value, or clearing it, is a change" {
  with_server(() => {
    team = set_up_team()
    _ = team.regulatory.put(
      "/link-types/verifies",
      `{"from":"test","to":"requirement","watches":{"from":["result"],"to":["owner"]}}`,
    )
    for prefix in ["a", "b"] { team.add_chain(prefix) }
    team.set_field("aR", "owner", "Ann")
    _ = team.engineer.patch("/items/bT", `{"fields":{"result":null}}`)
    expect team.link_statuses("a") == "current suspect"
      and team.link_statuses("b") == "current suspect"
  })
}

test "undoing an edit or changing what's watched neither lifts suspicion nor casts it" {
  with_server(() => {
    team = set_up_team()
    team.add_chain()
    team.set_field("N", "text", "second")
    team.set_field("N", "text", "first")
    team.set_field("T", "text", "second")
    for (path, body) in [
      ("/link-types/leads-to", `{"from":"need","to":"requirement","watches":{}}`),
      ("/link-types/verifies", `{"from":"test","to":"requirement","watches":{"from":["text"]}}`),
    ] {
      expect team.regulatory.put(path, body).status() == 200
    }

    expect team.link_statuses() == "suspect current"
    team.set_field("T", "text", "third")
    expect team.link_statuses() == "suspect suspect"
  })
}

const need_link = "/links/leads-to/N/R"

test "a reviewer sees what changed, and confirms one link at a time" {
  with_server(() => {
    team = set_up_team()
    team.add_chain()
    for text in ["second", "third"] { team.set_field("R", "text", text) }
    team.set_field("R", "owner", "Ann")

    shown = team.reviewer.get(need_link)
    expect shown.json_at("changes") == `[{"item":"R","field":"text","was":"first","now":"third"}]`
    expect shown.json_at("revisions") == `{"from":1,"to":4}`
    expect confirm_at(team.engineer, need_link, 1, 4).status() == 403
    expect confirm_at(team.reviewer, need_link, 1, 4).text_at("confirmed.by") == "rev"
    expect team.link_statuses() == "current suspect"

    team.set_field("R", "text", "fourth")
    expect team.reviewer.get(need_link).text_at("changes.0.was") == "third"
  })
}

test "a later edit doesn't hide an earlier one from the reviewer" {
  with_server(() => {
    team = set_up_team()
    _ = team.regulatory.put(
      "/link-types/leads-to",
      `{"from":"need","to":"requirement","watches":{"from":["text","owner"],"to":["text"]}}`,
    )
    team.add_chain()
    team.set_field("N", "text", "second")
    team.set_field("R", "text", "third")
    team.set_field("N", "owner", "Ann")

    shown = team.reviewer.get(need_link)
    expect shown.int_at("changes.size") == 3
    expect shown.json_at("changes.0") == `{"item":"N","field":"text","was":"first","now":"second"}`
    expect shown.json_at("changes.1") == `{"item":"N","field":"owner","was":null,"now":"Ann"}`
    expect shown.json_at("changes.2") == `{"item":"R","field":"text","was":"first","now":"third"}`
  })
}

test "a confirmation has to cover every watched change, and no other" {
  with_server(() => {
    team = set_up_team()
    team.add_chain()
    for id in ["N", "R"] {
      for text in ["second", "third"] { team.set_field(id, "text", text) }
      team.set_field(id, "owner", "Ann")
    }

    for (from, to, status) in [
      (2, 3, 409),
      (3, 2, 409),
      (5, 3, 400),
      (3, 5, 400),
      (0, 3, 400),
      (3, 3, 200),
    ] {
      expect team.link_statuses() == "suspect suspect"
      expect confirm_at(team.reviewer, need_link, from, to).status() == status
    }

    expect team.link_statuses() == "current suspect"
  })
}

test "a stale confirmation is refused after another reviewer has dealt with the change" {
  with_server(() => {
    team = set_up_team()
    late = hire(team.admin, "late", "reviewer")
    team.add_chain()
    for text in ["second", "third"] { team.set_field("N", "text", text) }

    expect confirm_at(team.reviewer, need_link, 3, 1).status() == 200
    expect confirm_at(late, need_link, 2, 1).status() == 409
    expect late.get(need_link).text_at("confirmed.by") == "rev"
  })
}

test "a stale confirmation is refused after the link has been made again" {
  with_server(() => {
    team = set_up_team()
    team.add_chain()
    expect team.engineer.delete(need_link).status() == 204
    team.set_field("R", "text", "second")
    expect team.try_link("leads-to", "N", "R").status() == 201

    expect confirm_at(team.reviewer, need_link, 1, 1).status() == 409
    expect not team.reviewer.get(need_link).contains("confirmed")
  })
}

test "an engineer can't shake off suspicion by making the link again" {
  with_server(() => {
    team = set_up_team()
    team.add_chain()
    expect team.reviewer.delete(need_link).status() == 403
    team.set_field("N", "text", "second")
    expect team.try_link("leads-to", "N", "R").status() == 409
    expect team.engineer.delete(need_link).status() == 403
    expect team.link_statuses() == "suspect current"
    expect team.reviewer.delete(need_link).status() == 204
  })
}

test "an edit that races with a confirmation leaves the link suspect" (_: Rerun) {
  with_server(() => {
    team = set_up_team()
    team.add_chain()
    team.set_field("N", "text", "second")
    _ = simulate(
      only: [],
      () => tasks.all(
        () => confirm_at(team.reviewer, need_link, 2, 1),
        () => team.set_field("N", "text", "third"),
      ),
    )
    expect team.link_statuses() == "suspect current"
  })
}

test "whatever fails, an edit and the suspicion that it casts are saved together" {
  set_time_limit(120s)
  with_server(() => {
    team = set_up_team()
    team.add_chain()
    reply = simulate(() => team.engineer.patch("/items/R", `{"fields":{"text":"second"}}`))

    is_saved = team.reviewer.get("/items/R").text_at("fields.text") == "second"
    if reply.end is :status(200) { expect is_saved }
    expect team.link_statuses() == if is_saved { "suspect suspect" } else { "current current" }
  })
}
