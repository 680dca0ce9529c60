// Moving an item's links to its replacement, on the model in README.md's tour.
import tasks
import server/scenarios { Reply, TestClient, kill, start, wait }
import ./scenes {
  Rerun, Team, confirm_at, hire, move_links, quoted, refusal, set_up_tour, set_up_team, waive,
  with_server,
}

with scenarios

// The tour without `strict`. T-2 also verifies R-1, and R-2 and R-3 refine it. R-2 has R-1's text,
// and T-2 verifies that too. N-2 is like N-1, but for `icu`.
fn set_up_replacement() -> Team {
  team = set_up_tour(has_strict: false)
  refines = `{"from":"requirement","to":"requirement","watches":{}}`
  expect team.regulatory.put("/link-types/refines", refines).status() == 200

  team.add_item("N-2", "need", `{'text':'Warn of a blockage'}`, "['icu']")
  for n in 2..=3 {
    team.add_item("R-{n}", "requirement")
    team.add_item("T-{n}", "test")
  }

  team.connect("verifies", "T-2", "R-1")
  team.connect("verifies", "T-2", "R-2")
  team.connect("refines", "R-2", "R-1")
  team.connect("refines", "R-3", "R-1")

  for id in ["R-1", "R-2"] { team.set_field(id, "text", "second") }
  for ends in ["T-1/R-1", "T-2/R-1", "T-2/R-2"] {
    expect confirm_at(team.reviewer, "/links/verifies/{ends}", 1, 2).status() == 200
  }

  team
}

// The links that match the query, each as in "verifies/T-1/R-1".
fn links(team: Team, query: Str = "") -> List<Text> {
  shown = team.reviewer.get("/links?{query}")
  List.filled_by(shown.int_at("links.size"), at => {
    ["link_type", "from", "to"].map(field => shown.text_at("links.{at}.{field}")).join("/")
  })
}

// All the items, links, waivers and removals, with their makers and times.
fn snapshot(team: Team) -> Text {
  ["/items", "/links", "/waivers", "/removals"].map(path => team.reviewer.get(path).body).join("\n")
}

fn removal_count(team: Team) -> Int { team.reviewer.get("/removals").int_at("removals.size") }

const moved_links: List<Text> = [
  "leads-to/N-1/R-2",
  "refines/R-2/R-1",
  "refines/R-3/R-2",
  "verifies/T-1/R-2",
  "verifies/T-2/R-2",
]

const moved_test = "/links/verifies/T-1/R-2"

// Makes the link of each test that's failed or suspect an open one.
fn need_every_test(team: Team) {
  step = `{'link':'verifies','backward':true,'requires':{'result':'pass'},'every':true}`
  body = quoted("\{'start':'requirement','steps':[{step}]}")
  expect team.regulatory.put("/chains/strict", body).status() == 200
}

fn watch(team: Team, link_type: Str, from: Str, watches: Str) {
  body = quoted("\{'from':'{from}','to':'requirement','watches':{watches}}")
  expect team.regulatory.put("/link-types/{link_type}", body).status() == 200
}

fn expect_new_wording(team: Team, text: Str) {
  expect links(team, "status=suspect") == ["verifies/T-1/R-2"]
    and team.need_status("strict/home") == "suspect"
  expect team.changes(moved_test)
    == "[\{'item':'R-2','field':'text','was':'Alarm in 60 s','now':'{text}'}]"
}

// What a move does, whole or not at all.

test "an engineer moves an item's links to its replacement" {
  with_server(() => {
    team = set_up_replacement()
    reviewer = team.reviewer
    bo = hire(team.admin, "bo", "engineer")
    wait(1m)

    // A refused move changes nothing.
    at_first = snapshot(team)
    for other in [reviewer, team.regulatory, team.admin] {
      for id in ["R-1", "R-9"] { expect move_links(other, id, "R-2").status() == 403 }
    }

    expect move_links(bo, "R-9", "R-2").status() == 404
    for replacement in ["R-9", "T-1", "R-1", "", "not a name"] {
      expect refusal(move_links(bo, "R-1", replacement)) == "400 invalid replacement"
    }

    expect snapshot(team) == at_first

    // Three links move, one merges, and the one between the two items stays.
    kept = ["/links/verifies/T-2/R-2", "/links/refines/R-2/R-1", "/items"]
    as_they_were = kept.map(path => reviewer.get(path).body)
    reply = move_links(bo, "R-1", "R-2")
    expect reply.status() == 200 and reply.body == `{"moved":3,"merged":1}`
    expect links(team) == moved_links and links(team, "status=current") == moved_links
    made = reviewer.get("/links/verifies/T-1/R-2")
    expect made.text_at("made.by") == "bo" and made.is_time_near("made.at", 0s)
    expect not made.contains("confirmed")
    expect kept.map(path => reviewer.get(path).body) == as_they_were

    // The evidence has moved and no item was edited, before a restart and after it.
    once_moved = snapshot(team)
    for restarts in [false, true] {
      if restarts {
        kill()
        start([])
      }

      page = bo.get("/coverage/verified/home")
      expect page.text_at("rows.0.status") == "covered" and page.json_at("rows.0.stops") == "[]"
      expect page.json_at("rows.0.evidence") == `["N-1","R-2","T-1"]`
      for id in ["R-1", "R-2"] {
        expect bo.get("/items/{id}").int_at("revision") == 2
        expect bo.get("/items/{id}/history").int_at("revisions.size") == 2
      }

      expect snapshot(team) == once_moved
    }

    expect move_links(bo, "R-1", "R-2").body == `{"moved":0,"merged":0}`
    expect snapshot(team) == once_moved

    // An item that has been replaced can be deleted, and is then on neither side of a move.
    expect move_links(bo, "T-1", "T-3").body == `{"moved":1,"merged":0}`
    expect links(team, "item=T-3") == ["verifies/T-3/R-2"]
    expect bo.delete("/items/T-1").status() == 204
    expect refusal(move_links(bo, "T-3", "T-1")) == "400 invalid replacement"
    expect move_links(bo, "T-1", "T-3").status() == 404

    // The replacement may be for another variant.
    expect move_links(bo, "N-1", "N-2").body == `{"moved":1,"merged":0}`
    for (variant, stop) in [
      ("home", `{"path":["N-1"],"link_type":"leads-to","reason":"no_link"}`),
      (
        "icu",
        `{"path":["N-2"],"link_type":"leads-to","reason":"other_variant","linked_item":"R-2"}`,
      ),
    ] {
      page = bo.get("/coverage/verified/{variant}")
      expect page.text_at("rows.0.status") == "uncovered"
      expect page.json_at("rows.0.stops") == "[{stop}]"
    }

    // The links now watch the replacement.
    second = Team { ..team, engineer: bo }
    second.set_field("R-1", "text", "third")
    expect links(team, "status=suspect").is_empty()
    second.set_field("R-2", "text", "third")
    expect links(team, "status=suspect") == ["verifies/T-2/R-2", "verifies/T-3/R-2"]
  })
}

test "a waived link moves without its waiver, and the replacement keeps its own" {
  with_server(() => {
    team = set_up_replacement()
    need_every_test(team)
    for id in ["T-1", "T-2"] {
      team.set_field(id, "result", "fail")
      expect waive(team.reviewer, "/links/verifies/{id}/R-1").status() == 201
    }

    expect waive(team.reviewer, "/links/verifies/T-2/R-2").status() == 201
    expect move_links(team.engineer, "R-1", "R-2").body == `{"moved":3,"merged":1}`
    shown = team.reviewer.get("/waivers")
    expect List.filled_by(shown.int_at("waivers.size"), at => shown.text_at("waivers.{at}.status"))
      == ["ended", "ended", "active"]
    expect refusal(move_links(team.engineer, "R-2", "R-1"))
      == "409 open_branch links/verifies/T-1/R-2"
  })
}

test "of two moves at the same time, one gets all of the links" (_: Rerun) {
  with_server(() => {
    team = set_up_replacement()
    replies = simulate(
      only: [],
      () => tasks.all(
        () => move_links(team.engineer, "T-2", "T-1").body,
        () => move_links(team.engineer, "T-2", "T-3").body,
      ),
    )

    nothing = `{"moved":0,"merged":0}`
    verifying = links(team, "link_type=verifies")
    if replies.1 == nothing {
      expect replies.0 == `{"moved":1,"merged":1}`
      expect verifying == ["verifies/T-1/R-1", "verifies/T-1/R-2"]
    } else {
      expect replies.0 == nothing and replies.1 == `{"moved":2,"merged":0}`
      expect verifying == ["verifies/T-1/R-1", "verifies/T-3/R-1", "verifies/T-3/R-2"]
    }
  })
}

test "whatever fails, a move happens whole or not at all" {
  set_time_limit(120s)
  with_server(() => {
    team = set_up_replacement()
    at_first = snapshot(team)
    reply = simulate(() => move_links(team.engineer, "R-1", "R-2"))

    is_saved = links(team) == moved_links
    if reply.end is :status(200) { expect is_saved }
    expect if is_saved { removal_count(team) == 4 } else { snapshot(team) == at_first }
  })
}

// The links that stop a move.

test "a suspect link stops an engineer's move, whether it would move or merge" {
  with_server(() => {
    team = set_up_replacement()
    (first, last) = each(("T-1", "T-2"), ("T-2", "T-1"))
    team.set_field("R-1", "text", "third")
    expect confirm_at(team.reviewer, "/links/verifies/{first}/R-1", 1, 3).status() == 200

    at_first = snapshot(team)
    expect refusal(move_links(team.engineer, "R-1", "R-2"))
      == "409 suspect_link links/verifies/{last}/R-1"
    expect move_links(team.engineer, "R-1", "R-9").status() == 400
    expect snapshot(team) == at_first

    expect confirm_at(team.reviewer, "/links/verifies/{last}/R-1", 1, 3).status() == 200
    expect move_links(team.engineer, "R-1", "R-2").body == `{"moved":3,"merged":1}`
  })
}

test "a move doesn't clear suspicion, whoever makes it" {
  with_server(() => {
    team = set_up_tour()
    both = hire(team.admin, "bo", "engineer")
    id = both.get("/me").text_at("id")
    expect team.admin.patch("/people/{id}", `{"roles":["engineer","reviewer"]}`).status() == 200
    team.add_item("R-2", "requirement", `{'text':'Alarm in 60 s'}`)
    team.set_field("N-1", "text", "Warn of any blockage")

    suspect = "409 suspect_link links/leads-to/N-1/R-1"
    for client in [both, team.engineer] {
      expect refusal(move_links(client, "R-1", "R-2")) == suspect
    }

    expect move_links(team.reviewer, "R-1", "R-2").status() == 403
    expect team.need_status("strict/home") == "suspect"

    team.add_item("T-2", "test", `{'result':'fail'}`)
    expect team.try_link("verifies", "T-2", "R-1").status() == 201
    expect refusal(move_links(team.engineer, "R-1", "R-2")) == suspect
    expect confirm_at(team.reviewer, "/links/leads-to/N-1/R-1", 2, 1).status() == 200
    expect refusal(move_links(team.engineer, "R-1", "R-2"))
      == "409 open_branch links/leads-to/N-1/R-1"
    expect removal_count(team) == 0

    team.set_field("T-2", "result", "pass")
    expect move_links(team.engineer, "R-1", "R-2").body == `{"moved":3,"merged":0}`
    expect removal_count(team) == 3
  })
}

test "an edit that races with a move leaves the old link or the new one suspect" (_: Rerun) {
  with_server(() => {
    team = set_up_replacement()
    (status, _) = simulate(
      only: [],
      () => tasks.all(
        () => move_links(team.engineer, "R-1", "R-2").status(),
        () => team.set_field("N-1", "text", "second"),
      ),
    )

    expect (status, links(team, "status=suspect").join(" ")) is (200, "leads-to/N-1/R-2")
      | (409, "leads-to/N-1/R-1")
  })
}

test "an open link stops a move, whether it would move or merge" {
  with_server(() => {
    team = set_up_replacement()
    need_every_test(team)
    failed = each("T-1", "T-2")
    team.set_field(failed, "result", "fail")

    at_first = snapshot(team)
    for (id, replacement) in [("R-1", "R-2"), (failed, "T-3")] {
      expect refusal(move_links(team.engineer, id, replacement))
        == "409 open_branch links/verifies/{failed}/R-1"
    }

    expect snapshot(team) == at_first
    team.set_field("N-1", "text", "second")
    expect refusal(move_links(team.engineer, "R-1", "R-2"))
      == "409 suspect_link links/leads-to/N-1/R-1"
  })
}

test "a link that's waived in one variant and open in another stops a move" {
  with_server(() => {
    team = set_up_replacement()
    need_every_test(team)
    team.set_field("T-1", "result", "fail")
    for id in ["T-1", "R-1"] {
      expect team.engineer.patch("/items/{id}", `{"variants":["home","icu"]}`).status() == 200
    }

    expect waive(team.reviewer, "/links/verifies/T-1/R-1").status() == 201
    expect refusal(move_links(team.engineer, "R-1", "R-2"))
      == "409 open_branch links/verifies/T-1/R-1"
  })
}

test "an engineer who is also a reviewer moves no link that's open or suspect" {
  with_server(() => {
    team = set_up_replacement()
    id = team.engineer.get("/me").text_at("id")
    expect team.admin.patch("/people/{id}", `{"roles":["engineer","reviewer"]}`).status() == 200
    need_every_test(team)
    team.set_field("T-1", "result", "fail")
    expect refusal(move_links(team.engineer, "R-1", "R-2"))
      == "409 open_branch links/verifies/T-1/R-1"

    team.set_field("T-1", "result", "pass")
    team.set_field("R-1", "text", "third")
    for from in ["T-1", "T-2"] {
      path = "links/verifies/{from}/R-1"
      expect refusal(move_links(team.engineer, "R-1", "R-2")) == "409 suspect_link {path}"
      expect team.engineer.delete("/{path}").status() == 204
    }

    // What was unreviewed is still owed a review, if a move brings the link back.
    expect move_links(team.engineer, "R-1", "R-2").body == `{"moved":2,"merged":0}`
    expect move_links(team.engineer, "R-2", "R-1").body == `{"moved":3,"merged":0}`
    expect links(team, "status=suspect") == ["verifies/T-2/R-1"]
  })
}

test "the links that stay stop no move, even if they're suspect and open" {
  with_server(() => {
    team = set_up_replacement()
    need_every_test(team)
    for (path, body) in [
      (
        "/link-types/refines",
        `{"from":"requirement","to":"requirement","watches":{"from":["text"]}}`,
      ),
      ("/chains/refined", `{"start":"requirement","steps":[{"link":"refines","every":true}]}`),
    ] {
      expect team.regulatory.put(path, body).status() == 200
    }

    expect team.try_link("refines", "R-1", "R-2").status() == 201
    team.set_field("R-2", "text", "third")
    kept = links(team, "item=R-2").map(path => (path, team.reviewer.get("/links/{path}").body))
    expect move_links(team.engineer, "R-1", "R-2").body == `{"moved":3,"merged":1}`
    expect links(team, "status=suspect")
      == ["refines/R-2/R-1", "verifies/T-1/R-2", "verifies/T-2/R-2"]
    for (path, body) in kept { expect team.reviewer.get("/links/{path}").body == body }
  })
}

// How a moved link starts.

test "a move gets no new wording past review" {
  with_server(() => {
    team = set_up_tour()
    team.add_item("R-2", "requirement", `{'text':'Alarm in 5 s'}`)
    expect move_links(team.engineer, "R-1", "R-2").body == `{"moved":2,"merged":0}`
    expect_new_wording(team, "Alarm in 5 s")

    team.set_field("R-1", "text", "Superseded")
    expect team.engineer.delete("/items/R-1").status() == 204
    kill()
    start([])
    expect_new_wording(team, "Alarm in 5 s")

    expect team.engineer.delete(moved_test).status() == 403
    expect team.reviewer.delete(moved_test).status() == 204
    expect team.try_link("verifies", "T-1", "R-2").status() == 201
    expect_new_wording(team, "Alarm in 5 s")

    team.set_field("R-2", "text", "Alarm in 4 s")
    expect_new_wording(team, "Alarm in 4 s")
    expect confirm_at(team.reviewer, moved_test, 1, 1).status() == 409
    expect confirm_at(team.reviewer, moved_test, 1, 2).status() == 200
    expect team.need_status("strict/home") == "covered"

    // Once it's confirmed, the old item no longer comes into it.
    team.set_field("R-2", "text", "Alarm in 3 s")
    expect team.changes(moved_test)
      == `[{'item':'R-2','field':'text','was':'Alarm in 4 s','now':'Alarm in 3 s'}]`
  })
}

test "new wording that races with a move is reviewed, whichever comes first" (_: Rerun) {
  with_server(() => {
    team = set_up_tour()
    team.add_item("R-2", "requirement", `{'text':'Alarm in 60 s'}`)
    _ = simulate(
      only: [],
      () => tasks.all(
        () => move_links(team.engineer, "R-1", "R-2"),
        () => team.set_field("R-2", "text", "Alarm in 5 s"),
      ),
    )

    expect_new_wording(team, "Alarm in 5 s")
  })
}

test "a link that a move made suspect moves again only once it's confirmed" {
  with_server(() => {
    team = set_up_tour()
    team.add_item("R-2", "requirement", `{'text':'Alarm in 5 s'}`)
    team.add_item("R-3", "requirement", `{'text':'Alarm in 2 s'}`)
    expect move_links(team.engineer, "R-1", "R-2").status() == 200
    expect refusal(move_links(team.engineer, "R-2", "R-3"))
      == "409 suspect_link links/verifies/T-1/R-2"

    expect confirm_at(team.reviewer, moved_test, 1, 1).status() == 200
    expect move_links(team.engineer, "R-2", "R-3").body == `{"moved":2,"merged":0}`
    expect team.need_status("strict/home") == "suspect"
    expect team.changes("/links/verifies/T-1/R-3")
      == `[{'item':'R-3','field':'text','was':'Alarm in 5 s','now':'Alarm in 2 s'}]`

    page = team.reviewer.get("/removals?item=T-1")
    expect page.int_at("removals.size") == 2
    for at, to in ["R-1", "R-2"] {
      expect page.text_at("removals.{at}.to") == to
        and page.text_at("removals.{at}.status") == "current"
      expect page.json_at("removals.{at}").contains("confirmed") == (to == "R-2")
    }
  })
}

test "a moved link is suspect exactly if it watches a value that differs at the replaced end" {
  end = each("from", "to")
  (was, now) = (each("null", "'Ann'"), each("null", "'Ann'", "'Bo'"))
  with_server(() => {
    team = set_up_team()
    watch(team, "refines", "requirement", "\{'{end}':['owner','text','owner']}")
    for (id, owner) in [("R-1", was), ("R-2", now), ("R-3", "'Cy'")] {
      team.add_item(id, "requirement")
      expect team.engineer.patch("/items/{id}", quoted("\{'fields':\{'owner':{owner}}}")).status()
        == 200
    }

    for (from, to) in [("R-1", "R-3"), ("R-3", "R-1")] {
      expect team.try_link("refines", from, to).status() == 201
    }

    expect move_links(team.engineer, "R-1", "R-2").body == `{"moved":2,"merged":0}`
    change = "[\{'item':'R-2','field':'owner','was':{was},'now':{now}}]"
    for (replaced_end, ends) in [("from", "R-2/R-3"), ("to", "R-3/R-2")] {
      expect team.changes("/links/refines/{ends}")
        == if replaced_end == end and was != now { change } else { "[]" }
    }
  })
}

test "a link stays current if it has the same wording, is merged or is made again" {
  with_server(() => {
    team = set_up_tour()
    team.add_item("R-2", "requirement", `{'text':'Alarm in 60 s','owner':'Ann'}`)
    team.add_item("R-3", "requirement", `{'text':'Alarm in 5 s'}`)
    for (id, replacement, counts) in [
      ("R-1", "R-2", `{"moved":2,"merged":0}`),
      ("R-2", "R-3", `{"moved":1,"merged":1}`),
      ("R-3", "R-1", `{"moved":2,"merged":0}`),
    ] {
      if id == "R-2" {
        expect team.try_link("verifies", "T-1", "R-3").status() == 201
      }

      expect move_links(team.engineer, id, replacement).body == counts
      expect links(team).size == 2 and links(team, "status=current").size == 2
      expect team.need_status("strict/home") == "covered"
    }
  })
}

test "moving links away and back gets no edit past a reviewer" {
  with_server(() => {
    team = set_up_replacement()
    field = each("text", "owner")
    expect move_links(team.engineer, "R-1", "R-2").status() == 200
    team.set_field("R-1", field, "third")
    expect move_links(team.engineer, "R-2", "R-1").body == `{"moved":4,"merged":0}`

    shown = team.reviewer.get("/links/verifies/T-1/R-1")
    expect not shown.contains("confirmed")
    expect shown.json_at("changes")
      == if field == "text" {
        `[{"item":"R-1","field":"text","was":"second","now":"third"}]`
      } else {
        "[]"
      }
  })
}

test "a link that a move makes again is compared with its removal, and not with the old item" {
  with_server(() => {
    team = set_up_tour()
    team.add_item("R-2", "requirement", `{'text':'Alarm in 5 s'}`)
    team.connect("verifies", "T-1", "R-2")
    expect team.engineer.delete(moved_test).status() == 204
    team.set_field("R-2", "text", "Alarm in 60 s")

    expect move_links(team.engineer, "R-1", "R-2").body == `{"moved":2,"merged":0}`
    expect links(team, "status=suspect") == ["verifies/T-1/R-2"]
    expect team.need_status("strict/home") == "suspect"
    expect team.changes(moved_test)
      == `[{'item':'R-2','field':'text','was':'Alarm in 5 s','now':'Alarm in 60 s'}]`
  })
}

test "a moved link waits for the last edit of each watched field that differs, and no other" {
  with_server(() => {
    team = set_up_tour()
    team.add_item("R-2", "requirement", `{'text':'Draft'}`)
    team.set_field("R-2", "text", "Alarm in 5 s")
    team.set_field("R-2", "owner", "Ann")
    expect move_links(team.engineer, "R-1", "R-2").status() == 200

    watch(team, "verifies", "test", each(`{'to':['text']}`, `{}`))
    expect confirm_at(team.reviewer, moved_test, 1, 1).status() == 409
    expect confirm_at(team.reviewer, moved_test, 1, 2).status() == 200
  })
}

test "until a moved link is confirmed, every old value at the replaced end is the old item's" {
  with_server(() => {
    team = set_up_tour()
    team.set_field("R-1", "owner", "Ann")
    team.add_item("R-2", "requirement", `{'text':'Alarm in 5 s','owner':'Bo'}`)
    expect move_links(team.engineer, "R-1", "R-2").status() == 200

    watch(team, "verifies", "test", `{'from':['run'],'to':['owner']}`)
    for id in ["R-1", "R-2"] { team.set_field(id, "owner", "Cy") }
    team.set_field("T-1", "run", "2")
    expect team.changes(moved_test)
      == `[{'item':'T-1','field':'run','was':null,'now':'2'},`
        + `{'item':'R-2','field':'text','was':'Alarm in 60 s','now':'Alarm in 5 s'},`
        + `{'item':'R-2','field':'owner','was':'Ann','now':'Cy'}]`
  })
}
