// Waivers, on the model in README.md's tour.
import tasks
import server/scenarios { kill, start }
import ./branch_scenes { blocker, failed_stop, failing, leading, need, passing, set_up_failure }
import ./scenes {
  Rerun, Team, confirm_at, move_links, quoted, read_pages, refusal, set_up_tour, waive, with_server,
}

with scenarios

const untested = "/links/leads-to/N-1/R-2"
const failed_later = "/links/verifies/T-2/R-2"

const unedited = `{"from":1,"to":1}`

const every_test = `{'link':'verifies','backward':true,'requires':{'result':'pass'},'every':true}`

// One field of each waiver in a list, read a waiver at a time.
fn listed(team: Team, field: Str = "status", query: Str = "") -> List<Text> {
  read_pages(team.engineer, "waivers", query, limit: 1)
    .filter(page => page.int_at("waivers.size") == 1)
    .map(page => page.text_at("waivers.0.{field}"))
}

fn add_test(team: Team, id: Str, result: Str, requirement: Str) {
  team.add_item(id, "test", "\{'result':'{result}','run':'1'}")
  team.connect("verifies", id, requirement)
}

// N-1 also leads to R-2, which has no test, and that link is waived.
fn waive_an_untested_requirement(team: Team) {
  team.add_item("R-2", "requirement", `{'text':'Stop the flow'}`)
  team.connect("leads-to", "N-1", "R-2")
  expect waive(team.reviewer, untested, reason: "Not tested yet").status() == 201
}

// Giving and listing waivers.

test "only a reviewer waives a link, if it's current, open and as they saw it" {
  with_server(() => {
    team = set_up_failure()
    reviewer = team.reviewer
    for other in [team.engineer, team.regulatory, team.admin] {
      expect waive(other, failing).status() == 403
    }

    for reason in ["", " ", "a".repeat(2_001), "é".repeat(1_001)] {
      expect refusal(waive(reviewer, failing, reason: reason)) == "400 bad_request reason"
    }

    expect refusal(waive(reviewer, failing, "hom")) == "400 invalid variant"
    for path in ["/links/verifies/R-1/T-2", "/links/verifies/T-9/R-1", "/links/checks/T-2/R-1"] {
      expect refusal(waive(reviewer, path, revisions: unedited)) == "400 invalid link_type"
    }

    expect refusal(waive(reviewer, passing)) == "409 not_open"
    expect refusal(waive(reviewer, failing, "clinic")) == "409 not_open"
    team.set_field("R-1", "owner", "Ann")
    for revisions in [unedited, `{"from":2,"to":2}`, `{"from":0,"to":2}`] {
      expect refusal(waive(reviewer, failing, revisions: revisions)) == "409 stale"
    }

    team.set_field("R-1", "text", "Alarm in 30 s")
    expect refusal(waive(reviewer, failing)) == "409 suspect_link"
    expect confirm_at(reviewer, failing, 1, 3).status() == 200
    expect listed(team).is_empty()

    reason = "a".repeat(2_000)
    given = waive(reviewer, failing, reason: reason)
    expect given.status() == 201
      and team.regulatory.get("/waivers").json_at("waivers.0") == given.body
    fields = ["link_type", "from", "to", "variant", "reason", "made.by", "status"]
    expect fields.map(field => given.text_at(field)).join(" ")
      == "verifies T-2 R-1 home {reason} rev active"
    expect given.json_at("revisions") == `{"from":1,"to":3}` and given.is_time_near("made.at", 0s)
    expect refusal(waive(reviewer, failing)) == "409 taken"
  })
}

test "waivers are listed oldest first, by variant and status, and withdrawn one by one" {
  with_server(() => {
    team = set_up_failure()
    reviewer = team.reviewer
    first = waive(reviewer, failing).text_at("id")
    second = waive(reviewer, failing, "icu").text_at("id")
    expect team.engineer.delete("/waivers/{first}").status() == 403
    expect reviewer.delete("/waivers/nothing").status() == 404
    expect reviewer.delete("/waivers/{first}").status() == 204

    // The ended one doesn't stand for the one that takes its place.
    third = waive(reviewer, failing).text_at("id")
    expect refusal(reviewer.delete("/waivers/{first}")) == "409 ended"
    expect listed(team) == ["ended", "active", "active"]

    cases: List<(Text, List<Text>)> = [
      ("", [first, second, third]),
      ("status=active", [second, third]),
      ("status=ended", [first]),
      ("variant=home", [first, third]),
      ("variant=home&status=active", [third]),
      ("variant=home&status=ended", [first]),
      ("variant=icu&status=ended", []),
      ("variant=clinic", []),
    ]

    for (query, ids) in cases { expect listed(team, "id", query) == ids }
    for query in ["variant=hom", "variant=hom&status=active"] {
      expect refusal(reviewer.get("/waivers?{query}")) == "400 invalid variant"
    }
  })
}

test "waivers that race with an edit and each other leave none active" (_: Rerun) {
  with_server(() => {
    team = set_up_failure()
    (first, second, _) = simulate(
      only: [],
      () => tasks.all(
        () => waive(team.reviewer, failing, revisions: unedited).status(),
        () => waive(team.reviewer, failing, revisions: unedited).status(),
        () => team.set_field("R-1", "text", "Alarm in 30 s"),
      ),
    )

    expect (first, second) is (201, 409) | (409, 201) | (409, 409)
    expect listed(team) == List.filled([first, second].count(status => status == 201), "ended")
    expect need(team) == "uncovered"
  })
}

// When a waiver counts.

test "a waived branch is left out only while it's uncovered, and hides no failure" {
  with_server(() => {
    team = set_up_failure()
    team.add_item("R-2", "requirement", `{'text':'Stop the flow'}`)
    team.connect("leads-to", "N-1", "R-2")
    team.connect("verifies", "T-1", "R-2")
    expect waive(team.reviewer, leading).status() == 201
    expect need(team) == "uncovered"

    team.set_field("T-2", "result", "pass")
    team.set_field("R-1", "text", "Alarm in 30 s")
    expect need(team) == "suspect N-1 R-1 T-1"
    team.set_field("T-2", "result", "fail")
    expect need(team) == "uncovered"
    for path in [passing, failing] { expect team.reviewer.delete(path).status() == 204 }
    expect need(team) == "covered waived N-1 R-2 T-1" and listed(team) == ["active"]
  })
}

test "a waiver doesn't hide a test that fails later" {
  with_server(() => {
    team = set_up_tour()
    waive_an_untested_requirement(team)
    expect need(team) == "covered waived N-1 R-1 T-1"

    add_test(team, "T-2", "fail", "R-2")
    expect need(team) == "uncovered"
    expect team.coverage("strict/home").json_at("rows.0.stops")
      == "[{failed_stop.replace("R-1", "R-2")}]"
    expect listed(team) == ["active"]
    expect refusal(waive(team.reviewer, untested)) == "409 taken"
    expect blocker(team.engineer.delete(untested)) == untested
    expect blocker(team.engineer.patch("/items/N-1", `{"variants":["icu"]}`)) == untested
    team.add_item("N-2", "need")
    expect blocker(move_links(team.engineer, "N-1", "N-2")) == untested

    expect waive(team.reviewer, failed_later).status() == 201
    expect need(team) == "covered waived N-1 R-1 T-1"
    expect team.engineer.delete(untested).status() == 204
  })
}

test "a test that fails later stops a waiver from counting only in its own variant" {
  with_server(() => {
    both = "['home','icu']"
    team = set_up_tour(variants: both)
    team.add_item("R-2", "requirement", variants: both)
    team.connect("leads-to", "N-1", "R-2")
    for variant in ["home", "icu"] {
      expect waive(team.reviewer, untested, variant).status() == 201
    }

    team.add_item("T-2", "test", `{'result':'fail'}`, "['icu']")
    team.connect("verifies", "T-2", "R-2")

    for (name, row, reason) in [
      ("strict/home", "covered waived N-1 R-1 T-1", "other_variant"),
      ("strict/icu", "uncovered", "condition_not_met"),
    ] {
      stop =
        "\{'path':['N-1','R-2'],'link_type':'verifies','reason':'{reason}','linked_item':'T-2'}"
      expect need(team, name) == row
        and team.coverage(name).json_at("rows.0.stops") == quoted("[{stop}]")
    }

    expect blocker(team.engineer.patch("/items/N-1", `{"variants":["home"]}`)) == untested
    expect team.engineer.patch("/items/N-1", `{"variants":["icu"]}`).status() == 200
    expect listed(team, "variant") == ["home", "icu"] and listed(team) == ["ended", "active"]
  })
}

test "a waiver accepts what fails later only where the next step has no `every`" {
  with_server(() => {
    team = set_up_tour()
    steps = `{'link':'leads-to','every':true},` + every_test.replace(",'every':true", "")
    body = quoted("\{'start':'need','steps':[{steps}]}")
    expect team.regulatory.put("/chains/first", body).status() == 200
    waive_an_untested_requirement(team)
    add_test(team, "T-2", "fail", "R-2")
    expect need(team, "first/home") == "covered waived N-1 R-1 T-1"
    expect blocker(team.engineer.delete(untested)) == untested

    add_test(team, "T-3", "pass", "R-2")
    expect need(team, "first/home") == "covered N-1 R-1 T-1" and need(team) == "uncovered"
    expect waive(team.reviewer, failed_later).status() == 201
    expect need(team) == "covered waived N-1 R-1 T-1"
  })
}

test "a waiver doesn't hide what fails later behind another that doesn't count" {
  with_server(() => {
    team = set_up_tour()
    steps = `{'link':'leads-to','every':true},{'link':'needs','every':true},` + every_test
    for (path, body) in [
      ("/link-types/needs", quoted(`{'from':'requirement','to':'requirement','watches':{}}`)),
      ("/chains/deep", quoted("\{'start':'need','steps':[{steps}]}")),
    ] {
      expect team.regulatory.put(path, body).status() == 200
    }

    for n in 2..=4 { team.add_item("R-{n}", "requirement") }
    team.connect("needs", "R-1", "R-3")
    team.connect("verifies", "T-1", "R-3")
    team.connect("leads-to", "N-1", "R-2")
    team.connect("needs", "R-2", "R-4")
    add_test(team, "T-2", "fail", "R-4")

    expect waive(team.reviewer, untested).status() == 201
    second = waive(team.reviewer, "/links/needs/R-2/R-4").text_at("id")
    expect need(team, "deep/home") == "uncovered"
    expect waive(team.reviewer, "/links/verifies/T-2/R-4").status() == 201
    expect need(team, "deep/home") == "covered waived N-1 R-1 R-3 T-1"

    expect team.reviewer.delete("/waivers/{second}").status() == 204
    expect need(team, "deep/home") == "uncovered" and need(team) == "covered waived N-1 R-1 T-1"
    expect blocker(team.engineer.delete(untested)) == untested
  })
}

// When a waiver ends.

test "an edit ends just the waivers that relied on what it changed, for good" {
  (id, change, undo, expected) = each(
    ("T-2", `{"fields":{"result":"pass"}}`, `{"fields":{"result":"fail"}}`, "ended ended active"),
    ("T-2", `{"fields":{"result":null}}`, `{"fields":{"result":"fail"}}`, "ended ended active"),
    ("T-2", `{"fields":{"result":"fail","text":"Again"}}`, `{}`, "ended ended active"),
    ("T-2", `{"fields":{"result":"fail"}}`, `{}`, "active active active"),
    ("T-2", `{"variants":["icu"]}`, `{"variants":["home","icu"]}`, "ended active active"),
    ("T-1", `{"fields":{"result":"fail"}}`, `{}`, "active active active"),
    (
      "R-1",
      `{"fields":{"owner":"Ann"},"variants":["clinic","home","icu"]}`,
      `{}`,
      "active active active",
    ),
    (
      "R-1",
      `{"fields":{"text":"30 s"}}`,
      `{"fields":{"text":"Alarm in 60 s"}}`,
      "ended ended active",
    ),
    ("R-1", `{"variants":["home"]}`, `{"variants":["home","icu"]}`, "active ended ended"),
    ("N-1", `{"fields":{"text":"Warn"}}`, `{}`, "active active ended"),
  )

  with_server(() => {
    team = set_up_failure()
    for (path, variant) in [(failing, "home"), (leading, "icu"), (failing, "icu")] {
      expect waive(team.reviewer, path, variant).status() == 201
    }

    for body in [change, undo] {
      expect team.engineer.patch("/items/{id}", body).status() == 200
      [home, upper, icu] = listed(team) else panic("three were given")
      expect "{home} {icu} {upper}" == expected
    }
  })
}

test "an edit ends a waiver if any chain now requires anything of that end of the link" {
  with_server(() => {
    team = set_up_failure()
    expect waive(team.reviewer, failing).status() == 201

    // This requires an owner of a requirement, but along another link type.
    owned = `{"start":"need","steps":[{"link":"leads-to","requires":{"owner":"Ann"}}]}`
    expect team.regulatory.put("/chains/owned", owned).status() == 200
    team.set_field("R-1", "owner", "Ann")
    expect confirm_at(team.reviewer, failing, 1, 2).status() == 200

    // Along the link's own type, something is now required of the requirement and not of the test.
    for name in ["loose", "mixed", "strict", "verified"] {
      expect team.regulatory.delete("/chains/{name}").status() == 204
    }

    field = each("text", "owner")
    forward = "\{'start':'test','steps':[\{'link':'verifies','requires':\{'{field}':'x'}}]}"
    expect team.regulatory.put("/chains/forward", quoted(forward)).status() == 200
    team.set_field("T-2", "text", "Again")
    team.set_field("T-2", "result", "pass")
    expect listed(team) == ["active"]
    team.set_field("R-1", "owner", "Bo")
    expect listed(team) == ["ended"]
  })
}

test "a waiver doesn't outlast another failed run" {
  with_server(() => {
    team = set_up_tour()
    add_test(team, "T-2", "fail", "R-1")
    expect waive(team.reviewer, failing).status() == 201
    team.set_field("R-1", "owner", "Ann")
    team.set_field("T-2", "result", "fail")
    expect team.engineer.patch("/items/T-2", `{"variants":["home","icu"]}`).status() == 200
    expect listed(team) == ["active"] and need(team) == "covered waived N-1 R-1 T-1"

    run = each(`"2"`, "null")
    expect team.engineer.patch("/items/T-2", quoted("\{'fields':\{'run':{run}}}")).status() == 200
    expect listed(team) == ["ended"] and need(team) == "uncovered"
  })
}

test "whatever fails, an edit and the end of its waiver are saved together" {
  set_time_limit(120s)
  with_server(() => {
    team = set_up_failure()
    expect waive(team.reviewer, failing).status() == 201
    reply = simulate(() => team.engineer.patch("/items/T-2", `{"fields":{"result":null}}`))

    is_saved = team.reviewer.get("/items/T-2").int_at("revision") == 2
    if reply.end is :status(200) { expect is_saved }
    expect listed(team) == [if is_saved { "ended" } else { "active" }]
    expect need(team) == if is_saved { "uncovered" } else { "covered waived N-1 R-1 T-1" }
  })
}

test "removing a link ends its waivers, which are kept and block nothing" {
  with_server(() => {
    team = set_up_failure()
    expect waive(team.reviewer, leading).status() == 201
    for variant in ["home", "icu"] {
      expect waive(team.reviewer, failing, variant).status() == 201
    }

    expect team.engineer.delete(failing).status() == 204
    expect listed(team) == ["active", "ended", "ended"]

    for path in [leading, passing] { expect team.engineer.delete(path).status() == 204 }

    for id in ["N-1", "R-1", "T-1", "T-2"] {
      expect team.engineer.delete("/items/{id}").status() == 204
    }

    for name in ["loose", "mixed", "strict", "verified"] {
      expect team.regulatory.delete("/chains/{name}").status() == 204
    }

    for path in ["/variants/icu", "/link-types/verifies"] {
      expect team.regulatory.delete(path).status() == 204
    }

    kill()
    start([])
    expect listed(team) == ["ended", "ended", "ended"]
    expect listed(team, "variant") == ["home", "home", "icu"]
  })
}

test "a removal that races with a withdrawal works only if it comes first" (_: Rerun) {
  with_server(() => {
    team = set_up_failure()
    id = waive(team.reviewer, failing, revisions: unedited).text_at("id")
    expect waive(team.reviewer, failing, "icu", revisions: unedited).status() == 201
    statuses = simulate(
      only: [],
      () => tasks.all(
        () => team.engineer.delete(failing).status(),
        () => team.reviewer.delete("/waivers/{id}").status(),
      ),
    )

    expect (statuses, need(team)) is ((204, 409), "covered N-1 R-1 T-1") | ((409, 204), "uncovered")
  })
}

// One failure from start to finish. Each function goes on from the one before it.

fn try_to_hide_the_failure(team: Team) {
  engineer = team.engineer
  expect blocker(engineer.delete(failing)) == failing
  expect blocker(engineer.patch("/items/T-2", `{"variants":["home"]}`)) == failing
  expect [leading, failing].has(blocker(engineer.patch("/items/R-1", `{"variants":["home"]}`)))
  expect blocker(engineer.patch("/items/N-1", `{"variants":["home"]}`)) == leading
  expect blocker(engineer.patch("/items/T-2", `{"variants":["home"],"fields":{"result":"pass"}}`))
    == failing
  for id in ["N-1", "R-1", "T-1", "T-2"] {
    expect engineer.get("/items/{id}").int_at("revision") == 1
  }
}

// The reviewer waives the failed test, which covers the need in that variant alone.
fn waive_the_failure(team: Team) {
  given = waive(team.reviewer, failing)
  expect given.status() == 201 and given.text_at("status") == "active"
  for round in 0..2 {
    if round == 1 {
      kill()
      start([])
    }

    expect waive(team.reviewer, failing).status() == 409
    expect need(team) == "covered waived N-1 R-1 T-1"
    expect team.coverage("strict/home").json_at("rows.0.stops") == "[{failed_stop}]"
    expect team.coverage("strict/home").json_at("totals")
      == `{"total":1,"covered":1,"suspect":0,"uncovered":0,"waived":1}`
    expect need(team, "loose/home") == "covered N-1 R-1 T-1"
    expect need(team, "strict/icu") == "uncovered"
    expect blocker(team.engineer.delete(failing)) == failing
  }
}

fn change_the_result(team: Team) {
  team.set_field("R-1", "owner", "Ann")
  expect need(team) == "covered waived N-1 R-1 T-1"
  team.set_field("T-2", "result", "pass")
  expect listed(team) == ["ended"] and need(team) == "covered N-1 R-1 T-1"
  team.set_field("T-2", "result", "fail")
  expect need(team) == "uncovered"
  expect waive(team.reviewer, failing, revisions: unedited).status() == 409
  expect waive(team.reviewer, failing, revisions: `{"from":3,"to":2}`).status() == 201
  expect need(team) == "covered waived N-1 R-1 T-1"
}

fn change_the_requirement(team: Team) {
  reviewer = team.reviewer
  team.set_field("R-1", "text", "Alarm in 30 s")
  for path in [passing, failing] { expect reviewer.get(path).text_at("status") == "suspect" }
  expect listed(team) == ["ended", "ended"] and need(team) == "uncovered"
  expect waive(reviewer, failing).status() == 409
  expect confirm_at(reviewer, failing, 3, 3).status() == 200
  expect need(team) == "uncovered"
  expect waive(reviewer, failing).status() == 201
  expect need(team) == "suspect waived N-1 R-1 T-1"
  expect confirm_at(reviewer, passing, 1, 3).status() == 200
  expect need(team) == "covered waived N-1 R-1 T-1"
}

// A waiver isn't evidence.
fn remove_the_pass(team: Team) {
  expect team.engineer.delete(passing).status() == 204
  expect need(team) == "uncovered" and listed(team) == ["ended", "ended", "active"]
  team.connect("verifies", "T-1", "R-1")
  expect need(team) == "covered waived N-1 R-1 T-1"
}

fn add_a_requirement(team: Team) {
  path = "/links/leads-to/N-1/R-2"
  team.add_item("R-2", "requirement", `{'text':'Stop the flow'}`)
  team.connect("leads-to", "N-1", "R-2")
  expect need(team) == "uncovered"
  expect team.coverage("strict/home").json_at("rows.0.stops")
    == "[{failed_stop}," + `{"path":["N-1","R-2"],"link_type":"verifies","reason":"no_link"}]`
  expect need(team, "mixed/home") == "covered waived N-1 R-1 T-1"

  expect blocker(team.engineer.delete(path)) == path
  expect waive(team.reviewer, path).status() == 201
  expect need(team) == "covered waived N-1 R-1 T-1"
  expect team.engineer.delete(path).status() == 204
  team.connect("leads-to", "N-1", "R-2")
  expect listed(team) == ["ended", "ended", "active", "ended"] and need(team) == "uncovered"
}

fn withdraw_the_waiver(team: Team) {
  path = "/waivers/{listed(team, "id")[2]}"
  for status in [204, 409] { expect team.reviewer.delete(path).status() == status }
  team.add_item("T-3", "test", `{'result':'pass'}`)
  team.connect("verifies", "T-3", "R-2")
  expect need(team) == "uncovered" and need(team, "mixed/home") == "covered N-1 R-2 T-3"

  expect listed(team) == ["ended", "ended", "ended", "ended"]
  expect listed(team, "from") == ["T-2", "T-2", "T-2", "N-1"]
  for query in ["status=active", "variant=icu"] {
    expect team.engineer.get("/waivers?{query}").body == `{"waivers":[]}`
  }

  expect refusal(team.engineer.get("/waivers?variant=hom")) == "400 invalid variant"
}

test "a failure counts until it's fixed or waived" {
  with_server(() => {
    team = set_up_failure()
    try_to_hide_the_failure(team)
    waive_the_failure(team)
    change_the_result(team)
    change_the_requirement(team)
    remove_the_pass(team)
    add_a_requirement(team)
    withdraw_the_waiver(team)
  })
}
