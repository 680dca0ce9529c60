// Steps that need every branch, on the model in README.md's tour.
import tasks
import server/scenarios { Reply, TestClient, kill, start }
import ./scenes {
  Rerun, Team, confirm_at, hire, move_links, quoted, read_pages, refusal, set_up_tour, waive,
  with_server,
}

with scenarios

const leading = "/links/leads-to/N-1/R-1"
const passing = "/links/verifies/T-1/R-1"
const failing = "/links/verifies/T-2/R-1"

const unedited = `{"from":1,"to":1}`

// The tour for both `home` and `icu`, in which T-2 also verifies R-1, and fails. Besides `strict`,
// the chain `mixed` has `every` on its last step, and `loose` on neither.
fn set_up_failure() -> Team {
  both = "['home','icu']"
  team = set_up_tour(variants: both)
  for (name, every) in [("loose", ""), ("mixed", ",'every':true")] {
    verified = "\{'link':'verifies','backward':true,'requires':\{'result':'pass'}{every}}"
    body = "\{'start':'need','steps':[\{'link':'leads-to'},{verified}]}"
    expect team.regulatory.put("/chains/{name}", quoted(body)).status() == 200
  }

  team.add_item("T-2", "test", `{'result':'fail'}`, both)
  team.connect("verifies", "T-2", "R-1")
  team
}

// N-1's status and evidence, as in "covered N-1 R-1 T-1" or "suspect waived N-1 R-1 T-1".
fn need(team: Team, path: Str = "strict/home") -> Text {
  shown = team.coverage(path)
  var words: List<Text> = [shown.text_at("rows.0.status")]
  if shown.json_at("rows.0.waived") != "false" { words.push("waived") }
  if shown.contains(`"evidence"`) {
    for at in 0..shown.int_at("rows.0.evidence.size") {
      words.push(shown.text_at("rows.0.evidence.{at}"))
    }
  }

  words.join(" ")
}

const failed_stop =
  `{"path":["N-1","R-1"],"link_type":"verifies","reason":"condition_not_met","linked_item":"T-2"}`

test "one failed test leaves a need uncovered, if its step needs every branch" {
  with_server(() => {
    team = set_up_failure()
    shown = team.engineer.get("/model")
    for (name, flags) in [
      ("loose", "false false"),
      ("mixed", "false true"),
      ("strict", "true true"),
    ] {
      expect [0, 1].map(at => shown.json_at("chains.{name}.steps.{at}.every")).join(" ") == flags
    }

    expect need(team) == "uncovered"
    expect team.coverage("strict/home").json_at("totals")
      == `{"total":1,"covered":0,"suspect":0,"uncovered":1,"waived":0}`
    expect need(team, "loose/home") == "covered N-1 R-1 T-1"
    for path in ["strict/home", "loose/home"] {
      expect team.coverage(path).json_at("rows.0.stops") == "[{failed_stop}]"
    }
  })
}

test "a suspect row's evidence has a suspect link, even beside a chain of current ones" {
  with_server(() => {
    team = set_up_failure()
    team.set_field("T-2", "result", "pass")
    team.set_field("R-1", "text", "Alarm in 30 s")
    expect confirm_at(team.reviewer, passing, 1, 2).status() == 200
    expect need(team) == "suspect N-1 R-1 T-2"
    expect need(team, "loose/home") == "covered N-1 R-1 T-1"

    expect confirm_at(team.reviewer, failing, 2, 2).status() == 200
    expect need(team) == "covered N-1 R-1 T-1"
  })
}

// One field of each waiver in a list, read a waiver at a time.
fn listed(team: Team, field: Str = "status", query: Str = "") -> List<Text> {
  read_pages(team.engineer, "waivers", query, limit: 1)
    .filter(page => page.int_at("waivers.size") == 1)
    .map(page => page.text_at("waivers.0.{field}"))
}

test "only a reviewer waives a link, if it's current, open and as they saw it" {
  with_server(() => {
    team = set_up_failure()
    reviewer = team.reviewer
    for other in [team.engineer, team.regulatory, team.admin] {
      expect waive(other, failing).status() == 403
    }

    for reason in ["", " ", "a".repeat(2_001), "é".repeat(1_001)] {
      expect refusal(waive(reviewer, failing, reason: reason)) == "400 bad_request reason"
    }

    expect refusal(waive(reviewer, failing, "hom")) == "400 invalid variant"
    for path in ["/links/verifies/R-1/T-2", "/links/verifies/T-9/R-1", "/links/checks/T-2/R-1"] {
      expect refusal(waive(reviewer, path, revisions: unedited)) == "400 invalid link_type"
    }

    expect refusal(waive(reviewer, passing)) == "409 not_open"
    expect refusal(waive(reviewer, failing, "clinic")) == "409 not_open"
    team.set_field("R-1", "owner", "Ann")
    for revisions in [unedited, `{"from":2,"to":2}`, `{"from":0,"to":2}`] {
      expect refusal(waive(reviewer, failing, revisions: revisions)) == "409 stale"
    }

    team.set_field("R-1", "text", "Alarm in 30 s")
    expect refusal(waive(reviewer, failing)) == "409 suspect_link"
    expect confirm_at(reviewer, failing, 1, 3).status() == 200
    expect listed(team).is_empty()

    reason = "a".repeat(2_000)
    given = waive(reviewer, failing, reason: reason)
    expect given.status() == 201
      and team.regulatory.get("/waivers").json_at("waivers.0") == given.body
    fields = ["link_type", "from", "to", "variant", "reason", "made.by", "status"]
    expect fields.map(field => given.text_at(field)).join(" ")
      == "verifies T-2 R-1 home {reason} rev active"
    expect given.json_at("revisions") == `{"from":1,"to":3}` and given.is_time_near("made.at", 0s)
    expect refusal(waive(reviewer, failing)) == "409 taken"
  })
}

test "waivers are listed oldest first, by variant and status, and withdrawn one by one" {
  with_server(() => {
    team = set_up_failure()
    reviewer = team.reviewer
    first = waive(reviewer, failing).text_at("id")
    second = waive(reviewer, failing, "icu").text_at("id")
    expect team.engineer.delete("/waivers/{first}").status() == 403
    expect reviewer.delete("/waivers/nothing").status() == 404
    expect reviewer.delete("/waivers/{first}").status() == 204

    // The ended one doesn't stand for the one that takes its place.
    third = waive(reviewer, failing).text_at("id")
    expect refusal(reviewer.delete("/waivers/{first}")) == "409 ended"
    expect listed(team) == ["ended", "active", "active"]

    cases: List<(Text, List<Text>)> = [
      ("", [first, second, third]),
      ("status=active", [second, third]),
      ("status=ended", [first]),
      ("variant=home", [first, third]),
      ("variant=home&status=active", [third]),
      ("variant=home&status=ended", [first]),
      ("variant=icu&status=ended", []),
      ("variant=clinic", []),
    ]

    for (query, ids) in cases { expect listed(team, "id", query) == ids }
    for query in ["variant=hom", "variant=hom&status=active"] {
      expect refusal(reviewer.get("/waivers?{query}")) == "400 invalid variant"
    }
  })
}

test "an edit ends just the waivers that relied on what it changed, for good" {
  (id, change, undo, expected) = each(
    ("T-2", `{"fields":{"result":"pass"}}`, `{"fields":{"result":"fail"}}`, "ended ended active"),
    ("T-2", `{"fields":{"result":null}}`, `{"fields":{"result":"fail"}}`, "ended ended active"),
    ("T-2", `{"fields":{"result":"fail","text":"Again"}}`, `{}`, "ended ended active"),
    ("T-2", `{"fields":{"result":"fail"}}`, `{}`, "active active active"),
    ("T-2", `{"variants":["icu"]}`, `{"variants":["home","icu"]}`, "ended active active"),
    ("T-1", `{"fields":{"result":"fail"}}`, `{}`, "active active active"),
    (
      "R-1",
      `{"fields":{"owner":"Ann"},"variants":["clinic","home","icu"]}`,
      `{}`,
      "active active active",
    ),
    (
      "R-1",
      `{"fields":{"text":"30 s"}}`,
      `{"fields":{"text":"Alarm in 60 s"}}`,
      "ended ended active",
    ),
    ("R-1", `{"variants":["home"]}`, `{"variants":["home","icu"]}`, "active ended ended"),
    ("N-1", `{"fields":{"text":"Warn"}}`, `{}`, "active active ended"),
  )

  with_server(() => {
    team = set_up_failure()
    for (path, variant) in [(failing, "home"), (leading, "icu"), (failing, "icu")] {
      expect waive(team.reviewer, path, variant).status() == 201
    }

    for body in [change, undo] {
      expect team.engineer.patch("/items/{id}", body).status() == 200
      [home, upper, icu] = listed(team) else panic("three were given")
      expect "{home} {icu} {upper}" == expected
    }
  })
}

test "an edit ends a waiver if any chain now requires anything of that end of the link" {
  with_server(() => {
    team = set_up_failure()
    expect waive(team.reviewer, failing).status() == 201

    // This requires an owner of a requirement, but along another link type.
    owned = `{"start":"need","steps":[{"link":"leads-to","requires":{"owner":"Ann"}}]}`
    expect team.regulatory.put("/chains/owned", owned).status() == 200
    team.set_field("R-1", "owner", "Ann")
    expect confirm_at(team.reviewer, failing, 1, 2).status() == 200

    // Along the link's own type, something is now required of the requirement and not of the test.
    for name in ["loose", "mixed", "strict", "verified"] {
      expect team.regulatory.delete("/chains/{name}").status() == 204
    }

    field = each("text", "owner")
    forward = "\{'start':'test','steps':[\{'link':'verifies','requires':\{'{field}':'x'}}]}"
    expect team.regulatory.put("/chains/forward", quoted(forward)).status() == 200
    team.set_field("T-2", "text", "Again")
    team.set_field("T-2", "result", "pass")
    expect listed(team) == ["active"]
    team.set_field("R-1", "owner", "Bo")
    expect listed(team) == ["ended"]
  })
}

test "removing a link ends its waivers, which are kept and block nothing" {
  with_server(() => {
    team = set_up_failure()
    expect waive(team.reviewer, leading).status() == 201
    for variant in ["home", "icu"] {
      expect waive(team.reviewer, failing, variant).status() == 201
    }

    expect team.engineer.delete(failing).status() == 204
    expect listed(team) == ["active", "ended", "ended"]

    for path in [leading, passing] { expect team.engineer.delete(path).status() == 204 }

    for id in ["N-1", "R-1", "T-1", "T-2"] {
      expect team.engineer.delete("/items/{id}").status() == 204
    }

    for name in ["loose", "mixed", "strict", "verified"] {
      expect team.regulatory.delete("/chains/{name}").status() == 204
    }

    for path in ["/variants/icu", "/link-types/verifies"] {
      expect team.regulatory.delete(path).status() == 204
    }

    kill()
    start([])
    expect listed(team) == ["ended", "ended", "ended"]
    expect listed(team, "variant") == ["home", "home", "icu"]
  })
}

// The path of the open link that a request was refused for.
fn blocker(reply: Reply) -> Text {
  field = reply.text_at("field")
  expect refusal(reply) == "409 open_branch {field}"
  "/{field}"
}

fn try_to_hide_the_failure(team: Team) {
  engineer = team.engineer
  expect blocker(engineer.delete(failing)) == failing
  expect blocker(engineer.patch("/items/T-2", `{"variants":["home"]}`)) == failing
  expect [leading, failing].has(blocker(engineer.patch("/items/R-1", `{"variants":["home"]}`)))
  expect blocker(engineer.patch("/items/N-1", `{"variants":["home"]}`)) == leading
  expect blocker(engineer.patch("/items/T-2", `{"variants":["home"],"fields":{"result":"pass"}}`))
    == failing
  for id in ["N-1", "R-1", "T-1", "T-2"] {
    expect engineer.get("/items/{id}").int_at("revision") == 1
  }
}

// The reviewer waives the failed test, which covers the need in that variant alone.
fn waive_the_failure(team: Team) {
  given = waive(team.reviewer, failing)
  expect given.status() == 201 and given.text_at("status") == "active"
  for round in 0..2 {
    if round == 1 {
      kill()
      start([])
    }

    expect waive(team.reviewer, failing).status() == 409
    expect need(team) == "covered waived N-1 R-1 T-1"
    expect team.coverage("strict/home").json_at("rows.0.stops") == "[{failed_stop}]"
    expect team.coverage("strict/home").json_at("totals")
      == `{"total":1,"covered":1,"suspect":0,"uncovered":0,"waived":1}`
    expect need(team, "loose/home") == "covered N-1 R-1 T-1"
    expect need(team, "strict/icu") == "uncovered"
    expect blocker(team.engineer.delete(failing)) == failing
  }
}

fn change_the_result(team: Team) {
  team.set_field("R-1", "owner", "Ann")
  expect need(team) == "covered waived N-1 R-1 T-1"
  team.set_field("T-2", "result", "pass")
  expect listed(team) == ["ended"] and need(team) == "covered N-1 R-1 T-1"
  team.set_field("T-2", "result", "fail")
  expect need(team) == "uncovered"
  expect waive(team.reviewer, failing, revisions: unedited).status() == 409
  expect waive(team.reviewer, failing, revisions: `{"from":3,"to":2}`).status() == 201
  expect need(team) == "covered waived N-1 R-1 T-1"
}

fn change_the_requirement(team: Team) {
  reviewer = team.reviewer
  team.set_field("R-1", "text", "Alarm in 30 s")
  for path in [passing, failing] { expect reviewer.get(path).text_at("status") == "suspect" }
  expect listed(team) == ["ended", "ended"] and need(team) == "uncovered"
  expect waive(reviewer, failing).status() == 409
  expect confirm_at(reviewer, failing, 3, 3).status() == 200
  expect need(team) == "uncovered"
  expect waive(reviewer, failing).status() == 201
  expect need(team) == "suspect waived N-1 R-1 T-1"
  expect confirm_at(reviewer, passing, 1, 3).status() == 200
  expect need(team) == "covered waived N-1 R-1 T-1"
}

// A waiver isn't evidence.
fn remove_the_pass(team: Team) {
  expect team.engineer.delete(passing).status() == 204
  expect need(team) == "uncovered" and listed(team) == ["ended", "ended", "active"]
  team.connect("verifies", "T-1", "R-1")
  expect need(team) == "covered waived N-1 R-1 T-1"
}

fn add_a_requirement(team: Team) {
  path = "/links/leads-to/N-1/R-2"
  team.add_item("R-2", "requirement", `{'text':'Stop the flow'}`)
  team.connect("leads-to", "N-1", "R-2")
  expect need(team) == "uncovered"
  expect team.coverage("strict/home").json_at("rows.0.stops")
    == "[{failed_stop}," + `{"path":["N-1","R-2"],"link_type":"verifies","reason":"no_link"}]`
  expect need(team, "mixed/home") == "covered waived N-1 R-1 T-1"

  expect blocker(team.engineer.delete(path)) == path
  expect waive(team.reviewer, path).status() == 201
  expect need(team) == "covered waived N-1 R-1 T-1"
  expect team.engineer.delete(path).status() == 204
  team.connect("leads-to", "N-1", "R-2")
  expect listed(team) == ["ended", "ended", "active", "ended"] and need(team) == "uncovered"
}

fn withdraw_the_waiver(team: Team) {
  path = "/waivers/{listed(team, "id")[2]}"
  for status in [204, 409] { expect team.reviewer.delete(path).status() == status }
  team.add_item("T-3", "test", `{'result':'pass'}`)
  team.connect("verifies", "T-3", "R-2")
  expect need(team) == "uncovered" and need(team, "mixed/home") == "covered N-1 R-2 T-3"

  expect listed(team) == ["ended", "ended", "ended", "ended"]
  expect listed(team, "from") == ["T-2", "T-2", "T-2", "N-1"]
  for query in ["status=active", "variant=icu"] {
    expect team.engineer.get("/waivers?{query}").body == `{"waivers":[]}`
  }

  expect refusal(team.engineer.get("/waivers?variant=hom")) == "400 invalid variant"
}

test "a failure counts until it's fixed or waived" {
  with_server(() => {
    team = set_up_failure()
    try_to_hide_the_failure(team)
    waive_the_failure(team)
    change_the_result(team)
    change_the_requirement(team)
    remove_the_pass(team)
    add_a_requirement(team)
    withdraw_the_waiver(team)
  })
}

test "a waived branch is left out only while it's uncovered, and hides no failure" {
  with_server(() => {
    team = set_up_failure()
    team.add_item("R-2", "requirement", `{'text':'Stop the flow'}`)
    team.connect("leads-to", "N-1", "R-2")
    team.connect("verifies", "T-1", "R-2")
    expect waive(team.reviewer, leading).status() == 201
    expect need(team) == "uncovered"

    team.set_field("T-2", "result", "pass")
    team.set_field("R-1", "text", "Alarm in 30 s")
    expect need(team) == "suspect N-1 R-1 T-1"
    team.set_field("T-2", "result", "fail")
    expect need(team) == "uncovered"
    for path in [passing, failing] { expect team.reviewer.delete(path).status() == 204 }
    expect need(team) == "covered waived N-1 R-2 T-1" and listed(team) == ["active"]
  })
}

test "an open link is held even if no row reaches it, and only a reviewer removes a suspect one" {
  with_server(() => {
    team = set_up_failure()
    Team { regulatory, engineer, reviewer, .. } = team
    expect regulatory.delete("/chains/strict").status() == 204
    expect engineer.delete(leading).status() == 204
    expect reviewer.delete(failing).status() == 403
    expect blocker(engineer.delete(failing)) == failing
    expect engineer.patch("/items/T-2", `{"variants":[]}`).status() == 400

    // Being a reviewer too is no way round a waiver.
    id = engineer.get("/me").text_at("id")
    expect team.admin.patch("/people/{id}", `{"roles":["engineer","reviewer"]}`).status() == 200
    expect blocker(engineer.delete(failing)) == failing

    // A branch that's only suspect is open too.
    team.set_field("R-1", "text", "Alarm in 30 s")
    expect blocker(engineer.patch("/items/T-1", `{"variants":["icu"]}`)) == passing
    expect hire(team.admin, "bo", "engineer").delete(failing).status() == 403
    expect reviewer.delete(failing).status() == 204
  })
}

test "a variant that only one of a link's items has holds nothing" {
  with_server(() => {
    team = set_up_failure()
    for id in ["T-2", "R-1"] {
      for variants in [`["clinic","home","icu"]`, `["home","icu"]`] {
        expect team.engineer.patch("/items/{id}", "\{\"variants\":{variants}}").status() == 200
      }
    }
  })
}

test "whatever fails, an edit and the end of its waiver are saved together" {
  set_time_limit(120s)
  with_server(() => {
    team = set_up_failure()
    expect waive(team.reviewer, failing).status() == 201
    reply = simulate(() => team.engineer.patch("/items/T-2", `{"fields":{"result":null}}`))

    is_saved = team.reviewer.get("/items/T-2").int_at("revision") == 2
    if reply.end is :status(200) { expect is_saved }
    expect listed(team) == [if is_saved { "ended" } else { "active" }]
    expect need(team) == if is_saved { "uncovered" } else { "covered waived N-1 R-1 T-1" }
  })
}

test "waivers that race with an edit and each other leave none active" (_: Rerun) {
  with_server(() => {
    team = set_up_failure()
    (first, second, _) = simulate(
      only: [],
      () => tasks.all(
        () => waive(team.reviewer, failing, revisions: unedited).status(),
        () => waive(team.reviewer, failing, revisions: unedited).status(),
        () => team.set_field("R-1", "text", "Alarm in 30 s"),
      ),
    )

    expect (first, second) is (201, 409) | (409, 201) | (409, 409)
    expect listed(team) == List.filled([first, second].count(status => status == 201), "ended")
    expect need(team) == "uncovered"
  })
}

test "a removal that races with a withdrawal works only if it comes first" (_: Rerun) {
  with_server(() => {
    team = set_up_failure()
    id = waive(team.reviewer, failing, revisions: unedited).text_at("id")
    expect waive(team.reviewer, failing, "icu", revisions: unedited).status() == 201
    statuses = simulate(
      only: [],
      () => tasks.all(
        () => team.engineer.delete(failing).status(),
        () => team.reviewer.delete("/waivers/{id}").status(),
      ),
    )

    expect (statuses, need(team)) is ((204, 409), "covered N-1 R-1 T-1") | ((409, 204), "uncovered")
  })
}

const untested = "/links/leads-to/N-1/R-2"
const failed_later = "/links/verifies/T-2/R-2"
const every_test = `{'link':'verifies','backward':true,'requires':{'result':'pass'},'every':true}`

// N-1 also leads to R-2, which has no test, and that link is waived.
fn waive_an_untested_requirement(team: Team) {
  team.add_item("R-2", "requirement", `{'text':'Stop the flow'}`)
  team.connect("leads-to", "N-1", "R-2")
  expect waive(team.reviewer, untested, reason: "Not tested yet").status() == 201
}

fn add_test(team: Team, id: Str, result: Str, requirement: Str) {
  team.add_item(id, "test", "\{'result':'{result}','run':'1'}")
  team.connect("verifies", id, requirement)
}

test "a waiver doesn't hide a test that fails later" {
  with_server(() => {
    team = set_up_tour()
    waive_an_untested_requirement(team)
    expect need(team) == "covered waived N-1 R-1 T-1"

    add_test(team, "T-2", "fail", "R-2")
    expect need(team) == "uncovered"
    expect team.coverage("strict/home").json_at("rows.0.stops")
      == "[{failed_stop.replace("R-1", "R-2")}]"
    expect listed(team) == ["active"]
    expect refusal(waive(team.reviewer, untested)) == "409 taken"
    expect blocker(team.engineer.delete(untested)) == untested
    expect blocker(team.engineer.patch("/items/N-1", `{"variants":["icu"]}`)) == untested
    team.add_item("N-2", "need")
    expect blocker(move_links(team.engineer, "N-1", "N-2")) == untested

    expect waive(team.reviewer, failed_later).status() == 201
    expect need(team) == "covered waived N-1 R-1 T-1"
    expect team.engineer.delete(untested).status() == 204
  })
}

test "a waiver accepts what fails later only where the next step has no `every`" {
  with_server(() => {
    team = set_up_tour()
    steps = `{'link':'leads-to','every':true},` + every_test.replace(",'every':true", "")
    body = quoted("\{'start':'need','steps':[{steps}]}")
    expect team.regulatory.put("/chains/first", body).status() == 200
    waive_an_untested_requirement(team)
    add_test(team, "T-2", "fail", "R-2")
    expect need(team, "first/home") == "covered waived N-1 R-1 T-1"
    expect blocker(team.engineer.delete(untested)) == untested

    add_test(team, "T-3", "pass", "R-2")
    expect need(team, "first/home") == "covered N-1 R-1 T-1" and need(team) == "uncovered"
    expect waive(team.reviewer, failed_later).status() == 201
    expect need(team) == "covered waived N-1 R-1 T-1"
  })
}

test "a waiver doesn't hide what fails later behind another that doesn't count" {
  with_server(() => {
    team = set_up_tour()
    steps = `{'link':'leads-to','every':true},{'link':'needs','every':true},` + every_test
    for (path, body) in [
      ("/link-types/needs", quoted(`{'from':'requirement','to':'requirement','watches':{}}`)),
      ("/chains/deep", quoted("\{'start':'need','steps':[{steps}]}")),
    ] {
      expect team.regulatory.put(path, body).status() == 200
    }

    for n in 2..=4 { team.add_item("R-{n}", "requirement") }
    team.connect("needs", "R-1", "R-3")
    team.connect("verifies", "T-1", "R-3")
    team.connect("leads-to", "N-1", "R-2")
    team.connect("needs", "R-2", "R-4")
    add_test(team, "T-2", "fail", "R-4")

    expect waive(team.reviewer, untested).status() == 201
    second = waive(team.reviewer, "/links/needs/R-2/R-4").text_at("id")
    expect need(team, "deep/home") == "uncovered"
    expect waive(team.reviewer, "/links/verifies/T-2/R-4").status() == 201
    expect need(team, "deep/home") == "covered waived N-1 R-1 R-3 T-1"

    expect team.reviewer.delete("/waivers/{second}").status() == 204
    expect need(team, "deep/home") == "uncovered" and need(team) == "covered waived N-1 R-1 T-1"
    expect blocker(team.engineer.delete(untested)) == untested
  })
}

test "a waiver doesn't outlast another failed run" {
  with_server(() => {
    team = set_up_tour()
    add_test(team, "T-2", "fail", "R-1")
    expect waive(team.reviewer, failing).status() == 201
    team.set_field("R-1", "owner", "Ann")
    team.set_field("T-2", "result", "fail")
    expect team.engineer.patch("/items/T-2", `{"variants":["home","icu"]}`).status() == 200
    expect listed(team) == ["active"] and need(team) == "covered waived N-1 R-1 T-1"

    run = each(`"2"`, "null")
    expect team.engineer.patch("/items/T-2", quoted("\{'fields':\{'run':{run}}}")).status() == 200
    expect listed(team) == ["ended"] and need(team) == "uncovered"
  })
}
