// Steps that need every branch, on the model in README.md's tour.
import server/scenarios { Reply }
import ./scenes { Team, confirm_at, quoted, set_up_team, with_server }

with scenarios

const passing = "/links/verifies/T-1/R-1"
const failing = "/links/verifies/T-2/R-1"

fn add(team: Team, id: Str, item_type: Str, variants: Str, fields: Str) {
  body = "\{'id':'{id}','item_type':'{item_type}','variants':{variants},'fields':{fields}}"
  expect team.engineer.post("/items", quoted(body)).status() == 201
}

fn connect(team: Team, link_type: Str, from: Str, to: Str) {
  expect team.try_link(link_type, from, to).text_at("status") == "current"
}

// N-1 leads to R-1, which T-1 passes and T-2 fails, for both `home` and `icu`.
fn set_up_cases() -> Team {
  team = set_up_team()
  regulatory = team.regulatory
  leads_to = `{"from":"need","to":"requirement","watches":{"from":["text"]}}`
  expect regulatory.put("/link-types/leads-to", leads_to).status() == 200
  expect regulatory.put("/variants/icu", `{"title":"ICU pump"}`).status() == 200

  every = ",'every':true"
  for (name, first, second) in [("loose", "", ""), ("mixed", "", every), ("strict", every, every)] {
    verified = "\{'link':'verifies','backward':true,'requires':\{'result':'pass'}{second}}"
    body = "\{'start':'need','steps':[\{'link':'leads-to'{first}},{verified}]}"
    expect regulatory.put("/chains/{name}", quoted(body)).status() == 200
  }

  both = "['home','icu']"
  add(team, "N-1", "need", both, `{'text':'Warn of a blockage'}`)
  add(team, "R-1", "requirement", both, `{'text':'Alarm in 60 s'}`)
  add(team, "T-1", "test", both, `{'result':'pass'}`)
  add(team, "T-2", "test", both, `{'result':'fail'}`)
  connect(team, "leads-to", "N-1", "R-1")
  connect(team, "verifies", "T-1", "R-1")
  connect(team, "verifies", "T-2", "R-1")
  team
}

fn page(team: Team, path: Str = "strict/home") -> Reply { team.reviewer.get("/coverage/{path}") }

// N-1's status and evidence, as in "covered N-1 R-1 T-1".
fn need(team: Team, path: Str = "strict/home") -> Text {
  shown = page(team, path)
  var words: List<Text> = [shown.text_at("rows.0.status")]
  if shown.contains(`"evidence"`) {
    for at in 0..shown.int_at("rows.0.evidence.size") {
      words.push(shown.text_at("rows.0.evidence.{at}"))
    }
  }

  words.join(" ")
}

const failed_stop =
  `{"path":["N-1","R-1"],"link_type":"verifies","reason":"condition_not_met","linked_item":"T-2"}`

test "one failed test leaves a need uncovered, if its step needs every branch" {
  with_server(() => {
    team = set_up_cases()
    shown = team.engineer.get("/model")
    for (name, flags) in [
      ("loose", "false false"),
      ("mixed", "false true"),
      ("strict", "true true"),
    ] {
      expect [0, 1].map(at => shown.json_at("chains.{name}.steps.{at}.every")).join(" ") == flags
    }

    expect need(team) == "uncovered"
    expect page(team).json_at("totals") == `{"total":1,"covered":0,"suspect":0,"uncovered":1}`
    expect need(team, "loose/home") == "covered N-1 R-1 T-1"
    for path in ["strict/home", "loose/home"] {
      expect page(team, path).json_at("rows.0.stops") == "[{failed_stop}]"
    }
  })
}

test "a suspect row's evidence has a suspect link, even beside a chain of current ones" {
  with_server(() => {
    team = set_up_cases()
    team.set_field("T-2", "result", "pass")
    team.set_field("R-1", "text", "Alarm in 30 s")
    expect confirm_at(team.reviewer, passing, 1, 2).status() == 200
    expect need(team) == "suspect N-1 R-1 T-2"
    expect need(team, "loose/home") == "covered N-1 R-1 T-1"

    expect confirm_at(team.reviewer, failing, 2, 2).status() == 200
    expect need(team) == "covered N-1 R-1 T-1"
  })
}
