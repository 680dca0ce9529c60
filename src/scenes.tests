// Helpers for the tests that run the real server on a simulated network, disk and clock.
import server/scenarios { Reply, TestClient, anonymous, as_user }
import ./main

pub fn with_server(scene: fn()) {
  scenarios.run(main.main, settings: ["ADMIN_NAME=admin", "ADMIN_PASSWORD=admin password"], scene)
}

// A parameter for a race's test. Starting the server uses up so much of a plain test's allowance
// that its tasks run in only about 20 orders. With a parameter, each value is run in an order of
// its own.
pub type Rerun = u8

pub fn try_login(name: Str, password: Str) -> Reply {
  anonymous().post("/login", "name={name}&password={password}", :form)
}

pub fn log_in(name: Str) -> TestClient {
  as_user(name).with_login(try_login(name, "{name}+password"))
}

// Turns single quotes into double ones, so that JSON can be written in an ordinary string.
pub fn quoted(body: Str) -> Text { body.replace("'", "\"") }

pub fn add_person(admin: TestClient, name: Str, role: Str) -> Reply {
  admin.post(
    "/people",
    quoted("\{'name':'{name}','password':'{name} password','roles':['{role}']}"),
  )
}

pub fn hire(admin: TestClient, name: Str, role: Str) -> TestClient {
  expect add_person(admin, name, role).status() == 201
  log_in(name)
}

pub data Team {
  admin: TestClient,
  regulatory: TestClient,
  engineer: TestClient,
  reviewer: TestClient,
}

// Hires one person for each role, and has regulatory staff define an infusion pump's model.
pub fn set_up_team(prefix: Str = "") -> Team {
  admin = log_in("admin")
  regulatory = hire(admin, "{prefix}reg", "regulatory")
  for (path, body) in pump_model { expect regulatory.put(path, body).status() == 200 }

  Team {
    admin,
    regulatory,
    engineer: hire(admin, "{prefix}eng", "engineer"),
    reviewer: hire(admin, "{prefix}rev", "reviewer"),
  }
}

const pump_model: List<(Text, Text)> = [
  ("/variants/home", `{"title":"Home pump"}`),
  ("/variants/clinic", `{"title":"Clinic pump"}`),
  ("/item-types/need", `{"fields":{"text":{"required":true},"owner":{}}}`),
  ("/item-types/requirement", `{"fields":{"text":{"required":true},"owner":{}}}`),
  ("/item-types/test", `{"fields":{"text":{},"result":{"choices":["pass","fail"]}}}`),
  (
    "/link-types/leads-to",
    `{"from":"need","to":"requirement","watches":{"from":["text"],"to":["text"]}}`,
  ),
  ("/link-types/verifies", `{"from":"test","to":"requirement","watches":{"to":["text"]}}`),
  (
    "/chains/verified",
    `{"start":"need","steps":[{"link":"leads-to"},{"link":"verifies","backward":true,"requires":{"result":"pass"}}]}`,
  ),
]

// A refusal's status and the field that it names, as in "400 steps[0].link".
pub fn refused(reply: Reply) -> Text { "{reply.status()} {reply.text_at("field")}" }

// Adds an item for the home pump. A test starts with a passing result.
pub fn Team.add_item(self, id: Str, item_type: Str) {
  result = if item_type == "test" { ",'result':'pass'" } else { "" }
  body = "\{'id':'{id}','item_type':'{item_type}','variants':['home'],'fields':\{'text':'first'{result}}}"
  expect @engineer.post("/items", quoted(body)).status() == 201
}

pub fn Team.set_field(self, id: Str, field: Str, value: Str) {
  expect @engineer.patch("/items/{id}", quoted("\{'fields':\{'{field}':'{value}'}}")).status()
    == 200
}

pub fn Team.try_link(self, link_type: Str, from: Str, to: Str) -> Reply {
  @engineer.post("/links", quoted("\{'link_type':'{link_type}','from':'{from}','to':'{to}'}"))
}

// Adds the need {prefix}N, which leads to the requirement {prefix}R, which {prefix}T verifies.
pub fn Team.add_chain(self, prefix: Str = "") {
  @add_item("{prefix}N", "need")
  @add_item("{prefix}R", "requirement")
  @add_item("{prefix}T", "test")
  expect @try_link("leads-to", "{prefix}N", "{prefix}R").status() == 201
  expect @try_link("verifies", "{prefix}T", "{prefix}R").status() == 201
}

// The statuses of the two links that `add_chain` makes, as in "current suspect".
pub fn Team.link_statuses(self, prefix: Str = "") -> Text {
  paths = ["/links/leads-to/{prefix}N/{prefix}R", "/links/verifies/{prefix}T/{prefix}R"]
  paths.map(path => @reviewer.get(path).text_at("status")).join(" ")
}

pub fn confirm_at(client: TestClient, path: Str, from: Int, to: Int) -> Reply {
  client.post("{path}/confirm", quoted("\{'revisions':\{'from':{from},'to':{to}}}"))
}

pub fn move_links(client: TestClient, id: Str, replacement: Str) -> Reply {
  client.post("/items/{id}/move-links", quoted("\{'replacement':'{replacement}'}"))
}

// Adds an item for the home pump, with fields such as `{'result':'fail'}`.
pub fn Team.add_with(self, id: Str, item_type: Str, fields: Str) {
  body = "\{'id':'{id}','item_type':'{item_type}','variants':['home'],'fields':{fields}}"
  expect @engineer.post("/items", quoted(body)).status() == 201
}

// README.md's tour before any edit, with its `strict` chain, the variant `icu` and a test's `run`.
pub fn set_up_strict_tour() -> Team {
  team = set_up_team()
  for (path, body) in [
    ("/variants/icu", `{"title":"ICU pump"}`),
    ("/item-types/test", `{"fields":{"result":{"choices":["pass","fail"]},"run":{}}}`),
    ("/link-types/leads-to", `{"from":"need","to":"requirement","watches":{"from":["text"]}}`),
    (
      "/chains/strict",
      `{"start":"need","steps":[{"link":"leads-to","every":true},{"link":"verifies","backward":true,"requires":{"result":"pass"},"every":true}]}`,
    ),
  ] {
    expect team.regulatory.put(path, body).status() == 200
  }

  team.add_with("N-1", "need", `{'text':'Warn of a blockage'}`)
  team.add_with("R-1", "requirement", `{'text':'Alarm in 60 s'}`)
  team.add_with("T-1", "test", `{'result':'pass'}`)
  expect team.try_link("leads-to", "N-1", "R-1").status() == 201
  expect team.try_link("verifies", "T-1", "R-1").status() == 201
  team
}
