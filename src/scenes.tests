// Helpers for the tests that run the real server on a simulated network, disk and clock.
import server/scenarios { Reply, TestClient, anonymous, as_user }
import ./main

pub fn with_server(scene: fn()) {
  scenarios.run(main.main, settings: ["ADMIN_NAME=admin", "ADMIN_PASSWORD=admin password"], scene)
}

// A parameter for a race's test. Starting the server uses up so much of a plain test's allowance
// that its tasks run in only about 20 orders. With a parameter, each value is run in an order of
// its own.
pub type Rerun = u8

pub fn try_login(name: Str, password: Str) -> Reply {
  anonymous().post("/login", "name={name}&password={password}", :form)
}

pub fn log_in(name: Str) -> TestClient {
  as_user(name).with_login(try_login(name, "{name}+password"))
}

// Turns single quotes into double ones, so that JSON can be written in an ordinary string.
pub fn quoted(body: Str) -> Text { body.replace("'", "\"") }

pub fn add_person(admin: TestClient, name: Str, role: Str) -> Reply {
  admin.post(
    "/people",
    quoted("\{'name':'{name}','password':'{name} password','roles':['{role}']}"),
  )
}

pub fn hire(admin: TestClient, name: Str, role: Str) -> TestClient {
  expect add_person(admin, name, role).status() == 201
  log_in(name)
}

pub data Team {
  admin: TestClient,
  regulatory: TestClient,
  engineer: TestClient,
  reviewer: TestClient,
}

// Hires one person for each role, and has regulatory staff put each of the definitions at its path.
pub fn set_up_team(prefix: Str = "", definitions: [(Text, Text)] = pump_model) -> Team {
  admin = log_in("admin")
  regulatory = hire(admin, "{prefix}reg", "regulatory")
  for (path, body) in definitions { expect regulatory.put(path, body).status() == 200 }

  Team {
    admin,
    regulatory,
    engineer: hire(admin, "{prefix}eng", "engineer"),
    reviewer: hire(admin, "{prefix}rev", "reviewer"),
  }
}

// Here `leads-to` watches both of its ends, so one edit can mark links of two types.
const pump_model: List<(Text, Text)> = [
  ("/variants/home", `{"title":"Home pump"}`),
  ("/variants/clinic", `{"title":"Clinic pump"}`),
  ("/item-types/need", `{"fields":{"text":{"required":true},"owner":{}}}`),
  ("/item-types/requirement", `{"fields":{"text":{"required":true},"owner":{}}}`),
  ("/item-types/test", `{"fields":{"text":{},"result":{"choices":["pass","fail"]}}}`),
  (
    "/link-types/leads-to",
    `{"from":"need","to":"requirement","watches":{"from":["text"],"to":["text"]}}`,
  ),
  ("/link-types/verifies", `{"from":"test","to":"requirement","watches":{"to":["text"]}}`),
  (
    "/chains/verified",
    `{"start":"need","steps":[{"link":"leads-to"},{"link":"verifies","backward":true,"requires":{"result":"pass"}}]}`,
  ),
]

// The model in README.md's tour, with two more variants and two more fields in a test.
const tour_model: List<(Text, Text)> = [
  ("/variants/home", `{"title":"Home pump"}`),
  ("/variants/clinic", `{"title":"Clinic pump"}`),
  ("/variants/icu", `{"title":"ICU pump"}`),
  ("/item-types/need", `{"fields":{"text":{"required":true}}}`),
  ("/item-types/requirement", `{"fields":{"text":{"required":true},"owner":{}}}`),
  ("/item-types/test", `{"fields":{"result":{"choices":["pass","fail"]},"text":{},"run":{}}}`),
  ("/link-types/leads-to", `{"from":"need","to":"requirement","watches":{"from":["text"]}}`),
  ("/link-types/verifies", `{"from":"test","to":"requirement","watches":{"to":["text"]}}`),
  (
    "/chains/verified",
    `{"start":"need","steps":[{"link":"leads-to"},{"link":"verifies","backward":true,"requires":{"result":"pass"}}]}`,
  ),
]

const strict_chain = `{"start":"need","steps":[{"link":"leads-to","every":true},{"link":"verifies","backward":true,"requires":{"result":"pass"},"every":true}]}`

// README.md's tour before any edit. N-1 leads to R-1, which T-1 verifies. Without the chain
// `strict`, no link is ever open.
pub fn set_up_tour(has_strict: Bool = true, variants: Str = "['home']") -> Team {
  team = set_up_team(definitions: tour_model)
  if has_strict {
    expect team.regulatory.put("/chains/strict", strict_chain).status() == 200
  }

  team.add_item("N-1", "need", `{'text':'Warn of a blockage'}`, variants)
  team.add_item("R-1", "requirement", `{'text':'Alarm in 60 s'}`, variants)
  team.add_item("T-1", "test", `{'result':'pass'}`, variants)
  team.connect("leads-to", "N-1", "R-1")
  team.connect("verifies", "T-1", "R-1")
  team
}

// A refusal's status, its code and any field that it names, as in "400 invalid steps[0].link" or
// "409 stale".
pub fn refusal(reply: Reply) -> Text {
  field = if reply.body.contains(`"field":`) { " {reply.text_at("field")}" } else { "" }
  "{reply.status()} {reply.text_at("error")}{field}"
}

// Unless `fields` are given, the item's text is "first", and a test has a passing result.
pub fn Team.add_item(
  self,
  id: Str,
  item_type: Str,
  fields: Str? = none,
  variants: Str = "['home']",
) {
  usual = if item_type == "test" { `{'text':'first','result':'pass'}` } else { `{'text':'first'}` }
  body =
    "\{'id':'{id}','item_type':'{item_type}','variants':{variants},'fields':{fields else usual}}"
  expect @engineer.post("/items", quoted(body)).status() == 201
}

pub fn Team.set_field(self, id: Str, field: Str, value: Str) {
  expect @engineer.patch("/items/{id}", quoted("\{'fields':\{'{field}':'{value}'}}")).status()
    == 200
}

pub fn Team.try_link(self, link_type: Str, from: Str, to: Str) -> Reply {
  @engineer.post("/links", quoted("\{'link_type':'{link_type}','from':'{from}','to':'{to}'}"))
}

// Makes a link, which has to start current and unconfirmed.
pub fn Team.connect(self, link_type: Str, from: Str, to: Str) {
  reply = @try_link(link_type, from, to)
  expect reply.status() == 201 and reply.text_at("status") == "current"
  expect not reply.contains("confirmed")
}

// Adds the need {prefix}N, which leads to the requirement {prefix}R, which {prefix}T verifies.
pub fn Team.add_chain(self, prefix: Str = "") {
  @add_item("{prefix}N", "need")
  @add_item("{prefix}R", "requirement")
  @add_item("{prefix}T", "test")
  @connect("leads-to", "{prefix}N", "{prefix}R")
  @connect("verifies", "{prefix}T", "{prefix}R")
}

// The statuses of the two links that `add_chain` makes, as in "current suspect".
pub fn Team.link_statuses(self, prefix: Str = "") -> Text {
  paths = ["/links/leads-to/{prefix}N/{prefix}R", "/links/verifies/{prefix}T/{prefix}R"]
  paths.map(path => @reviewer.get(path).text_at("status")).join(" ")
}

pub fn confirm_at(client: TestClient, path: Str, from: Int, to: Int) -> Reply {
  client.post("{path}/confirm", quoted("\{'revisions':\{'from':{from},'to':{to}}}"))
}

pub fn move_links(client: TestClient, id: Str, replacement: Str) -> Reply {
  client.post("/items/{id}/move-links", quoted("\{'replacement':'{replacement}'}"))
}

// A page of the table that `name` gives the chain and variant of, as in "strict/home".
pub fn Team.coverage(self, name: Str) -> Reply { @reviewer.get("/coverage/{name}") }

// The status of the table's first row.
pub fn Team.need_status(self, name: Str = "verified/home") -> Text {
  @coverage(name).text_at("rows.0.status")
}

// The link's changes, with single quotes in place of double ones.
pub fn Team.changes(self, path: Str) -> Text {
  @reviewer.get(path).json_at("changes").replace("\"", "'")
}

// Asks for a waiver of the link at `path`, at its items' present revisions unless others are given.
pub fn waive(
  client: TestClient,
  path: Str,
  variant: Str = "home",
  reason: Str = "The rig was faulty",
  revisions: Text? = none,
) -> Reply {
  [_, _, link_type, from, to] = path.split('/').list() else panic("not a link's path")
  seen = revisions else client.get(path).json_at("revisions")
  link = "'link_type':'{link_type}','from':'{from}','to':'{to}'"
  body = "\{{link},'variant':'{variant}','reason':'{reason}','revisions':{seen}}"
  client.post("/waivers", quoted(body))
}

// Reads all of a list such as "waivers". No page may have more than `limit` entries.
pub fn read_pages(client: TestClient, list: Str, query: Str, limit: Int) -> List<Reply> {
  var pages = List<Reply>(), cursor = ""
  loop {
    page = client.get("/{list}?limit={limit}&cursor={cursor}&{query}")
    expect page.int_at("{list}.size") <= limit
    pages.push(page)
    if not page.body.contains(`"next"`) { return pages }
    cursor = page.text_at("next")
  }
}
