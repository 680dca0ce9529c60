import tasks
import server/scenarios
import ../scenes { Rerun, quoted, refusal, set_up_team, set_up_tour, with_server }

with scenarios

test "an edit changes only what it names, and history keeps every revision" {
  with_server(() => {
    team = set_up_team()
    team.add_item("N1", "need")
    team.set_field("N1", "owner", "Ann")
    team.set_field("N1", "owner", "Ann")
    expect team.reviewer.get("/items/N1").body
      == `{"id":"N1","item_type":"need","revision":2,"variants":["home"],"fields":{"text":"first","owner":"Ann"}}`

    edited = team.engineer.patch(
      "/items/N1",
      `{"variants":["home","clinic","home"],"fields":{"owner":null}}`,
    )
    expect edited.json_at("variants") == `["clinic","home"]`
    expect edited.json_at("fields") == `{"text":"first"}`

    expect team.engineer.delete("/items/N1").status() == 204
    expect team.reviewer.get("/items/N1").status() == 404
    expect team.reviewer.get("/items/N2/history").status() == 404
    history = team.reviewer.get("/items/N1/history")
    expect history.int_at("revisions.size") == 4
    expect history.text_at("revisions.1.fields.owner") == "Ann"
    expect history.text_at("revisions.3.by") == "eng"
      and history.json_at("revisions.3.deleted") == "true"

    again = `{"id":"N1","item_type":"test","variants":["home"]}`
    expect team.engineer.post("/items", again).status() == 409
  })
}

test "an item has to fit the model" {
  with_server(() => {
    team = set_up_team()
    for (rest, expected) in [
      (`"item_type":"risk","variants":["home"]`, "400 invalid item_type"),
      (`"item_type":"test","variants":[]`, "400 invalid variants"),
      (`"item_type":"test","variants":["home","mars"]`, "400 invalid variants"),
      (`"item_type":"need","variants":["home"]`, "400 invalid fields.text"),
      (
        `"item_type":"test","variants":["home"],"fields":{"owner":"Ann"}`,
        "400 invalid fields.owner",
      ),
      (
        `"item_type":"test","variants":["home"],"fields":{"result":"Pass"}`,
        "400 invalid fields.result",
      ),
    ] {
      expect refusal(team.engineer.post("/items", quoted("\{'id':'X',{rest}}"))) == expected
    }

    team.add_item("N1", "need")
    expect refusal(team.engineer.patch("/items/N1", `{"fields":{"text":null}}`))
      == "400 invalid fields.text"
    expect refusal(team.engineer.patch("/items/N1", `{"fields":{"onwer":null}}`))
      == "400 invalid fields.onwer"
    expect team.engineer.patch("/items/N1", `{"fields":{"text":" "}}`).status() == 400

    team.set_field("N1", "text", "a".repeat(100_000))
    expect refusal(team.engineer.patch("/items/N1", `{"fields":{"owner":"A"}}`))
      == "400 invalid fields"
  })
}

test "an id has up to 64 ASCII characters, begins with a letter or digit, and has a case" {
  with_server(() => {
    team = set_up_tour()
    for id in ["a".repeat(64), "t-1"] { team.add_item(id, "test") }
    for id in ["a".repeat(65), "-a", "é"] {
      body = quoted("\{'id':'{id}','item_type':'test','variants':['home']}")
      expect refusal(team.engineer.post("/items", body)) == "400 bad_request id"
    }
  })
}

test "items are listed in pages, by type and variant" {
  with_server(() => {
    team = set_up_team()
    for (id, item_type) in [("N1", "need"), ("M1", "test"), ("N2", "need")] {
      team.add_item(id, item_type)
    }

    _ = team.engineer.patch("/items/N2", `{"variants":["clinic"]}`)

    first = team.reviewer.get("/items?item_type=need&limit=1")
    second = team.reviewer.get("/items?item_type=need&limit=1&cursor={first.text_at("next")}")
    expect first.text_at("items.0.id") == "N1" and second.text_at("items.0.id") == "N2"
    expect not second.body.contains("next")
    expect team.reviewer.get("/items?variant=home").int_at("items.size") == 2
  })
}

test "of two edits to the same revision, one is refused" (_: Rerun) {
  with_server(() => {
    team = set_up_team()
    team.add_item("N1", "need")
    statuses = simulate(only: [], () => tasks.map_index(2, n => {
      team.engineer.patch("/items/N1", quoted("\{'revision':1,'fields':\{'text':'{n}'}}")).status()
    }))

    expect statuses.sorted() == [200, 409]
  })
}

test "whatever fails, history keeps its revisions, and has an edit exactly if the item does" {
  set_time_limit(120s)
  with_server(() => {
    team = set_up_team()
    team.add_item("N1", "need")
    first = team.reviewer.get("/items/N1/history").json_at("revisions.0")
    _ = simulate(() => team.engineer.patch("/items/N1", `{"fields":{"text":"second"}}`))

    (current, history) = (team.reviewer.get("/items/N1"), team.reviewer.get("/items/N1/history"))
    count = history.int_at("revisions.size")
    expect count == current.int_at("revision")
    expect history.json_at("revisions.0") == first
    expect history.json_at("revisions.{count - 1}.fields") == current.json_at("fields")
  })
}
