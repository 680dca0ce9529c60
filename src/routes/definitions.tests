import server/scenarios { kill, start }
import ../scenes { quoted, refused, set_up_team, with_server }

with scenarios

test "regulatory staff define variants and item types, which everyone can read" {
  with_server(() => {
    team = set_up_team()
    expect team.regulatory.put("/variants/home", `{"title":"Travel pump"}`).status() == 200
    expect team.regulatory.put("/variants/field", `{"title":"Field pump"}`).status() == 200
    expect team.regulatory.delete("/variants/field").status() == 204
    expect team.regulatory.delete("/variants/field").status() == 404
    expect team.engineer.put("/variants/field", `{"title":"Field pump"}`).status() == 403

    kill()
    start([])
    shown = team.reviewer.get("/model")
    expect shown.json_at("variants")
      == `{"clinic":{"title":"Clinic pump"},"home":{"title":"Travel pump"}}`
    expect shown.json_at("item_types.test.fields.result")
      == `{"required":false,"choices":["pass","fail"]}`
  })
}

test "a malformed definition is refused" {
  with_server(() => {
    regulatory = set_up_team().regulatory
    expect regulatory.put("/variants/a%20b", `{"title":"Pump"}`).status() == 404
    expect regulatory.put("/variants/a", `{"title":" "}`).status() == 400
    expect regulatory.put("/item-types/risk", `{"fields":{"":{}}}`).status() == 400
    expect regulatory.put("/item-types/risk", `{"fields":{"text":{"requried":true}}}`).status()
      == 400
  })
}

test "a link type can only join known types, and watch fields that they have" {
  with_server(() => {
    regulatory = set_up_team().regulatory
    for (body, expected) in [
      (`{"from":"risk","to":"test","watches":{}}`, "400 from"),
      (`{"from":"need","to":"risk","watches":{}}`, "400 to"),
      (`{"from":"need","to":"test","watches":{"from":["result"]}}`, "400 watches.from[0]"),
      (`{"from":"need","to":"test","watches":{"to":["result","owner"]}}`, "400 watches.to[1]"),
      (`{"from":"need","to":"test"}`, "400 watches"),
    ] {
      expect refused(regulatory.put("/link-types/new", body)) == expected
    }
  })
}

test "a chain's steps have to join up, and require only values that are possible" {
  with_server(() => {
    regulatory = set_up_team().regulatory
    for (start_type, steps, expected) in [
      ("risk", `{"link":"leads-to"}`, "400 start"),
      ("need", "", "400 steps"),
      ("need", `{"link":"mitigates"}`, "400 steps[0].link"),
      ("need", `{"link":"leads-to","backward":true}`, "400 steps[0].link"),
      ("need", `{"link":"leads-to"},{"link":"verifies"}`, "400 steps[1].link"),
      ("need", `{"link":"leads-to","requires":{"result":"pass"}}`, "400 steps[0].requires.result"),
      (
        "requirement",
        `{"link":"verifies","backward":true,"requires":{"result":"ok"}}`,
        "400 steps[0].requires.result",
      ),
    ] {
      body = quoted("\{'start':'{start_type}','steps':[{steps}]}")
      expect refused(regulatory.put("/chains/new", body)) == expected
    }
  })
}

test "a definition can't be changed from under one that relies on it" {
  with_server(() => {
    regulatory = set_up_team().regulatory
    original = regulatory.get("/model").body
    expect refused(regulatory.delete("/item-types/need")) == "409 link-types/leads-to"
    expect refused(regulatory.put("/item-types/need", `{"fields":{}}`)) == "409 link-types/leads-to"
    expect refused(regulatory.put("/item-types/test", `{"fields":{"result":{"choices":["ok"]}}}`))
      == "409 chains/verified"
    expect refused(regulatory.delete("/link-types/verifies")) == "409 chains/verified"
    expect refused(
      regulatory.put("/link-types/verifies", `{"from":"test","to":"need","watches":{}}`)
    ) == "409 chains/verified"
    expect regulatory.get("/model").body == original

    for path in ["/chains/verified", "/link-types/verifies", "/item-types/test"] {
      expect regulatory.delete(path).status() == 204
    }
  })
}

test "a definition can't be changed from under an item" {
  with_server(() => {
    team = set_up_team()
    regulatory = team.regulatory
    team.add_item("N1", "need")
    team.set_field("N1", "owner", "Ann")
    expect refused(regulatory.delete("/variants/home")) == "409 items/N1"
    expect refused(regulatory.delete("/item-types/need")) == "409 items/N1"
    for body in [
      `{"fields":{"text":{}}}`,
      `{"fields":{"text":{},"owner":{"choices":["Bo"]}}}`,
      `{"fields":{"text":{},"owner":{},"source":{"required":true}}}`,
    ] {
      expect refused(regulatory.put("/item-types/need", body)) == "409 items/N1"
    }

    fitting = `{"fields":{"text":{},"owner":{"required":true,"choices":["Ann"]},"source":{}}}`
    expect regulatory.put("/item-types/need", fitting).status() == 200
    expect regulatory.delete("/variants/clinic").status() == 204
  })
}
