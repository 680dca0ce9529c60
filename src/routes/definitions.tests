import server/scenarios { kill, start }
import ../scenes { quoted, refusal, set_up_team, set_up_tour, with_server }

with scenarios

test "regulatory staff define variants and item types, which everyone can read" {
  with_server(() => {
    team = set_up_team()
    expect team.regulatory.put("/variants/home", `{"title":"Travel pump"}`).status() == 200
    expect team.regulatory.put("/variants/field", `{"title":"Field pump"}`).status() == 200
    expect team.regulatory.delete("/variants/field").status() == 204
    expect team.regulatory.delete("/variants/field").status() == 404
    expect team.engineer.put("/variants/field", `{"title":"Field pump"}`).status() == 403

    kill()
    start([])
    shown = team.reviewer.get("/model")
    expect shown.json_at("variants")
      == `{"clinic":{"title":"Clinic pump"},"home":{"title":"Travel pump"}}`
    expect shown.json_at("item_types.test.fields.result")
      == `{"required":false,"choices":["pass","fail"]}`
  })
}

test "a malformed definition is refused" {
  with_server(() => {
    regulatory = set_up_team().regulatory
    expect regulatory.put("/variants/a%20b", `{"title":"Pump"}`).status() == 404
    expect regulatory.put("/variants/a", `{"title":" "}`).status() == 400
    expect regulatory.put("/item-types/risk", `{"fields":{"":{}}}`).status() == 400
    expect regulatory.put("/item-types/risk", `{"fields":{"text":{"requried":true}}}`).status()
      == 400
  })
}

test "a definition may reach each limit on its size, but not pass it" {
  with_server(() => {
    team = set_up_tour()
    for (extra, status) in [(0, 200), (1, 400)] {
      fields = List.filled_by(50 + extra, n => "'f{n}':\{}").join(",")
      choices = List.filled_by(100 + extra, n => "'c{n}'").join(",")
      steps =
        List.filled_by(10 + extra, n => "\{'link':'leads-to','backward':{n % 2 == 1}}").join(",")
      for (path, body) in [
        ("/variants/long", "\{'title':'{"a".repeat(200 + extra)}'}"),
        ("/item-types/wide", "\{'fields':\{{fields}}}"),
        ("/item-types/choosy", "\{'fields':\{'level':\{'choices':[{choices}]}}}"),
        ("/chains/long", "\{'start':'need','steps':[{steps}]}"),
      ] {
        expect team.regulatory.put(path, quoted(body)).status() == status
      }
    }

    // The longest chain goes back and forth along one link.
    by_turns = List.filled_by(11, n => if n % 2 == 0 { "'N-1'" } else { "'R-1'" }).join(",")
    expect team.need_status("long/home") == "covered"
    expect team.coverage("long/home").json_at("rows.0.evidence") == quoted("[{by_turns}]")
  })
}

test "a link type can only join known types, and watch fields that they have" {
  with_server(() => {
    regulatory = set_up_team().regulatory
    for (body, expected) in [
      (`{"from":"risk","to":"test","watches":{}}`, "400 invalid from"),
      (`{"from":"need","to":"risk","watches":{}}`, "400 invalid to"),
      (`{"from":"need","to":"test","watches":{"from":["result"]}}`, "400 invalid watches.from[0]"),
      (
        `{"from":"need","to":"test","watches":{"to":["result","owner"]}}`,
        "400 invalid watches.to[1]",
      ),
      (`{"from":"need","to":"test"}`, "400 bad_request watches"),
    ] {
      expect refusal(regulatory.put("/link-types/new", body)) == expected
    }
  })
}

test "a chain's steps have to join up, and require only values that are possible" {
  with_server(() => {
    regulatory = set_up_team().regulatory
    for (start_type, steps, expected) in [
      ("risk", `{"link":"leads-to"}`, "400 invalid start"),
      ("need", "", "400 bad_request steps"),
      ("need", `{"link":"mitigates"}`, "400 invalid steps[0].link"),
      ("need", `{"link":"leads-to","backward":true}`, "400 invalid steps[0].link"),
      ("need", `{"link":"leads-to"},{"link":"verifies"}`, "400 invalid steps[1].link"),
      (
        "need",
        `{"link":"leads-to","requires":{"result":"pass"}}`,
        "400 invalid steps[0].requires.result",
      ),
      (
        "requirement",
        `{"link":"verifies","backward":true,"requires":{"result":"ok"}}`,
        "400 invalid steps[0].requires.result",
      ),
    ] {
      body = quoted("\{'start':'{start_type}','steps':[{steps}]}")
      expect refusal(regulatory.put("/chains/new", body)) == expected
    }
  })
}

test "a definition can't be changed from under one that relies on it" {
  with_server(() => {
    regulatory = set_up_team().regulatory
    original = regulatory.get("/model").body
    expect refusal(regulatory.delete("/item-types/need")) == "409 in_use link-types/leads-to"
    expect refusal(regulatory.put("/item-types/need", `{"fields":{}}`))
      == "409 in_use link-types/leads-to"
    expect refusal(regulatory.put("/item-types/test", `{"fields":{"result":{"choices":["ok"]}}}`))
      == "409 in_use chains/verified"
    expect refusal(regulatory.delete("/link-types/verifies")) == "409 in_use chains/verified"
    expect refusal(
      regulatory.put("/link-types/verifies", `{"from":"test","to":"need","watches":{}}`)
    ) == "409 in_use chains/verified"
    expect regulatory.get("/model").body == original

    for path in ["/chains/verified", "/link-types/verifies", "/item-types/test"] {
      expect regulatory.delete(path).status() == 204
    }
  })
}

test "a definition can't be changed from under an item" {
  with_server(() => {
    team = set_up_team()
    regulatory = team.regulatory
    team.add_item("N1", "need")
    team.set_field("N1", "owner", "Ann")
    expect refusal(regulatory.delete("/variants/home")) == "409 in_use items/N1"
    expect refusal(regulatory.delete("/item-types/need")) == "409 in_use items/N1"
    for body in [
      `{"fields":{"text":{}}}`,
      `{"fields":{"text":{},"owner":{"choices":["Bo"]}}}`,
      `{"fields":{"text":{},"owner":{},"source":{"required":true}}}`,
    ] {
      expect refusal(regulatory.put("/item-types/need", body)) == "409 in_use items/N1"
    }

    fitting = `{"fields":{"text":{},"owner":{"required":true,"choices":["Ann"]},"source":{}}}`
    expect regulatory.put("/item-types/need", fitting).status() == 200
    expect regulatory.delete("/variants/clinic").status() == 204
  })
}
