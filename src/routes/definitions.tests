import server/scenarios { kill, start }
import ../scenes { set_up_team, with_server }

with scenarios

test "regulatory staff define variants and item types, which everyone can read" {
  with_server(() => {
    team = set_up_team()
    expect team.regulatory.put("/variants/home", `{"title":"Travel pump"}`).status() == 200
    expect team.regulatory.put("/variants/field", `{"title":"Field pump"}`).status() == 200
    expect team.regulatory.delete("/variants/field").status() == 204
    expect team.regulatory.delete("/variants/field").status() == 404
    expect team.engineer.put("/variants/field", `{"title":"Field pump"}`).status() == 403

    kill()
    start([])
    shown = team.reviewer.get("/model")
    expect shown.json_at("variants")
      == `{"clinic":{"title":"Clinic pump"},"home":{"title":"Travel pump"}}`
    expect shown.json_at("item_types.test.fields.result")
      == `{"required":false,"choices":["pass","fail"]}`
  })
}

test "a malformed definition is refused" {
  with_server(() => {
    regulatory = set_up_team().regulatory
    expect regulatory.put("/variants/a%20b", `{"title":"Pump"}`).status() == 404
    expect regulatory.put("/variants/a", `{"title":" "}`).status() == 400
    expect regulatory.put("/item-types/risk", `{"fields":{"":{}}}`).status() == 400
    expect regulatory.put("/item-types/risk", `{"fields":{"text":{"requried":true}}}`).status()
      == 400
  })
}
