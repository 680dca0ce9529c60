// These tests find every route by themselves, including any that's added later.
import server/access_test { Customer }
import server/request_search
import server/scenarios
import ./scenes { Team, confirm_at, hire, log_in, move_links, quoted, set_up_team, with_server }

fn set_up(name: Str) -> Customer {
  team = set_up_team(name)
  Team { admin, regulatory, engineer, reviewer } = team
  team.add_chain(name)
  team.add_item("{name}X", "need")
  team.add_item("{name}Y", "requirement")
  _ = team.try_link("leads-to", "{name}X", "{name}Y")
  _ = engineer.delete("/links/leads-to/{name}X/{name}Y")
  _ = engineer.patch("/items/{name}N", `{"fields":{"text":"second","owner":"Ann"}}`)
  team.set_field("{name}R", "text", name)
  _ = confirm_at(reviewer, "/links/leads-to/{name}N/{name}R", 2, 2)
  _ = reviewer.get("/coverage/verified/home")

  // U's link moves to V, and back.
  for id in ["U", "V"] { team.add_item("{name}{id}", "test") }
  _ = team.try_link("verifies", "{name}U", "{name}Y")
  _ = move_links(engineer, "{name}U", "{name}V")
  _ = move_links(engineer, "{name}V", "{name}U")

  // X leads nowhere, so a link to it is open. That's waived twice. The step has a link type of its
  // own, or it would stop the second customer from removing X's link above.
  _ = regulatory.put("/link-types/refines", `{"from":"need","to":"need","watches":{}}`)
  strict = `{"start":"need","steps":[{"link":"refines","every":true},{"link":"leads-to"}]}`
  _ = regulatory.put("/chains/strict", strict)
  _ = team.try_link("refines", "{name}N", "{name}X")
  link = "'link_type':'refines','from':'{name}N','to':'{name}X'"
  waiver = quoted("\{{link},'variant':'home','reason':'{name}','revisions':\{'from':2,'to':1}}")
  _ = reviewer.delete("/waivers/{reviewer.post("/waivers", waiver).text_at("id")}")
  _ = reviewer.post("/waivers", waiver)

  // The second round deletes what the first one defined, and leaves it there to be deleted again.
  for _ in 0..2 {
    _ = regulatory.delete("/chains/{name}")
    _ = regulatory.put("/chains/{name}", `{"start":"need","steps":[{"link":"leads-to"}]}`)
    _ = regulatory.delete("/link-types/{name}")
    _ = regulatory.put("/link-types/{name}", `{"from":"need","to":"test","watches":{}}`)
    _ = regulatory.delete("/item-types/{name}")
    _ = regulatory.put(
      "/item-types/{name}",
      `{"fields":{"level":{"required":true,"choices":["low","high"]}}}`,
    )
  }

  spare = hire(admin, "{name}spare", "engineer")
  _ = spare.put(
    "/me/password",
    "current_password={name}spare+password&password={name}+secret",
    :form,
  )
  _ = log_in("{name}eng").post("/logout", "")

  Customer {
    people: [regulatory, engineer, reviewer],
    staff: [admin],
    staff_only: ["/people/*"],
    refused: [
      (engineer, "PUT DELETE /variants/*"),
      (reviewer, "PUT DELETE /item-types/*"),
      (engineer, "PUT DELETE /link-types/*"),
      (reviewer, "PUT DELETE /chains/*"),
      (reviewer, "POST PATCH DELETE /items/*"),
      (regulatory, "POST DELETE /links/*"),
      (engineer, "POST /links/:link_type/:from/:to/confirm"),
      (engineer, "POST DELETE /waivers/*"),
    ],
  }
}

test "each route refuses strangers, and those who lack its role" with scenarios {
  set_time_limit(5m)
  access_test.run(with_server, set_up, [:shared("/*")])
}

// A search takes about a minute, so all 128 of the library's seeds would take half an hour.
type Seed = u8 where it < 16

test "no sequence of requests breaks a rule" (seed: Seed) with scenarios {
  set_time_limit(20m)
  request_search.run(with_server, seed, set_up)
}
