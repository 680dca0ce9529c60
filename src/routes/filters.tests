// An empty list has to mean that nothing matches, and never that the caller named the wrong thing.
import server/scenarios
import ../scenes { refusal, set_up_team, with_server }

// There's a "spare" one of each kind, which nothing uses, and a "gone" one, which was deleted.
const filters: List<(Text, Text, List<Text>)> = [
  ("links", "link_type", ["leads-to", "verifies", "spare"]),
  ("links", "item", ["N", "R", "T", "spare"]),
  ("items", "item_type", ["need", "requirement", "test", "spare"]),
  ("items", "variant", ["home", "spare"]),
]

test "a list takes a filter exactly if it names something of its kind" with scenarios {
  with_server(() => {
    team = set_up_team()
    team.add_chain()
    for (kind, body) in [
      ("variants", `{"title":"Another pump"}`),
      ("item-types", `{"fields":{}}`),
      ("link-types", `{"from":"need","to":"test","watches":{}}`),
    ] {
      for name in ["spare", "gone"] {
        expect team.regulatory.put("/{kind}/{name}", body).status() == 200
      }

      expect team.regulatory.delete("/{kind}/gone").status() == 204
    }

    for id in ["spare", "gone"] { team.add_item(id, "need") }
    expect team.engineer.delete("/items/gone").status() == 204

    names = filters.flat_map(filter => filter.2) + ["gone", "Spare", "spar"]
    for (list, field, real) in filters {
      for name in names {
        reply = team.reviewer.get("/{list}?{field}={name}")
        if real.has(name) {
          expect (reply.int_at("{list}.size") == 0) == (name == "spare")
          continue
        }

        expect refusal(reply) == "400 invalid {field}"

        // It's still refused if another filter leaves no row to try it on.
        for (_, other, _) in filters.filter(filter => filter.0 == list and filter.1 != field) {
          expect team.reviewer.get("/{list}?{other}=spare&{field}={name}").body == reply.body
        }
      }
    }
  })
}
