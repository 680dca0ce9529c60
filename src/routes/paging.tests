import server/scenarios
import ../scenes { set_up_tour, with_server }

with scenarios

test "a page has 100 entries, unless a limit is given" {
  with_server(() => {
    team = set_up_tour()
    for n in 0..98 { team.add_item("X-{n}", "need") }

    first = team.reviewer.get("/items")
    second = team.reviewer.get("/items?cursor={first.text_at("next")}")
    expect first.int_at("items.size") == 100 and second.int_at("items.size") == 1
    expect not second.body.contains(`"next"`)
  })
}

test "every list takes a limit from 1 to 500" {
  with_server(() => {
    team = set_up_tour()
    for path in [
      "/items", "/items/N-1/history", "/links", "/removals", "/waivers", "/coverage/strict/home",
    ] {
      statuses = [0, 1, 500, 501].map(limit => team.reviewer.get("{path}?limit={limit}").status())
      expect statuses == [400, 200, 200, 400]
    }
  })
}
