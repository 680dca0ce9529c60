// The list of removed links, on the model in README.md's tour.
import server/scenarios { Reply, kill, start, wait }
import ./scenes { Team, confirm_at, move_links, read_pages, refusal, set_up_tour, with_server }

with scenarios

// Each removal on a page, as in "verifies/T-1/R-1 current confirmed eng".
fn summaries(page: Reply) -> List<Text> {
  List.filled_by(page.int_at("removals.size"), at => {
    [link_type, from, to, status, by] = ["link_type", "from", "to", "status", "removed.by"].map(
      field => page.text_at("removals.{at}.{field}")
    ) else panic("there are five")
    confirmed = if page.json_at("removals.{at}").contains("confirmed") { " confirmed" } else { "" }
    "{link_type}/{from}/{to} {status}{confirmed} {by}"
  })
}

fn entries(page: Reply, list: Str) -> List<Text> {
  List.filled_by(page.int_at("{list}.size"), at => page.json_at("{list}.{at}"))
}

// The JSON of every removal that matches the query, read two at a time.
fn removals(team: Team, query: Str = "") -> List<Text> {
  read_pages(team.regulatory, "removals", query, limit: 2)
    .flat_map(page => entries(page, "removals"))
}

test "a reviewer can read every removal, even of a deleted item's links" {
  with_server(() => {
    team = set_up_tour()
    Team { engineer, reviewer, .. } = team
    expect reviewer.get("/removals").body == `{"removals":[]}`

    (leading, verifying) = ("/links/leads-to/N-1/R-2", "/links/verifies/T-1/R-2")
    team.add_item("R-2", "requirement")
    expect team.try_link("leads-to", "N-1", "R-2").status() == 201
    expect team.try_link("verifies", "T-1", "R-2").status() == 201
    expect confirm_at(reviewer, verifying, 1, 1).status() == 200
    for path in [leading, verifying] { expect engineer.delete(path).status() == 204 }
    expect team.try_link("verifies", "T-1", "R-2").status() == 201
    for path in [verifying, "/items/R-2"] { expect engineer.delete(path).status() == 204 }

    by_hand: List<Text> = [
      "leads-to/N-1/R-2 current eng",
      "verifies/T-1/R-2 current confirmed eng",
      "verifies/T-1/R-2 current eng",
    ]

    for (query, count) in [("", 3), ("item=R-2", 3), ("item=N-1", 1), ("item=R-1", 0)] {
      expect summaries(reviewer.get("/removals?{query}")) == by_hand[..count]
    }

    for id in ["R-9", "r-2", "not+a+name"] {
      expect refusal(reviewer.get("/removals?item={id}")) == "400 invalid item"
    }

    team.add_item("T-2", "test", `{'result':'pass'}`)
    expect move_links(engineer, "T-1", "T-2").status() == 200
    team.set_field("R-1", "text", "Alarm in 30 s")
    expect reviewer.delete("/links/verifies/T-2/R-1").status() == 204
    shown = reviewer.get("/removals")
    expect summaries(shown)
      == by_hand + ["verifies/T-1/R-1 current eng", "verifies/T-2/R-1 suspect rev"]

    kill()
    start([])
    expect removals(team) == entries(shown, "removals")
  })
}

test "a removal outlasts its link type, its item and that item's type" {
  with_server(() => {
    team = set_up_tour()
    expect team.engineer.delete("/links/verifies/T-1/R-1").status() == 204
    shown = team.reviewer.get("/removals")
    expect summaries(shown) == ["verifies/T-1/R-1 current eng"]

    for path in ["/chains/verified", "/chains/strict", "/link-types/verifies"] {
      expect team.regulatory.delete(path).status() == 204
    }

    expect team.engineer.delete("/items/T-1").status() == 204
    expect team.regulatory.delete("/item-types/test").status() == 204
    kill()
    start([])
    for query in ["", "?item=T-1"] {
      expect team.reviewer.get("/removals{query}").body == shown.body
    }
  })
}

table Kind    | prefix: Str {
  need        | "N"
  requirement | "R"
  trial       | "T"
}

// There are two items of each kind.
type Number = Int where 1 <= it <= 2

// A link to a requirement, from a need or a test.
data Ends { is_test: Bool, from: Number, to: Number }

fn Ends.parts(self) -> (Text, Text, Text) {
  if @is_test { ("verifies", "T-{@from}", "R-{@to}") } else { ("leads-to", "N-{@from}", "R-{@to}") }
}

fn Ends.path(self) -> Text {
  (link_type, from, to) = @parts()
  "/links/{link_type}/{from}/{to}"
}

// Many of these are refused, which has to add no removal.
type Action =
  | link(Ends)
  | unlink(Ends)
  | unlink_as_reviewer(Ends)
  | confirm(Ends)
  | move(Kind, Number)  // to the other item of that kind
  | reword(Number)
  | crash

type Actions = List<Action> where it.size <= 24

fn act(team: Team, action: Action) {
  match action {
    :link(ends) => {
      (link_type, from, to) = ends.parts()
      _ = team.try_link(link_type, from, to)
    }
    :unlink(ends) => _ = team.engineer.delete(ends.path())
    :unlink_as_reviewer(ends) => _ = team.reviewer.delete(ends.path())
    :confirm(ends) => {
      revision = team.reviewer.get("/items/R-{ends.to}").int_at("revision")
      _ = confirm_at(team.reviewer, ends.path(), 1, revision)
    }
    :move(kind, n) => _ = move_links(team.engineer, "{kind.prefix}-{n}", "{kind.prefix}-{3 - n}")
    :reword(n) => team.set_field("R-{n}", "text", "Reworded at {Clock.now()}")
    :crash => {
      kill()
      start([])
    }
  }
}

// The start of a link's JSON, which has its type and its items.
fn ends_of(link: Str) -> Str { link.cut_text(`"status"`).0 }

test "the removals are exactly the links that have left the list of links" (actions: Actions) {
  set_time_limit(120s)
  with_server(() => {
    team = set_up_tour(has_strict: false)
    for (id, item_type) in [("N-2", "need"), ("R-2", "requirement")] {
      team.add_item(id, item_type)
    }

    team.add_item("T-2", "test", `{'result':'pass'}`)

    var kept = List<Text>()
    for action in actions {
      wait(1m)
      were = entries(team.reviewer.get("/links"), "links")
      act(team, action)
      are = entries(team.reviewer.get("/links"), "links")

      page = team.reviewer.get("/removals")
      shown = entries(page, "removals")
      expect shown.first_items(kept.size) == kept

      var gone = List<Text>()
      for at in kept.size..shown.size {
        stamp = "removals.{at}.removed"
        expect page.text_at("{stamp}.by")
          == if action is :unlink_as_reviewer(_) { "rev" } else { "eng" }
        expect page.is_time_near("{stamp}.at", 0s)
        gone.push(shown[at].replace(",\"removed\":{page.json_at(stamp)}", ""))
      }

      expect gone.sorted()
        == were.filter(was => not are.any(now => ends_of(now) == ends_of(was))).sorted()
      kept = shown
    }

    for id in ["N-1", "R-1", "R-2", "T-2"] {
      expect removals(team, "item={id}") == kept.filter(entry => entry.contains("\"{id}\""))
    }
  })
}
