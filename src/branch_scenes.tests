// What the tests of `every` steps and of waivers share: README.md's tour with a failed test.
import server/scenarios { Reply }
import ./scenes { Team, quoted, refusal, set_up_tour }

pub const leading = "/links/leads-to/N-1/R-1"
pub const passing = "/links/verifies/T-1/R-1"
pub const failing = "/links/verifies/T-2/R-1"

pub const failed_stop =
  `{"path":["N-1","R-1"],"link_type":"verifies","reason":"condition_not_met","linked_item":"T-2"}`

// The tour for both `home` and `icu`, in which T-2 also verifies R-1, and fails. Besides `strict`,
// the chain `mixed` has `every` on its last step, and `loose` on neither.
pub fn set_up_failure() -> Team {
  both = "['home','icu']"
  team = set_up_tour(variants: both)
  for (name, every) in [("loose", ""), ("mixed", ",'every':true")] {
    verified = "\{'link':'verifies','backward':true,'requires':\{'result':'pass'}{every}}"
    body = "\{'start':'need','steps':[\{'link':'leads-to'},{verified}]}"
    expect team.regulatory.put("/chains/{name}", quoted(body)).status() == 200
  }

  team.add_item("T-2", "test", `{'result':'fail'}`, both)
  team.connect("verifies", "T-2", "R-1")
  team
}

// N-1's status and evidence, as in "covered N-1 R-1 T-1" or "suspect waived N-1 R-1 T-1".
pub fn need(team: Team, path: Str = "strict/home") -> Text {
  shown = team.coverage(path)
  var words: List<Text> = [shown.text_at("rows.0.status")]
  if shown.json_at("rows.0.waived") != "false" { words.push("waived") }
  if shown.contains(`"evidence"`) {
    for at in 0..shown.int_at("rows.0.evidence.size") {
      words.push(shown.text_at("rows.0.evidence.{at}"))
    }
  }

  words.join(" ")
}

// The path of the open link that a request was refused for.
pub fn blocker(reply: Reply) -> Text {
  field = reply.text_at("field")
  expect refusal(reply) == "409 open_branch {field}"
  "/{field}"
}
