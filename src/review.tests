// Compares the real server with a plain model of one chain's edits and reviews. The proofs stop at
// the stored data, and a server that refused every request would pass them, so this goes by HTTP.
import server/scenarios { kill, start }
import ./scenes { Team, confirm_at, quoted, set_up_team, with_server }

with scenarios

type Part = need | requirement
type Field = text | owner
type Word = first | second

type Action =
  | write(Part, Field, Word)
  | watch(Part, Field)  // The link now watches just this field at that end.
  | look                // The reviewer reads the link.
  | confirm             // They confirm it as it was when they last looked.
  | crash

type Actions = List<Action> where it.size <= 24

// One end of the link from the need to the requirement.
data PlainEnd {
  id: Text,
  values: Map<Field, Word> = Map.of_pairs([(Field.text, Word.first)]),
  watched: Field = :text,
  unreviewed: List<Field> = [],
}

data Plain {
  ends: List<PlainEnd> = [PlainEnd { id: "N" }, PlainEnd { id: "R" }],
  has_unseen_edit: Bool = false,
  seen: (Int, Int) = (1, 1),
}

const link_path = "/links/leads-to/N/R"

fn Plain.act(edit self, team: Team, action: Action) {
  match action {
    :write(part, field, word) => {
      edit end = @ends[Int(part)]
      team.set_field(end.id, field.name, word.name)
      if end.values.put(field, word) != word and field == end.watched {
        end.unreviewed.push_unique(field)
        @has_unseen_edit = true
      }
    }
    :watch(part, field) => {
      @ends[Int(part)].watched = field
      watches = "\{'from':['{@ends[0].watched}'],'to':['{@ends[1].watched}']}"
      body = quoted("\{'from':'need','to':'requirement','watches':{watches}}")
      expect team.regulatory.put("/link-types/leads-to", body).status() == 200
    }
    :look => {
      shown = team.reviewer.get(link_path)
      @seen = (shown.int_at("revisions.from"), shown.int_at("revisions.to"))
      @has_unseen_edit = false
    }
    :confirm => {
      status = confirm_at(team.reviewer, link_path, @seen.0, @seen.1).status()
      expect status == if @has_unseen_edit { 409 } else { 200 }
      if status == 200 {
        for edit end in @ends { end.unreviewed.clear() }
      }
    }
    :crash => {
      kill()
      start([])
    }
  }
}

fn Plain.compare(self, team: Team) {
  var expected = List<Text>()
  for end in @ends {
    for field in end.unreviewed {
      expected.push("{end.id} {field} {end.values.get(field) else panic("it was written")}")
    }
  }

  shown = team.reviewer.get(link_path)
  changes = List.filled_by(shown.int_at("changes.size"), at => {
    ["item", "field", "now"].map(name => shown.text_at("changes.{at}.{name}")).join(" ")
  })

  expect changes == expected

  is_suspect = not expected.is_empty()
  expect shown.text_at("status") == if is_suspect { "suspect" } else { "current" }

  status = if is_suspect { "suspect" } else { "covered" }
  page = team.reviewer.get("/coverage/verified/home")
  expect page.text_at("rows.0.status") == status and page.int_at("totals.{status}") == 1
  expect page.int_at("rows.0.stops.size") == if is_suspect { 1 } else { 0 }
}

fn play(actions: [Action]) {
  with_server(() => {
    team = set_up_team()
    _ = team.regulatory.put(
      "/link-types/verifies",
      `{"from":"test","to":"requirement","watches":{}}`,
    )
    team.add_chain()

    var plain = Plain {}
    for action in actions {
      plain.act(team, action)
      plain.compare(team)
    }
  })
}

test "edits and reviews agree with a plain model" (actions: Actions) {
  set_time_limit(120s)
  play(actions)
}

test "a change waits for its review after the link has stopped watching it" {
  play([
    :write(:need, :text, :second),
    :look,
    :watch(:need, :owner),
    :write(:need, :owner, :first),
    :crash,
    :confirm,
    :look,
    :confirm,
  ])
}
