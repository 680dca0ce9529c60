// Compares the real server with a plain model of one chain's edits and reviews. The proofs stop at
// the stored data, and a server that refused every request would pass them, so this goes by HTTP.
import server/scenarios { TestClient, kill, start }
import ./scenes { Team, confirm_at, hire, quoted, set_up_team, with_server }

with scenarios

type Part = need | requirement
type Field = text | owner
type Word = first | second
type Reviewer = ann | bo

type Action =
  | write(Part, Field, Word)
  | relink(Part, Field, Word)  // The link is removed for this edit, and then made again.
  | watch(Part, Field)         // The link now watches just this field at that end.
  | look(Reviewer)             // They read the link.
  | confirm(Reviewer)          // They confirm it as it was when they last looked.
  | crash

type Actions = List<Action> where it.size <= 24

// One end of the link from the need to the requirement.
data PlainEnd {
  id: Text,
  values: Map<Field, Word> = Map.of_pairs([(Field.text, Word.first)]),
  watched: Field = :text,
  unreviewed: List<Field> = [],
}

const first_ends: List<PlainEnd> = [PlainEnd { id: "N" }, PlainEnd { id: "R" }]

// What a reviewer saw when they last looked.
data Sight {
  revisions: (Int, Int) = (1, 1),
  ends: List<PlainEnd> = first_ends,
  misses_unreviewed_edit: Bool = false,
}

data Plain {
  ends: List<PlainEnd> = first_ends,
  sights: List<Sight> = [Sight {}, Sight {}],
  confirmed_by: Reviewer? = none,
}

const link_path = "/links/leads-to/N/R"

fn Plain.make_current(edit self, confirmed_by: Reviewer?) {
  for edit end in @ends { end.unreviewed.clear() }
  for edit sight in @sights { sight.misses_unreviewed_edit = false }
  @confirmed_by = confirmed_by
}

fn Plain.is_up_to_date(self, sight: Sight) -> Bool {
  for at, end in @ends {
    if sight.ends[at].values.get(end.watched) != end.values.get(end.watched) { return false }
  }

  not sight.misses_unreviewed_edit
}

fn Plain.act(edit self, team: Team, reviewers: [TestClient], action: Action) {
  match action {
    :write(part, field, word) => {
      edit end = @ends[Int(part)]
      team.set_field(end.id, field.name, word.name)
      if end.values.put(field, word) != word and field == end.watched {
        end.unreviewed.push_unique(field)
        for edit sight in @sights { sight.misses_unreviewed_edit = true }
      }
    }
    :relink(part, field, word) => {
      is_current = @ends.all(end => end.unreviewed.is_empty())
      remover = if is_current { team.engineer } else { team.reviewer }
      expect remover.delete(link_path).status() == 204
      @act(team, reviewers, :write(part, field, word))
      expect team.try_link("leads-to", "N", "R").status() == 201
      @make_current(none)
    }
    :watch(part, field) => {
      @ends[Int(part)].watched = field
      watches = "\{'from':['{@ends[0].watched}'],'to':['{@ends[1].watched}']}"
      body = quoted("\{'from':'need','to':'requirement','watches':{watches}}")
      expect team.regulatory.put("/link-types/leads-to", body).status() == 200
    }
    :look(who) => {
      shown = reviewers[Int(who)].get(link_path)
      revisions = (shown.int_at("revisions.from"), shown.int_at("revisions.to"))
      @sights[Int(who)] = Sight { revisions, ends: @ends }
    }
    :confirm(who) => {
      sight = @sights[Int(who)]
      (from, to) = sight.revisions
      status = confirm_at(reviewers[Int(who)], link_path, from, to).status()
      expect status == if @is_up_to_date(sight) { 200 } else { 409 }
      if status == 200 { @make_current(who) }
    }
    :crash => {
      kill()
      start([])
    }
  }
}

fn Plain.compare(self, team: Team) {
  var expected = List<Text>()
  for end in @ends {
    for field in end.unreviewed {
      expected.push("{end.id} {field} {end.values.get(field) else panic("it was written")}")
    }
  }

  shown = team.reviewer.get(link_path)
  changes = List.filled_by(shown.int_at("changes.size"), at => {
    ["item", "field", "now"].map(name => shown.text_at("changes.{at}.{name}")).join(" ")
  })

  expect changes == expected
  expect if @confirmed_by is some(who) {
    shown.text_at("confirmed.by") == who.name
  } else {
    not shown.contains("confirmed")
  }

  is_suspect = not expected.is_empty()
  expect shown.text_at("status") == if is_suspect { "suspect" } else { "current" }

  status = if is_suspect { "suspect" } else { "covered" }
  page = team.reviewer.get("/coverage/verified/home")
  expect page.text_at("rows.0.status") == status and page.int_at("totals.{status}") == 1
  expect page.int_at("rows.0.stops.size") == if is_suspect { 1 } else { 0 }
}

fn play(actions: [Action]) {
  with_server(() => {
    team = set_up_team()
    _ = team.regulatory.put(
      "/link-types/verifies",
      `{"from":"test","to":"requirement","watches":{}}`,
    )
    team.add_chain()

    reviewers = Reviewer.all.map(who => hire(team.admin, who.name, "reviewer"))
    var plain = Plain {}
    for action in actions {
      plain.act(team, reviewers, action)
      plain.compare(team)
    }
  })
}

test "edits and reviews agree with a plain model" (actions: Actions) {
  set_time_limit(120s)
  play(actions)
}

test "a change waits for its review after the link has stopped watching it" {
  play([
    :write(:need, :text, :second),
    :look(:ann),
    :watch(:need, :owner),
    :write(:need, :owner, :first),
    :crash,
    :confirm(:ann),
    :look(:ann),
    :confirm(:ann),
  ])
}
