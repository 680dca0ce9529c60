// Compares the real server with a plain model of one chain's edits and reviews. The proofs stop at
// the stored data, and a server that refused every request would pass them, so this goes by HTTP.
import server/scenarios { TestClient, kill, start }
import ./scenes { Team, confirm_at, hire, quoted, set_up_team, with_server }

with scenarios

type Part = need | requirement
type Field = text | owner
type Word = first | second
type Reviewer = ann | bo

type Action =
  | write(Part, Field, Word)
  | clear_owner(Part)
  | unlink
  | link
  | relink(Part, Field, Word)  // The link is removed for this edit, and then made again.
  | watch(Part, Field)         // The link now watches just this field at that end.
  | look(Reviewer)             // They read the link, or its items while it's removed.
  | confirm(Reviewer)          // They confirm it as it was when they last looked.
  | crash

type Actions = List<Action> where it.size <= 24

// One end of the link from the need to the requirement.
data PlainEnd {
  id: Text,
  values: Map<Field, Word> = Map.of_pairs([(Field.text, Word.first)]),
  watched: Field = :text,
  unreviewed: List<Field> = [],
  before_unreviewed: Map<Field, Word> = Map(),
  at_removal: Map<Field, Word> = Map(),
}

const first_ends: List<PlainEnd> = [PlainEnd { id: "N" }, PlainEnd { id: "R" }]

// What a reviewer saw when they last looked.
data Sight {
  revisions: (Int, Int) = (1, 1),
  ends: List<PlainEnd> = first_ends,
  edited_since: List<(Part, Field)> = [],
  misses_unreviewed_edit: Bool = false,
}

data Plain {
  ends: List<PlainEnd> = first_ends,
  sights: List<Sight> = [Sight {}, Sight {}],
  confirmed_by: Reviewer? = none,
  is_linked: Bool = true,
}

const link_path = "/links/leads-to/N/R"

fn Plain.make_current(edit self, confirmed_by: Reviewer) {
  for edit end in @ends { end.unreviewed.clear() }
  for edit sight in @sights { sight.misses_unreviewed_edit = false }
  @confirmed_by = confirmed_by
}

fn Plain.is_up_to_date(self, sight: Sight) -> Bool {
  for at, end in @ends {
    if sight.ends[at].values.get(end.watched) != end.values.get(end.watched) { return false }
  }

  not sight.misses_unreviewed_edit
}

// The watched field at this end needs a review if its value isn't the one in `earlier`.
fn Plain.compare_watched(edit self, part: Part, earlier: Map<Field, Word>) {
  edit end = @ends[Int(part)]
  if earlier.get(end.watched) == end.values.get(end.watched) { return }

  if end.unreviewed.is_empty() { end.before_unreviewed = earlier }
  end.unreviewed.push_unique(end.watched)
  for edit sight in @sights {
    if sight.edited_since.has((part, end.watched)) { sight.misses_unreviewed_edit = true }
  }
}

fn Plain.write(edit self, team: Team, part: Part, field: Field, word: Word?) {
  edit end = @ends[Int(part)]
  earlier = copy end.values
  body = "\{\"fields\":\{\"{field}\":{as_json(word)}}}"
  expect team.engineer.patch("/items/{end.id}", body).status() == 200
  if earlier.get(field) == word { return }

  if word is some(value) { end.values[field] = value } else { _ = end.values.swap_remove(field) }
  for edit sight in @sights { sight.edited_since.push((part, field)) }
  if @is_linked { @compare_watched(part, earlier) }
}

fn as_json(word: Word?) -> Text {
  if word is some(value) { "\"{value}\"" } else { "null" }
}

fn Plain.act(edit self, team: Team, reviewers: [TestClient], action: Action) {
  is_current = @ends.all(end => end.unreviewed.is_empty())
  match action {
    :write(part, field, word) => @write(team, part, field, word)
    :clear_owner(part) => @write(team, part, :owner, none)
    :unlink => if @is_linked {
      (remover, other) = if is_current {
        (team.engineer, team.reviewer)
      } else {
        (team.reviewer, team.engineer)
      }

      expect other.delete(link_path).status() == 403
      expect remover.delete(link_path).status() == 204
      for edit end in @ends { end.at_removal = end.values }
      @is_linked = false
    }
    :link => {
      expect team.try_link("leads-to", "N", "R").status() == if @is_linked { 409 } else { 201 }
      if @is_linked { return }

      for part in Part.all { @compare_watched(part, @ends[Int(part)].at_removal) }
      @confirmed_by = none
      @is_linked = true
    }
    :relink(part, field, word) => for step in [Action.unlink, :write(part, field, word), :link] {
      @act(team, reviewers, step)
    }
    :watch(part, field) => {
      @ends[Int(part)].watched = field
      watches = "\{'from':['{@ends[0].watched}'],'to':['{@ends[1].watched}']}"
      body = quoted("\{'from':'need','to':'requirement','watches':{watches}}")
      expect team.regulatory.put("/link-types/leads-to", body).status() == 200
    }
    :look(who) => {
      client = reviewers[Int(who)]
      revisions = if @is_linked {
        shown = client.get(link_path)
        (shown.int_at("revisions.from"), shown.int_at("revisions.to"))
      } else {
        (client.get("/items/N").int_at("revision"), client.get("/items/R").int_at("revision"))
      }

      @sights[Int(who)] = Sight { revisions, ends: @ends }
    }
    :confirm(who) => {
      sight = @sights[Int(who)]
      (from, to) = sight.revisions
      status = confirm_at(reviewers[Int(who)], link_path, from, to).status()
      expect status == if not @is_linked { 404 } else if @is_up_to_date(sight) { 200 } else { 409 }
      if status == 200 { @make_current(who) }
    }
    :crash => {
      kill()
      start([])
    }
  }
}

fn Plain.compare(self, team: Team) {
  shown = team.reviewer.get(link_path)
  page = team.reviewer.get("/coverage/verified/home")
  if not @is_linked {
    expect shown.status() == 404 and page.text_at("rows.0.status") == "uncovered"
    return
  }

  var expected = List<Text>()
  for end in @ends {
    for field in end.unreviewed {
      (was, now) = (as_json(end.before_unreviewed.get(field)), as_json(end.values.get(field)))
      expected.push(quoted("\{'item':'{end.id}','field':'{field}','was':{was},'now':{now}}"))
    }
  }

  changes = List.filled_by(shown.int_at("changes.size"), at => shown.json_at("changes.{at}"))
  expect changes == expected
  expect if @confirmed_by is some(who) {
    shown.text_at("confirmed.by") == who.name
  } else {
    not shown.contains("confirmed")
  }

  is_suspect = not expected.is_empty()
  expect shown.text_at("status") == if is_suspect { "suspect" } else { "current" }

  status = if is_suspect { "suspect" } else { "covered" }
  expect page.text_at("rows.0.status") == status and page.int_at("totals.{status}") == 1
  expect page.int_at("rows.0.stops.size") == if is_suspect { 1 } else { 0 }
}

fn play(actions: [Action]) {
  with_server(() => {
    team = set_up_team()
    _ = team.regulatory.put(
      "/link-types/verifies",
      `{"from":"test","to":"requirement","watches":{}}`,
    )
    team.add_chain()

    reviewers = Reviewer.all.map(who => hire(team.admin, who.name, "reviewer"))
    var plain = Plain {}
    for action in actions {
      plain.act(team, reviewers, action)
      plain.compare(team)
    }
  })
}

test "edits and reviews agree with a plain model" (actions: Actions) {
  set_time_limit(120s)
  play(actions)
}

test "a change waits for its review after the link has stopped watching it" {
  play([
    :write(:need, :text, :second),
    :look(:ann),
    :watch(:need, :owner),
    :write(:need, :owner, :first),
    :crash,
    :confirm(:ann),
    :look(:ann),
    :confirm(:ann),
  ])
}

test "a link that's made again waits for the last edit of each field that differs, and no other" {
  for later in [
    [Action.write(:need, :owner, :first), :link, :crash],
    [Action.write(:need, :text, :first), :write(:need, :text, :second), :link],
    [Action.write(:requirement, :text, :second), :link, :watch(:requirement, :owner)],
  ] {
    earlier: List<Action> = [:unlink, :write(:need, :text, :second), :look(:ann)]
    play(earlier + later + [:confirm(:ann), :look(:bo), :confirm(:bo)])
  }
}

test "a link that's made again adds gained and lost values to what was unreviewed" {
  play([
    :write(:requirement, :owner, :first),
    :write(:need, :text, :second),
    :unlink,
    :watch(:need, :owner),
    :watch(:requirement, :owner),
    :write(:need, :owner, :first),
    :clear_owner(:requirement),
    :link,
    :relink(:requirement, :owner, :second),
  ])
}
