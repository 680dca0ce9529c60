// Compares suspicion, grades and traces with a plain model, which lists every chain one by one.
import random
import ./branches
import ./coverage { Status }
import ./item { Content, Item, Stamp }
import ./link { Link, LinkKey, Revisions }
import ./model { Chain, LinkType, Watches }
import ./waiver { WaiverKey }

const signed = Stamp { by: "ann", at: Moment.epoch() }

// All the items have one type, so that chains can meet, branch and go round in circles.
const ids: List<Name> = ["a", "b", "c", "d", "e"]
const link_types: List<Name> = ["refines", "verifies"]

data PlainItem { variants: List<Name>, text: Text, result: Text }
data PlainLink { kind: Name, from: Name, to: Name, suspect: Bool, waived_in: List<Name> = [] }
data Plain { items: Map<Name, PlainItem> = Map(), links: List<PlainLink> = [] }

fn PlainLink.key(self) -> LinkKey { LinkKey { link_type: @kind, from: @from, to: @to } }

// "refines" watches the text at both ends, and "verifies" only the result at its start.
fn Plain.save(edit self, id: Name, new: PlainItem) {
  if @items.get(id) is some(was) {
    for edit joined in @links {
      text_matters = joined.kind == "refines" and (joined.from == id or joined.to == id)
      result_matters = joined.kind == "verifies" and joined.from == id
      if text_matters and was.text != new.text { joined.suspect = true }
      if result_matters and was.result != new.result { joined.suspect = true }
    }
  }

  @items[id] = new
}

data PlainChain { path: List<Name>, suspect: Bool }

// Returns the complete chains from `start`, and each distinct stop as a line of text.
fn Plain.chains(self, steps: [Step], variant: Name, start: Name) -> (List<PlainChain>, Set<Text>) {
  var chains: List<PlainChain> = [PlainChain { path: [start], suspect: false }], stops = Set<Text>()
  for at, step in steps {
    var longer = List<PlainChain>()
    for chain in chains {
      here = chain.path[at]
      var linked = List<Name>(), any_applies = false
      for joined in @links {
        if joined.kind != step.link
            or (if step.backward { joined.to } else { joined.from }) != here {
          continue
        }

        there = if step.backward { joined.from } else { joined.to }
        found = @items.get(there) else panic("no such item")
        linked.push(there)
        if not found.variants.has(variant) { continue }

        any_applies = true
        if not step.requires.is_empty() and found.result != "pass" {
          stops.add("{at} {here} condition_not_met {there}")
          continue
        }

        if joined.suspect { stops.add("{at} {here} suspect_link {there}") }
        longer.push(PlainChain {
          path: chain.path + [there],
          suspect: chain.suspect or joined.suspect,
        })
      }

      if linked.is_empty() { stops.add("{at} {here} no_link ") }
      if not any_applies {
        for there in linked { stops.add("{at} {here} other_variant {there}") }
      }
    }

    chains = longer
  }

  (chains, stops)
}

// It's `waived` if it has a waiver that counts.
data PlainBranch { far: Name, status: Status, waived: Bool }

// The branches of the first step at `here`.
fn Plain.branches(self, steps: [Step], variant: Name, here: Name) -> List<PlainBranch> {
  step = steps[0]
  @links.filter_map(joined => {
    (near, far) = if step.backward { (joined.to, joined.from) } else { (joined.from, joined.to) }
    found = @items.get(far) else panic("no such item")
    if joined.kind != step.link or near != here or not found.variants.has(variant) { return none }

    var status = @status(steps[1..], variant, far)
    if joined.suspect and status == :covered { status = :suspect }
    has_values = step.requires.is_empty() or found.result == "pass"
    if not has_values { status = :uncovered }

    var waived = joined.waived_in.has(variant)
    if waived and has_values and steps.size > 1 and steps[1].every {
      waived =
        @branches(steps[1..], variant, far).all(next => next.status != :uncovered or next.waived)
    }

    PlainBranch { far, status, waived }
  })
}

fn Plain.status(self, steps: [Step], variant: Name, here: Name) -> Status {
  step = steps.first() else return :covered
  statuses = @branches(steps, variant, here)
    .filter(branch => not (step.every and branch.waived and branch.status == :uncovered))
    .map(branch => branch.status)
    .sorted_by(badness)
  (if step.every { statuses.last() } else { statuses.first() }) else :uncovered
}

// Whether the link is open at a step where it has no waiver that counts.
fn Plain.is_held(self, steps: [Step], variant: Name, joined: PlainLink) -> Bool {
  for at, step in steps {
    (near, far) = if step.backward { (joined.to, joined.from) } else { (joined.from, joined.to) }
    if step.every
        and step.link == joined.kind
        and @applies(near, variant)
        and @branches(steps[at..], variant, near)
          .any(branch => branch.far == far and branch.status != :covered and not branch.waived) {
      return true
    }
  }

  false
}

fn Plain.is_unwaived_failure(self, steps: [Step], variant: Name, stop: Stop) -> Bool {
  at = stop.path.size - 1
  far = stop.linked_item else return false
  ends = if steps[at].backward { (far, stop.path[at]) } else { (stop.path[at], far) }
  stop.reason == :condition_not_met and not @links.any(joined => {
    joined.kind == stop.link_type
      and (joined.from, joined.to) == ends
      and joined.waived_in.has(variant)
  })
}

fn Plain.applies(self, id: Name, variant: Name) -> Bool {
  @items.get(id) is some(found) and found.variants.has(variant)
}

table badness(status: Status) -> Int {
  :covered   => 0
  :suspect   => 1
  :uncovered => 2
}

fn pick<T: Copy + Owned>(edit rng: random.Rng, choices: [T]) -> T {
  choices[rng.below(choices.size)]
}

fn any_item(edit rng: random.Rng) -> PlainItem {
  variants: List<List<Name>> = [["home"], ["clinic"], ["home", "clinic"], ["home", "clinic"]]
  PlainItem {
    variants: pick(edit rng, variants),
    text: if rng.below(4) == 0 { "second" } else { "first" },
    result: if rng.below(4) == 0 { "fail" } else { "pass" },
  }
}

fn content_of(plain: PlainItem) -> Content {
  Content(plain.variants, Map.of_pairs([("text", plain.text), ("result", plain.result)]))
}

fn any_chain(edit rng: random.Rng) -> Chain {
  var steps = List<Step>()
  for _ in 0..=rng.below(4) {
    var step = Step { link: pick(edit rng, link_types), backward: rng.below(2) == 0 }
    if rng.below(3) == 0 { step.requires["result"] = "pass" }
    steps.push(step)
  }

  Chain { start: "part", steps }
}

// The same chain, with `every` on one of its steps or more.
fn stricter(edit rng: random.Rng, take chain: Chain) -> Chain {
  var steps = take chain.steps
  for edit step in steps { step.every = rng.below(2) == 0 }
  at = rng.below(steps.size)
  steps[at].every = true
  Chain { start: chain.start, steps }
}

fn with_link_types() -> State {
  var state = State {}
  for (name, watches) in [
    ("refines", Watches { from: ["text"], to: ["text"] }),
    ("verifies", Watches { from: ["result"] }),
  ] {
    state.model.link_types.put(name, LinkType { from: "part", to: "part", watches })
  }

  state
}

// Edits an item, or makes, confirms or removes a link, in both the state and the model.
fn act(edit rng: random.Rng, edit state: State, edit plain: Plain) {
  (kind, from, to) = (pick(edit rng, link_types), pick(edit rng, ids), pick(edit rng, ids))
  key = LinkKey { link_type: kind, from, to }
  if from == to {
    edited = any_item(edit rng)
    plain.save(from, edited)
    state.revise_item(from, content_of(edited), signed)
  } else if plain.links.find_where(
    joined => (joined.kind, joined.from, joined.to) == (kind, from, to)
  ) is some(at) {
    if rng.below(3) == 0 {
      plain.links.remove(at)
      state.links.remove(key)
    } else {
      plain.links[at].suspect = false
      expect state.links.update(key, stored => {
        _ = stored.confirm(Revisions { from: 99, to: 99 }, signed)
      })
    }
  } else {
    plain.links.push(PlainLink { kind, from, to, suspect: false })
    state.links.insert(key, Link { made: signed })
  }
}

fn compare_tables(state: State, plain: Plain, chain: Chain, variant: Name) {
  grades = coverage.grade_items(state, chain, variant)
  expect grades.map(grade => grade.id)
    == plain.items.filter_map((id, found) => if found.variants.has(variant) {
      some(id)
    } else {
      none
    })

  for grade in grades {
    (chains, stops) = plain.chains(chain.steps, variant, grade.id)
    current = chains.filter(found => not found.suspect)
    expected: Status = if chains.is_empty() {
      :uncovered
    } else if current.is_empty() {
      :suspect
    } else {
      :covered
    }

    expect grade.status == expected and not grade.waived

    traced = trace_item(state, chain.steps, variant, grade.id)
    best = if current.is_empty() { chains } else { current }
    expect if traced.evidence is some(path) {
      best.any(found => found.path == path)
    } else {
      best.is_empty()
    }

    shown = traced.stops.map(stop => {
      at = stop.path.size - 1
      expect stop.link_type == chain.steps[at].link
      expect plain.chains(chain.steps[..at], variant, grade.id).0
        .any(found => found.path == stop.path)
      "{at} {stop.path[at]} {stop.reason} {stop.linked_item else ""}"
    })

    expect shown.sorted() == stops.keys().sorted()
    expect expected == :covered or not shown.is_empty()
  }
}

// Adds the chain to copies of the two, and waives some links in each variant, open or not.
fn compare_branches(
  edit rng: random.Rng,
  bare: State,
  without_waivers: Plain,
  chain: Chain,
  variant: Name,
) {
  var state = copy bare, plain = copy without_waivers
  state.model.chains.put("strict", chain)
  for edit joined in plain.links {
    for name in ["home", "clinic"] {
      if rng.below(2) == 0 { continue }

      joined.waived_in.push(name)
      state.active_waivers.put(WaiverKey { link: joined.key(), variant: name }, "id")
    }
  }

  steps = chain.steps
  for joined in plain.links {
    expect (branches.find_held(state, [joined.key()], [variant]) is not none)
      == plain.is_held(steps, variant, joined)
  }

  grades = coverage.grade_items(state, chain, variant)
  expect grades.map(grade => grade.id)
    == plain.items.keys().filter(id => plain.applies(id, variant))

  var known = branches.Known()
  for grade in grades {
    expect grade.status == plain.status(steps, variant, grade.id)
    expect grade.waived
      == (badness(without_waivers.status(steps, variant, grade.id)) > badness(grade.status))

    stops = trace_item(state, steps, variant, grade.id).stops
    expect grade.status == :covered or not stops.is_empty()
    if grade.status == :covered and steps.all(step => step.every) {
      expect not stops.any(stop => plain.is_unwaived_failure(steps, variant, stop))
    }

    evidence = branches.evidence_from(state, steps, variant, grade.id, edit known)
    expect (evidence is none) == (grade.status == :uncovered)
    path = evidence else continue
    expect plain.chains(steps, variant, grade.id).0
      .any(found => found.path == path and found.suspect == (grade.status == :suspect))
    for at in 0..steps.size {
      expect plain.branches(steps[at..], variant, path[at]).any(
        branch => branch.far == path[at + 1] and badness(branch.status) <= badness(grade.status)
      )
    }
  }
}

// Takes random actions, and now and then calls `compare` with a random chain and a variant.
fn play(seed: u32, compare: fn(edit random.Rng, State, Plain, Chain, Name)) {
  var rng = random.new(seed), state = with_link_types(), plain = Plain {}
  for id in ids {
    added = any_item(edit rng)
    plain.save(id, added)
    state.add_item(id, Item { item_type: "part", revision: 1, content: content_of(added) }, signed)
  }

  for turn in 1..=60 {
    act(edit rng, edit state, edit plain)
    for PlainLink { kind, from, to, suspect, .. } in plain.links {
      expect state.links.get(LinkKey { link_type: kind, from, to })?.is_suspect() == suspect
    }

    if turn % 5 == 0 {
      chain = any_chain(edit rng)
      compare(edit rng, state, plain, chain, if turn % 2 == 0 { "home" } else { "clinic" })
    }
  }
}

test "suspicion, grades and traces agree with a plain model" (seed: u32) {
  set_time_limit(120s)
  play(seed, (_, state, plain, chain, variant) => compare_tables(state, plain, chain, variant))
}

test "branches, waivers and open links agree with a plain model" (seed: u32) {
  set_time_limit(120s)
  play(seed, (rng, state, plain, chain, variant) => {
    strictest = Chain { ..chain, steps: chain.steps.map(step => Step { ..step, every: true }) }
    for strict in [stricter(edit rng, chain), strictest] {
      compare_branches(edit rng, state, plain, strict, variant)
    }
  })
}

test "a row with over 1,000 stops says that it has more" {
  count = each(1_000, 1_001)
  var state = with_link_types()
  part = Item { item_type: "part", revision: 1, content: Content(["home"], Map()) }
  state.add_item("hub", part, signed)
  for n in 0..count {
    state.add_item("p{n}", part, signed)
    state.links.insert(
      LinkKey { link_type: "refines", from: "hub", to: "p{n}" },
      Link { made: signed },
    )
  }

  traced = trace_item(state, [Step { link: "refines" }, Step { link: "verifies" }], "home", "hub")
  expect traced.stops.size == 1_000 and traced.has_more_stops == (count > 1_000)
}
