// The route that gives reviewers a coverage table.
import error
import json { Json }
import server/http { Request, SignedIn }
import server/verbs { Verbs }
import ../branch_rules { bears_out_status, needs_waivers, passes }
import ../branches
import ../coverage { Status, Totals, belongs_in_table }
import ../model { Chain, Name }
import ../state { database, State }
import ../terms { has_chain }
import ../trace_rules { has_every_stop, is_path, is_right_evidence, is_true_stop }
import ../tracing { Stop }
import ./paging { Paging }

pub fn add_routes(edit router: http.Router<Text>) {
  // The totals take a pass over the links for each step of the chain.
  router.with(http.Options { cpu: 30s }, group => group.read("GET /coverage/:chain/:variant", show))
}

// The filter narrows the rows, and leaves the totals alone.
data Filter is http.Query { status: Status? }

data Row is Json {
  item: Name,
  status: Status,
  waived: Bool,
  evidence: List<Name>?,
  stops: List<Stop>,
  has_more_stops: Bool,
}

data Table is Json { chain: Name, variant: Name, totals: Totals, rows: List<Row>, next: Text? }

// A page ends early once it has this many stops, or has taken this many links to trace.
const stops_per_page = 10_000
const links_per_page = 500_000

fn show(
  _: SignedIn<Text>,
  request: Request,
  chain: Name,
  variant: Name,
  filter: Filter,
  wanted: Paging,
) -> Table {
  database.read(request, state => {
    definition = error.found(state.model.chains.get(chain))
    _ = error.found(state.model.variants.get(variant))
    Page { totals, rows, next } = take page_of(state, definition, variant, filter, wanted)
    Table { chain, variant, totals, rows, next }
  })
}

data Page { totals: Totals, rows: List<Row>, next: Text? }

spec fn status_of(state: State, chain: Chain, variant: Name, id: Name) -> Status {
  if passes(state, chain.steps, variant, :with_waivers, :current_links, 0, id) { return :covered }
  if passes(state, chain.steps, variant, :with_waivers, :any_links, 0, id) {
    :suspect
  } else {
    :uncovered
  }
}

spec fn best_chain_status(state: State, chain: Chain, variant: Name, id: Name) -> Status {
  if has_chain(state, chain.steps, variant, :current_links, id) { return :covered }
  if has_chain(state, chain.steps, variant, :any_links, id) { :suspect } else { :uncovered }
}

// The row's status is right, and its evidence and its stops both bear that out.
spec fn is_right_row(state: State, chain: Chain, variant: Name, row: Row) -> Bool {
  Row { item, status, waived, evidence, stops, has_more_stops } = row
  status == status_of(state, chain, variant, item)
    and waived == needs_waivers(state, chain.steps, variant, item)
    and (if chain.has_every_step() {
      bears_out_status(state, chain.steps, variant, item, evidence)
    } else {
      status == best_chain_status(state, chain, variant, item)
        and is_right_evidence(state, chain.steps, variant, item, evidence)
    })
    and (status == :uncovered) == (evidence is none)
    and (status == :covered)
      == (evidence is some(path)
        and is_path(state, chain.steps, variant, :current_links, item, path))
    and (status == :covered or not stops.is_empty())
    and (every stop in stops { is_true_stop(state, chain.steps, variant, item, stop) })
    and if has_more_stops {
      stops.size == 1_000
    } else {
      has_every_stop(state, chain.steps, variant, item, stops)
    }
}

spec fn is_asked_for(
  state: State,
  chain: Chain,
  variant: Name,
  filter: Filter,
  wanted: Paging,
  id: Name,
) -> Bool {
  belongs_in_table(state, chain, variant, id)
    and id > wanted.cursor
    and (filter.status is none or filter.status == status_of(state, chain, variant, id))
}

fn page_of(state: State, chain: Chain, variant: Name, filter: Filter, wanted: Paging) -> Page {
  claim result.totals == coverage.add_up(coverage.grade_items(state, chain, variant))
  claim every row in result.rows { is_right_row(state, chain, variant, row) }

  // It has each row that's asked for, once, up to where the next page begins.
  claim every id: Name {
    result.rows.any(row => row.item == id)
      == (is_asked_for(state, chain, variant, filter, wanted, id) and id <= (result.next else id))
  }

  claim every i in 0..result.rows.size {
    every j in 0..i { result.rows[j].item < result.rows[i].item }
  }

  claim if result.next is some(next) { next > wanted.cursor }

  grades = coverage.grade_items(state, chain, variant)
  totals = coverage.add_up(grades)
  var rows = List<Row>(), stop_count = 0, links_read = 0, known = branches.Known()
  for done, grade in grades {
    invariant if rows.is_empty() { stop_count == 0 and links_read == 0 }
    invariant every row in rows {
      is_asked_for(state, chain, variant, filter, wanted, row.item)
        and done > 0
        and row.item <= grades[done - 1].id
    }

    invariant every earlier in grades[..done] {
      if is_asked_for(state, chain, variant, filter, wanted, earlier.id) {
        rows.any(row => row.item == earlier.id)
      }
    }

    if grade.id <= wanted.cursor or (filter.status else grade.status) != grade.status { continue }
    if rows.size == wanted.limit or stop_count >= stops_per_page or links_read >= links_per_page {
      next = rows.last()?.item
      return Page { totals, rows, next }
    }

    traced = tracing.trace_item(state, chain.steps, variant, grade.id)
    stop_count += traced.stops.size
    links_read += traced.links_read

    // The tracer finds the best complete chain, which under `every` may not show the row's status.
    evidence = if chain.has_every_step() {
      branches.evidence_from(state, chain.steps, variant, grade.id, edit known)
    } else {
      traced.evidence
    }

    row = Row {
      item: grade.id,
      status: grade.status,
      waived: grade.waived,
      evidence,
      stops: traced.stops,
      has_more_stops: traced.has_more_stops,
    }

    prove is_right_row(state, chain, variant, row) by {
      coverage.current_chain_is_complete(state, chain.steps, variant, grade.id)
      if row.stops.is_empty() {
        branch_rules.no_stop_means_covered(state, chain.steps, variant, grade.id, [grade.id])
      }
    }

    rows.push(row)
  }

  Page { totals, rows, next: none }
}
