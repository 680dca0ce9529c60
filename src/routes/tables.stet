// The route that gives reviewers a coverage table.
import error
import json { Json }
import server/http { Request, SignedIn }
import server/verbs { Verbs }
import ../coverage { Status, Totals }
import ../model { Name }
import ../state { database }
import ../tracing { Stop }
import ./paging { Paging }

pub fn add_routes(edit router: http.Router<Text>) {
  // The totals take a pass over the links for each step of the chain.
  router.with(http.Options { cpu: 30s }, group => group.read("GET /coverage/:chain/:variant", show))
}

// The filter narrows the rows, and leaves the totals alone.
data Filter is http.Query { status: Status? }

data Row is Json {
  item: Name,
  status: Status,
  evidence: List<Name>?,
  stops: List<Stop>,
  has_more_stops: Bool,
}

data Table is Json { chain: Name, variant: Name, totals: Totals, rows: List<Row>, next: Text? }

// A page ends early once it has this many stops, or has taken this many links to trace.
const stops_per_page = 10_000
const links_per_page = 500_000

fn show(
  _: SignedIn<Text>,
  request: Request,
  chain: Name,
  variant: Name,
  filter: Filter,
  wanted: Paging,
) -> Table {
  database.read(request, state => {
    definition = error.found(state.model.chains.get(chain))
    _ = error.found(state.model.variants.get(variant))
    grades = coverage.grade_items(state, definition, variant)

    var page = Table { chain, variant, totals: coverage.add_up(grades), rows: [], next: none }
    var stop_count = 0, links_read = 0
    for grade in grades {
      if grade.id <= wanted.cursor or (filter.status else grade.status) != grade.status { continue }
      if page.rows.size == wanted.limit
          or stop_count >= stops_per_page
          or links_read >= links_per_page {
        page.next = page.rows.last()?.item
        break
      }

      traced = tracing.trace_item(state, definition.steps, variant, grade.id)
      stop_count += traced.stops.size
      links_read += traced.links_read
      page.rows.push(Row {
        item: grade.id,
        status: grade.status,
        evidence: traced.evidence,
        stops: traced.stops,
        has_more_stops: traced.has_more_stops,
      })
    }

    page
  })
}
