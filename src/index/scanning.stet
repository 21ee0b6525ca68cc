// Splits some calls run by run. Most runs are a few rows, so reading them in order is several times
// quicker than finding each one's stretch.
part of search

import ../routes { Route }

pub fn Searcher.routes_of<S: Source>(edit self, found: [Calls]) -> List<Route> {
  var routes = List<Route>()
  for at, stretch in @stretches_of(found) {
    if stretch.nodes.size() > 0 { @add_routes(found[at], stretch, edit routes) }
  }

  routes
}

simd fn Searcher.add_routes<S: Source>(
  edit self,
  calls: Calls,
  whole: Stretch,
  edit routes: List<Route>,
) {
  (shelf, runs) = (@catalog.shelf_of(calls.edge).rows, calls.runs)
  starts = @catalog.columns.run_start.get_all(Span { ..runs, end: runs.end + 1 }, edit @source)
  failed = @failed_rows(calls.edge, whole.failures)
  var node = whole.nodes.start, later = failed[..]
  for at in 0..runs.size() {
    (start, end) = (starts[at] - shelf.start, starts[at + 1] - shelf.start)
    if not (0 <= start <= end <= shelf.size()) { fail Unreadable.inconsistent }
    nodes = Span { start: node, end: node + @scan(calls.edge, Span { start, end }) }
    if nodes.size() == 0 { continue }

    failures = later.find_where(row => row >= end) else later.size
    if failures > nodes.size() { fail Unreadable.inconsistent }
    routes.push(Route { run: runs.start + at, nodes, failures })
    (node, later) = (nodes.end, later[failures..])
  }
}

// Returns the rows of some of an edge's failures.
fn Searcher.failed_rows<S: Source>(edit self, edge: u32, failures: Span) -> List<Size> {
  (columns, samples) = (@catalog.columns, @catalog.samples_of(edge))
  var failed = columns.failed_row.get_all(failures, edit @source), done = 0
  while done < failed.size {
    (sample, _) = @locate(columns.failures_before, samples, failures.start + done)
    end = min(columns.failures_before.get(sample + 1, edit @source) - failures.start, failed.size)
    if end <= done { fail Unreadable.inconsistent }
    page = columns.sample_page.get(sample, edit @source)
    if page >= @catalog.shelf_of(edge).pages.size() { fail Unreadable.inconsistent }
    for edit row in failed[done..end] { row += page * page_rows }
    done = end
  }

  failed
}
