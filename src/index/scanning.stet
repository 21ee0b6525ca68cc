// Counts the calls in many runs. Most runs are a few rows, so reading them in order is several
// times quicker than finding each one's stretch.
part of search

import bitset { BitSet }
import ../routes { Route }

pub fn Searcher.routes_of<S: Source>(edit self, found: [Calls]) -> List<Route> {
  var routes = List<Route>()
  for at, stretch in @stretches_of(found) {
    if stretch.nodes.size() > 0 { @add_routes(found[at], stretch, edit routes) }
  }

  routes
}

simd fn Searcher.add_routes<S: Source>(
  edit self,
  calls: Calls,
  whole: Stretch,
  edit routes: List<Route>,
) {
  (shelf, runs) = (@catalog.shelf_of(calls.edge).rows, calls.runs)
  starts = @catalog.columns.run_start.get_all(Span { ..runs, end: runs.end + 1 }, edit @source)
  failed = @failed_rows(calls.edge, whole.failures)
  var node = whole.nodes.start, later = failed[..]
  for at in 0..runs.size() {
    (start, end) = (starts[at] - shelf.start, starts[at + 1] - shelf.start)
    if not (0 <= start <= end <= shelf.size()) { fail Unreadable.inconsistent }
    nodes = Span { start: node, end: node + @scan(calls.edge, Span { start, end }) }
    if nodes.size() == 0 { continue }

    failures = later.find_where(row => row >= end) else later.size
    if failures > nodes.size() { fail Unreadable.inconsistent }
    routes.push(Route { run: runs.start + at, nodes, failures })
    (node, later) = (nodes.end, later[failures..])
  }
}

// Finding one stretch costs at least as much as reading this many rows.
const rows_per_stretch = 16

// Tallies the calls along each of one caller's edges, within some ascending spans of its runs.
pub fn Searcher.tally_along<S: Source>(edit self, edges: [u32], kept_runs: [Span]) -> List<Tally> {
  if edges.size > 1 and kept_runs.size > 1 {
    runs = Span { start: kept_runs[0].start, end: kept_runs[kept_runs.size - 1].end }
    row_count = @totals(@catalog.columns.run_start, runs).size()
    callee_count = @catalog.graph.edges_from(@catalog.graph.edges[edges[0]].caller).size
    if edges.size * (kept_runs.size - 1) * rows_per_stretch > row_count + callee_count {
      return @tally_by_reading(edges, runs, kept_runs)
    }
  }

  edges.map(edge => @tally(kept_runs.map(runs => Calls { edge, runs })))
}

// `kept_runs` are all within `runs`.
fn Searcher.tally_by_reading<S: Source>(
  edit self,
  edges: [u32],
  runs: Span,
  kept_runs: [Span],
) -> List<Tally> {
  catalog = @catalog
  shelf = catalog.shelf_of(edges[0]).rows
  starts = catalog.columns.run_start.get_all(Span { ..runs, end: runs.end + 1 }, edit @source)
  (first, end) = (starts[0] - shelf.start, starts[runs.size()] - shelf.start)
  if not starts.is_sorted() or first < 0 or end > shelf.size() { fail Unreadable.inconsistent }

  var wanted = BitSet()
  for kept in kept_runs {
    _ = wanted.add_range(
      starts[kept.start - runs.start] - starts[0],
      starts[kept.end - runs.start] - starts[0],
    )
  }

  counts = @count_by_place(catalog.graph.edges[edges[0]].caller, first, wanted)
  wholes = @stretches_of(edges.map(edge => Calls { edge, runs }))
  List.filled_by(edges.size, at => {
    count = counts[catalog.graph.places[edges[at]]]
    failures = @failed_rows(edges[at], wholes[at].failures).count(row => wanted.has(row - first))
    if failures > count { fail Unreadable.inconsistent }
    Tally { count, failures }
  })
}

// `wanted` has some of the caller's rows, counting from `first`.
fn Searcher.count_by_place<S: Source>(
  edit self,
  caller: u32,
  first: Size,
  wanted: BitSet,
) -> List<Size> {
  shelf = @catalog.shelves[caller]
  width = shelf.layout.row_width()
  var counts = List<Size>.filled(@catalog.graph.edges_from(caller).size, 0)
  var block = List.filled(planes.block_rows * width, u8(0)), done = 0
  while wanted.first_from(done) is some(next) {
    start = (first + next) / planes.block_rows * planes.block_rows
    bytes = shelf.bytes_of(Span { start, end: start + 1 })
    @source.view(bytes.start, bytes.size(), packed => shelf.layout.unpack(packed, edit block))
    done = start + planes.block_rows - first
    for at in wanted.iter_from(next) {
      if at >= done { break }
      place = block.chunk(first + at - start, width).load_le64_padded() >> rows.flag_bits
      if place >= u64(counts.size) { fail Unreadable.inconsistent }
      counts[Int(place)] += 1
    }
  }

  counts
}
