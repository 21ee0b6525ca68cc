// Finds the stretch of nodes that a chain ends at. Each step is taken for many chains before the
// next is, so that their cache misses overlap.
part of search

import ../tallies { Tally }

// The calls along one edge that were made within a stretch of its caller's runs.
pub data Calls { edge: u32, runs: Span }

// Returns the calls at which the chain ends, wherever it begins, in the order of their nodes.
// Callers come first in a chain.
pub fn Searcher.find<S: Source>(edit self, chain: [u32]) -> List<Calls> {
  require not chain.is_empty()

  if chain.size > 1 { return @find_each([chain]).map(found => found.calls) }
  edges = @catalog.graph.edges_into(chain[0])
  List.filled_by(edges.size(), at => Calls {
    edge: u32(edges.start + at),
    runs: @catalog.runs_of(@catalog.graph.edges[edges.start + at].caller),
  })
}

pub data Found { chain: Size, calls: Calls }

// Takes one step for each service in a chain, however many trees have it. The chains come back in
// no order. One is left out only if it doesn't occur, or has fewer than two services.
pub fn Searcher.find_each<S: Source>(edit self, chains: [[u32]]) -> List<Found> {
  catalog = @catalog
  var finished = List<Found>(), step = 1
  var reached = List<(Size, Span)>()
  for at, chain in chains {
    if chain.size > 1 { reached.push((at, catalog.runs_of(chain[0]))) }
  }

  while not reached.is_empty() {
    var going_on = List<Size>(), searches = List<Search>()
    for (chain, runs) in reached {
      if runs.size() == 0 { continue }
      edge = catalog.graph.edge_between(chains[chain][step - 1], chains[chain][step]) else continue
      if step + 1 == chains[chain].size {
        finished.push(Found { chain, calls: Calls { edge, runs } })
        continue
      }

      // An edge's runs are in the order of the runs above them.
      below = catalog.runs_below(edge)
      going_on.push(chain)
      for least in [runs.start, runs.end] {
        searches.push(Search { least, start: below.start, size: below.size() })
      }
    }

    catalog.columns.run_above.search_each(edit searches, edit @source)
    reached = List.filled_by(going_on.size, at => {
      (going_on[at], checked_span(searches[2 * at].start, searches[2 * at + 1].start))
    })

    step += 1
  }

  finished
}

// `failures` are positions among the nodes that failed.
pub data Stretch { nodes: Span, failures: Span } where failures.size() <= nodes.size()

pub fn Stretch.tally(self) -> Tally { Tally { count: @nodes.size(), failures: @failures.size() } }

pub fn Searcher.tally<S: Source>(edit self, found: [Calls]) -> Tally {
  var total = Tally {}
  for stretch in @stretches_of(found) { total = total.plus(stretch.tally()) }
  total
}

// A service's edges are side by side, so this needn't visit each of them.
pub fn Searcher.tally_of_service<S: Source>(edit self, service: u32) -> Tally {
  (samples, columns) = (@catalog.samples_into(service), @catalog.columns)
  checked_stretch(@totals(columns.nodes_before, samples), @totals(columns.failures_before, samples))
    .tally()
}

// Where a stretch starts or ends, with the nodes and the failures that come before it.
type Bound {
  edge: u32,
  row: Size,
  sample: SampleFor = SampleFor { at: 0, is_for_page: false },
  nodes: Size = 0,
  failures: Size = 0,
}

pub fn Searcher.stretches_of<S: Source>(edit self, found: [Calls]) -> List<Stretch> {
  var bounds = @bounds_of(found)
  @find_samples(edit bounds)
  @count_nodes(edit bounds)
  @count_failures(edit bounds)
  List.filled_by(found.size, at => {
    (start, end) = (bounds[2 * at], bounds[2 * at + 1])
    checked_stretch(
      checked_span(start.nodes, end.nodes),
      checked_span(start.failures, end.failures),
    )
  })
}

simd fn Searcher.bounds_of<S: Source>(edit self, found: [Calls]) -> List<Bound> {
  for calls in found {
    for run in [calls.runs.start, calls.runs.end] {
      @catalog.columns.run_start.prefetch(run, @source)
    }
  }

  var bounds = List<Bound>()
  bounds.reserve_exact(2 * found.size)
  for calls in found {
    shelf = @catalog.shelf_of(calls.edge).rows
    for run in [calls.runs.start, calls.runs.end] {
      row = @catalog.columns.run_start.get(run, edit @source)
      if not (shelf.start <= row <= shelf.end) { fail Unreadable.inconsistent }
      bounds.push(Bound { edge: calls.edge, row: row - shelf.start })
    }
  }

  bounds
}

simd fn Searcher.find_samples<S: Source>(edit self, edit bounds: [Bound]) {
  var searches = bounds.map(bound => {
    possible = @possible_samples(bound.edge, bound.row / page_rows)
    Search { least: bound.row / page_rows, start: possible.start, size: possible.size() }
  })

  @catalog.columns.sample_page.search_each(edit searches, edit @source)
  for at, edit bound in bounds {
    bound.sample = @sample_at(searches[at].start, bound.edge, searches[at].least)
  }
}

const lookahead = 8
const cache_line_bytes = 64

// A bound is counted from the nearer end of its page.
simd fn Searcher.count_nodes<S: Source>(edit self, edit bounds: [Bound]) {
  catalog = @catalog
  for bound in bounds {
    catalog.columns.nodes_before.prefetch(bound.sample.at, @source)
    catalog.columns.failures_before.prefetch(bound.sample.at, @source)
  }

  for edit bound in bounds {
    bound.nodes =
      catalog.columns.nodes_before.get(bound.sample.at + Int(bound.is_late()), edit @source)
  }

  for at in 0..bounds.size {
    if bounds.get(at + lookahead) is some(later) {
      later_shelf = catalog.shelf_of(later.edge)
      soon = later_shelf.bytes_of(later.rows_to_scan(later_shelf))
      for line in soon.start..soon.end + cache_line_bytes by cache_line_bytes {
        @source.prefetch(line)
      }
    }

    edit bound = bounds[at]
    (shelf, kind) = (catalog.shelf_of(bound.edge), Kind.call(catalog.graph.places[bound.edge]))
    rows = bound.rows_to_scan(shelf)
    (bytes, first) = (shelf.bytes_of(rows), rows.start % planes.block_rows)
    count = @source.view(
      bytes.start,
      bytes.size(),
      blocks => shelf.layout.count(blocks, kind, first, first + rows.size()),
    )
    bound.nodes = Size.of(bound.nodes + if bound.is_late() { -count } else { count })
      else fail Unreadable.inconsistent
  }
}

inline fn Bound.is_late(self) -> Bool { @sample.is_for_page & (@row % page_rows > page_rows / 2) }

inline fn Bound.rows_to_scan(self, shelf: Shelf) -> Span {
  page_start = @row - @row % page_rows
  page_end = min(page_start + page_rows, shelf.rows.size())
  other = if @is_late() { page_end } else if @sample.is_for_page { page_start } else { @row }
  Span { start: min(@row, other), end: max(@row, other) }
}

simd fn Searcher.count_failures<S: Source>(edit self, edit bounds: [Bound]) {
  var searches = bounds.map(bound => {
    start = @catalog.columns.failures_before.get(bound.sample.at, edit @source)
    end = @catalog.columns.failures_before.get(
      bound.sample.at + Int(bound.sample.is_for_page),
      edit @source,
    )
    Search { least: bound.row % page_rows, start, size: checked_span(start, end).size() }
  })

  @catalog.columns.failed_row.search_each(edit searches, edit @source)
  for at, edit bound in bounds { bound.failures = searches[at].start }
}

inline fn checked_span(start: Size, end: Size) -> Span {
  if end < start { fail Unreadable.inconsistent }
  Span { start, end }
}

inline fn checked_stretch(nodes: Span, failures: Span) -> Stretch {
  if failures.size() > nodes.size() { fail Unreadable.inconsistent }
  Stretch { nodes, failures }
}
