// Finds the stretch of nodes that a chain ends at. Each step is taken for many chains before the
// next is, so that their cache misses overlap.
part of search

import ../tallies { Tally }

// The calls along one edge that were made within a stretch of its caller's runs.
pub data Calls { edge: u32, runs: Span }

// The chain ends at all of these calls, and at no others.
pub spec fn are_all(stored: Stored, found: [Calls], chain: [u32]) -> Bool {
  opaque

  every edge in 0..stored.catalog.graph.edges.size {
    every run: Size {
      stored.ends_at(chain, edge, run)
        == any calls in found { calls.edge == edge and calls.runs.has(run) }
    }
  }
}

// Returns the calls at which the chain ends, wherever it begins, in the order of their nodes.
// Callers come first in a chain.
pub fn Searcher.find<S: Source>(edit self, chain: [u32]) -> List<Calls> {
  require not chain.is_empty()
  proved require not chain.has(top)
  claim if succeeds {
    every at, calls in result { calls.edge == result[0].edge + at }
  }

  claim every stored: Stored {
    if succeeds and @reads(stored) and stored.has_sorted_runs() {
      (old self).reads(stored) and are_all(stored, result, chain)
    }
  }

  if chain.size > 1 { return @find_each([chain]).map(found => found.calls) }
  edges = @catalog.graph.edges_into(chain[0])
  List.filled_by(edges.size(), at => Calls {
    edge: u32(edges.start + at),
    runs: @catalog.runs_of(@catalog.graph.edges[edges.start + at].caller),
  })
}

pub data Found { chain: Size, calls: Calls }

// Takes one step for each service in a chain, however many trees have it. The chains come back in
// no order. One is left out only if it doesn't occur, or has fewer than two services.
pub fn Searcher.find_each<S: Source>(edit self, chains: [[u32]]) -> List<Found> {
  proved require every chain in chains { not chain.has(top) }
  claim if succeeds { result.size <= chains.size }
  claim every stored: Stored {
    if succeeds and @reads(stored) and stored.has_sorted_runs() {
      (old self).reads(stored) and is_settled(stored, chains, result, [])
    }
  }

  var finished = List<Found>(), step = 1, reached = first_runs(@catalog, chains)
  while not reached.is_empty() {
    invariant step > 0 and finished.size + reached.size <= chains.size
    invariant every stored: Stored {
      if @reads(stored) and stored.has_sorted_runs() {
        (old self).reads(stored) and has_reached(stored, chains, step, reached, finished)
      }
    }

    var searches = List<Search>()
    going_on = plan_step(@catalog, chains, step, reached, edit finished, edit searches)
    spec asked = searches
    @catalog.columns.run_above.search_each(edit searches, edit @source)
    reached = spans_found(going_on, searches)
    prove every stored: Stored {
      every at, (chain, runs) in reached {
        if @reads(stored) and stored.has_sorted_runs() {
          are_under(stored, runs.start, runs.end, chains[chain], step + 1)
        }
      }
    } by {
      one_step(stored, asked[2 * at], asked[2 * at + 1], chains[chain], step, runs)
    }

    step += 1
  }

  finished
}

fn first_runs(catalog: Catalog, chains: [[u32]]) -> List<(Size, Span)> {
  claim result.size <= chains.size
  claim every stored: Stored {
    if identical(stored.catalog, catalog) { has_reached(stored, chains, 1, result, []) }
  }

  var reached = List<(Size, Span)>()
  for at, chain in chains {
    invariant every done in 0..at { chains[done].size < 2 or reached.any(one => one.0 == done) }
    invariant every stored: Stored {
      every (done, runs) in reached {
        done < at
          and chains[done].size > 1
          and if identical(stored.catalog, catalog) {
            are_under(stored, runs.start, runs.end, chains[done], 1)
          }
      }
    }

    if chain.size > 1 { reached.push((at, catalog.runs_of(chain[0]))) }
  }

  reached
}

// Returns the chains that go on, and adds two searches for each.
fn plan_step(
  catalog: Catalog,
  chains: [[u32]],
  step: Int,
  reached: [(Size, Span)],
  edit finished: List<Found>,
  edit searches: List<Search>,
) -> List<Size> {
  proved require step > 0 and searches.is_empty() and every chain in chains { not chain.has(top) }
  claim finished.size + result.size <= old finished.size + reached.size
  claim every stored: Stored {
    if identical(stored.catalog, catalog)
        and stored.has_sorted_runs()
        and has_reached(stored, chains, step, reached, old finished) {
      is_settled(stored, chains, finished, result)
        and is_planned(stored, chains, step, result, searches)
    }
  }

  var going_on = List<Size>()
  for done, (chain, runs) in reached {
    invariant finished.size + going_on.size <= old finished.size + done
    invariant every stored: Stored {
      if identical(stored.catalog, catalog)
          and stored.has_sorted_runs()
          and has_reached(stored, chains, step, reached, old finished) {
        is_settled(stored, chains, finished, going_on + reached[done..].map(one => one.0))
          and is_planned(stored, chains, step, going_on, searches)
      }
    }

    prove every stored: Stored { ends_rightly(stored, chains.get(chain) else [], step, runs) } by {
      how_it_ends(stored, chains[chain], step, runs)
    }

    if runs.size() == 0 { continue }
    edge = catalog.graph.edge_between(chains[chain][step - 1], chains[chain][step]) else continue
    if step + 1 == chains[chain].size {
      finished.push(Found { chain, calls: Calls { edge, runs } })
      continue
    }

    // An edge's runs are in the order of the runs above them.
    below = catalog.runs_below(edge)
    going_on.push(chain)
    searches.push(Search { least: runs.start, start: below.start, size: below.size() })
    searches.push(Search { least: runs.end, start: below.start, size: below.size() })
  }

  going_on
}

fn spans_found(chains: [Size], searches: [Search]) -> List<(Size, Span)> {
  claim if succeeds {
    result.map(one => one.0) == chains and every at, (_, runs) in result {
      searches.get(2 * at)?.start == runs.start and searches.get(2 * at + 1)?.start == runs.end
    }
  }

  List.filled_by(chains.size, at => {
    (chains[at], checked_span(searches[2 * at].start, searches[2 * at + 1].start))
  })
}

// `failures` are positions among the nodes that failed.
pub data Stretch { nodes: Span, failures: Span } where failures.size() <= nodes.size()

pub fn Stretch.tally(self) -> Tally { Tally { count: @nodes.size(), failures: @failures.size() } }

pub fn Searcher.tally<S: Source>(edit self, found: [Calls]) -> Tally {
  var total = Tally {}
  for stretch in @stretches_of(found) { total = total.plus(stretch.tally()) }
  total
}

// A service's edges are side by side, so this needn't visit each of them.
pub fn Searcher.tally_of_service<S: Source>(edit self, service: u32) -> Tally {
  (samples, columns) = (@catalog.samples_into(service), @catalog.columns)
  checked_stretch(@totals(columns.nodes_before, samples), @totals(columns.failures_before, samples))
    .tally()
}

// Where a stretch starts or ends, with the nodes and the failures that come before it.
type Bound {
  edge: u32,
  row: Size,
  sample: SampleFor = SampleFor { at: 0, is_for_page: false },
  nodes: Size = 0,
  failures: Size = 0,
}

pub fn Searcher.stretches_of<S: Source>(edit self, found: [Calls]) -> List<Stretch> {
  var bounds = @bounds_of(found)
  @find_samples(edit bounds)
  @count_nodes(edit bounds)
  @count_failures(edit bounds)
  List.filled_by(found.size, at => {
    (start, end) = (bounds[2 * at], bounds[2 * at + 1])
    checked_stretch(
      checked_span(start.nodes, end.nodes),
      checked_span(start.failures, end.failures),
    )
  })
}

simd fn Searcher.bounds_of<S: Source>(edit self, found: [Calls]) -> List<Bound> {
  for calls in found {
    for run in [calls.runs.start, calls.runs.end] {
      @catalog.columns.run_start.prefetch(run, @source)
    }
  }

  var bounds = List<Bound>()
  bounds.reserve_exact(2 * found.size)
  for calls in found {
    shelf = @catalog.shelf_of(calls.edge).rows
    for run in [calls.runs.start, calls.runs.end] {
      row = @catalog.columns.run_start.get(run, edit @source)
      if not (shelf.start <= row <= shelf.end) { fail Unreadable.inconsistent }
      bounds.push(Bound { edge: calls.edge, row: row - shelf.start })
    }
  }

  bounds
}

simd fn Searcher.find_samples<S: Source>(edit self, edit bounds: [Bound]) {
  var searches = bounds.map(bound => {
    possible = @possible_samples(bound.edge, bound.row / page_rows)
    Search { least: bound.row / page_rows, start: possible.start, size: possible.size() }
  })

  @catalog.columns.sample_page.search_each(edit searches, edit @source)
  for at, edit bound in bounds {
    bound.sample = @sample_at(searches[at].start, bound.edge, searches[at].least)
  }
}

const lookahead = 8
const cache_line_bytes = 64

// A bound is counted from the nearer end of its page.
simd fn Searcher.count_nodes<S: Source>(edit self, edit bounds: [Bound]) {
  catalog = @catalog
  for bound in bounds {
    catalog.columns.nodes_before.prefetch(bound.sample.at, @source)
    catalog.columns.failures_before.prefetch(bound.sample.at, @source)
  }

  for edit bound in bounds {
    bound.nodes =
      catalog.columns.nodes_before.get(bound.sample.at + Int(bound.is_late()), edit @source)
  }

  for at in 0..bounds.size {
    if bounds.get(at + lookahead) is some(later) {
      later_shelf = catalog.shelf_of(later.edge)
      soon = later_shelf.bytes_of(later.rows_to_scan(later_shelf))
      for line in soon.start..soon.end + cache_line_bytes by cache_line_bytes {
        @source.prefetch(line)
      }
    }

    edit bound = bounds[at]
    (shelf, kind) = (catalog.shelf_of(bound.edge), Kind.call(catalog.graph.places[bound.edge]))
    rows = bound.rows_to_scan(shelf)
    (bytes, first) = (shelf.bytes_of(rows), rows.start % planes.block_rows)
    count = @source.view(
      bytes.start,
      bytes.size(),
      blocks => shelf.layout.count(blocks, kind, first, first + rows.size()),
    )
    bound.nodes = Size.of(bound.nodes + if bound.is_late() { -count } else { count })
      else fail Unreadable.inconsistent
  }
}

inline fn Bound.is_late(self) -> Bool { @sample.is_for_page & (@row % page_rows > page_rows / 2) }

inline fn Bound.rows_to_scan(self, shelf: Shelf) -> Span {
  page_start = @row - @row % page_rows
  page_end = min(page_start + page_rows, shelf.rows.size())
  other = if @is_late() { page_end } else if @sample.is_for_page { page_start } else { @row }
  Span { start: min(@row, other), end: max(@row, other) }
}

simd fn Searcher.count_failures<S: Source>(edit self, edit bounds: [Bound]) {
  var searches = bounds.map(bound => {
    start = @catalog.columns.failures_before.get(bound.sample.at, edit @source)
    end = @catalog.columns.failures_before.get(
      bound.sample.at + Int(bound.sample.is_for_page),
      edit @source,
    )
    Search { least: bound.row % page_rows, start, size: checked_span(start, end).size() }
  })

  @catalog.columns.failed_row.search_each(edit searches, edit @source)
  for at, edit bound in bounds { bound.failures = searches[at].start }
}

inline fn checked_span(start: Size, end: Size) -> Span {
  if end < start { fail Unreadable.inconsistent }
  Span { start, end }
}

inline fn checked_stretch(nodes: Span, failures: Span) -> Stretch {
  if failures.size() > nodes.size() { fail Unreadable.inconsistent }
  Stretch { nodes, failures }
}
