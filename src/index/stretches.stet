// Finds the stretch of nodes that a chain ends at. Each step is taken for many chains before the
// next is, so that their cache misses overlap.
part of search

import ../tallies { Tally }

// The calls along one edge that were made within a span of its caller's runs.
pub data Calls { edge: u32, runs: Span }

// The chain ends at all of these calls, and at no others. Their edges are in a row.
pub spec fn are_all(stored: Stored, found: [Calls], chain: [u32]) -> Bool {
  opaque

  edge_count = stored.catalog.graph.edges.size
  (every at, calls in found { calls.edge == found[0].edge + at < edge_count })
    and every edge in 0..edge_count {
      every run: Size {
        stored.ends_at(chain, edge, run)
          == any calls in found { calls.edge == edge and calls.runs.has(run) }
      }
    }
}

// Returns the calls at which the chain ends, wherever it begins, in the order of their nodes.
// Callers come first in a chain.
pub fn Searcher.find<S: Source>(edit self, chain: [u32]) -> List<Calls> {
  require not chain.is_empty()
  proved require not chain.has(top)
  claim every stored: Stored {
    if succeeds and @reads(stored) { (old self).reads(stored) and are_all(stored, result, chain) }
  }

  if chain.size > 1 { return @find_each([chain]).map(found => found.calls) }
  edges = @catalog.graph.edges_into(chain[0])
  List.filled_by(edges.size(), at => Calls {
    edge: u32(edges.start + at),
    runs: @catalog.runs_of(@catalog.graph.edges[edges.start + at].caller),
  })
}

data Found { chain: Size, calls: Calls }

// Takes one step for each service in a chain, however many trees have it. The chains come back in
// no order. One is left out only if it doesn't occur, or has fewer than two services.
fn Searcher.find_each<S: Source>(edit self, chains: [[u32]]) -> List<Found> {
  proved require every chain in chains { not chain.has(top) }
  claim if succeeds { result.size <= chains.size }
  claim every stored: Stored {
    if succeeds and @reads(stored) {
      (old self).reads(stored) and is_settled(stored, chains, result, [])
    }
  }

  var finished = List<Found>(), step = 1, reached = first_runs(@catalog, chains)
  while not reached.is_empty() {
    invariant every stored: Stored {
      if @reads(stored) {
        (old self).reads(stored) and has_reached(stored, chains, step, reached, finished)
      }
    }

    var searches = List<Search>()
    going_on = plan_step(@catalog, chains, step, reached, edit finished, edit searches)
    spec asked = searches
    @catalog.columns.run_above.search_each(edit searches, edit @source)
    reached = spans_found(going_on, searches)
    prove every stored: Stored {
      every at, (chain, runs) in reached {
        if @reads(stored) {
          are_under(stored, runs.start, runs.end, chains[chain], step + 1)
        }
      }
    } by {
      one_step(stored, asked[2 * at], asked[2 * at + 1], chains[chain], step, runs)
    }

    step += 1
  }

  finished
}

fn first_runs(catalog: Catalog, chains: [[u32]]) -> List<(Size, Span)> {
  claim result.size <= chains.size
  claim every stored: Stored {
    if identical(stored.catalog, catalog) { has_reached(stored, chains, 1, result, []) }
  }

  var reached = List<(Size, Span)>()
  for at, chain in chains {
    invariant every done in 0..at { chains[done].size < 2 or reached.any(one => one.0 == done) }
    invariant every stored: Stored {
      every (done, runs) in reached {
        done < at
          and chains[done].size > 1
          and if identical(stored.catalog, catalog) {
            are_under(stored, runs.start, runs.end, chains[done], 1)
          }
      }
    }

    if chain.size > 1 { reached.push((at, catalog.runs_of(chain[0]))) }
  }

  reached
}

// Returns the chains that go on, and adds two searches for each.
fn plan_step(
  catalog: Catalog,
  chains: [[u32]],
  step: Int,
  reached: [(Size, Span)],
  edit finished: List<Found>,
  edit searches: List<Search>,
) -> List<Size> {
  proved require step > 0 and searches.is_empty() and every chain in chains { not chain.has(top) }
  claim finished.size + result.size <= old finished.size + reached.size
  claim every stored: Stored {
    if identical(stored.catalog, catalog)
        and stored.has_sorted_runs()
        and has_reached(stored, chains, step, reached, old finished) {
      is_settled(stored, chains, finished, result)
        and is_planned(stored, chains, step, result, searches)
    }
  }

  var going_on = List<Size>()
  for done, (chain, runs) in reached {
    invariant finished.size + going_on.size <= old finished.size + done
    invariant every stored: Stored {
      if identical(stored.catalog, catalog)
          and stored.has_sorted_runs()
          and has_reached(stored, chains, step, reached, old finished) {
        is_settled(stored, chains, finished, going_on + reached[done..].map(one => one.0))
          and is_planned(stored, chains, step, going_on, searches)
      }
    }

    prove every stored: Stored { ends_rightly(stored, chains.get(chain) else [], step, runs) } by {
      how_it_ends(stored, chains[chain], step, runs)
    }

    if runs.size() == 0 { continue }
    edge = catalog.graph.edge_between(chains[chain][step - 1], chains[chain][step]) else continue
    if step + 1 == chains[chain].size {
      finished.push(Found { chain, calls: Calls { edge, runs } })
      continue
    }

    // An edge's runs are in the order of the runs above them.
    below = catalog.runs_below(edge)
    going_on.push(chain)
    searches.push(Search { least: runs.start, start: below.start, size: below.size() })
    searches.push(Search { least: runs.end, start: below.start, size: below.size() })
  }

  going_on
}

fn spans_found(chains: [Size], searches: [Search]) -> List<(Size, Span)> {
  claim if succeeds {
    result.map(one => one.0) == chains and every at, (_, runs) in result {
      searches.get(2 * at)?.start == runs.start and searches.get(2 * at + 1)?.start == runs.end
    }
  }

  List.filled_by(chains.size, at => {
    (chains[at], checked_span(searches[2 * at].start, searches[2 * at + 1].start))
  })
}

// `failures` are positions among the nodes that failed.
pub data Stretch { nodes: Span, failures: Span } where failures.size() <= nodes.size()

pub fn Stretch.tally(self) -> Tally { Tally { count: @nodes.size(), failures: @failures.size() } }

spec fn Stretch.counts(self, stored: Stored, calls: Calls) -> Bool {
  @nodes.size() == calls.amount(stored, false) and @failures.size() == calls.amount(stored, true)
}

spec fn Calls.amount(self, stored: Stored, only_failed: Bool) -> Int {
  stored.in_runs(@edge, @runs.start, @runs.end, only_failed)
}

spec fn add_up_to(stored: Stored, found: [Calls], total: Tally) -> Bool {
  total.count == amount_in(stored, found, false)
    and total.failures == amount_in(stored, found, true)
}

spec fn amount_in(stored: Stored, found: [Calls], only_failed: Bool) -> Int {
  found.sum(calls => calls.amount(stored, only_failed))
}

pub fn Searcher.tally_of_chain<S: Source>(edit self, chain: [u32]) -> Tally {
  proved require not chain.has(top)
  claim every stored: Stored {
    if succeeds and @reads(stored) { (old self).reads(stored) and stored.gives(chain, result) }
  }

  found = @find(chain)
  prove every stored: Stored {
    if are_all(stored, found, chain) {
      every only_failed: Bool {
        stored.occurrences(chain, only_failed) == amount_in(stored, found, only_failed)
      }
    }
  } by {
    found_add_up(stored, chain, found)
  }

  @tally(found)
}

pub fn Searcher.tally<S: Source>(edit self, found: [Calls]) -> Tally {
  claim every stored: Stored {
    if succeeds and @reads(stored) {
      (old self).reads(stored) and add_up_to(stored, found, result)
    }
  }

  var total = Tally {}
  stretches = @stretches_of(found)
  for at, stretch in stretches {
    invariant every stored: Stored { not @reads(stored) or add_up_to(stored, found[..at], total) }

    total = total.plus(stretch.tally())
  }

  total
}

// Tallies many chains at once. An empty one is found 0 times.
pub fn Searcher.tally_each<S: Source>(edit self, chains: [[u32]]) -> List<Tally> {
  proved require every chain in chains { not chain.has(top) }
  claim if succeeds { result.size == chains.size }
  claim every stored: Stored {
    if succeeds and @reads(stored) {
      every at, chain in chains { chain.is_empty() or stored.gives(chain, result[at]) }
    }
  }

  found = @find_each(chains)
  stretches = @stretches_of(found.map(one => one.calls))
  var tallies = List.filled(chains.size, Tally {})
  for at, stretch in stretches { tallies[found[at].chain] = stretch.tally() }

  prove every stored: Stored {
    every at, chain in chains {
      if @reads(stored) and chain.size > 1 { stored.gives(chain, tallies[at]) }
    }
  } by {
    filled_rightly(stored, chains, at, found, stretches, tallies)
  }

  for at, chain in chains {
    if chain.size == 1 { tallies[at] = @tally_of_service(chain[0]) }
  }

  tallies
}

// A service's edges are side by side, so this needn't visit each of them.
fn Searcher.tally_of_service<S: Source>(edit self, service: u32) -> Tally {
  claim every stored: Stored {
    if succeeds and @reads(stored) { (old self).reads(stored) and stored.gives([service], result) }
  } by {
    service_adds_up(stored, service, @catalog.graph.edges_into(service), @catalog.graph.edges.size)
  }

  (subtotals, columns) = (@catalog.subtotals_into(service), @catalog.columns)
  checked_stretch(
    @totals(columns.nodes_before, subtotals),
    @totals(columns.failures_before, subtotals),
  ).tally()
}

// Where a stretch starts or ends, with the nodes and the failures that come before it.
type Bound {
  edge: u32,
  row: Size,
  subtotal: SubtotalFor = SubtotalFor { at: 0, is_for_page: false },
  nodes: Size = 0,
  failures: Size = 0,
}

pub fn Searcher.stretches_of<S: Source>(edit self, found: [Calls]) -> List<Stretch> {
  claim if succeeds { result.size == found.size }
  claim every stored: Stored {
    if succeeds and @reads(stored) {
      (old self).reads(stored) and every at, stretch in result { stretch.counts(stored, found[at]) }
    }
  }

  var bounds = @bounds_of(found)
  @find_subtotals(edit bounds)
  @count_nodes(edit bounds)
  @count_failures(edit bounds)
  List.filled_by(found.size, at => {
    (start, end) = (bounds[2 * at], bounds[2 * at + 1])
    checked_stretch(
      checked_span(start.nodes, end.nodes),
      checked_span(start.failures, end.failures),
    )
  })
}

simd fn Searcher.bounds_of<S: Source>(edit self, found: [Calls]) -> List<Bound> {
  claim every stored: Stored {
    if succeeds and @reads(stored) {
      (old self).reads(stored) and are_bounds(stored, result, found)
    }
  }

  for calls in found {
    for run in [calls.runs.start, calls.runs.end] {
      @catalog.columns.run_start.prefetch(run, @source)
    }
  }

  var bounds = List<Bound>()
  bounds.reserve_exact(2 * found.size)
  for done, calls in found {
    invariant every stored: Stored {
      if @reads(stored) {
        (old self).reads(stored) and are_bounds(stored, bounds, found[..done])
      }
    }

    bounds.push(@bound_at(calls.edge, calls.runs.start))
    bounds.push(@bound_at(calls.edge, calls.runs.end))
  }

  bounds
}

inline fn Searcher.bound_at<S: Source>(edit self, edge: u32, run: Size) -> Bound {
  claim every stored: Stored {
    if succeeds and @reads(stored) { (old self).reads(stored) and result.is_at(stored, edge, run) }
  }

  shelf = @catalog.shelf_of(edge).rows
  row = @catalog.columns.run_start.get(run, edit @source)
  if not (shelf.start <= row <= shelf.end) { fail Unreadable.inconsistent }
  Bound { edge, row: row - shelf.start }
}

simd fn Searcher.find_subtotals<S: Source>(edit self, edit bounds: [Bound]) {
  claim every stored: Stored {
    if succeeds and @reads(stored) {
      (old self).reads(stored)
        and every at, bound in bounds { bound.adds_subtotal(stored, (old bounds)[at]) }
    }
  }

  var searches = bounds.map(bound => {
    possible = @possible_subtotals(bound.edge, bound.row / page_rows)
    Search { least: bound.row / page_rows, start: possible.start, size: possible.size() }
  })

  spec asked = searches
  prove every stored: Stored {
    every at, bound in bounds {
      not @reads(stored) or bound.seeks_subtotal(stored, asked[at])
    }
  }

  @catalog.columns.subtotal_page.search_each(edit searches, edit @source)
  spec searched = self
  for at in 0..bounds.size {
    invariant bounds[at..] == (old bounds)[at..]
    invariant every stored: Stored {
      if @reads(stored) {
        searched.reads(stored)
          and every done in 0..at { bounds[done].adds_subtotal(stored, (old bounds)[done]) }
      }
    }

    edit bound = bounds[at]
    bound.subtotal = @subtotal_at(searches[at].start, bound.edge, bound.row / page_rows)
    prove every stored: Stored {
      if @reads(stored) and bound.is_placed(stored) { bound.has_subtotal(stored) }
    } by {
      subtotal_is_found(stored, bound, asked[at])
    }
  }
}

const lookahead = 8
const cache_line_bytes = 64

// A bound is counted from the nearer end of its page.
simd fn Searcher.count_nodes<S: Source>(edit self, edit bounds: [Bound]) {
  claim every stored: Stored {
    if succeeds and @reads(stored) {
      (old self).reads(stored)
        and every at, bound in bounds { bound.adds_nodes(stored, (old bounds)[at]) }
    }
  }

  catalog = @catalog
  for bound in bounds {
    catalog.columns.nodes_before.prefetch(bound.subtotal.at, @source)
    catalog.columns.failures_before.prefetch(bound.subtotal.at, @source)
  }

  for at in 0..bounds.size {
    invariant every stored: Stored {
      if @reads(stored) {
        (old self).reads(stored)
          and every done in 0..at { bounds[done].adds_total(stored, (old bounds)[done]) }
      }
    }

    edit bound = bounds[at]
    bound.nodes =
      catalog.columns.nodes_before.get(bound.subtotal.at + Int(bound.is_late()), edit @source)
  }

  for at in 0..bounds.size {
    invariant every stored: Stored {
      if @reads(stored) {
        (old self).reads(stored) and every other, was in old bounds {
          if other < at {
            bounds[other].adds_nodes(stored, was)
          } else {
            bounds[other].adds_total(stored, was)
          }
        }
      }
    }

    if bounds.get(at + lookahead) is some(later) {
      later_shelf = catalog.shelf_of(later.edge)
      soon = later_shelf.bytes_of(later.rows_to_scan(later_shelf))
      for line in soon.start..soon.end + cache_line_bytes by cache_line_bytes {
        @source.prefetch(line)
      }
    }

    edit bound = bounds[at]
    count = @scan(bound.edge, bound.rows_to_scan(catalog.shelf_of(bound.edge)))
    bound.nodes = Size.of(bound.nodes + if bound.is_late() { -count } else { count })
      else fail Unreadable.inconsistent
    prove every stored: Stored {
      if @reads(stored) and bound.has_subtotal(stored) { bound.has_nodes(stored) }
    } by {
      nodes_are_counted(stored, bound)
    }
  }
}

// Counts the calls along an edge in some of its shelf's rows.
inline fn Searcher.scan<S: Source>(edit self, edge: u32, rows: Span) -> Size {
  claim every stored: Stored {
    if succeeds and @reads(stored) {
      (old self).reads(stored) and result == stored.calls_between(edge, rows.start, rows.end)
    }
  }

  (shelf, kind) = (@catalog.shelf_of(edge), Kind.call(@catalog.graph.places[edge]))
  (bytes, first) = (shelf.bytes_of(rows), rows.start % planes.block_rows)
  @source.view(bytes.start, bytes.size(), blocks => {
    proof view_counts_alone(shelf, blocks, kind, rows)
    shelf.layout.count(blocks, kind, first, first + rows.size())
  })
}

inline fn Bound.is_late(self) -> Bool { @subtotal.is_for_page & (@row % page_rows > page_rows / 2) }

inline fn Bound.rows_to_scan(self, shelf: Shelf) -> Span {
  page_start = @row - @row % page_rows
  page_end = min(page_start + page_rows, shelf.rows.size())
  other = if @is_late() { page_end } else if @subtotal.is_for_page { page_start } else { @row }
  Span { start: min(@row, other), end: max(@row, other) }
}

simd fn Searcher.count_failures<S: Source>(edit self, edit bounds: [Bound]) {
  claim every stored: Stored {
    if succeeds and @reads(stored) {
      (old self).reads(stored)
        and every at, bound in bounds { bound.adds_failures(stored, (old bounds)[at]) }
    }
  }

  var searches = List<Search>()
  searches.reserve_exact(bounds.size)
  for at, bound in bounds {
    invariant searches.size == at
    invariant every stored: Stored {
      if @reads(stored) {
        (old self).reads(stored)
          and every done in 0..at { bounds[done].seeks_failure(stored, searches[done]) }
      }
    }

    subtotals = Span {
      start: bound.subtotal.at,
      end: bound.subtotal.at + Int(bound.subtotal.is_for_page),
    }

    failures = @totals(@catalog.columns.failures_before, subtotals)
    searches.push(Search {
      least: bound.row % page_rows,
      start: failures.start,
      size: failures.size(),
    })
  }

  spec asked = searches
  @catalog.columns.failed_row.search_each(edit searches, edit @source)
  for at, edit bound in bounds { bound.failures = searches[at].start }

  prove every stored: Stored {
    every at, bound in bounds {
      if @reads(stored) and bound.has_subtotal(stored) { bound.has_failures(stored) }
    }
  } by {
    failures_are_counted(stored, bound, asked[at])
  }
}

inline fn checked_span(start: Size, end: Size) -> Span {
  if end < start { fail Unreadable.inconsistent }
  Span { start, end }
}

inline fn checked_stretch(nodes: Span, failures: Span) -> Stretch {
  if failures.size() > nodes.size() { fail Unreadable.inconsistent }
  Stretch { nodes, failures }
}
