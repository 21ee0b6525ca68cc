// Why each step of a search keeps just the runs that are under the chain so far.
part of search

import ../../rows { Edge }

spec fn are_under(stored: Stored, start: Int, end: Int, chain: [u32], count: Int) -> Bool {
  every run: Size { (start <= run < end) == stored.is_under(run, chain, count) }
}

spec fn is_edge(catalog: Catalog, edge: Int, chain: [u32], step: Int) -> Bool {
  0 < step < chain.size
    and catalog.graph.edges.get(edge) == Edge { caller: chain[step - 1], callee: chain[step] }
}

// Each chain has been found, has been ruled out, or is one of those that are `going_on`.
spec fn is_settled(stored: Stored, chains: [[u32]], finished: [Found], going_on: [Size]) -> Bool {
  (every found in finished {
    found.chain < chains.size and are_all(stored, [found.calls], chains[found.chain])
  })
    and every at, chain in chains {
      chain.size < 2
        or going_on.has(at)
        or finished.any(found => found.chain == at)
        or are_all(stored, [], chain)
    }
}

spec fn has_reached(
  stored: Stored,
  chains: [[u32]],
  step: Int,
  reached: [(Size, Span)],
  finished: [Found],
) -> Bool {
  is_settled(stored, chains, finished, reached.map(one => one.0)) and every (at, runs) in reached {
    at < chains.size
      and step < chains[at].size
      and are_under(stored, runs.start, runs.end, chains[at], step)
  }
}

// The two searches look among the next edge's runs, for the ends of those under the chain so far.
spec fn look_below(stored: Stored, low: Search, high: Search, chain: [u32], step: Int) -> Bool {
  opaque

  first_run = stored.catalog.first_run
  are_under(stored, low.least, high.least, chain, step)
    and (high.start, high.size) == (low.start, low.size)
    and any edge in 0..stored.catalog.graph.edges.size {
      is_edge(stored.catalog, edge, chain, step)
        and low.start == first_run[edge]
        and low.start + low.size == first_run[edge + 1]
    }
}

spec fn is_planned(
  stored: Stored,
  chains: [[u32]],
  step: Int,
  going_on: [Size],
  searches: [Search],
) -> Bool {
  searches.size == 2 * going_on.size and every at, chain in going_on {
    chain < chains.size
      and step + 1 < chains[chain].size
      and look_below(stored, searches[2 * at], searches[2 * at + 1], chains[chain], step)
  }
}

// A run that's under one more service is below the edge to that service.
proof fn below_an_edge(stored: Stored, run: Int, chain: [u32], step: Int) {
  require stored.has_sorted_runs(), not chain.has(top), 0 < step < chain.size
  claim stored.is_under(run, chain, step + 1)
    == (stored.is_under(stored.run_above(run), chain, step)
      and any edge in 0..stored.catalog.graph.edges.size {
        is_edge(stored.catalog, edge, chain, step) and stored.catalog.is_below(run, edge)
      })
}

proof fn nothing_further(stored: Stored, chain: [u32], step: Int) {
  require 0 < step < chain.size, are_under(stored, 0, 0, chain, step)
  decreases chain.size - step
  claim are_all(stored, [], chain)

  if step + 1 < chain.size { nothing_further(stored, chain, step + 1) }
}

// A chain can only end along the edge between its last two services.
proof fn last_edge(stored: Stored, chain: [u32]) {
  require chain.size > 1
  claim every edge in 0..stored.catalog.graph.edges.size {
    every run: Size {
      stored.ends_at(chain, edge, run)
        == (is_edge(stored.catalog, edge, chain, chain.size - 1)
          and stored.is_under(run, chain, chain.size - 1))
    }
  }
}

// What becomes of a chain that has no runs left, has no next edge, or is at its last.
spec fn ends_rightly(stored: Stored, chain: [u32], step: Int, runs: Span) -> Bool {
  if stored.has_sorted_runs()
      and 0 < step < chain.size
      and are_under(stored, runs.start, runs.end, chain, step) {
    has_edge = stored.catalog.graph.edges.has(Edge { caller: chain[step - 1], callee: chain[step] })
    (runs.size() > 0 and has_edge or are_all(stored, [], chain)) and every edge: u32 {
      if step + 1 == chain.size and is_edge(stored.catalog, edge, chain, step) {
        are_all(stored, [Calls { edge, runs }], chain)
      }
    }
  }
}

proof fn how_it_ends(stored: Stored, chain: [u32], step: Int, runs: Span) {
  require stored.has_sorted_runs(), not chain.has(top), 0 < step < chain.size
  require are_under(stored, runs.start, runs.end, chain, step)
  claim ends_rightly(stored, chain, step, runs)

  has_edge = stored.catalog.graph.edges.has(Edge { caller: chain[step - 1], callee: chain[step] })
  last_edge(stored, chain)
  if runs.size() == 0 { nothing_further(stored, chain, step) }
  if not has_edge and step + 1 < chain.size {
    prove every run: Size { not stored.is_under(run, chain, step + 1) } by {
      below_an_edge(stored, run, chain, step)
    }

    nothing_further(stored, chain, step + 1)
  }
}

proof fn one_step(stored: Stored, low: Search, high: Search, chain: [u32], step: Int, runs: Span) {
  spec above = stored.catalog.columns.run_above

  require stored.has_sorted_runs(), not chain.has(top), look_below(stored, low, high, chain, step)
  require above.splits_at(stored.file, low.least, low.start, low.start + low.size, runs.start, 0)
  require above.splits_at(stored.file, high.least, high.start, high.start + high.size, runs.end, 0)

  claim are_under(stored, runs.start, runs.end, chain, step + 1)

  prove every run: Size { runs.has(run) == stored.is_under(run, chain, step + 1) } by {
    below_an_edge(stored, run, chain, step)
  }
}
