// What an index says, worked out the slow way. Only claims use this.
import ../rows { Edge, top }
import ./catalog { Catalog }

// An index's catalog, with all the bytes of its file.
pub spec data Stored { catalog: Catalog, file: List<u8> }

// Whether a chain ends at the calls that a run has along an edge.
pub spec fn Stored.ends_at(self, chain: [u32], edge: Int, run: Int) -> Bool {
  @catalog.graph.edges.get(edge) is some(Edge { caller, callee })
    and chain.last() == callee
    and @was_made_by(run, caller)
    and @is_under(run, chain, chain.size - 1)
}

// Whether a run's calls were made by the last of a chain's first few services, which was directly
// called by the one before it, and so on.
pub spec fn Stored.is_under(self, run: Int, chain: [u32], count: Int) -> Bool {
  decreases count

  if not (0 < count <= chain.size) { return true }
  @was_made_by(run, chain[count - 1]) and @is_under(@run_above(run), chain, count - 1)
}

pub spec fn Stored.was_made_by(self, run: Int, service: u32) -> Bool {
  if service == top { return run == 0 }
  any number, edge in @catalog.graph.edges {
    edge.callee == service and @catalog.is_below(run, number)
  }
}

pub spec fn Stored.run_above(self, run: Int) -> Int {
  @catalog.columns.run_above.number(@file, run)
}

// An edge's runs hang from its caller's, in their order.
pub spec fn Stored.has_sorted_runs(self) -> Bool {
  opaque

  every number, edge in @catalog.graph.edges {
    (start, end) = (@catalog.first_run[number], @catalog.first_run[number + 1])
    @catalog.columns.run_above.ascends(@file, start, end)
      and every run in start..end { @was_made_by(@run_above(run), edge.caller) }
  }
}
