// Why the stretches that a search finds add up to a visit to every run.
part of search

proof fn runs_add_up(
  stored: Stored,
  chain: [u32],
  edge: Int,
  runs: Span,
  end: Int,
  only_failed: Bool,
) {
  require 0 <= end, every run in 0..end { stored.ends_at(chain, edge, run) == runs.has(run) }
  decreases end
  claim stored.along(chain, edge, end, only_failed)
    == stored.in_runs(edge, min(runs.start, end), min(runs.end, end), only_failed)

  if end > 0 { runs_add_up(stored, chain, edge, runs, end - 1, only_failed) }
}

proof fn edges_add_up(stored: Stored, chain: [u32], found: [Calls], end: Int, only_failed: Bool) {
  spec first = found.first()?.edge else 0
  spec run_count = stored.catalog.run_count()

  require are_all(stored, found, chain), 0 <= end <= stored.catalog.graph.edges.size
  decreases end

  claim range_list(0, end).sum(edge => stored.along(chain, edge, run_count, only_failed))
    == amount_in(stored, found[..(end - first).clamp(0, found.size)], only_failed)

  if end > 0 {
    edge = end - 1
    edges_add_up(stored, chain, found, edge, only_failed)
    runs = found.get(edge - first)?.runs else Span { start: 0, end: 0 }
    prove every run: Size { stored.ends_at(chain, edge, run) == runs.has(run) }
    runs_add_up(stored, chain, edge, runs, run_count, only_failed)
    if runs.size() > 0 { prove stored.ends_at(chain, edge, runs.end - 1) }
  }
}

proof fn found_add_up(stored: Stored, chain: [u32], found: [Calls]) {
  require are_all(stored, found, chain)
  claim stored.occurrences(chain, false) == amount_in(stored, found, false)
  claim stored.occurrences(chain, true) == amount_in(stored, found, true)

  edges_add_up(stored, chain, found, stored.catalog.graph.edges.size, false)

  // Failures add up in the same way.
  edges_add_up(stored, chain, found, stored.catalog.graph.edges.size, true)
  prove found.is_empty() or found[found.size - 1].edge < stored.catalog.graph.edges.size
}

// A service by itself occurs in every row of every edge into it, and those are side by side.
proof fn service_adds_up(stored: Stored, service: u32, edges: Span, end: Int) {
  spec run_count = stored.catalog.run_count()
  spec (from, to) =
    (stored.first_subtotal(edges.start), stored.first_subtotal(end.clamp(edges.start, edges.end)))

  require stored.is_sound(), 0 <= end <= stored.catalog.graph.edges.size
  require every number, edge in stored.catalog.graph.edges {
    edges.has(number) == (edge.callee == service)
  }

  decreases end

  claim range_list(0, end).sum(edge => stored.along([service], edge, run_count, false))
    == stored.nodes_before(to) - stored.nodes_before(from)
  claim range_list(0, end).sum(edge => stored.along([service], edge, run_count, true))
    == stored.first_failure(to) - stored.first_failure(from)

  if end > 0 {
    edge = end - 1
    service_adds_up(stored, service, edges, edge)
    if edges.has(edge) {
      unfold stored.has_every_row_in_a_run()
      whole_edge(stored, edge)
    } else {
      runs_add_up(stored, [service], edge, Span { start: 0, end: 0 }, run_count, false)
      runs_add_up(stored, [service], edge, Span { start: 0, end: 0 }, run_count, true)
    }
  }
}

proof fn whole_edge(stored: Stored, edge: Int) {
  spec (first, end, rows) =
    (stored.first_subtotal(edge), stored.first_subtotal(edge + 1), stored.row_count(edge))

  require stored.has_true_subtotals(), 0 <= edge < stored.catalog.graph.edges.size

  claim stored.calls_before(edge, rows) == stored.nodes_before(end) - stored.nodes_before(first)
  claim stored.failures_before(edge, rows)
    == stored.first_failure(end) - stored.first_failure(first)

  unfold stored.has_true_subtotals()

  failures_up_to(stored, edge, end, rows, stored.first_failure(end))
}

// Each chain that was found has its stretch's tally, and the rest have none.
spec fn are_filled(tallies: [Tally], found: [Found], stretches: [Stretch]) -> Bool {
  found.size <= stretches.size and every chain, tally in tallies {
    (any at, one in found { one.chain == chain and tally == stretches[at].tally() })
      or (tally == Tally {} and every one in found { one.chain != chain })
  }
}

proof fn filled_rightly(
  stored: Stored,
  chains: [[u32]],
  chain: Int,
  found: [Found],
  stretches: [Stretch],
  tallies: [Tally],
) {
  require 0 <= chain < chains.size == tallies.size,
    chains[chain].size > 1,
    found.size == stretches.size
  require is_settled(stored, chains, found, []), are_filled(tallies, found, stretches)
  require every at, one in found { stretches[at].counts(stored, one.calls) }
  claim stored.gives(chains[chain], tallies[chain])

  if are_all(stored, [], chains[chain]) { found_add_up(stored, chains[chain], []) }
  prove every at, one in found { stored.gives(chains[one.chain], stretches[at].tally()) } by {
    found_add_up(stored, chains[one.chain], [one.calls])
  }
}
