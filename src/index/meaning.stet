// What an index says, worked out the slow way. Only claims use this.
import ../rows { Edge, top }
import ../tallies { Tally }
import ./catalog { Catalog, Shelf }

// An index's catalog, with all the bytes of its file.
pub spec data Stored { catalog: Catalog, file: List<u8> }

pub spec fn Stored.gives(self, chain: [u32], tally: Tally) -> Bool {
  tally.count == @occurrences(chain, false) and tally.failures == @occurrences(chain, true)
}

// Visits every run for every edge, and counts the calls at which the chain ends.
pub spec fn Stored.occurrences(self, chain: [u32], only_failed: Bool) -> Int {
  opaque

  range_list(0, @catalog.graph.edges.size)
    .sum(edge => @along(chain, edge, @catalog.run_count(), only_failed))
}

pub spec fn Stored.along(self, chain: [u32], edge: Int, run_count: Int, only_failed: Bool) -> Int {
  range_list(0, run_count).sum(run => if @ends_at(chain, edge, run) {
    @in_runs(edge, run, run + 1, only_failed)
  } else {
    0
  })
}

// Whether a chain ends at the calls that a run has along an edge.
pub spec fn Stored.ends_at(self, chain: [u32], edge: Int, run: Int) -> Bool {
  @catalog.graph.edges.get(edge) is some(Edge { caller, callee })
    and chain.last() == callee
    and @was_made_by(run, caller)
    and @is_under(run, chain, chain.size - 1)
}

// Whether a run's calls were made by the last of a chain's first few services, which was directly
// called by the one before it, and so on.
pub spec fn Stored.is_under(self, run: Int, chain: [u32], count: Int) -> Bool {
  decreases count

  if not (0 < count <= chain.size) { return true }
  @was_made_by(run, chain[count - 1]) and @is_under(@run_above(run), chain, count - 1)
}

pub spec fn Stored.was_made_by(self, run: Int, service: u32) -> Bool {
  if service == top { return run == 0 }
  any number, edge in @catalog.graph.edges {
    edge.callee == service and @catalog.is_below(run, number)
  }
}

// How many calls were made along an edge in the runs `start..end`, or how many of those failed.
pub spec fn Stored.in_runs(self, edge: Int, start: Int, end: Int, only_failed: Bool) -> Int {
  (from, to) = (@first_row(edge, start), @first_row(edge, end))
  if only_failed {
    @failures_before(edge, to) - @failures_before(edge, from)
  } else {
    @calls_before(edge, to) - @calls_before(edge, from)
  }
}

// Rows count from the first on the shelf of the edge's caller.
pub spec fn Stored.first_row(self, edge: Int, run: Int) -> Int {
  @catalog.columns.run_start.number(@file, run) - (@shelf_of(edge)?.rows.start else 0)
}

pub spec fn Stored.calls_before(self, edge: Int, row: Int) -> Int { @calls_between(edge, 0, row) }

// This looks at each row's label, and at no total.
pub spec fn Stored.calls_between(self, edge: Int, start: Int, end: Int) -> Int {
  shelf = @shelf_of(edge) else return 0
  shelf.layout.rows_of_kind(@bytes_from(shelf.at), :call(@catalog.graph.places[edge]), start, end)
}

// This looks at every failure that's listed for the edge.
pub spec fn Stored.failures_before(self, edge: Int, row: Int) -> Int {
  range_list(@first_subtotal(edge), @first_subtotal(edge + 1))
    .sum(subtotal => @failures_in(subtotal, row))
}

pub spec fn Stored.failures_in(self, subtotal: Int, before_row: Int) -> Int {
  range_list(@first_failure(subtotal), @first_failure(subtotal + 1))
    .count(failure => @row_of(subtotal, failure) < before_row)
}

pub spec fn Stored.row_of(self, subtotal: Int, failure: Int) -> Int {
  2048 * @page_of(subtotal) + @catalog.columns.failed_row.number(@file, failure)
}

// In a *sound* index, the directories agree with the shelves.
pub spec fn Stored.is_sound(self) -> Bool {
  @has_sorted_runs() and @has_true_subtotals() and @has_every_row_in_a_run()
}

pub spec fn Stored.has_every_row_in_a_run(self) -> Bool {
  opaque

  every number, edge in @catalog.graph.edges {
    (runs, rows) = (@catalog.run_count(), @row_count(number))
    @along([edge.callee], number, runs, false) == @calls_before(number, rows)
      and @along([edge.callee], number, runs, true) == @failures_before(number, rows)
  }
}

// An edge's runs hang from its caller's, in their order.
pub spec fn Stored.has_sorted_runs(self) -> Bool {
  opaque

  every number, edge in @catalog.graph.edges {
    (start, end) = (@catalog.first_run[number], @catalog.first_run[number + 1])
    @catalog.columns.run_above.ascends(@file, start, end)
      and every run in start..end { @was_made_by(@run_above(run), edge.caller) }
  }
}

pub spec fn Stored.has_true_subtotals(self) -> Bool {
  opaque

  every edge in 0..@catalog.graph.edges.size {
    @has_pages_in_order(edge) and @has_true_totals(edge) and @has_failures_in_order(edge)
  }
}

pub spec fn Stored.has_pages_in_order(self, edge: Int) -> Bool {
  every later in @first_subtotal(edge)..@first_subtotal(edge + 1) {
    0 <= 2048 * @page_of(later) < @row_count(edge)
      and every earlier in @first_subtotal(edge)..later {
        @page_of(later) - @page_of(earlier) >= later - earlier
      }
  }
}

// The totals are right at both ends of each subtotal's page, and at the end of the shelf.
pub spec fn Stored.has_true_totals(self, edge: Int) -> Bool {
  (first, end, rows) = (@first_subtotal(edge), @first_subtotal(edge + 1), @row_count(edge))
  earlier = @nodes_before(first)
  @nodes_before(end) == earlier + @calls_before(edge, rows) and every subtotal in first..end {
    start = 2048 * @page_of(subtotal)
    @nodes_before(subtotal) == earlier + @calls_before(edge, start)
      and @nodes_before(subtotal + 1) == earlier + @calls_before(edge, min(start + 2048, rows))
  }
}

pub spec fn Stored.has_failures_in_order(self, edge: Int) -> Bool {
  (first, end) = (@first_subtotal(edge), @first_subtotal(edge + 1))
  @catalog.columns.failures_before.ascends(@file, first, end + 1) and every subtotal in first..end {
    (from, to, start) =
      (@first_failure(subtotal), @first_failure(subtotal + 1), 2048 * @page_of(subtotal))
    @catalog.columns.failed_row.ascends(@file, from, to) and every failure in from..to {
      start <= @row_of(subtotal, failure) < min(start + 2048, @row_count(edge))
    }
  }
}

// The rest are short names for what's in the catalog and the columns.

spec fn Stored.shelf_of(self, edge: Int) -> Shelf? {
  @catalog.shelves.get((try @catalog.graph.edges.get(edge)).caller)
}

pub spec fn Stored.row_count(self, edge: Int) -> Int { @shelf_of(edge)?.rows.size() else 0 }

pub spec fn Stored.bytes_from(self, at: Size) -> [u8] { @file[min(at, @file.size)..] }

pub spec fn Stored.first_subtotal(self, edge: Int) -> Int {
  @catalog.first_subtotal.get(edge) else 0
}

pub spec fn Stored.page_of(self, subtotal: Int) -> Int {
  @catalog.columns.subtotal_page.number(@file, subtotal)
}

pub spec fn Stored.nodes_before(self, subtotal: Int) -> Int {
  @catalog.columns.nodes_before.number(@file, subtotal)
}

pub spec fn Stored.first_failure(self, subtotal: Int) -> Int {
  @catalog.columns.failures_before.number(@file, subtotal)
}

pub spec fn Stored.run_above(self, run: Int) -> Int {
  @catalog.columns.run_above.number(@file, run)
}
