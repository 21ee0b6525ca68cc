// Why a directory's total, and a scan of part of one page, count all the rows before a bound.
part of search

spec fn is_subtotal(stored: Stored, edge: Int, page: Int, subtotal: SubtotalFor) -> Bool {
  (first, end) = (stored.first_subtotal(edge), stored.first_subtotal(edge + 1))
  first <= subtotal.at <= end
    and (every at in first..end { (at < subtotal.at) == (stored.page_of(at) < page) })
    and subtotal.is_for_page == (subtotal.at < end and stored.page_of(subtotal.at) == page)
}

spec fn Bound.is_placed(self, stored: Stored) -> Bool {
  @edge < stored.catalog.graph.edges.size and @row <= stored.row_count(@edge)
}

spec fn Bound.has_subtotal(self, stored: Stored) -> Bool {
  @is_placed(stored) and is_subtotal(stored, @edge, @row / 2048, @subtotal)
}

spec fn Bound.has_nodes(self, stored: Stored) -> Bool {
  @nodes == stored.nodes_before(stored.first_subtotal(@edge)) + stored.calls_before(@edge, @row)
}

spec fn Bound.has_failures(self, stored: Stored) -> Bool {
  @failures
    == stored.first_failure(stored.first_subtotal(@edge)) + stored.failures_before(@edge, @row)
}

spec fn Bound.is_at(self, stored: Stored, edge: Int, run: Int) -> Bool {
  @is_placed(stored) and @edge == edge and @row == stored.first_row(edge, run)
}

spec fn are_bounds(stored: Stored, bounds: [Bound], found: [Calls]) -> Bool {
  bounds.size == 2 * found.size and every at, calls in found {
    bounds[2 * at].is_at(stored, calls.edge, calls.runs.start)
      and bounds[2 * at + 1].is_at(stored, calls.edge, calls.runs.end)
  }
}

// Each pass fills in one field of a bound, and leaves the others as they were.
spec fn Bound.adds_subtotal(self, stored: Stored, was: Bound) -> Bool {
  self == Bound { ..was, subtotal: @subtotal }
    and (not was.is_placed(stored) or @has_subtotal(stored))
}

spec fn Bound.adds_total(self, stored: Stored, was: Bound) -> Bool {
  self == Bound { ..was, nodes: @nodes }
    and @nodes == stored.nodes_before(@subtotal.at + Int(@is_late()))
}

spec fn Bound.adds_nodes(self, stored: Stored, was: Bound) -> Bool {
  self == Bound { ..was, nodes: @nodes } and (not was.has_subtotal(stored) or @has_nodes(stored))
}

spec fn Bound.adds_failures(self, stored: Stored, was: Bound) -> Bool {
  self == Bound { ..was, failures: @failures }
    and (not was.has_subtotal(stored) or @has_failures(stored))
}

// The search is among all the subtotals that could be the page's.
spec fn Bound.seeks_subtotal(self, stored: Stored, search: Search) -> Bool {
  (first, end, page) = (stored.first_subtotal(@edge), stored.first_subtotal(@edge + 1), @row / 2048)
  missing = (stored.row_count(@edge) + 2047) / 2048 - (end - first)
  search.least == page
    and search.start == first + max(page - missing, 0)
    and search.start + search.size == min(first + page, end)
}

proof fn subtotal_is_found(stored: Stored, bound: Bound, asked: Search) {
  spec (pages, at) = (stored.catalog.columns.subtotal_page, bound.subtotal.at)

  require stored.has_true_subtotals(), bound.is_placed(stored), bound.seeks_subtotal(stored, asked)
  require pages.splits_at(stored.file, asked.least, asked.start, asked.start + asked.size, at, 0)
  require bound.subtotal.is_for_page
    == (at < stored.first_subtotal(bound.edge + 1) and stored.page_of(at) == asked.least)

  claim bound.has_subtotal(stored)

  unfold stored.has_true_subtotals()
}

proof fn calls_grow(stored: Stored, edge: Int, row: Int, later: Int) {
  require 0 <= edge < stored.catalog.graph.edges.size, 0 <= row <= later
  claim stored.calls_before(edge, later)
    == stored.calls_before(edge, row) + stored.calls_between(edge, row, later)
  claim stored.calls_between(edge, row, later) >= 0
}

proof fn view_counts_alone(shelf: Shelf, view: [u8], kind: Kind, rows: Span) {
  spec (layout, block, first) = (shelf.layout, rows.start / 64, rows.start % 64)
  claim every stored: Stored {
    if appears_at(stored.file, view, shelf.at + block * layout.block_bytes())
        and view.size
          == (rows.end + 63) / 64 * layout.block_bytes() - block * layout.block_bytes() {
      layout.rows_of_kind(view, kind, first, first + rows.size())
        == layout.rows_of_kind(stored.bytes_from(shelf.at), kind, rows.start, rows.end)
    }
  } by {
    planes.blocks_count_alone(
      layout,
      stored.bytes_from(shelf.at),
      view,
      block,
      kind,
      first,
      first + rows.size(),
    )
  }
}

// A page with no subtotal has none of the edge's calls, since the totals on both sides are equal.
proof fn nodes_are_counted(stored: Stored, bound: Bound) {
  spec (edge, row, subtotal) = (bound.edge, bound.row, bound.subtotal.at)
  spec (first, end) = (stored.first_subtotal(edge), stored.first_subtotal(edge + 1))
  spec (page_start, rows) = (row - row % 2048, stored.row_count(edge))
  spec nodes = stored.nodes_before(first) + stored.calls_before(edge, row)

  require stored.has_true_subtotals(), bound.has_subtotal(stored)

  claim if bound.subtotal.is_for_page {
    nodes == stored.nodes_before(subtotal) + stored.calls_between(edge, page_start, row)
      and nodes
        == stored.nodes_before(subtotal + 1)
          - stored.calls_between(edge, row, min(page_start + 2048, rows))
  } else {
    nodes == stored.nodes_before(subtotal)
  }

  prove stored.has_pages_in_order(edge) and stored.has_true_totals(edge)
  if not bound.subtotal.is_for_page {
    calls_grow(
      stored,
      edge,
      if subtotal == first { 0 } else { 2048 * stored.page_of(subtotal - 1) + 2048 },
      row,
    )
    calls_grow(
      stored,
      edge,
      row,
      if subtotal == end { rows } else { 2048 * stored.page_of(subtotal) },
    )
  }
}

spec fn Bound.seeks_failure(self, stored: Stored, search: Search) -> Bool {
  search.least == @row % 2048
    and search.start == stored.first_failure(@subtotal.at)
    and search.start + search.size
      == stored.first_failure(@subtotal.at + Int(@subtotal.is_for_page))
}

proof fn failures_are_counted(stored: Stored, bound: Bound, asked: Search) {
  require stored.has_true_subtotals(),
    bound.has_subtotal(stored),
    bound.seeks_failure(stored, asked)
  require stored.catalog.columns.failed_row.splits_at(
    stored.file,
    asked.least,
    asked.start,
    asked.start + asked.size,
    bound.failures,
    0,
  )
  claim bound.has_failures(stored)

  (first, end) = (stored.first_subtotal(bound.edge), stored.first_subtotal(bound.edge + 1))

  failures_up_to(stored, bound.edge, end, bound.row, bound.failures)
}

// A subtotal's failures are before the row just if their positions are before `split`.
spec fn is_split(stored: Stored, subtotal: Int, row: Int, split: Int) -> Bool {
  every failure in stored.first_failure(subtotal)..stored.first_failure(subtotal + 1) {
    (stored.row_of(subtotal, failure) < row) == (failure < split)
  }
}

proof fn failures_up_to(stored: Stored, edge: Int, end: Int, row: Int, split: Int) {
  spec first = stored.first_subtotal(edge)

  require stored.has_failures_in_order(edge), first <= end <= stored.first_subtotal(edge + 1)
  require stored.first_failure(first) <= split,
    every subtotal in first..end { is_split(stored, subtotal, row, split) }
  decreases end - first

  claim range_list(first, end).sum(subtotal => stored.failures_in(subtotal, row))
    == min(split, stored.first_failure(end)) - stored.first_failure(first)

  if first < end {
    failures_up_to(stored, edge, end - 1, row, split)
    start = stored.first_failure(end - 1)
    prove is_split(stored, end - 1, row, split)
    prove every stop in start..stored.first_failure(end) + 1 {
      range_list(start, stop).count(failure => stored.row_of(end - 1, failure) < row)
        == min(split, stop) - min(split, start)
    }
  }
}
