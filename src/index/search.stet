// The steps that move around in the transform. A row's number counts from the start of its shelf.
//
// Only the catalog was checked against itself, so a number from a column may be forged. One that's
// out of range is a failure.
part stretches, climbing, scanning, failures, proofs/finding, proofs/counting, proofs/totals

import ../format { Unreadable }
import ../rows { top }
import ../span { Span }
import ./catalog { Catalog, Shelf, page_rows }
import ./columns { Column, Search }
import ./meaning { Stored }
import ./planes { Kind }
import ./source { Source }

pub data Searcher<S: Source> { catalog: read Catalog, source: S }

// Whether this is a sound index with the searcher's catalog, and agrees with all that the searcher
// has read so far.
pub spec fn Searcher.reads<S: Source>(self, stored: Stored) -> Bool {
  stored.is_sound()
    and identical(@catalog, stored.catalog)
    and stored.file.size <= 1 << 48
    and @source.holds(stored.file)
}

// If the edge isn't in a page, the next subtotal stands for every row there.
type SubtotalFor { at: Size, is_for_page: Bool }

inline fn Searcher.subtotal_for<S: Source>(edit self, edge: u32, row: Size) -> SubtotalFor {
  page = row / page_rows
  at = @catalog.columns.subtotal_page.first_at_least(
    page,
    @possible_subtotals(edge, page),
    edit @source,
  )
  @subtotal_at(at, edge, page)
}

// A page's subtotal is only out of step with it by the pages that the edge isn't in.
inline fn Searcher.possible_subtotals<S: Source>(self, edge: u32, page: Size) -> Span {
  all = @catalog.subtotals_of(edge)
  missing = @catalog.shelf_of(edge).pages.size() - all.size()
  Span { start: all.start + max(page - missing, 0), end: min(all.start + page, all.end) }
}

inline fn Searcher.subtotal_at<S: Source>(
  edit self,
  at: Size,
  edge: u32,
  page: Size,
) -> SubtotalFor {
  is_inside = at < @catalog.subtotals_of(edge).end
  SubtotalFor {
    at,
    is_for_page: is_inside and @catalog.columns.subtotal_page.get(at, edit @source) == page,
  }
}

// Adds the rows of a kind that come before `row` in its page to that page's number in `totals`.
inline fn Searcher.rank<S: Source>(
  edit self,
  shelf: Shelf,
  kind: Kind,
  row: Size,
  totals: Column,
  subtotal: SubtotalFor,
) -> Size {
  before = totals.get(subtotal.at, edit @source)
  if not subtotal.is_for_page { return before }
  before
    + @in_page(shelf, row / page_rows, page => shelf.layout.count(page, kind, 0, row % page_rows))
}

inline fn Searcher.in_page<S: Source, T: Owned>(
  edit self,
  shelf: Shelf,
  page: Size,
  look: fn([u8]) -> T,
) -> T {
  if page >= shelf.pages.size() { fail Unreadable.inconsistent }
  end = min((page + 1) * page_rows, shelf.rows.size())
  bytes = shelf.bytes_of(Span { start: page * page_rows, end })
  @source.view(bytes.start, bytes.size(), look)
}

// Returns the last position in the span whose total is at most `number`, and what's left over.
fn Searcher.locate<S: Source>(edit self, totals: Column, span: Span, number: Size) -> (Size, Size) {
  after = totals.first_at_least(number + 1, span, edit @source)
  if after == span.start { fail Unreadable.inconsistent }
  (
    after - 1,
    Size.of(number - totals.get(after - 1, edit @source)) else fail Unreadable.inconsistent,
  )
}

fn Searcher.select<S: Source>(
  edit self,
  shelf: Shelf,
  kind: Kind,
  page: Size,
  earlier: Size,
) -> Size {
  found = @in_page(shelf, page, bytes => shelf.layout.find(bytes, kind, earlier))
  row = page * page_rows + (found else fail Unreadable.inconsistent)
  if row >= shelf.rows.size() { fail Unreadable.inconsistent }
  row
}

// One call, by where its row is.
pub data Call { caller: u32, row: Size }

fn Searcher.select_along<S: Source>(
  edit self,
  edge: u32,
  kind: Kind,
  totals: Column,
  number: Size,
) -> Call {
  catalog = @catalog
  (subtotal, earlier) = @locate(totals, catalog.subtotals_of(edge), number)
  page = catalog.columns.subtotal_page.get(subtotal, edit @source)
  Call {
    caller: catalog.graph.edges[edge].caller,
    row: @select(catalog.shelf_of(edge), kind, page, earlier),
  }
}

pub fn Searcher.call_at_node<S: Source>(edit self, edge: u32, node: Size) -> Call {
  @select_along(edge, :call(@catalog.graph.places[edge]), @catalog.columns.nodes_before, node)
}

pub fn Searcher.call_at_failure<S: Source>(edit self, edge: u32, failure: Size) -> Call {
  catalog = @catalog
  (subtotal, _) = @locate(catalog.columns.failures_before, catalog.subtotals_of(edge), failure)
  page = catalog.columns.subtotal_page.get(subtotal, edit @source)
  row = page * page_rows + catalog.columns.failed_row.get(failure, edit @source)
  if row >= catalog.shelf_of(edge).rows.size() { fail Unreadable.inconsistent }
  Call { caller: catalog.graph.edges[edge].caller, row }
}

// Returns which of these runs has the call.
pub fn Searcher.run_of<S: Source>(edit self, call: Call, runs: Span) -> Size {
  @locate(@catalog.columns.run_start, runs, @catalog.shelves[call.caller].rows.start + call.row).0
}

// Returns the call that made this one, which can't be a root. After the roots, the groups are in
// the order of the nodes that made them.
pub simd fn Searcher.parent<S: Source>(edit self, call: Call) -> Call {
  require call.caller != top

  catalog = @catalog
  (shelf, columns) = (catalog.shelves[call.caller], catalog.columns)
  page = SubtotalFor { at: shelf.pages.start + call.row / page_rows, is_for_page: true }
  group = @rank(shelf, :last, call.row, columns.groups_before, page)
  inner = Size.of(group - catalog.tree_count()) else fail Unreadable.inconsistent

  edge = @edge_with(columns.inner_before, catalog.graph.edges_into(call.caller), inner)
  @select_along(edge, :inner_call(catalog.graph.places[edge]), columns.inner_before, inner)
}

// Returns the last of these edges whose first total is at most `number`.
inline fn Searcher.edge_with<S: Source>(
  edit self,
  totals: Column,
  among: Span,
  number: Size,
) -> u32 {
  var edges = among
  if edges.size() == 0 { fail Unreadable.inconsistent }
  while edges.size() > 1 {
    middle = (edges.start + edges.end) / 2
    first = totals.get(@catalog.subtotals_of(u32(middle)).start, edit @source)
    if first <= number { edges.start = middle } else { edges.end = middle }
  }

  u32(edges.start)
}

// `first_child` is none if it made no calls.
pub data Details { callee: u32, has_failed: Bool, is_last: Bool, first_child: Call? }

pub simd fn Searcher.details<S: Source>(edit self, call: Call) -> Details {
  catalog = @catalog
  (shelf, columns, in_page) = (catalog.shelves[call.caller], catalog.columns, call.row % page_rows)
  if call.row >= shelf.rows.size() { fail Unreadable.inconsistent }
  row = @in_page(shelf, call.row / page_rows, page => shelf.layout.row(page, in_page))
  place = u32(row >> rows.flag_bits)
  edge = catalog.graph.edges_from(call.caller).get(place) else fail Unreadable.inconsistent
  (callee, subtotal) = (catalog.graph.edges[edge].callee, @subtotal_for(edge, call.row))

  failures = @totals(columns.failures_before, Span { start: subtotal.at, end: subtotal.at + 1 })
  failure = columns.failed_row.first_at_least(in_page, failures, edit @source)
  has_failed = failure < failures.end and columns.failed_row.get(failure, edit @source) == in_page
  details = Details { callee, has_failed, is_last: row & rows.last != 0, first_child: none }
  if row & rows.inner == 0 { return details }

  inner = @rank(shelf, :inner_call(place), call.row, columns.inner_before, subtotal)
  Details { ..details, first_child: @first_of_group(callee, catalog.tree_count() + inner) }
}

// Returns the totals before and after some subtotals.
inline fn Searcher.totals<S: Source>(edit self, column: Column, subtotals: Span) -> Span {
  checked_span(column.get(subtotals.start, edit @source), column.get(subtotals.end, edit @source))
}

// A group starts just after the end of the one before.
fn Searcher.first_of_group<S: Source>(edit self, caller: u32, group: Size) -> Call {
  (shelf, totals) = (@catalog.shelves[caller], @catalog.columns.groups_before)
  if group <= totals.get(shelf.pages.start, edit @source) { return Call { caller, row: 0 } }
  (page, earlier) = @locate(totals, shelf.pages, group - 1)
  Call { caller, row: @select(shelf, :last, page - shelf.pages.start, earlier) + 1 }
}
