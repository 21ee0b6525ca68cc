// The steps that move around in the transform. A row's number counts from the start of its shelf.
//
// Only the catalog was checked against itself, so a number from a column may be forged. One that's
// out of range is a failure.
import ../format { Unreadable }
import ../rows { top }
import ../span { Span }
import ../tallies { Tally }
import ./catalog { Catalog, Shelf, page_rows }
import ./columns { Column }
import ./planes { Kind }
import ./source { Source }

pub data Searcher<S: Source> { catalog: read Catalog, source: S }

// The calls along one edge that were made within a stretch of its caller's runs.
pub data Calls { edge: u32, runs: Span }

// Returns the calls at which the chain ends, wherever it begins, in the order of their nodes. It
// takes one step for each service in the chain. Callers come first in a chain.
pub simd fn Searcher.find<S: Source>(edit self, chain: [u32]) -> List<Calls> {
  require not chain.is_empty()

  catalog = @catalog
  if chain.size == 1 {
    edges = catalog.graph.edges_into(chain[0])
    return List.filled_by(edges.size(), at => Calls {
      edge: u32(edges.start + at),
      runs: catalog.runs_of(catalog.graph.edges[edges.start + at].caller),
    })
  }

  var runs = catalog.runs_of(chain[0]), edge = u32(0)
  for at in 1..chain.size {
    if at > 1 { runs = @runs_below(Calls { edge, runs }) }
    edge = catalog.graph.edge_between(chain[at - 1], chain[at]) else return []
  }

  if runs.size() == 0 { [] } else { [Calls { edge, runs }] }
}

// Returns the runs that have the calls that these calls made.
inline fn Searcher.runs_below<S: Source>(edit self, calls: Calls) -> Span {
  (column, all) = (@catalog.columns.run_above, @catalog.runs_below(calls.edge))
  start = column.first_at_least(calls.runs.start, all, edit @source)
  Span { start, end: column.first_at_least(calls.runs.end, Span { ..all, start }, edit @source) }
}

// Returns the rows that the calls are among.
pub inline fn Searcher.rows_of<S: Source>(edit self, calls: Calls) -> Span {
  (column, shelf) = (@catalog.columns.run_start, @catalog.shelf_of(calls.edge).rows)
  start = column.get(calls.runs.start, edit @source)
  end = column.get(calls.runs.end, edit @source)
  if not (shelf.start <= start <= end <= shelf.end) { fail Unreadable.inconsistent }
  Span { start: start - shelf.start, end: end - shelf.start }
}

// `failures` are positions among the nodes that failed.
pub data Stretch { nodes: Span, failures: Span }

pub simd fn Searcher.stretch_of<S: Source>(edit self, calls: Calls) -> Stretch {
  rows = @rows_of(calls)
  (nodes_start, failures_start) = @counts_before(calls.edge, rows.start)
  (nodes_end, failures_end) = @counts_before(calls.edge, rows.end)
  if not (0 <= failures_end - failures_start <= nodes_end - nodes_start) {
    fail Unreadable.inconsistent
  }

  Stretch {
    nodes: Span { start: nodes_start, end: nodes_end },
    failures: Span { start: failures_start, end: failures_end },
  }
}

pub fn Searcher.tally<S: Source>(edit self, found: [Calls]) -> Tally {
  var total = Tally {}
  for calls in found {
    stretch = @stretch_of(calls)
    total = total.plus(Tally { count: stretch.nodes.size(), failures: stretch.failures.size() })
  }

  total
}

// Returns how many nodes come before a call along this edge in this row, and how many of them
// failed.
inline fn Searcher.counts_before<S: Source>(edit self, edge: u32, row: Size) -> (Size, Size) {
  columns = @catalog.columns
  sample = @sample_for(edge, row)
  nodes = @rank(
    @catalog.shelf_of(edge),
    :call(@catalog.graph.places[edge]),
    row,
    columns.nodes_before,
    sample,
  )
  if not sample.is_for_page {
    return (nodes, columns.failures_before.get(sample.at, edit @source))
  }

  failures = @failures_in(sample.at)
  (nodes, columns.failed_row.first_at_least(row % page_rows, failures, edit @source))
}

// If the edge isn't in a page, the next sample stands for every row there.
type SampleFor { at: Size, is_for_page: Bool }

inline fn Searcher.sample_for<S: Source>(edit self, edge: u32, row: Size) -> SampleFor {
  (column, all, page) = (@catalog.columns.sample_page, @catalog.samples_of(edge), row / page_rows)
  if all.size() == @catalog.shelf_of(edge).pages.size() {
    return SampleFor { at: all.start + page, is_for_page: page < all.size() }
  }

  at = column.first_at_least(page, all, edit @source)
  SampleFor { at, is_for_page: at < all.end and column.get(at, edit @source) == page }
}

// Adds the rows of a kind that come before `row` in its page to that page's number in `totals`.
inline fn Searcher.rank<S: Source>(
  edit self,
  shelf: Shelf,
  kind: Kind,
  row: Size,
  totals: Column,
  sample: SampleFor,
) -> Size {
  before = totals.get(sample.at, edit @source)
  if not sample.is_for_page { return before }
  before
    + @in_page(shelf, row / page_rows, page => shelf.layout.count(page, kind, 0, row % page_rows))
}

inline fn Searcher.in_page<S: Source, T: Owned>(
  edit self,
  shelf: Shelf,
  page: Size,
  look: fn([u8]) -> T,
) -> T {
  if page >= shelf.pages.size() { fail Unreadable.inconsistent }
  row_count = min(shelf.rows.size() - page * page_rows, page_rows)
  @source.view(
    shelf.at + shelf.layout.byte_size(page * page_rows),
    shelf.layout.byte_size(row_count),
    look,
  )
}

// Returns the last position in the span whose total is at most `number`, and what's left over.
fn Searcher.locate<S: Source>(edit self, totals: Column, span: Span, number: Size) -> (Size, Size) {
  after = totals.first_at_least(number + 1, span, edit @source)
  if after == span.start { fail Unreadable.inconsistent }
  (
    after - 1,
    Size.of(number - totals.get(after - 1, edit @source)) else fail Unreadable.inconsistent,
  )
}

fn Searcher.select<S: Source>(
  edit self,
  shelf: Shelf,
  kind: Kind,
  page: Size,
  earlier: Size,
) -> Size {
  found = @in_page(shelf, page, bytes => shelf.layout.find(bytes, kind, earlier))
  row = page * page_rows + (found else fail Unreadable.inconsistent)
  if row >= shelf.rows.size() { fail Unreadable.inconsistent }
  row
}

// One call, by where its row is.
pub data Call { caller: u32, row: Size }

fn Searcher.select_along<S: Source>(
  edit self,
  edge: u32,
  kind: Kind,
  totals: Column,
  number: Size,
) -> Call {
  catalog = @catalog
  (sample, earlier) = @locate(totals, catalog.samples_of(edge), number)
  page = catalog.columns.sample_page.get(sample, edit @source)
  Call {
    caller: catalog.graph.edges[edge].caller,
    row: @select(catalog.shelf_of(edge), kind, page, earlier),
  }
}

pub fn Searcher.call_at_node<S: Source>(edit self, edge: u32, node: Size) -> Call {
  @select_along(edge, :call(@catalog.graph.places[edge]), @catalog.columns.nodes_before, node)
}

pub fn Searcher.call_at_failure<S: Source>(edit self, edge: u32, failure: Size) -> Call {
  catalog = @catalog
  (sample, _) = @locate(catalog.columns.failures_before, catalog.samples_of(edge), failure)
  page = catalog.columns.sample_page.get(sample, edit @source)
  row = page * page_rows + catalog.columns.failed_row.get(failure, edit @source)
  if row >= catalog.shelf_of(edge).rows.size() { fail Unreadable.inconsistent }
  Call { caller: catalog.graph.edges[edge].caller, row }
}

// Returns the call that made this one, which can't be a root. After the roots, the groups are in
// the order of the nodes that made them.
pub simd fn Searcher.parent<S: Source>(edit self, call: Call) -> Call {
  require call.caller != top

  catalog = @catalog
  (shelf, columns) = (catalog.shelves[call.caller], catalog.columns)
  page = SampleFor { at: shelf.pages.start + call.row / page_rows, is_for_page: true }
  group = @rank(shelf, :last, call.row, columns.groups_before, page)
  inner = Size.of(group - catalog.tree_count()) else fail Unreadable.inconsistent

  var edges = catalog.graph.edges_into(call.caller)
  if edges.size() == 0 { fail Unreadable.inconsistent }
  while edges.size() > 1 {
    middle = (edges.start + edges.end) / 2
    first = columns.inner_before.get(catalog.samples_of(u32(middle)).start, edit @source)
    if first <= inner { edges.start = middle } else { edges.end = middle }
  }

  @select_along(
    u32(edges.start),
    :inner_call(catalog.graph.places[edges.start]),
    columns.inner_before,
    inner,
  )
}

// `first_child` is none if it made no calls.
pub data Details { callee: u32, has_failed: Bool, is_last: Bool, first_child: Call? }

pub simd fn Searcher.details<S: Source>(edit self, call: Call) -> Details {
  catalog = @catalog
  (shelf, columns, in_page) = (catalog.shelves[call.caller], catalog.columns, call.row % page_rows)
  if call.row >= shelf.rows.size() { fail Unreadable.inconsistent }
  row = @in_page(shelf, call.row / page_rows, page => shelf.layout.row(page, in_page))
  place = u32(row >> rows.flag_bits)
  edge = catalog.graph.edges_from(call.caller).get(place) else fail Unreadable.inconsistent
  (callee, sample) = (catalog.graph.edges[edge].callee, @sample_for(edge, call.row))

  failures = @failures_in(sample.at)
  failure = columns.failed_row.first_at_least(in_page, failures, edit @source)
  has_failed = failure < failures.end and columns.failed_row.get(failure, edit @source) == in_page
  details = Details { callee, has_failed, is_last: row & rows.last != 0, first_child: none }
  if row & rows.inner == 0 { return details }

  inner = @rank(shelf, :inner_call(place), call.row, columns.inner_before, sample)
  Details { ..details, first_child: @first_of_group(callee, catalog.tree_count() + inner) }
}

inline fn Searcher.failures_in<S: Source>(edit self, sample: Size) -> Span {
  column = @catalog.columns.failures_before
  (start, end) = (column.get(sample, edit @source), column.get(sample + 1, edit @source))
  if end < start { fail Unreadable.inconsistent }
  Span { start, end }
}

// A group starts just after the end of the one before.
fn Searcher.first_of_group<S: Source>(edit self, caller: u32, group: Size) -> Call {
  (shelf, totals) = (@catalog.shelves[caller], @catalog.columns.groups_before)
  if group <= totals.get(shelf.pages.start, edit @source) { return Call { caller, row: 0 } }
  (page, earlier) = @locate(totals, shelf.pages, group - 1)
  Call { caller, row: @select(shelf, :last, page - shelf.pages.start, earlier) + 1 }
}
