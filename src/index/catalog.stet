// The XBW transform, and the catalog that says where its parts are in a file.
//
// Every call has a position in two orders. Ties in both are in the order of the input.
// - As a *row*, it's sorted by the chain of callers above it, nearest first. So the roots come
//   first, and then each service has a *shelf* with all the calls that it made. One call's own
//   calls are side by side, as a *group*, and the groups under one path from a root are a *run*.
// - As a *node*, it's sorted by its own service and then by that chain. So the calls that end any
//   one chain are a single stretch of nodes. Within an edge, nodes are in the order of their rows.
//
// The shelves have each row's label and two bits of shape, and are the transform. Apart from the
// failures, the columns only count what's in the shelves, so that no step has to scan much of one.
import leb128
import ../format { most_items }
import ../graph { Graph, edges_ascend, names_ascend }
import ../rows { Edge, top }
import ../span { Span }
import ../syntax
import ./columns { Column }
import ./planes { Layout }

// A shelf is counted in *pages*. For each page that an edge is in, it has a *subtotal* of its calls
// there. The columns keep the sums of the subtotals before each one.
pub const page_rows = 2048

// Subtotals are in order of edge and then of page. "And the end" is one more number, which is the
// total.
pub data Columns {
  run_above: Column,  // by run: the run whose path is one call shorter
  run_start: Column,  // by run, and the end: its first row
  groups_before: Column,  // by page, and the end: the groups that end before it. A root is a group
  subtotal_page: Column,  // by subtotal: its page, within the shelf
  nodes_before: Column,  // by subtotal, and the end
  inner_before: Column,  // likewise, for nodes that made calls
  failures_before: Column,  // likewise, for nodes that failed
  failed_row: Column,  // by node that failed: its row, within the page
}

// `at` is an offset in the file.
pub data Shelf { rows: Span, pages: Span, at: Size, layout: Layout }

// Returns where the blocks that have these rows are in the file. The rows count from the shelf's
// first.
pub inline fn Shelf.bytes_of(self, rows: Span) -> Span {
  first_row = rows.start - rows.start % planes.block_rows
  Span { start: @at + @layout.byte_size(first_row), end: @at + @layout.byte_size(rows.end) }
}

pub type Catalog {
  pub readonly graph: Graph,
  pub readonly shelves: List<Shelf>,  // by service
  pub readonly columns: Columns,
  pub readonly first_run: List<Size>,       // by edge, and the end
  pub readonly first_subtotal: List<Size>,  // likewise
}
  claim @graph.is_sorted() and @shelves.size == @graph.names.size
  claim every shelf in @shelves { shelf.pages.size() == shelf.rows.size().ceil_div(page_rows) }
  claim are_starts(@first_run, @graph.edges.size, 1, @columns.run_above.size)
  claim are_starts(@first_subtotal, @graph.edges.size, 0, @columns.subtotal_page.size)

// They cut `start..end` into this many stretches.
spec fn are_starts(starts: [Size], count: Int, start: Int, end: Int) -> Bool {
  starts.size == count + 1
    and starts.get(0) == start
    and starts.get(count) == end
    and every later in 0..starts.size {
      every earlier in 0..later { starts[earlier] <= starts[later] }
    }
}

// How many runs end with each edge, how many subtotals each edge has, and how many rows each
// service.
pub data Counts { runs: List<Size>, subtotals: List<Size>, rows: List<Size> }

pub fn Catalog.tree_count(self) -> Size { @shelves[top].rows.size() }

pub fn Catalog.call_count(self) -> Size { @shelves[@shelves.size - 1].rows.end }

pub fn Catalog.run_count(self) -> Size { @columns.run_above.size }

pub fn Catalog.shelf_of(self, edge: u32) -> read Shelf { @shelves[@graph.edges[edge].caller] }

pub fn Catalog.subtotals_of(self, edge: u32) -> Span {
  Span { start: @first_subtotal[edge], end: @first_subtotal[Int(edge) + 1] }
}

pub fn Catalog.subtotals_into(self, service: u32) -> Span {
  edges = @graph.edges_into(service)
  Span { start: @first_subtotal[edges.start], end: @first_subtotal[edges.end] }
}

// Returns the runs whose paths end with this edge.
pub fn Catalog.runs_below(self, edge: u32) -> Span {
  Span { start: @first_run[edge], end: @first_run[Int(edge) + 1] }
}

pub spec fn Catalog.is_below(self, run: Int, edge: Int) -> Bool {
  0 <= edge < @graph.edges.size and @first_run[edge] <= run < @first_run[edge + 1]
}

// Returns the runs on this service's shelf.
pub fn Catalog.runs_of(self, service: u32) -> Span {
  claim service == top or every run: Size {
    result.has(run)
      == any number, edge in @graph.edges { edge.callee == service and @is_below(run, number) }
  }

  if service == top { return Span { start: 0, end: 1 } }
  edges = @graph.edges_into(service)

  Span { start: @first_run[edges.start], end: @first_run[edges.end] }
}

// Returns the service whose shelf has this run.
pub fn Catalog.service_of(self, run: Size) -> u32 {
  require run < @run_count()

  if run == 0 {
    top
  } else {
    @graph.edges[@first_run.partition_point(first => first <= run) - 1].callee
  }
}

pub fn layout_of(service: u32, graph: Graph, run_counts: [Size]) -> Layout {
  edges = graph.edges_from(service)
  Layout {
    place_bits: rows.place_bits(edges.size),
    has_inner: edges.any(edge => run_counts[edge] > 0),
  }
}

// Every number is a LEB128.
pub fn encode(graph: Graph, counts: Counts, columns: Columns) -> List<u8> {
  var bytes = List<u8>()
  put(edit bytes, [graph.names.size, graph.edges.size])
  for service, name in graph.names {
    put(edit bytes, [counts.rows[service], name.size])
    bytes.extend(name)
  }

  for at, edge in graph.edges {
    put(edit bytes, [Size(edge.callee), Size(edge.caller), counts.runs[at], counts.subtotals[at]])
  }

  for column in columns.in_order() { put(edit bytes, [column.at, column.size]) }
  bytes
}

fn put(edit bytes: List<u8>, numbers: [Size]) {
  for number in numbers { leb128.put(edit bytes, u64(number)) }
}

fn Columns.in_order(self) -> [Column; 8] {
  [
    @run_above,
    @run_start,
    @groups_before,
    @subtotal_page,
    @nodes_before,
    @inner_before,
    @failures_before,
    @failed_row,
  ]
}

// Returns none unless the catalog agrees with itself, and its parts fit in the span of the file
// that has them. A checksum only catches accidents.
pub fn decode(bytes: [u8], parts: Span) -> Catalog? {
  var reader = Reader { bytes }
  (service_count, edge_count) = (try reader.number(), try reader.number())
  var names = List<Text>(), counts = Counts { runs: [], subtotals: [], rows: [] }
  for service in 0..service_count {
    invariant names_ascend(names) and names.size == service == counts.rows.size

    counts.rows.push(try reader.number())
    written = try reader.counted_bytes()
    name = if service == top and written.is_empty() { "" } else { try syntax.as_name(written) }
    if names.last() is some(previous) and previous >= name { return none }
    names.push(name)
  }

  var edges = List<Edge>()
  for _ in 0..edge_count {
    invariant edges_ascend(edges) and edges.size == counts.runs.size == counts.subtotals.size

    (callee, caller) = (try u32.of(try reader.number()), try u32.of(try reader.number()))
    if callee == top or max(callee, caller) >= service_count { return none }
    if edges.last() is some(last) and (last.callee, last.caller) >= (callee, caller) { return none }
    edges.push(Edge { caller, callee })
    counts.runs.push(try reader.number())
    counts.subtotals.push(try reader.number())
  }

  columns = Columns {
    run_above: try reader.column(),
    run_start: try reader.column(),
    groups_before: try reader.column(),
    subtotal_page: try reader.column(),
    nodes_before: try reader.column(),
    inner_before: try reader.column(),
    failures_before: try reader.column(),
    failed_row: try reader.column(),
  }

  if reader.at != bytes.size or not (try names.first()).is_empty() { return none }
  if columns.in_order().any(column => column.end_of_headers() > parts.end) { return none }
  assemble(Graph(names, edges), counts, columns, parts)
}

fn assemble(take graph: Graph, counts: Counts, columns: Columns, parts: Span) -> Catalog? {
  proved require graph.is_sorted() and counts.rows.size == graph.names.size
  proved require graph.edges.size == counts.runs.size == counts.subtotals.size

  var shelves = List<Shelf>(), row: Size = 0, page: Size = 0, at = parts.start
  shelves.reserve_exact(counts.rows.size)
  for service, row_count in counts.rows {
    shelf = Shelf {
      rows: Span { start: row, end: row + row_count },
      pages: Span { start: page, end: page + row_count.ceil_div(page_rows) },
      at,
      layout: layout_of(u32(service), graph, counts.runs),
    }

    (row, page, at) = (shelf.rows.end, shelf.pages.end, at + shelf.layout.byte_size(row_count))
    if at > parts.end { return none }
    shelves.push(shelf)
  }

  for number, edge in graph.edges {
    if counts.subtotals[number] > shelves[edge.caller].pages.size() { return none }
  }

  first_run = try starts_between(1, columns.run_above.size, counts.runs)
  first_subtotal = try starts_between(0, columns.subtotal_page.size, counts.subtotals)
  Catalog { graph, shelves, columns, first_run, first_subtotal }
}

// Returns none unless the sizes exactly fill the space.
fn starts_between(start: Size, end: Size, sizes: [Size]) -> List<Size>? {
  claim if result is some(starts) { are_starts(starts, sizes.size, start, end) }

  var starts = List.filled(sizes.size + 1, start)
  for at, size in sizes {
    if size > end - starts[at] { return none }
    starts[at + 1] = starts[at] + size
  }

  if starts[sizes.size] == end { starts } else { none }
}

type Reader { bytes: [u8], at: Int = 0 }

inline fn Reader.number(edit self) -> Size? {
  number = try leb128.read(@bytes, edit @at)
  if number <= most_items { Int(number) } else { none }
}

fn Reader.counted_bytes(edit self) -> [u8]? {
  size = try @number()
  @at += size
  @bytes.slice(@at - size, @at)
}

fn Reader.column(edit self) -> Column? { Column { at: try @number(), size: try @number() } }
