// Turns the trees into their XBW transform, which index/catalog.stet describes, and writes it out.
import parallel
import ../index/catalog { Columns, Counts, page_rows }
import ../index/columns { Column }
import ../index/frame { Writer }
import ../index/planes { Layout }
import ../rows { top }
import ../span { Span, sizes_to_starts }
import ./input { Trees }
import ./registry { Legend }
import ./run_order
import ./runs { Runs, gather }
import ./shelves { Piece, Subtotal }

const rows_per_piece = 32 * page_rows
const pieces_per_batch = 128
const lookahead = 8

pub type Transform {
  legend: Legend,
  runs: Runs,
  order: List<u32>,        // the runs, sorted
  run_starts: List<Size>,  // the first row of each of those, and the end
  run_above: List<u8>,     // that column, packed
  run_counts: List<Size>,  // by edge
}

pub fn of(take trees: Trees) -> Transform {
  Trees { legend, tapes } = take trees
  runs = gather(tapes, legend)
  order = run_order.sorted_upward(runs.paths, legend.graph.edges.size)
  run_above = pack_run_above(runs, order)

  var run_counts = List<Size>.filled(legend.graph.edges.size, 0)
  for path in runs.paths[1..] { run_counts[path.edge] += 1 }

  var run_starts: List<Size> = parallel.filled_by(order.size + 1, at => {
    run = order.get(at) else return 0
    caller = if run == 0 { top } else { legend.graph.edges[runs.paths[run].edge].callee }
    runs.byte_size(run) / legend.graph.row_width(caller)
  })

  sizes_to_starts(edit run_starts)
  Transform { legend, runs, order, run_starts, run_above, run_counts }
}

fn pack_run_above(runs: Runs, order: [u32]) -> List<u8> {
  var positions = List.filled(order.size, u32(0))
  for position, run in order { positions[run] = u32(position) }
  columns.pack(order.size, at => Size(positions[runs.paths[order[at]].above]))
}

pub fn Transform.tree_count(self) -> Size { @run_starts[1] }

pub fn Transform.call_count(self) -> Size { @run_starts[@order.size] }

pub fn Transform.service_count(self) -> Size { @legend.graph.names.size - 1 }

// Passes the file to `add`, a piece at a time.
pub fn Transform.write<E>(self, add: fn([u8]) fails E) {
  plans = @plan_shelves()
  var writer = Writer(add)
  counted = @write_shelves(plans, edit writer, add)
  counts = Counts {
    runs: @run_counts,
    subtotals: counted.by_edge.map(edge => edge.subtotals.size),
    rows: plans.map(plan => plan.rows.size()),
  }

  written = @write_columns(counted, edit writer, add)
  writer.finish(catalog.encode(@legend.graph, counts, written), add)
}

fn Transform.write_shelves<E>(
  self,
  plans: [ShelfPlan],
  edit writer: Writer,
  add: fn([u8]) fails E,
) -> Counted {
  var jobs = List<(u32, Span)>()
  for service, plan in plans {
    for rows in plan.rows.pieces(rows_per_piece) { jobs.push((u32(service), rows)) }
  }

  var counted = Counted { by_edge: List.filled(@legend.graph.edges.size, EdgeSubtotals {}) }
  for batch in jobs.chunks(pieces_per_batch) {
    pieces = parallel.map(batch, ((service, rows)) => @pack(plans[service], rows))
    for at, piece in pieces {
      writer.write(piece.bytes, add)
      counted.add(piece, @legend.graph.edges_from(batch[at].0))
    }
  }

  counted
}

fn Transform.write_columns<E>(
  self,
  take counted: Counted,
  edit writer: Writer,
  add: fn([u8]) fails E,
) -> Columns {
  var subtotals = List<Subtotal>(), failed_rows = List<u16>()
  subtotals.reserve_exact(counted.by_edge.sum(edge => edge.subtotals.size))
  failed_rows.reserve_exact(counted.by_edge.sum(edge => edge.failed_rows.size))
  for edge in take counted.by_edge.take() {
    subtotals.extend(edge.subtotals)
    failed_rows.extend(edge.failed_rows)
  }

  run_above = Column { at: writer.size, size: @order.size }
  writer.write(@run_above, add)
  Columns {
    run_above,
    run_start: write_column(@run_starts.size, at => @run_starts[at], edit writer, add),
    groups_before: write_totals(counted.groups, groups => groups, edit writer, add),
    subtotal_page: write_column(subtotals.size, at => Size(subtotals[at].page), edit writer, add),
    nodes_before: write_totals(subtotals, subtotal => Size(subtotal.nodes), edit writer, add),
    inner_before: write_totals(subtotals, subtotal => Size(subtotal.inner), edit writer, add),
    failures_before: write_totals(subtotals, subtotal => Size(subtotal.failures), edit writer, add),
    failed_row: write_column(failed_rows.size, at => Size(failed_rows[at]), edit writer, add),
  }
}

fn write_column<E>(
  size: Size,
  number_at: pure fn(Int) -> Size,
  edit writer: Writer,
  add: fn([u8]) fails E,
) -> Column {
  column = Column { at: writer.size, size }
  writer.write(columns.pack(size, number_at), add)
  column
}

// Writes the sum of the counts before each item, and then of them all.
fn write_totals<T, E>(
  items: [T],
  count_in: fn(T) -> Size,
  edit writer: Writer,
  add: fn([u8]) fails E,
) -> Column {
  var totals = List<Size>.filled(items.size + 1, 0)
  for at, item in items { totals[at + 1] = totals[at] + count_in(item) }
  write_column(totals.size, at => totals[at], edit writer, add)
}

// `places` gives the index's place for each of the tapes'.
type ShelfPlan { rows: Span, layout: Layout, places: List<u32> }

fn Transform.plan_shelves(self) -> List<ShelfPlan> {
  graph = @legend.graph
  var run: Size = 0
  List.filled_by(graph.names.size, service => {
    (start, edges) = (@run_starts[run], graph.edges_into(u32(service)))
    run += if service == top { 1 } else { @run_counts[edges.start..edges.end].sum() }
    ShelfPlan {
      rows: Span { start, end: @run_starts[run] },
      layout: catalog.layout_of(u32(service), graph, @run_counts),
      places: @legend.edges[service].map(edge => graph.places[edge]),
    }
  })
}

// Copies some of a shelf's rows together from their runs, and packs them.
fn Transform.pack(self, plan: ShelfPlan, rows: Span) -> Piece {
  width = plan.layout.row_width()
  var unpacked = List<u8>(), at = @run_starts.partition_point(start => start <= rows.start) - 1
  unpacked.reserve_exact((rows.size() + planes.block_rows) * width)
  while @run_starts[at] < rows.end {
    if @order.get(at + 2 * lookahead) is some(later) {
      @runs.prefetch(@order[at + lookahead], later)
    }

    (start, end) = (@run_starts[at], min(@run_starts[at + 1], rows.end))
    @runs.copy_bytes(
      @order[at],
      max(rows.start - start, 0) * width,
      (end - start) * width,
      edit unpacked,
    )
    at += 1
  }

  shelves.pack(unpacked, (rows.start - plan.rows.start) / page_rows, plan.layout, plan.places)
}

// The pieces' counts, which come in order of page, and are wanted in order of edge.
type Counted { by_edge: List<EdgeSubtotals>, groups: List<Size> = [] }
type EdgeSubtotals { subtotals: List<Subtotal> = [], failed_rows: List<u16> = [] }

fn Counted.add(edit self, piece: Piece, edges: [u32]) {
  @groups.extend(piece.groups)
  var failed_rows = piece.failed_rows[..]
  for (place, subtotal) in piece.subtotals {
    edit edge = @by_edge[edges[place]]
    edge.subtotals.push(subtotal)
    edge.failed_rows.extend(failed_rows[..subtotal.failures])
    failed_rows = failed_rows[subtotal.failures..]
  }
}
