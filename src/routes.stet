// Gathers a chain's occurrences under every service that's above them, for either format.
//
// The routes are lined up so that those below any one path are side by side. What's under a service
// is then the union of its paths' spans, which has each route once, however often the service
// is above it. So the tallies take a few passes over the paths, however deep those are.
import parallel
import ./census { Census, Climbable }
import ./leads { Leads }
import ./paths { Lineup, Paths }
import ./span { Span }
import ./tallies { Caller, Tally }

// The occurrences that end in one run, and so have the same callers all the way to the root.
pub data Route { run: Size, nodes: Span, failures: Size } where failures <= nodes.size()

pub type Routes {
  nodes: List<Span>,             // by position in the line
  totals: List<Tally>,           // likewise, and the end: that of all the routes before it
  under: List<List<Span>>,       // by service: spans of the line
  trees: Map<Span, List<Size>>,  // what `trees_in` has found so far
  min_samples: Size,
}

// `length` is the chain's. Trees are counted no further than `min_samples`.
pub fn Routes.new(found: [Route], length: Size, paths: Paths, min_samples: Size) -> Routes {
  var starts: List<Size> = found.map(route => route.run)
  paths.climb(edit starts, length - 1)
  Lineup { order, below } = paths.line_up(starts)

  var totals = List.filled(found.size + 1, Tally {})
  for at, number in order {
    route = found[number]
    totals[at + 1] = totals[at].plus(Tally { count: route.nodes.size(), failures: route.failures })
  }

  Routes {
    nodes: order.map(number => found[number].nodes),
    totals,
    under: parallel.map(paths.runs_of, runs => span.union(below[runs.start..runs.end])),
    trees: Map(),
    min_samples,
  }
}

// `names` are the index's, which are in order.
pub fn Routes.leads<I: Climbable>(
  edit self,
  names: [Text],
  take census: Census<I>,
  listed: Size,
) -> Leads {
  claim if succeeds {
    result.min_samples == old @min_samples and result.listed == listed
  }

  var services = List<Caller>()
  for service, name in names {
    tally = @tally_under(u32(service))
    if tally.count > 0 { services.push(Caller { name, tally }) }
  }

  (total, min_samples) = (@totals[@nodes.size], @min_samples)
  Leads(total, services, min_samples, listed, name => {
    @samples_under(u32(names.partition_point(other => other < name)), edit census)
  })
}

fn Routes.tally_under(self, service: u32) -> Tally {
  var tally = Tally {}
  for part in @under[service] {
    tally = tally.plus(@totals[part.end].minus(@totals[part.start]))
  }

  tally
}

// Returns how many trees have an occurrence under the service, or `min_samples` if that's less.
fn Routes.samples_under<I: Climbable>(edit self, service: u32, edit census: Census<I>) -> Size {
  most = census.most_trees(@tally_under(service).count, @min_samples)
  if most <= 1 { return most }

  var trees = Set<Size>()
  for part in copy @under[service] {
    var start = part.start
    while start < part.end {
      block = first_block(Span { start, end: part.end })
      trees.extend(@trees_in(block, edit census))
      if trees.size >= most { return most }
      start = block.end
    }
  }

  trees.size
}

// A *block* is a span whose size is a power of two that divides its start. Any span is a few
// blocks, whose trees are remembered, so a million services above the same routes share the work.
fn first_block(part: Span) -> Span {
  bits = min(u64(part.start).trailing_zeros(), u64(part.size()).bit_width() - 1)
  Span { start: part.start, end: part.start + (1 << bits) }
}

// Returns all of a block's different trees, or else at least `min_samples` of them.
fn Routes.trees_in<I: Climbable>(edit self, block: Span, edit census: Census<I>) -> List<Size> {
  if @trees.get(block) is some(known) { return known }

  var trees = List<Size>()
  if block.size() == 1 {
    trees = census.trees_with([@nodes[block.start]], @min_samples).keys()
  } else {
    for half in block.pieces(block.size() / 2) {
      if trees.size < @min_samples { trees.append(@trees_in(half, edit census)) }
    }

    trees.sort()
    trees.dedup()
  }

  @trees[block] = trees
  trees
}
