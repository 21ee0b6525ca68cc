// The XBW transform of a forest, and the steps that move around in it.
//
// Every call has a place in two orders. Ties in both are in the order of the input.
// - As a *row*, it's sorted by the chain of callers above it, nearest first. So the roots are the
//   first rows, in the order of their trees, and one call's children are side by side, in order.
// - As a *node*, it's sorted by its own label and then by that chain. So the calls that end any one
//   chain are a single stretch of nodes, and their children are a single stretch of rows.
//
// The second order is the first one stably sorted by label, so the wavelet matrix of the rows'
// labels leads from a row to its node and back. The shape leads from a node to its children's rows
// and back: for each node in turn, it has a one and then a zero for each child. A last one ends it.
import ./bits { Bits }
import ./wavelet { Wavelet }
import ../chains { Chain }
import ../span { Span }
import ../tallies { Tally }

pub data Index {
  names: List<Text>,  // in ascending order. A label is a position here
  tree_count: Size,
  labels: Wavelet,  // by row
  shape: Bits,      // by node
  failed: Bits,     // by node
}

// The shape has a bit for each call, another for each that isn't a root, and the last one.
pub fn shape_size(call_count: Size, tree_count: Size) -> Size { 2 * call_count - tree_count + 1 }

pub fn Index.call_count(self) -> Size { @failed.size }

pub fn Index.label_of(self, name: [u8]) -> u32? {
  at = @names.partition_point(other => other.bytes.less(name))
  if at < @names.size and @names[at].bytes == name { u32(at) } else { none }
}

// Returns the nodes at which the chain ends, wherever it begins. Callers come first in a chain.
pub fn Index.find(self, chain: [u32]) -> Span {
  @follow(chain, Span { start: 0, end: @call_count() })
}

pub fn Index.find_named(self, chain: Chain) -> Span {
  labels = chain.names.filter_map(name => @label_of(name))
  if labels.size == chain.names.size { @find(labels) } else { Span { start: 0, end: 0 } }
}

// Like `find`, but only where the chain begins at a root.
pub fn Index.find_from_roots(self, chain: [u32]) -> Span {
  @follow(chain, Span { start: 0, end: @tree_count })
}

// Takes one step for each service in the chain, however many trees have it.
pub fn Index.follow(self, chain: [u32], first_rows: Span) -> Span {
  require not chain.is_empty()

  var nodes = @labels.sorted_span(chain[0], first_rows)
  for label in chain[1..] { nodes = @labels.sorted_span(label, @children(nodes)) }
  nodes
}

pub fn Index.tally(self, nodes: Span) -> Tally {
  Tally { count: nodes.size(), failures: @failed.rank(nodes.end) - @failed.rank(nodes.start) }
}

// Returns the rows of all the calls that these nodes made.
pub simd fn Index.children(self, nodes: Span) -> Span {
  Span {
    start: @tree_count + @shape.select(true, nodes.start) - nodes.start,
    end: @tree_count + @shape.select(true, nodes.end) - nodes.end,
  }
}

// Returns the rows of one node's calls, for half the work of `children` unless it made thousands.
pub simd fn Index.children_of(self, node: Size) -> Span {
  at = @shape.select(true, node)
  Span { start: @tree_count + at - node, end: @tree_count + @shape.next_one(at + 1) - (node + 1) }
}

// Returns the node that made the call in this row, or none for a root.
pub simd fn Index.parent(self, row: Size) -> Size? {
  if row < @tree_count { return none }
  zeros = row - @tree_count
  @shape.select(false, zeros) - zeros - 1
}
