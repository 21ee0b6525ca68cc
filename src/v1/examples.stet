// Finds trees that have a chain in them, by climbing from its nodes to their roots.
import ./xbw { Index }
import ../span { Span }

// Returns up to `limit` different trees that have one of these nodes. Trees where such a node
// failed are chosen first and listed first, and each kind is in ascending order.
pub fn trees_with(index: Index, stretches: [Span], limit: Size) -> List<Size> {
  var trees = List<Size>(), seen = Set<Size>()
  for has_failed in [true, false] {
    first = trees.size
    for nodes in stretches {
      failures = Span { start: index.failed.rank(nodes.start), end: index.failed.rank(nodes.end) }
      successes = Span { start: nodes.start - failures.start, end: nodes.end - failures.end }
      ranks = if has_failed { failures } else { successes }
      for rank in ranks.start..ranks.end {
        if trees.size == limit { break }
        node = index.failed.select(has_failed, rank)
        if new_tree_of(index, node, edit seen) is some(tree) { trees.push(tree) }
      }
    }

    trees[first..].sort()
  }

  trees
}

// Returns none on meeting a node that an earlier climb passed, since that found the same tree. So
// no node is climbed twice, however often one deep tree has the chain.
fn new_tree_of(index: Index, start: Size, edit seen: Set<Size>) -> Size? {
  var node = start
  while not seen.has(node) {
    seen.add(node)
    row = index.labels.from_sorted(node).at
    node = index.parent(row) else return row
  }

  none
}
