// Counts the different trees that some nodes are in. Neither format keeps a node's tree, so this
// climbs to the roots, and stops as soon as it has found enough.
import io
import ./format { Unreadable }
import ./span { Span }

// What a census needs of an index.
pub trait Climbable {
  type Call: Key + Plain

  tree_count(self) -> Size
  call_count(self) -> Size

  call_at(edit self, node: Size) -> Self.Call fails Unreadable | io.Error

  // Returns none unless the call is a root.
  tree_at(self, call: Self.Call) -> Size?

  // Returns the call that made this one, which isn't a root.
  caller_of(edit self, call: Self.Call) -> Self.Call fails Unreadable | io.Error

  // `path` has the node's call, and then some of its callers, nearest first. Its *repeats* are the
  // nodes that the last of those reached through the same services. They're side by side.
  end_of_repeats(edit self, node: Size, path: [Self.Call]) -> Size fails Unreadable | io.Error
}

// A climb notes the tree of each call whose depth is a multiple of this, as a *landmark*. So a
// later climb covers little old ground, however deep the tree is, and shallow trees take no memory.
const landmark_spacing = 8

pub type Census<I: Climbable> { index: I, landmarks: Map<I.Call, Size> }

pub fn Census.new<I: Climbable>(take index: I) -> Census<I> { Census { index, landmarks: Map() } }

// Returns how many trees have one of these nodes, or `enough` if that's less.
pub fn Census.count_trees<I: Climbable>(edit self, stretches: [Span], enough: Size) -> Size {
  // Any node is in some tree, so it takes no climb to count to one.
  most = @most_trees(stretches.sum(nodes => nodes.size()), enough)
  if most <= 1 { most } else { @trees_with(stretches, most).size }
}

pub fn Census.most_trees<I: Climbable>(self, node_count: Size, enough: Size) -> Size {
  min(enough, min(@index.tree_count(), node_count))
}

// Returns up to `most` of the trees that have one of these nodes.
pub fn Census.trees_with<I: Climbable>(edit self, stretches: [Span], most: Size) -> Set<Size> {
  var trees = Set<Size>(), path = List<I.Call>()
  for nodes in stretches {
    var node = nodes.start
    while node < nodes.end and trees.size < most {
      is_new = trees.add(@climb(node, edit path))

      // A tree that comes up twice may have a million retries, which are skipped all at once.
      next = if is_new { node + 1 } else { @index.end_of_repeats(node, path) }
      if next <= node { fail Unreadable.inconsistent }
      node = next
    }
  }

  trees
}

// Returns the node's tree, and leaves in `path` the calls from the node up to a root or a landmark.
fn Census.climb<I: Climbable>(edit self, node: Size, edit path: List<I.Call>) -> Size {
  path.clear()
  var call = @index.call_at(node)
  while path.size < @index.call_count() {
    path.push(call)
    if (@index.tree_at(call) else @landmarks.get(call)) is some(tree) {
      for at in landmark_spacing..path.size by landmark_spacing {
        @landmarks[path[path.size - 1 - at]] = tree
      }

      return tree
    }

    call = @index.caller_of(call)
  }

  // Only in a forged index can a call be its own ancestor.
  fail Unreadable.inconsistent
}
