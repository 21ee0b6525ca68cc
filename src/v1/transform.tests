// Turns a forest into its XBW transform, which xbw.stet describes.
//
// Only the distinct paths are sorted. Their counts then say where each path's calls begin in both
// orders, and one pass over the calls drops each into its place, as in a counting sort.
import ./bits { Bits }
import ./forest { CallPath, Forest, top }
import ./path_order
import ./wavelet { wavelet_of }
import ./xbw { Index }
import ../model
import ./xbw
import ../tallies { Tally }

const lookahead = 16

// A path, with the places that the next call with that path, and its first child, will take.
type Slot { path: CallPath, next_node: Size = 0, next_child_row: Size = 0 }

pub fn index_of(trees: Forest) -> Index {
  by_name = trees.names.sorted_indexes((a, b) => a < b)
  var sorted_labels = List.filled(by_name.size, u32(0))
  for sorted, label in by_name { sorted_labels[label] = u32(sorted) }
  paths = trees.paths.map((path, _) => CallPath { ..path, label: sorted_labels[path.label] })

  var slots = first_slots(trees, paths)
  call_count = trees.calls.size
  shape_size = xbw.shape_size(call_count, trees.tree_count)
  var labels = List.filled(call_count, u32(0))
  var shape = bits.blank(shape_size), failed = bits.blank(call_count)
  for at, number in trees.calls {
    // Every access here is scattered, so fetch a later call's slot, and then what a slot points to.
    if trees.calls.get(at + 2 * lookahead) is some(later) {
      slots.prefetch(later)
      soon = slots[trees.calls[at + lookahead]]
      failed.prefetch(soon.next_node / 8)
      shape.prefetch((soon.next_node + soon.next_child_row - trees.tree_count) / 8)
      labels.prefetch(soon.next_child_row)
    }

    Slot { path, next_node: node, next_child_row } = slots[number]
    slots[number].next_node += 1
    bits.put(edit failed, node, trees.failed[at])

    // Calls with the same path never nest, so the children of the earlier ones are all placed.
    bits.put(edit shape, node + next_child_row - trees.tree_count, true)

    edit row = slots[path.above].next_child_row
    labels[row] = path.label
    row += 1
  }

  bits.put(edit shape, shape_size - 1, true)
  Index {
    names: by_name.map(label => copy trees.names[label]),
    tree_count: trees.tree_count,
    labels: wavelet_of(labels, by_name.size),
    shape: Bits(shape, shape_size),
    failed: Bits(failed, call_count),
  }
}

// Returns a slot for each path's number. The children of `top` are the roots, and start at row 0.
fn first_slots(trees: Forest, paths: [CallPath]) -> List<Slot> {
  var child_counts = List.filled(paths.size + 1, 0)
  for path, count in trees.paths { child_counts[path.above] += count }

  var slots: List<Slot> = [Slot { path: CallPath { above: top, label: 0 } }]
  for path in paths { slots.push(Slot { path }) }

  var node = 0, row = trees.tree_count
  for number in path_order.sorted_upward(paths) {
    slots[number].next_node = node
    slots[number].next_child_row = row
    node += trees.call_count_of(number)
    row += child_counts[number]
  }

  slots
}

fn tally_of(index: Index, chain: [Text]) -> Tally? {
  var labels = List<u32>()
  for name in chain { labels.push(try index.label_of(name)) }
  index.tally(index.find(labels))
}

fn digits(row: Bits) -> Text {
  List.filled_by(row.size, at => "{Int(row.get(at))}").join("")
}

test "the transform, worked by hand" {
  // Read upward, the nodes are: a, a b, a c b, b, b a, c a, c b.
  index = index_of(forest.parse("b(c(a!) a)\na(c! b)"))
  rows = index.labels.to_sorted([0, 1, 2, 3, 4, 5, 6]).map(row => copy index.names[row.label])
  expect rows == ["b", "a", "c", "b", "c", "a", "a"]
  expect digits(index.shape) == "100" + "1" + "1" + "100" + "1" + "1" + "10" + "1"
  expect digits(index.failed) == "0010010"
}

test "a chain matches only direct calls, in the given order, wherever it begins" {
  index = index_of(forest.parse("a(b(c!) d)\nx(a(b(c c)))"))
  expect tally_of(index, ["a", "b", "c"]) == Tally { count: 3, failures: 1 }
  expect tally_of(index, ["a", "b"]) == Tally { count: 2, failures: 0 }
  for chain in ["a c", "b a", "b d", "c c", "d x"] {
    expect tally_of(index, chain.words().map(word => Text(word))) == Tally { count: 0, failures: 0 }
  }
}

test "a service that calls itself has overlapping chains" {
  index = index_of(forest.parse("a(a(a(a!)))"))
  expect tally_of(index, ["a", "a"]) == Tally { count: 3, failures: 1 }
  expect tally_of(index, ["a", "a", "a", "a", "a"]) == Tally { count: 0, failures: 0 }
}

fn check_against_walk(trees: [model.Tree], longest: Int) {
  index = index_of(forest.parse(model.written(trees)))
  for chain in model.all_chains(longest) {
    found = model.occurrences(trees, chain)
    if tally_of(index, chain) is some(tally) {
      expect tally == Tally { count: found.size, failures: found.count(one => one.failed) }
    } else {
      expect found.is_empty()
    }
  }
}

test "every short chain's tally equals a walk over the trees" (steps: List<model.Step>) {
  check_against_walk(model.grow(steps), 3)
}

test "every short chain's tally equals a walk in a forest of several blocks" {
  check_against_walk(model.random_trees(each(1, 2), 1500), 4)
}
