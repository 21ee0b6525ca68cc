// Turns a forest into its XBW transform, which xbw.stet describes.
//
// Only the distinct paths are sorted. Their counts then say where each path's calls begin in both
// orders, and one pass over the calls drops each into its place, as in a counting sort.
import ./bits { Bits }
import ./forest { CallPath, Forest, top }
import ./path_order
import ./wavelet { Wavelet }
import ./xbw { Index }

const lookahead = 16

// A path, with the places that the next call with that path, and its first child, will take.
type Slot { path: CallPath, next_node: Size = 0, next_child_row: Size = 0 }

pub fn index_of(trees: Forest) -> Index {
  by_name = trees.names.sorted_indexes((a, b) => a < b)
  var sorted_labels = List.filled(by_name.size, u32(0))
  for sorted, label in by_name { sorted_labels[label] = u32(sorted) }
  paths = trees.paths.map((path, _) => CallPath { ..path, label: sorted_labels[path.label] })

  var slots = first_slots(trees, paths)
  call_count = trees.calls.size
  shape_size = xbw.shape_size(call_count, trees.tree_count)
  var labels = List.filled(call_count, u32(0))
  var shape = bits.blank(shape_size), failed = bits.blank(call_count)
  for at, number in trees.calls {
    // Every access here is scattered, so fetch a later call's slot, and then what a slot points to.
    if trees.calls.get(at + 2 * lookahead) is some(later) {
      slots.prefetch(later)
      soon = slots[trees.calls[at + lookahead]]
      failed.prefetch(soon.next_node / 8)
      shape.prefetch((soon.next_node + soon.next_child_row - trees.tree_count) / 8)
      labels.prefetch(soon.next_child_row)
    }

    Slot { path, next_node: node, next_child_row } = slots[number]
    slots[number].next_node += 1
    bits.put(edit failed, node, trees.failed[at])

    // Calls with the same path never nest, so the children of the earlier ones are all placed.
    bits.put(edit shape, node + next_child_row - trees.tree_count, true)

    edit row = slots[path.above].next_child_row
    labels[row] = path.label
    row += 1
  }

  bits.put(edit shape, shape_size - 1, true)
  Index {
    names: by_name.map(label => copy trees.names[label]),
    tree_count: trees.tree_count,
    labels: Wavelet.of(labels, by_name.size),
    shape: Bits(shape, shape_size),
    failed: Bits(failed, call_count),
  }
}

// Returns a slot for each path's number. The children of `top` are the roots, and start at row 0.
fn first_slots(trees: Forest, paths: [CallPath]) -> List<Slot> {
  var child_counts = List.filled(paths.size + 1, 0)
  for path, count in trees.paths { child_counts[path.above] += count }

  var slots: List<Slot> = [Slot { path: CallPath { above: top, label: 0 } }]
  for path in paths { slots.push(Slot { path }) }

  var node = 0, row = trees.tree_count
  for number in path_order.sorted_upward(paths) {
    slots[number].next_node = node
    slots[number].next_child_row = row
    node += trees.call_count_of(number)
    row += child_counts[number]
  }

  slots
}
