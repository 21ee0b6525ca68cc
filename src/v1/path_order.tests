// Sorts call paths by their labels read upward: a path's own, then its caller's, up to the root.
//
// Comparing two paths takes as long as they're deep, so this uses prefix doubling, as suffix arrays
// do. Each round ranks the paths by twice as many labels, and a depth of d takes log d rounds.
import parallel
import ./forest { CallPath, top }

type Keyed { key: Int, number: u32 }

// `paths[i]` has the number i + 1. They have to be distinct, with each after the path above it.
// Returns their numbers in order. A path comes before any longer one that reads the same so far.
pub fn sorted_upward(paths: [CallPath]) -> List<u32> {
  // Both are indexed by a path's number. `top` ranks below all the rest, and is its own ancestor.
  var ranks: List<u32> = [0], ancestors: List<u32> = [top]
  for path in paths {
    ranks.push(path.label + 1)
    ancestors.push(path.above)
  }

  var order = List.filled_by(paths.size, at => Keyed { key: 0, number: u32(at + 1) })
  var highest_rank = Int(ranks.max() else panic("`top` has a rank"))
  loop {
    order.parallel_each((_, edit path) => {
      path.key = Int(ranks[path.number]) * (highest_rank + 1) + ranks[ancestors[path.number]]
    })

    parallel.sort_by_int(edit order, path => path.key)
    highest_rank = 0
    for at, path in order {
      highest_rank += Int(at == 0 or path.key != order[at - 1].key)
      ranks[path.number] = u32(highest_rank)
    }

    if highest_rank == paths.size { return order.map(path => path.number) }

    // Going backward, an ancestor's own entry hasn't been doubled yet.
    for number in reverse 1..ancestors.size { ancestors[number] = ancestors[ancestors[number]] }
  }
}

// Writes out each path's labels, and sorts those lists.
fn plainly_sorted(paths: [CallPath]) -> List<u32> {
  var upward: List<List<u32>> = [[]]
  for path in paths {
    var labels: List<u32> = [path.label]
    labels.extend(upward[path.above])
    upward.push(labels)
  }

  List.filled_by(paths.size, at => u32(at + 1)).sorted_by(number => copy upward[number])
}

// Most new paths hang from one of the latest three, so that they get deep and read alike.
test "agrees with sorting the paths written out" (steps: List<(u8, Bool)>) {
  var paths = List<CallPath>()
  for (back, is_second) in steps {
    above = if back > 240 { 0 } else { max(paths.size - Int(back) % 3, 0) }
    paths.push_unique(CallPath { above: u32(above), label: u32(is_second) })
  }

  expect sorted_upward(paths) == plainly_sorted(paths)
}

test "two long paths that differ only at their roots" {
  var paths: List<CallPath> = [CallPath { above: top, label: 2 }, CallPath { above: top, label: 0 }]
  for above in 1..200 { paths.push(CallPath { above: u32(above), label: 1 }) }
  expect sorted_upward(paths) == plainly_sorted(paths)
}
