// Writes out each path's labels, and sorts those lists.
fn plainly_sorted(paths: [CallPath]) -> List<u32> {
  var upward: List<List<u32>> = [[]]
  for path in paths {
    var labels: List<u32> = [path.label]
    labels.extend(upward[path.above])
    upward.push(labels)
  }

  List.filled_by(paths.size, at => u32(at + 1)).sorted_by(number => copy upward[number])
}

// Most new paths hang from one of the latest three, so that they get deep and read alike.
test "agrees with sorting the paths written out" (steps: List<(u8, Bool)>) {
  var paths = List<CallPath>()
  for (back, is_second) in steps {
    above = if back > 240 { 0 } else { max(paths.size - Int(back) % 3, 0) }
    paths.push_unique(CallPath { above: u32(above), label: u32(is_second) })
  }

  expect sorted_upward(paths) == plainly_sorted(paths)
}

test "two long paths that differ only at their roots" {
  var paths: List<CallPath> = [CallPath { above: top, label: 2 }, CallPath { above: top, label: 0 }]
  for above in 1..200 { paths.push(CallPath { above: u32(above), label: 1 }) }
  expect sorted_upward(paths) == plainly_sorted(paths)
}
