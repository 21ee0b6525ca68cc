// Each pair is the number of the path above, and a service from 1 to 3.
fn check_against_sort(steps: [(Int, Int)]) {
  var upward: List<List<Int>> = [[0]], paths: List<CallPath> = [CallPath { above: 0, edge: 0 }]
  for (above, service) in steps {
    paths.push(CallPath { above: u32(above), edge: u32(4 * service + upward[above][0]) })
    upward.push([service].list() + upward[above])
  }

  expected = List.filled_by(paths.size, at => u32(at)).sorted_by(number => copy upward[number])
  for edge_count in [16, 5000] { expect sorted_upward(paths, edge_count) == expected }
}

// Most new paths hang from one of the latest three, so that they get deep and read alike.
test "the runs' order is that of their paths written out" (choices: List<(u8, Bool)>) {
  var steps = List<(Int, Int)>()
  for (back, is_second) in choices {
    above = if back > 240 { 0 } else { max(steps.size - Int(back) % 3, 0) }
    steps.push_unique((above, 1 + Int(is_second)))
  }

  check_against_sort(steps)
}

test "two long paths that differ only at their roots are put in order" {
  var steps: List<(Int, Int)> = [(0, 3), (0, 1)]
  for above in 1..500 { steps.push((above, 2)) }
  check_against_sort(steps)
}
