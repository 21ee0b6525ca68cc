// Finds trees that have a chain in them, by climbing from its calls to their roots, and rebuilds
// one tree at a time.
import ../format { Unreadable }
import ../rows { top }
import ./search { Call, Calls, Searcher, Stretch }
import ./source { Source }

// How many trees a search has found, how many climbs it has made, and how many calls they passed.
pub data Progress { trees: Size, climbs: Size, calls: Size }

// Returns up to `limit` different trees that have one of these calls. Trees where such a call
// failed are chosen first and listed first, and each kind is in ascending order.
//
// `watch` is called before each climb, and can end the search by failing.
pub fn trees_with<S: Source, E>(
  edit searcher: Searcher<S>,
  found: [Calls],
  limit: Size,
  watch: fn(Progress) fails E,
) -> List<Size> {
  claim if succeeds {
    result.size <= limit and every tree in result { result.count_of(tree) == 1 }
  }

  var trees = List<Size>(), seen = Set<Call>(), stretches = List<Stretch>(), climbs: Size = 0
  for wants_failures in [true, false] {
    invariant trees.size <= limit and are_seen_once(trees, seen)

    first = trees.size
    for number, calls in found {
      if trees.size == limit { break }

      // Stretches are quicker to look up together, but few may be needed, so their number doubles.
      if number == stretches.size {
        stretches.append(searcher.stretches_of(found[number..].first_items(number + 1)))
      }

      span = if wants_failures { stretches[number].failures } else { stretches[number].nodes }
      for at in span.start..span.end {
        if trees.size == limit { break }
        watch(Progress { trees: trees.size, climbs, calls: seen.size })
        climbs += 1
        call = if wants_failures {
          searcher.call_at_failure(calls.edge, at)
        } else {
          searcher.call_at_node(calls.edge, at)
        }

        if new_tree_of(edit searcher, call, edit seen) is some(tree) { trees.push(tree) }
      }
    }

    trees[first..].sort()
  }

  trees
}

// A search that never has enough trees climbs from each call that failed, and then from every one.
pub fn most_climbs<S: Source>(edit searcher: Searcher<S>, found: [Calls]) -> Size {
  tally = searcher.tally(found)
  tally.failures + tally.count
}

spec fn are_seen_once(trees: [Size], seen: Set<Call>) -> Bool {
  every tree in trees {
    trees.count_of(tree) == 1 and seen.has(Call { caller: top, row: tree })
  }
}

// Returns none on meeting a call that an earlier climb passed, since that found the same tree. So
// no call is climbed twice, however often one deep tree has the chain.
fn new_tree_of<S: Source>(edit searcher: Searcher<S>, start: Call, edit seen: Set<Call>) -> Size? {
  claim every call in old seen { seen.has(call) }
  claim if succeeds and result is some(tree) {
    root = Call { caller: top, row: tree }
    seen.has(root) and not (old seen).has(root)
  }

  var call = start
  while not seen.has(call) {
    invariant every earlier in old seen { seen.has(earlier) }

    seen.add(call)
    if call.caller == top { return call.row }
    call = searcher.parent(call)
  }

  none
}

// Returns a tree as a line, in the form that syntax.stet describes. Trees count from 0.
pub fn line<S: Source>(edit searcher: Searcher<S>, tree: Size) -> Text {
  // For each call that's still open, `after` has the next one by the same caller.
  var out = "", call = Call { caller: top, row: tree }, after = List<Call?>()
  for _ in 0..searcher.catalog.call_count() {
    details = searcher.details(call)
    out.add(searcher.catalog.graph.names[details.callee])
    if details.has_failed { out.push('!') }

    var next: Call? = if details.is_last { none } else { Call { ..call, row: call.row + 1 } }
    if details.first_child is some(child) {
      after.push(next)
      out.push('(')
      call = child
      continue
    }

    while next is none {
      next = after.pop() else return out + "\n"
      out.push(')')
    }

    out.push(' ')
    call = next else panic("the loop above ends with a call")
  }

  // Only in a forged index can a tree have more calls than the forest.
  fail Unreadable.inconsistent
}
