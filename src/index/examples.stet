// Finds trees that have a chain in them, by climbing from its calls to their roots, and rebuilds
// one tree at a time.
import ../format { Unreadable }
import ../rows { top }
import ./search { Call, Calls, Searcher, Stretch }
import ./source { Source }

// Returns up to `limit` different trees that have one of these calls. Trees where such a call
// failed are chosen first and listed first, and each kind is in ascending order.
//
// It gives up, and returns none, once it's on course to climb more than `most_calls`.
pub fn trees_with<S: Source>(
  edit searcher: Searcher<S>,
  found: [Calls],
  limit: Size,
  most_calls: Size? = none,
) -> List<Size>? {
  claim if succeeds {
    match result {
      some(trees) => trees.size <= limit and every tree in trees { trees.count_of(tree) == 1 }
      none => most_calls is not none
    }
  }

  var trees = List<Size>(), seen = Set<Call>(), pace = Pace {}
  for wants_failures in [true, false] {
    invariant trees.size <= limit and are_seen_once(trees, seen)

    first = trees.size
    for number, calls in found {
      if trees.size == limit { break }
      stretch = pace.stretches.get(number) else searcher.stretches_of([calls])[0]
      span = if wants_failures { stretch.failures } else { stretch.nodes }
      for at in span.start..span.end {
        if trees.size == limit { break }
        if most_calls is some(most) {
          (spent, filled) = (F64(seen.size) / F64(most), F64(trees.size) / F64(limit))
          if pace.is_too_slow(spent, filled, found, edit searcher) { return none }
        }

        pace.climbs += 1
        call = if wants_failures {
          searcher.call_at_failure(calls.edge, at)
        } else {
          searcher.call_at_node(calls.edge, at)
        }

        if new_tree_of(edit searcher, call, edit seen) is some(tree) { trees.push(tree) }
      }
    }

    trees[first..].sort()
  }

  trees
}

// How far a search has got. The stretches of all that was found are only looked up if it seems
// slow.
type Pace { stretches: List<Stretch> = [], climbs: Size = 0, most_climbs: Size = 0 }

// A search isn't judged on this share of its effort.
const head_start = 1.0 / 16.0

// Takes the shares of the calls that may be climbed, and of the trees that are wanted, so far. A
// search ends when it has enough trees or has no more climbs to make, so either may keep pace.
fn Pace.is_too_slow<S: Source>(
  edit self,
  spent: F64,
  filled: F64,
  found: [Calls],
  edit searcher: Searcher<S>,
) -> Bool {
  if spent <= head_start + filled { return false }
  if @stretches.is_empty() {
    @stretches = searcher.stretches_of(found)
    @most_climbs = @stretches.sum(stretch => stretch.failures.size() + stretch.nodes.size())
  }

  spent > head_start + F64(@climbs) / F64(@most_climbs)
}

spec fn are_seen_once(trees: [Size], seen: Set<Call>) -> Bool {
  every tree in trees {
    trees.count_of(tree) == 1 and seen.has(Call { caller: top, row: tree })
  }
}

// Returns none on meeting a call that an earlier climb passed, since that found the same tree. So
// no call is climbed twice, however often one deep tree has the chain.
fn new_tree_of<S: Source>(edit searcher: Searcher<S>, start: Call, edit seen: Set<Call>) -> Size? {
  claim every call in old seen { seen.has(call) }
  claim if succeeds and result is some(tree) {
    root = Call { caller: top, row: tree }
    seen.has(root) and not (old seen).has(root)
  }

  var call = start
  while not seen.has(call) {
    invariant every earlier in old seen { seen.has(earlier) }

    seen.add(call)
    if call.caller == top { return call.row }
    call = searcher.parent(call)
  }

  none
}

// Returns a tree as a line, in the form that syntax.stet describes. Trees count from 0.
pub fn line<S: Source>(edit searcher: Searcher<S>, tree: Size) -> Text {
  // For each call that's still open, `after` has the next one by the same caller.
  var out = "", call = Call { caller: top, row: tree }, after = List<Call?>()
  for _ in 0..searcher.catalog.call_count() {
    details = searcher.details(call)
    out.add(searcher.catalog.graph.names[details.callee])
    if details.has_failed { out.push('!') }

    var next: Call? = if details.is_last { none } else { Call { ..call, row: call.row + 1 } }
    if details.first_child is some(child) {
      after.push(next)
      out.push('(')
      call = child
      continue
    }

    while next is none {
      next = after.pop() else return out + "\n"
      out.push(')')
    }

    out.push(' ')
    call = next else panic("the loop above ends with a call")
  }

  // Only in a forged index can a tree have more calls than the forest.
  fail Unreadable.inconsistent
}
