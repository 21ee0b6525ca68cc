// Splits a chain's occurrences by an earlier caller.
//
// The chain's stretch is sorted by the callers above it, so those with the same callers are a
// shorter stretch inside it. One climb and one search find each of those, however long it is.
import ../chains { Chain }
import ./runs
import ./xbw { Index }
import ../shares { Share, Split }
import ../sieves { Sieve }
import ../span { Span }
import ../tallies { Distance, Tally }
import ../format { Unreadable }

pub fn split(index: Index, chain: Chain, distance: Distance, sieve: Sieve? = none) -> Split {
  length = chain.names.size + distance
  var by_label = Map<u32, Share>()
  var without_caller = Tally {}
  for nodes in runs.find_kept(index, chain, sieve) {
    var left = copy nodes
    while left.size() > 0 {
      path = path_to(index, left.start, length)
      has_caller = path.size == length
      whole = if has_caller { index.find(path) } else { index.find_from_roots(path) }
      group = Span { start: left.start, end: min(whole.end, left.end) }
      if has_caller {
        by_label.get_or_insert(path[0], Share {}).add(index.tally(group), [group])
      } else {
        without_caller = without_caller.plus(index.tally(group))
      }

      left.start = group.end
    }
  }

  Split(by_label, index.names, without_caller)
}

// Returns the chain of `length` labels that ends at a node, or a shorter one that starts at a root.
fn path_to(index: Index, end: Size, length: Int) -> List<u32> {
  var path = List<u32>(), node = end
  while path.size < length {
    // Only in a forged index can a call be its own ancestor.
    if path.size == index.call_count() { fail Unreadable.inconsistent }
    call = index.labels.from_sorted(node)
    path.push(call.label)
    node = index.parent(call.at) else break
  }

  path.reverse()
  path
}
