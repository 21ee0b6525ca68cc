// Sorts paths by their services read upward: a path's last, then its caller, and so on to the root.
//
// Edges are numbered in that order, so a counting sort by edge settles two services. Each round
// then sorts the paths that are still tied by the ranks of as many ancestors as fit in a key.
// That's one round for most forests, and as it at least doubles the services compared, log d for a
// depth of d.
import parallel
import ../span { Span }
import ./runs { CallPath }

// `rank` orders a path by its nearest few services, and `ancestor` is the path above those.
type Ranked { rank: u32 = 0, ancestor: u32 = 0 }
type Keyed { key: Int, number: u32, ancestor: u32 }

// Returns the paths' numbers in order. They have to be distinct, and the first is the empty path.
// A path comes before any longer one that reads the same so far.
pub fn sorted_upward(paths: [CallPath], edge_count: Size) -> List<u32> {
  var ranked = parallel.filled_by(paths.size, at => {
    if at == 0 {
      Ranked {}
    } else {
      Ranked { rank: paths[at].edge + 1, ancestor: paths[paths[at].above].above }
    }
  })

  var next = List<Size>.filled(edge_count + 2, 0), order = List.filled(paths.size, u32(0))
  for path in ranked { next[path.rank] += 1 }
  span.sizes_to_starts(edit next)
  var ties = List.filled_by(edge_count + 1, rank => Span { start: next[rank], end: next[rank + 1] })
  for number, path in ranked {
    order[next[path.rank]] = u32(number)
    next[path.rank] += 1
  }

  var rank_bits = u64(edge_count + 1).bit_width()
  loop {
    hops = 62 / rank_bits
    ties = break_ties(edit order, ties, ranked, rank_bits, hops)
    if ties.is_empty() { return order }

    ranked = parallel.map(ranked, path => {
      var ancestor = path.ancestor
      for _ in 0..hops { ancestor = ranked[ancestor].ancestor }
      Ranked { ancestor }
    })

    for at, number in order { ranked[number].rank = u32(at) }
    for tie in ties {
      for number in order[tie.start..tie.end] { ranked[number].rank = u32(tie.start) }
    }

    rank_bits = u64(paths.size).bit_width()
  }
}

// Returns the ties that are left.
fn break_ties(
  edit order: [u32],
  ties: [Span],
  ranked: [Ranked],
  rank_bits: Int,
  hops: Int,
) -> List<Span> {
  var bounds: List<Int> = [0]
  for tie in ties { bounds.extend([tie.start, tie.end]) }
  parallel
    .map_parts(edit order, bounds, (part, edit numbers) => {
      var left = List<Span>()
      if part % 2 == 0 or numbers.size < 2 { return left }

      // The paths climb together, so that their cache misses overlap.
      var keyed = numbers.map(number => Keyed { key: 0, number, ancestor: ranked[number].ancestor })
      for _ in 0..hops {
        if keyed.all(path => path.ancestor == 0) { break }
        for edit path in keyed {
          path.key = (path.key << rank_bits) + ranked[path.ancestor].rank
          path.ancestor = ranked[path.ancestor].ancestor
        }
      }

      keyed.sort_by_int(path => path.key)
      var start = 0
      for at, path in keyed {
        numbers[at] = path.number
        if at + 1 < keyed.size and keyed[at + 1].key == path.key { continue }
        if at > start {
          left.push(Span { start: bounds[part] + start, end: bounds[part] + at + 1 })
        }

        start = at + 1
      }

      left
    })
    .flatten()
}
