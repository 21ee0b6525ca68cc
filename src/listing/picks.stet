// Chooses examples while visiting every tree, which is far quicker than climbing to a great many.
//
// The index has a chain's occurrences in the order of their runs, and within a run, of their trees.
// So sorting the trees by the first run where each has one gives those that climbing would find.
import parallel
import ../build/tape
import ../format { Unreadable }
import ../graph { Graph }
import ../index/search { Calls }
import ../rows
import ../tallies { Example }
import ./stages { Batch }
import ./tokens { Callee }

// `rank` is the tree's first run with an occurrence that failed. If none did, it's `not_failed`
// plus the first with any. `calls` is a tape, which is much smaller than the tree's line.
type Pick { rank: Size, tree: Size, calls: List<u8> }

const not_failed = 1 << 32
const no_rank = 2 * not_failed

// `ranks` goes by the stages' numbers for runs, and has the index's own if the chain ends there.
pub type Ranker { service: u32, ranks: List<Size> }

// `numbers` has the stages' number for each run.
pub fn Ranker.new(found: [Calls], graph: Graph, numbers: [u32]) -> Ranker {
  var ranker = Ranker { service: rows.top, ranks: List.filled(numbers.size, no_rank) }
  for calls in found {
    ranker.service = graph.edges[calls.edge].callee
    for run in calls.runs.start..calls.runs.end { ranker.ranks[numbers[run]] = run }
  }

  ranker
}

// One depth of a batch: its next token and group, that group's base, and the depth to go back to
// after it.
type Level { next: Size, group: Size = 0, base: u32 = 0, resume: Size = 0 }

pub fn Ranker.add_trees(self, batch: Batch, callees: [Callee], edit shortlist: Shortlist) {
  // Only in a forged index does a call go deeper than every run.
  if not batch.groups.is_empty() { fail Unreadable.inconsistent }

  var levels = batch.depth_starts.map(next => Level { next }), calls = List<u8>()
  for _ in 0..batch.trees.size() {
    var rank: Size = no_rank, depth: Size = 0
    calls.clear()
    loop {
      Level { next, group, base, resume } = levels[depth]
      token = batch.tokens[next]
      callee = callees.get(token >> rows.flag_bits) else fail Unreadable.inconsistent
      tape.write((token - base) >> rows.flag_bits, u8(token & rows.flags), edit calls)
      if callee.service == @service {
        run = batch.runs[depth][group]
        rank = min(rank, @ranks[run] + Int(token & rows.failed == 0) * not_failed)
      }

      after = if token & rows.last != 0 { resume } else { depth }
      levels[depth].next = next + 1
      levels[depth].group = group + Int(token & rows.last != 0)
      levels[depth + 1].base = callee.base
      levels[depth + 1].resume = after
      depth = if token & rows.inner != 0 { depth + 1 } else { after }
      if depth == 0 { break }
    }

    shortlist.add_tree(rank, calls)
  }
}

// The picks from a series of trees. It counts those trees to number them, so no number comes twice.
pub type Shortlist { picks: List<Pick> = [], tree_count: Size = 0 }
  claim every tree: Size { times_picked(@picks, tree) <= Int(tree < @tree_count) }

spec fn times_picked(picks: [Pick], tree: Int) -> Int { picks.count(pick => pick.tree == tree) }

pub fn Shortlist.new() -> Shortlist { Shortlist {} }

pub fn Shortlist.size(self) -> Size { @picks.size }

inline fn Shortlist.add_tree(edit self, rank: Size, calls: [u8]) {
  if rank < no_rank { @picks.push(Pick { rank, tree: @tree_count, calls }) }
  @tree_count += 1
}

// `later` is of the trees that come straight after these.
pub fn Shortlist.append(edit self, take later: Shortlist) {
  Shortlist { picks, tree_count } = take later
  spec added = picks
  for done, pick in take picks {
    invariant every tree: Size {
      times_picked(@picks, tree)
        == times_picked(old @picks, tree) + times_picked(added[..done], tree - @tree_count)
    }

    @picks.push(Pick { ..pick, tree: @tree_count + pick.tree })
  }

  @tree_count += tree_count
}

// Any that have the same rank are in the order of their trees, and they stay so.
pub fn Shortlist.keep_first(edit self, limit: Size) {
  if @picks.size <= limit { return }
  @picks.sort_by_int(pick => pick.rank)
  @picks.truncate(limit)
}

// Trees where an occurrence failed come first, and each kind is in ascending order. Their lines may
// be too many to hold, so they're written out a batch at a time.
pub type Picks {
  in_order: List<Pick>,
  pub readonly starts: List<Size>,  // by batch, and the end
  callees: List<Callee>,
}
  claim every tree: Size { times_picked(@in_order, tree) <= 1 }
  claim @starts.first() == 0 and @starts.last() == @in_order.size

pub spec fn Picks.trees(self) -> [Size] {
  claim every tree in result { result.count_of(tree) == 1 }

  @in_order.map(pick => pick.tree)
}

// A batch ends with the tree that brings it to `bytes_per_batch` of tape.
pub fn Picks.new(
  take shortlist: Shortlist,
  take callees: List<Callee>,
  bytes_per_batch: Size,
) -> Picks {
  // An Int is the quickest key to sort by. Adding the number of trees puts a pick after every one
  // that failed.
  tree_count = shortlist.tree_count
  var picks = take shortlist.picks
  picks.sort_by_int(pick => if pick.rank < not_failed { pick.tree } else { tree_count + pick.tree })

  var starts: List<Size> = [0], size = 0
  for at, pick in picks {
    size += pick.calls.size
    if size < bytes_per_batch and at + 1 < picks.size { continue }
    starts.push(at + 1)
    size = 0
  }

  Picks { in_order: picks, starts, callees }
}

pub fn Picks.batch_count(self) -> Size { @starts.size - 1 }

pub fn Picks.batch(self, number: Size, names: [Text]) -> List<Example> {
  claim result.map(example => example.tree) == @trees()[@starts[number]..@starts[number + 1]]

  parallel.map(@in_order[@starts[number]..@starts[number + 1]], pick => {
    Example { tree: pick.tree, line: @line(pick, names) }
  })
}

// Returns the tree as a line, in the form that syntax.stet describes.
fn Picks.line(self, pick: Pick, names: [Text]) -> Text {
  // For each call that's still open, `open` has its caller's base, and whether it's a last call.
  var out = "", at: Size = 0, base = u32(0), open = List<(u32, Bool)>()
  loop {
    (place, flags) = tape.next(pick.calls, edit at)
    callee = @callees[(base >> rows.flag_bits) + place]
    out.add(names[callee.service])
    if flags & rows.failed != 0 { out.push('!') }

    var is_last = flags & rows.last != 0
    if flags & rows.inner != 0 {
      open.push((replace(edit base, callee.base), is_last))
      out.push('(')
      continue
    }

    while is_last and open.pop() is some(caller) {
      (base, is_last) = caller
      out.push(')')
    }

    if open.is_empty() { return out + "\n" }
    out.push(' ')
  }
}
