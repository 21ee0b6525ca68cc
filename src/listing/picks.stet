// Chooses examples while visiting every tree, which is far quicker than climbing to a great many.
//
// The index has a chain's occurrences in the order of their runs, and within a run, of their trees.
// So sorting the trees by the first run where each has one gives those that climbing would find.
import parallel
import ../build/tape
import ../format { Unreadable, most_items }
import ../graph { Graph }
import ../index/search { Calls }
import ../rows
import ../span { Span }
import ../tallies { Example }
import ./stages { Batch }
import ./tokens { Callee }

// `rank` is the tree's first run with an occurrence that failed. If none did, it's `not_failed`
// plus the first with any. `calls` is a tape, which is much smaller than the tree's line.
pub data Pick { rank: Size, tree: Size, calls: List<u8> }

const not_failed = 1 << 32
const no_rank = 2 * not_failed

// `ranks` goes by the stages' numbers for runs, and has the index's own if the chain ends there.
pub type Ranker { service: u32, ranks: List<Size> }

// `numbers` has the stages' number for each run.
pub fn Ranker.new(found: [Calls], graph: Graph, numbers: [u32]) -> Ranker {
  var ranker = Ranker { service: rows.top, ranks: List.filled(numbers.size, no_rank) }
  for calls in found {
    ranker.service = graph.edges[calls.edge].callee
    for run in calls.runs.start..calls.runs.end { ranker.ranks[numbers[run]] = run }
  }

  ranker
}

// One depth of a batch: its next token and group, that group's base, and the depth to go back to
// after it.
type Level { next: Size, group: Size = 0, base: u32 = 0, resume: Size = 0 }

// Adds each of the batch's trees that has an occurrence.
pub fn Ranker.add_picks(self, batch: Batch, callees: [Callee], edit picks: List<Pick>) {
  // Only in a forged index does a call go deeper than every run.
  if not batch.groups.is_empty() { fail Unreadable.inconsistent }

  var levels = batch.depth_starts.map(next => Level { next }), calls = List<u8>()
  for tree in batch.trees.start..batch.trees.end {
    var rank: Size = no_rank, depth: Size = 0
    calls.clear()
    loop {
      Level { next, group, base, resume } = levels[depth]
      token = batch.tokens[next]
      callee = callees.get(token >> rows.flag_bits) else fail Unreadable.inconsistent
      tape.write((token - base) >> rows.flag_bits, u8(token & rows.flags), edit calls)
      if callee.service == @service {
        run = batch.runs[depth][group]
        rank = min(rank, @ranks[run] + Int(token & rows.failed == 0) * not_failed)
      }

      after = if token & rows.last != 0 { resume } else { depth }
      levels[depth].next = next + 1
      levels[depth].group = group + Int(token & rows.last != 0)
      levels[depth + 1].base = callee.base
      levels[depth + 1].resume = after
      depth = if token & rows.inner != 0 { depth + 1 } else { after }
      if depth == 0 { break }
    }

    if rank < no_rank { picks.push(Pick { rank, tree, calls: copy calls }) }
  }
}

// Any that have the same rank have to be in the order of their trees, and they stay so.
pub fn keep_first(edit picks: List<Pick>, limit: Size) {
  if picks.size <= limit { return }
  picks.sort_by_int(pick => pick.rank)
  picks.truncate(limit)
}

// Trees where an occurrence failed come first, and each kind is in ascending order. Their lines may
// be too many to hold, so they're written out a batch at a time.
pub type Picks { pub readonly in_order: List<Pick>, batches: List<Span>, callees: List<Callee> }

// A batch ends with the tree that brings it to `bytes_per_batch` of tape.
pub fn Picks.new(
  take picks: List<Pick>,
  take callees: List<Callee>,
  bytes_per_batch: Size,
) -> Picks {
  picks.sort_by_int(pick => if pick.rank < not_failed { pick.tree - most_items } else { pick.tree })
  var batches = List<Span>(), start = 0, size = 0
  for at, pick in picks {
    size += pick.calls.size
    if size < bytes_per_batch and at + 1 < picks.size { continue }
    batches.push(Span { start, end: at + 1 })
    (start, size) = (at + 1, 0)
  }

  Picks { in_order: picks, batches, callees }
}

pub fn Picks.batch_count(self) -> Size { @batches.size }

pub fn Picks.batch(self, number: Size, names: [Text]) -> List<Example> {
  Span { start, end } = @batches[number]
  parallel.map(@in_order[start..end], pick => Example { tree: pick.tree, line: @line(pick, names) })
}

// Returns the tree as a line, in the form that syntax.stet describes.
fn Picks.line(self, pick: Pick, names: [Text]) -> Text {
  // For each call that's still open, `open` has its caller's base, and whether it's a last call.
  var out = "", at: Size = 0, base = u32(0), open = List<(u32, Bool)>()
  loop {
    (place, flags) = tape.next(pick.calls, edit at)
    callee = @callees[(base >> rows.flag_bits) + place]
    out.add(names[callee.service])
    if flags & rows.failed != 0 { out.push('!') }

    var is_last = flags & rows.last != 0
    if flags & rows.inner != 0 {
      open.push((replace(edit base, callee.base), is_last))
      out.push('(')
      continue
    }

    while is_last and open.pop() is some(caller) {
      (base, is_last) = caller
      out.push(')')
    }

    if open.is_empty() { return out + "\n" }
    out.push(' ')
  }
}
