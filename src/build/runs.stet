// Gathers the calls into *runs*. A run is all the rows that have the same path of callers above
// them, in the order of the input. The transform keeps such rows together, so only the runs are
// left to sort.
import parallel
import ../rows
import ./blocks { block_bytes }
import ./registry { Legend }
import ./tape
import ./trunk { Step }
import ../span

// A path is a shorter path and one more edge. Path 0 is the empty one, which is above every root.
pub data CallPath { above: u32 = 0, edge: u32 = 0 }

// A run has its path's number, and comes after the run above it. Its rows still have the tapes'
// places. `starts` has each run's offset, counting every block as full, and then the end.
pub type Runs { pub readonly paths: List<CallPath>, starts: List<Size>, blocks: List<List<u8>> }

// A run that ends in a short block is followed by a gap.
pub inline fn Runs.byte_size(self, run: u32) -> Size {
  next = @starts[Int(run) + 1]
  gap = if next > 0 and next % block_bytes == 0 {
    block_bytes - @blocks[next / block_bytes - 1].size
  } else {
    0
  }

  next - gap - @starts[run]
}

// Adds these bytes of a run to `out`.
pub inline fn Runs.copy_bytes(self, run: u32, from: Size, to: Size, edit out: List<u8>) {
  var at = @starts[run] + from, left = to - from
  while left > 0 {
    bytes = @blocks[at / block_bytes][at % block_bytes..].first_items(left)
    out.extend(bytes)
    (at, left) = (at + bytes.size, left - bytes.size)
  }
}

// Finding a run's bytes has to wait for its start, so that's fetched from further ahead.
pub inline fn Runs.prefetch(self, soon: u32, later: u32) {
  @starts.prefetch(later)
  @blocks[@starts[soon] / block_bytes].prefetch(@starts[soon] % block_bytes)
}

// No bucket should get much more than one in `shares` of the calls.
pub fn gather(take tapes: List<List<u8>>, legend: Legend, shares: Size = 128) -> Runs {
  var dealt = trunk.deal(tapes, shares)
  trunk_paths = paths_from(rows.top, dealt.trunk, legend)

  var trunk_calls = take dealt.trunk_calls
  trunk_calls.parallel_each((path, edit held) => {
    callee_count = legend.edges[trunk_paths.services[path]].size
    for calls in take held.take() { blocks.extend(edit held, as_rows(calls, callee_count)) }
  })

  // The largest go first, so that no core is left with one at the end.
  var buckets = take dealt.buckets, gathered = List.filled(buckets.size, Gathered {})
  buckets.sort_by_int(bucket => -bucket.tapes.size)
  parallel.each_index(buckets.size, at => {
    caller = trunk_paths.services[buckets[at].path]
    gathered[at] = gather_bucket(caller, buckets[at].tapes.take(), legend)
  })

  var runs = Runs { paths: trunk_paths.paths, starts: [], blocks: [] }
  count = runs.paths.size + gathered.sum(bucket => bucket.paths.size) + 1
  runs.paths.reserve_exact(count)
  runs.starts.reserve_exact(count)
  for own in take trunk_calls { runs.add_rows([0], own) }
  for at, bucket in take gathered {
    Gathered { paths, starts, blocks: own } = take bucket
    runs.add_paths(paths[1..], buckets[at].path)
    runs.add_rows(starts[1..], own)
  }

  runs.starts.push(runs.blocks.size * block_bytes)
  runs
}

// A bucket's runs. Its first path is the one that it hangs from, whose rows aren't here.
type Gathered { paths: List<CallPath> = [], starts: List<Size> = [], blocks: List<List<u8>> = [] }

fn Runs.add_paths(edit self, paths: [CallPath], trunk_path: u32) {
  before = u32(@paths.size - 1)
  for path in paths {
    above = if path.above == 0 { trunk_path } else { before + path.above }
    @paths.push(CallPath { ..path, above })
  }
}

fn Runs.add_rows(edit self, starts: [Size], take own: List<List<u8>>) {
  for start in starts { @starts.push(@blocks.size * block_bytes + start) }
  @blocks.append(own)
}

// `services` has the one that each path ends with.
type Resolved { paths: List<CallPath>, services: List<u32> }

fn paths_from(first: u32, steps: [Step], legend: Legend) -> Resolved {
  var paths = List.filled(steps.size, CallPath {}), services = List.filled(steps.size, first)
  for at in 1..steps.size {
    edge = legend.edges[services[steps[at].above]][steps[at].place]
    paths[at] = CallPath { above: steps[at].above, edge }
    services[at] = legend.graph.edges[edge].callee
  }

  Resolved { paths, services }
}

// Returns a tape of one service's calls as rows, which all have the same width.
fn as_rows(calls: [u8], callee_count: Size) -> List<u8> {
  if callee_count <= tape.short_places { return calls.list() }
  width = rows.width(callee_count)
  var out = List.filled(calls.size * width + 8, u8(0)), size: Size = 0, at: Size = 0
  while at < calls.size {
    (place, byte) = tape.next(calls, edit at)
    out.store_le64(size, rows.of(u32(place), byte & rows.flags))
    size += width
  }

  out.truncate(size)
  out
}

// A counting sort of the tapes' bytes by path.
fn gather_bucket(caller: u32, take tapes: List<List<u8>>, legend: Legend) -> Gathered {
  var trie = Trie {}
  above = tapes.map(calls => trie.walk(calls))
  resolved = paths_from(caller, trie.steps, legend)

  // The subtrees' own roots are among the trunk's calls already, so they go last and are cut off.
  var starts = trie.sizes.list()
  root_bytes = replace(edit starts[0], 0)
  size = starts.sum()
  span.sizes_to_starts(edit starts)
  var store = List.filled(size + root_bytes, u8(0)), ends = copy starts
  ends[0] = size
  for at, calls in take tapes { scatter(calls, above[at], edit ends, edit store) }
  store.truncate(size)

  if resolved.services[1..].any(service => legend.edges[service].size > tape.short_places) {
    calls = store.take()
    for path in 1..starts.size {
      start = replace(edit starts[path], store.size)
      store.extend(as_rows(calls[start..ends[path]], legend.edges[resolved.services[path]].size))
    }
  }

  var gathered = Gathered { paths: resolved.paths, starts }
  blocks.extend(edit gathered.blocks, store)
  gathered
}

fn scatter(calls: [u8], above: [u32], edit next: [Size], edit store: [u8]) {
  require above.size == calls.size

  for at, byte in calls {
    to = next[above[at]]
    store[to] = byte
    next[above[at]] = to + 1
  }
}

// A bucket's paths. `below` has the path that each short place leads to, or 0 if there's none yet.
type Trie {
  steps: List<Step> = [Step {}],
  sizes: List<Size> = [0],
  below: List<[u32; tape.short_places]> = [[0; tape.short_places]],
  below_long: Map<Step, u32> = Map(),
}

// Returns the path above each byte of the tape, and adds to the paths' sizes.
fn Trie.walk(edit self, calls: [u8]) -> List<u32> {
  var above = List.filled(calls.size, u32(0)), open = List.filled(16, u32(0))
  var at: Size = 0, depth: Size = 0
  loop {
    (at, depth) = walk_known(calls, @below, edit @sizes, edit above, edit open, at, depth)
    if at == calls.size { return above }

    start = at
    (place, byte) = tape.next(calls, edit at)
    step = Step { above: open[depth], place: u32(place) }
    for edit path in above[start..at] { path = step.above }
    @sizes[step.above] += at - start
    depth = max(depth - (byte & rows.last), 0)
    if byte & rows.inner != 0 {
      depth += 1
      open.grow_to(depth + 2, 0)
      open[depth] = @path_for(step)
    }
  }
}

// Adds the path if it's new.
fn Trie.path_for(edit self, step: Step) -> u32 {
  new = u32(@steps.size)
  edit path = if step.place < tape.short_places {
    @below[step.above][step.place]
  } else {
    @below_long.get_or_insert(step, 0)
  }

  if path != 0 { return path }
  path = new
  @steps.push(step)
  @sizes.push(0)
  @below.push([0; tape.short_places])
  new
}

// Walks until a call has a prefix or a new path, or `open` is full, and returns its position and
// depth. A caller leaves `open` at its last call, so no branch depends on a tree's shape.
inline fn walk_known(
  calls: [u8],
  below: [[u32; tape.short_places]],
  edit sizes: [Size],
  edit above: [u32],
  edit open: [u32],
  start: Size,
  start_depth: Size,
) -> (Size, Size) {
  require above.size == calls.size, sizes.size == below.size

  var depth = start_depth
  for at in start..calls.size {
    byte = Int(calls[at])
    if byte >= tape.prefix or depth + 1 >= open.size { return (at, depth) }
    (path, is_inner) = (open[depth], byte / rows.inner % 2)
    next = below[path][byte >> rows.flag_bits]
    if next < is_inner { return (at, depth) }

    above[at] = path
    sizes[path] += 1
    depth = max(depth - (byte & rows.last), 0)
    open[depth + 1] = next
    depth += is_inner
  }

  (calls.size, depth)
}
