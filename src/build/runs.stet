// Gathers the calls into *runs*. A run is all the rows that have the same path of callers above
// them, in the order of the input. The transform keeps such rows together, so only the runs are
// left to sort.
import parallel
import ../rows
import ./registry { Legend }
import ./tape
import ./trunk { Step }
import ../span

// A path is a shorter path and one more edge. Path 0 is the empty one, which is above every root.
pub data CallPath { above: u32 = 0, edge: u32 = 0 }

// A run has its path's number, and comes after the run above it. Its rows still have the tapes'
// places. They stay in the *store* where they were gathered, and its start has that store's number
// above an offset.
pub type Runs { pub readonly paths: List<CallPath>, starts: List<Int>, stores: List<List<u8>> }

const offset_bits = 44

pub inline fn Runs.rows(self, run: u32) -> [u8] {
  (start, next) = (@starts[run], @starts[Int(run) + 1])
  @stores[start >> offset_bits][start & ((1 << offset_bits) - 1)..].first_items(next - start)
}

pub inline fn Runs.prefetch(self, run: u32) { @starts.prefetch(run) }

// No bucket should get much more than one in `shares` of the calls.
pub fn gather(take tapes: List<List<u8>>, legend: Legend, shares: Size = 24) -> Runs {
  var dealt = trunk.deal(tapes, shares)
  trunk_paths = paths_from(rows.top, dealt.trunk, legend)

  var trunk_calls = take dealt.trunk_calls, stores = List.filled(trunk_calls.size, List<u8>())
  parallel.each_index(stores.size, path => {
    callee_count = legend.edges[trunk_paths.services[path]].size
    stores[path].reserve_exact(trunk_calls[path].sum(calls => calls.size))
    for calls in trunk_calls[path].take() { add_as_rows(calls, callee_count, edit stores[path]) }
  })

  var buckets = take dealt.buckets, gathered = List.filled(buckets.size, Gathered {})
  parallel.each_index(buckets.size, at => {
    caller = trunk_paths.services[buckets[at].path]
    gathered[at] = gather_bucket(caller, buckets[at].tapes.take(), legend)
  })

  var runs = Runs {
    paths: trunk_paths.paths,
    starts: List.filled_by(stores.size + 1, at => at << offset_bits),
    stores,
  }

  count = gathered.sum(bucket => bucket.paths.size)
  runs.paths.reserve_exact(count)
  runs.starts.reserve_exact(count)
  for at, bucket in take gathered { runs.add(bucket, buckets[at].path) }
  runs
}

// A bucket's runs. Its first path is the one that it hangs from, whose rows aren't here.
type Gathered { paths: List<CallPath> = [], starts: List<Size> = [], rows: List<u8> = [] }

fn Runs.add(edit self, take bucket: Gathered, trunk_path: u32) {
  before = u32(@paths.size - 1)
  for path in bucket.paths[1..] {
    @paths.push(CallPath {
      ..path,
      above: if path.above == 0 { trunk_path } else { before + path.above },
    })
  }

  @starts.pop()
  for start in bucket.starts[1..] { @starts.push((@stores.size << offset_bits) + start) }
  @stores.push(take bucket.rows)
  @starts.push(@stores.size << offset_bits)
}

// `services` has the one that each path ends with.
type Resolved { paths: List<CallPath>, services: List<u32> }

fn paths_from(first: u32, steps: [Step], legend: Legend) -> Resolved {
  var paths = List.filled(steps.size, CallPath {}), services = List.filled(steps.size, first)
  for at in 1..steps.size {
    edge = legend.edges[services[steps[at].above]][steps[at].place]
    paths[at] = CallPath { above: steps[at].above, edge }
    services[at] = legend.graph.edges[edge].callee
  }

  Resolved { paths, services }
}

// Adds a tape of one service's calls as rows, which all have the same width.
fn add_as_rows(calls: [u8], callee_count: Size, edit store: List<u8>) {
  if callee_count <= tape.short_places { return store.extend(calls) }
  var at: Size = 0
  while at < calls.size {
    (place, byte) = tape.next(calls, edit at)
    for part in rows.of(u32(place), byte & rows.flags).le_bytes()[..rows.width(callee_count)] {
      store.push(part)
    }
  }
}

// A counting sort of the tapes' bytes by path.
fn gather_bucket(caller: u32, take tapes: List<List<u8>>, legend: Legend) -> Gathered {
  var trie = Trie {}
  above = tapes.map(calls => trie.walk(calls))
  resolved = paths_from(caller, trie.steps, legend)

  // The subtrees' own roots are among the trunk's calls already, so they go last and are cut off.
  var starts = take trie.sizes
  root_bytes = replace(edit starts[0], 0)
  size = starts.sum()
  span.sizes_to_starts(edit starts)
  var store = List.filled(size + root_bytes, u8(0)), ends = copy starts
  ends[0] = size
  for at, calls in tapes { scatter(calls, above[at], edit ends, edit store) }
  store.truncate(size)

  if resolved.services[1..].any(service => legend.edges[service].size > tape.short_places) {
    calls = store.take()
    for path in 1..starts.size {
      start = replace(edit starts[path], store.size)
      add_as_rows(calls[start..ends[path]], legend.edges[resolved.services[path]].size, edit store)
    }
  }

  Gathered { paths: resolved.paths, starts, rows: store }
}

fn scatter(calls: [u8], above: [u32], edit next: [Size], edit store: [u8]) {
  require above.size == calls.size

  for at, byte in calls {
    to = next[above[at]]
    store[to] = byte
    next[above[at]] = to + 1
  }
}

// A bucket's paths. `below` has the path that each short place leads to, or 0 if there's none yet.
type Trie {
  steps: List<Step> = [Step {}],
  sizes: List<Size> = [0],
  below: List<[u32; tape.short_places]> = [[0; tape.short_places]],
  below_long: Map<Step, u32> = Map(),
}

// Returns the path above each byte of the tape, and adds to the paths' sizes.
fn Trie.walk(edit self, calls: [u8]) -> List<u32> {
  var above = List.filled(calls.size, u32(0)), open = List.filled(16, u32(0))
  var at: Size = 0, depth: Size = 0
  loop {
    (at, depth) = walk_known(calls, @below, edit @sizes, edit above, edit open, at, depth)
    if at == calls.size { return above }

    start = at
    (place, byte) = tape.next(calls, edit at)
    step = Step { above: open[depth], place: u32(place) }
    for edit path in above[start..at] { path = step.above }
    @sizes[step.above] += at - start
    depth = max(depth - (byte & rows.last), 0)
    if byte & rows.inner != 0 {
      depth += 1
      open.grow_to(depth + 2, 0)
      open[depth] = @path_for(step)
    }
  }
}

// Adds the path if it's new.
fn Trie.path_for(edit self, step: Step) -> u32 {
  new = u32(@steps.size)
  edit path = if step.place < tape.short_places {
    @below[step.above][step.place]
  } else {
    @below_long.get_or_insert(step, 0)
  }

  if path != 0 { return path }
  path = new
  @steps.push(step)
  @sizes.push(0)
  @below.push([0; tape.short_places])
  new
}

// Walks until a call has a prefix or a new path, or `open` is full, and returns its position and
// depth. A caller leaves `open` at its last call, so no branch depends on a tree's shape.
inline fn walk_known(
  calls: [u8],
  below: [[u32; tape.short_places]],
  edit sizes: [Size],
  edit above: [u32],
  edit open: [u32],
  start: Size,
  start_depth: Size,
) -> (Size, Size) {
  require above.size == calls.size, sizes.size == below.size

  var depth = start_depth
  for at in start..calls.size {
    byte = Int(calls[at])
    if byte >= tape.prefix or depth + 1 >= open.size { return (at, depth) }
    (path, is_inner) = (open[depth], byte / rows.inner % 2)
    next = below[path][byte >> rows.flag_bits]
    if next < is_inner { return (at, depth) }

    above[at] = path
    sizes[path] += 1
    depth = max(depth - (byte & rows.last), 0)
    open[depth + 1] = next
    depth += is_inner
  }

  (calls.size, depth)
}
