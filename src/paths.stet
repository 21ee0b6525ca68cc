// Every distinct path of callers in an index of either format, held in memory.
//
// The calls that were made at the end of one path are a *run*, so they're all under the same
// services. Runs are numbered in the order of their rows, and the roots' is 0.
import parallel
import ./format { Unreadable }
import ./span { Span }

pub type Paths {
  pub readonly above: List<Size>,       // by run: the run whose path is one call shorter
  pub readonly runs_of: List<Span>,     // by position in the index's names: the runs that it made
  pub readonly first_rows: List<Size>,  // by run, and the end. Empty if the index has its own
  downward: List<Size>,                 // every run but the roots', each after the one above it
}

pub fn Paths.new(
  take above: List<Size>,
  take runs_of: List<Span>,
  take first_rows: List<Size> = [],
) -> Paths {
  if above.first() != 0 or above.any(run => run >= above.size) { fail Unreadable.inconsistent }
  downward = downward_order(above)
  Paths { above, runs_of, first_rows, downward }
}

// The runs that this many sweeps don't reach are climbed from.
const most_sweeps = 16

// A sweep goes through the runs in order, and lists those that are below a listed one. That misses
// the cache far less than climbing does, and so does each later pass over the list.
fn downward_order(above: [Size]) -> List<Size> {
  var order = List<Size>(), is_listed = List.filled(above.size, false)
  order.reserve_exact(above.size)
  is_listed[0] = true
  for _ in 0..most_sweeps {
    if order.size == above.size - 1 { break }
    for run, higher in above {
      if is_listed[run] or not is_listed[higher] { continue }
      is_listed[run] = true
      order.push(run)
    }
  }

  var unlisted = List<Size>()
  for start in 0..above.size {
    var run: Size = start
    while not is_listed[run] {
      // Only in a forged index can a run be its own ancestor.
      if unlisted.size == above.size { fail Unreadable.inconsistent }
      unlisted.push(run)
      run = above[run]
    }

    while unlisted.pop() is some(lower) {
      is_listed[lower] = true
      order.push(lower)
    }
  }

  order
}

// Returns, by run, whether any of these services is on its path.
pub fn Paths.are_under(self, services: [u32]) -> List<Bool> {
  var is_under = List.filled(@above.size, false)
  for service in services {
    is_under[@runs_of[service].start..@runs_of[service].end].fill(true)
  }

  for run in @downward { is_under[run] |= is_under[@above[run]] }
  is_under
}

// `order` has positions in a list of runs. For each run of the index, `below` has the stretch of
// `order` with those that are that run, or below it.
pub data Lineup { order: List<Size>, below: List<Span> }

pub fn Paths.line_up(self, runs: [Size]) -> Lineup {
  var below = List.filled(@above.size, Span { start: 0, end: 0 })
  for run in runs { below[run].end += 1 }
  for run in reverse @downward {
    if below[run].end > 0 { below[@above[run]].end += below[run].end }
  }

  // Each stretch now has its size. It takes that much of the one above, and starts again empty.
  below[0].end = 0
  for run in @downward {
    if below[run].end == 0 { continue }
    start = below[@above[run]].end
    below[@above[run]].end += below[run].end
    below[run] = Span { start, end: start }
  }

  var order = List<Size>.filled(runs.size, 0)
  for at, run in runs {
    order[below[run].end] = at
    below[run].end += 1
  }

  Lineup { order, below }
}

// Replaces each run with the one that's `steps` above it.
pub fn Paths.climb(self, edit runs: [Size], steps: Size) {
  if runs.size * steps <= @above.size * u64(steps).bit_width() {
    for _ in 0..steps {
      for edit run in runs { run = @above[run] }
    }
  } else {
    ancestors = every_ancestor(@above, steps)
    for edit run in runs { run = ancestors[run] }
  }
}

// Each round doubles how far the runs have climbed, and adds the next bit of `steps`.
pub fn every_ancestor(above: [Size], steps: Int) -> List<Size> {
  var ancestors: List<Size> = List.filled_by(above.size, run => run)
  for bit in reverse 0..u64(steps).bit_width() {
    if ancestors.all(run => run == 0) { break }
    ancestors = parallel.map(ancestors, run => {
      if (steps >> bit) & 1 == 1 { above[ancestors[run]] } else { ancestors[run] }
    })
  }

  ancestors
}
