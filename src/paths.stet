// Every distinct path of callers in an index of either format, held in memory.
//
// The calls that were made at the end of one path are a *run*, so they're all under the same
// services. Runs are numbered in the order of their rows, and the roots' is 0.
part proofs/paths

import parallel
import ./format { Unreadable }
import ./span { Span }

pub type Paths {
  pub readonly above: List<Size>,       // by run: the run whose path is one call shorter
  pub readonly runs_of: List<Span>,     // by position in the index's names: the runs that it made
  pub readonly first_rows: List<Size>,  // by run, and the end. Empty if the index has its own
  downward: List<Size>,                 // every run but the roots', each after the one above it
}
  claim @above.get(0) == 0 and every run in @above { run < @above.size }
  claim is_downward(@downward, @above) and every run in 1..@above.size { @downward.has(run) }

pub fn Paths.new(
  take above: List<Size>,
  take runs_of: List<Span>,
  take first_rows: List<Size> = [],
) -> Paths {
  if above.first() != 0 or above.any(run => run >= above.size) { fail Unreadable.inconsistent }
  downward = downward_order(above)
  Paths { above, runs_of, first_rows, downward }
}

// The runs that this many sweeps don't reach are climbed from.
const most_sweeps = 16

// A sweep goes through the runs in order, and lists those that are below a listed one. That misses
// the cache far less than climbing does, and so does each later pass over the list.
fn downward_order(above: [Size]) -> List<Size> {
  claim if succeeds {
    is_downward(result, above) and every run in 1..above.size { result.has(run) }
  }

  var order = List<Size>(), is_listed = List.filled(above.size, false)
  order.reserve_exact(above.size)
  is_listed[0] = true
  for _ in 0..most_sweeps {
    invariant lists_downward(order, is_listed, above)

    if order.size == above.size - 1 { break }
    for run, higher in above {
      if is_listed[run] or not is_listed[higher] { continue }
      is_listed[run] = true
      order.push(run)
    }
  }

  var unlisted = List<Size>()
  for start in 0..above.size {
    invariant lists_downward(order, is_listed, above) and unlisted.is_empty()

    var run: Size = start
    while not is_listed[run] {
      invariant (unlisted.first() else run) == start
      invariant every at, lower in unlisted { above.get(lower) == (unlisted.get(at + 1) else run) }

      // Only in a forged index can a run be its own ancestor.
      if unlisted.size == above.size { fail Unreadable.inconsistent }
      unlisted.push(run)
      run = above[run]
    }

    while unlisted.pop() is some(lower) {
      invariant every done in 0..start { is_listed[done] }
      invariant is_listed[start] or unlisted.first() == start
      invariant every at, waiting in unlisted {
        above.get(waiting) is some(higher)
          and (is_listed.get(higher) == true or unlisted.get(at + 1) == higher)
      }

      is_listed[lower] = true
      order.push(lower)
    }
  }

  order
}

// Returns, by run, whether any of these services is on its path.
pub fn Paths.are_under(self, services: [u32]) -> List<Bool> {
  claim result.size == @above.size
  claim every run in 0..result.size {
    result[run] == services.any(service => @is_under(run, service))
  }

  var is_under = List.filled(@above.size, false)
  for done, service in services {
    invariant every run, is_marked in is_under {
      is_marked == services[..done].any(one => @was_made_by(run, one))
    }

    is_under[@runs_of[service].start..@runs_of[service].end].fill(true)
  }

  prove every run, higher in @above {
    every service in services {
      @is_under(run, service)
        == (@was_made_by(run, service) or (run != 0 and @is_under(higher, service)))
    }
  } by {
    one_step_up(self, run, service)
  }

  for done, run in @downward {
    invariant every other, is_marked in is_under {
      if is_marked {
        services.any(service => @is_under(other, service))
      } else {
        not services.any(service => @was_made_by(other, service))
      }
    }

    invariant every earlier in 0..done {
      is_under[@downward[earlier]]
        or not services.any(service => @is_under(@downward[earlier], service))
    }

    is_under[run] |= is_under[@above[run]]
  }

  is_under
}

// `order` has positions in a list of runs. For each run of the index, `below` has the span of
// `order` with those that are that run, or below it.
pub data Lineup { order: List<Size>, below: List<Span> }

pub fn Paths.line_up(self, runs: [Size]) -> Lineup {
  var below = List.filled(@above.size, Span { start: 0, end: 0 })
  for run in runs { below[run].end += 1 }
  for run in reverse @downward {
    if below[run].end > 0 { below[@above[run]].end += below[run].end }
  }

  // Each span now has its size. It takes that much of the one above, and starts again empty.
  below[0].end = 0
  for run in @downward {
    if below[run].end == 0 { continue }
    start = below[@above[run]].end
    below[@above[run]].end += below[run].end
    below[run] = Span { start, end: start }
  }

  var order = List<Size>.filled(runs.size, 0)
  for at, run in runs {
    order[below[run].end] = at
    below[run].end += 1
  }

  Lineup { order, below }
}

// Replaces each run with the one that's `steps` above it.
pub fn Paths.climb(self, edit runs: [Size], steps: Size) {
  claim every at, run in runs { run == ancestor(@above, (old runs)[at], steps) }

  if runs.size * steps <= @above.size * u64(steps).bit_width() {
    for _ in 0..steps {
      for edit run in runs { run = @above[run] }
    }
  } else {
    ancestors = every_ancestor(@above, steps)
    for edit run in runs { run = ancestors[run] }
  }
}

// Each round doubles how far the runs have climbed, and adds the next bit of `steps`.
pub fn every_ancestor(above: [Size], steps: Int) -> List<Size> {
  claim result.size == above.size
  claim if above.get(0) == 0 {
    every run, found in result { found == ancestor(above, run, steps) }
  }

  var ancestors: List<Size> = List.filled_by(above.size, run => run)
  for bit in reverse 0..u64(steps).bit_width() {
    invariant ancestors.size == above.size
      and every run, found in ancestors { found == ancestor(above, run, steps >> bit) }

    spec so_far = steps >> (bit + 1)
    prove steps >> bit == 2 * so_far + ((steps >> bit) & 1) and 0 <= so_far <= steps
    prove every run, found in ancestors {
      ancestor(above, found, so_far) == ancestor(above, run, 2 * so_far)
    } by {
      climbs_add_up(above, run, so_far, so_far)
    }

    prove every run, found in ancestors {
      if found == 0 and above.get(0) == 0 { ancestor(above, run, steps) == 0 }
    } by {
      climbs_add_up(above, run, so_far, steps - so_far)
      roots_stay(above, steps - so_far)
    }

    if ancestors.all(run => run == 0) { break }
    ancestors = parallel.map(ancestors, run => {
      if (steps >> bit) & 1 == 1 { above[ancestors[run]] } else { ancestors[run] }
    })
  }

  ancestors
}
