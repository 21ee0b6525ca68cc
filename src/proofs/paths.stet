// What being under a service means, worked out the slow way.
part of paths

// The service made this run's calls, or those of a run that's any number of steps above it.
pub spec fn Paths.is_under(self, run: Int, service: u32) -> Bool {
  opaque

  any climb: Climb { @has_above(run, climb.steps, service) }
}

// Unlike a plain Int in an `any`, this has no greatest value.
spec data Climb { steps: Int }

spec fn Paths.has_above(self, run: Int, steps: Int, service: u32) -> Bool {
  opaque

  steps >= 0 and @was_made_by(ancestor(@above, run, steps), service)
}

spec fn Paths.was_made_by(self, run: Int, service: u32) -> Bool {
  @runs_of.get(service) is some(runs) and runs.has(run)
}

pub spec fn ancestor(above: [Size], run: Int, steps: Int) -> Int {
  decreases steps

  if steps <= 0 { run } else { above.get(ancestor(above, run, steps - 1)) else 0 }
}

// Each run comes after the one above it, unless that's the roots'.
spec fn is_downward(order: [Size], above: [Size]) -> Bool {
  every at, run in order {
    run < above.size and (above[run] == 0 or any earlier in 0..at { order[earlier] == above[run] })
  }
}

spec fn lists_downward(order: [Size], is_listed: [Bool], above: [Size]) -> Bool {
  is_downward(order, above)
    and every run in 1..is_listed.size { not is_listed[run] or order.has(run) }
}

proof fn climbs_add_up(above: [Size], run: Int, first: Int, second: Int) {
  require first >= 0 and second >= 0
  decreases second
  claim ancestor(above, ancestor(above, run, first), second) == ancestor(above, run, first + second)

  if second > 0 { climbs_add_up(above, run, first, second - 1) }
}

proof fn roots_stay(above: [Size], steps: Int) {
  require above.get(0) == 0
  decreases steps
  claim ancestor(above, 0, steps) == 0

  if steps > 0 { roots_stay(above, steps - 1) }
}

proof fn one_step_up(paths: Paths, run: Size, service: u32) {
  require run < paths.above.size
  claim paths.is_under(run, service)
    == (paths.was_made_by(run, service) or (run != 0 and paths.is_under(paths.above[run], service)))

  higher = paths.above[run]
  prove every climb: Climb {
    if paths.has_above(run, climb.steps, service) and not paths.was_made_by(run, service) {
      run != 0 and paths.is_under(higher, service)
    }
  } by {
    one_step_further(paths, run, climb.steps, service)
  }

  prove every climb: Climb {
    if paths.has_above(higher, climb.steps, service) { paths.is_under(run, service) }
  } by {
    one_step_further(paths, run, climb.steps + 1, service)
  }
}

proof fn one_step_further(paths: Paths, run: Size, steps: Int, service: u32) {
  require run < paths.above.size
  claim paths.has_above(run, steps, service)
    == if steps == 0 {
      paths.was_made_by(run, service)
    } else {
      paths.has_above(paths.above[run], steps - 1, service)
    }

  claim if run == 0 and paths.has_above(run, steps, service) { paths.was_made_by(run, service) }

  if steps > 0 { climbs_add_up(paths.above, run, 1, steps - 1) }
}
