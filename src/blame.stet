// Picks out the callers to name in a report.
import ./tallies { Caller, Tally }

// Returns the position of the caller with the most failures, or none if no caller has any.
pub fn most_failures(callers: [Caller]) -> Size? {
  claim (result is none) == every caller in callers { caller.tally.failures == 0 }
  claim if result is some(at) { has_most_failures(callers, at) }

  at = try callers.find_max_by(caller => caller.tally.failures)
  if callers[at].tally.failures > 0 { at } else { none }
}

// Counting trees is slow, so past the first `listed` callers, this only counts for one that would
// then be the likeliest trouble so far. `count_trees` is given a caller's position.
pub fn count_samples<E>(
  edit callers: [Caller],
  min_samples: Size,
  listed: Size,
  count_trees: fn(Size) -> Size fails E,
) {
  claim every at, caller in callers {
    caller == Caller { ..(old callers)[at], samples: caller.samples }
  }

  claim if succeeds {
    is_settled(callers, min_samples)
      and every at, caller in callers { at >= listed or caller.samples is not none }
  }

  var worst: Size? = none
  for at in 0..callers.size {
    // Each listed caller so far has had its trees counted.
    invariant every done in 0..min(at, listed) { callers[done].samples is not none }
    invariant match worst {
      some(so_far) => is_likeliest_trouble(callers[..at], so_far, min_samples)
      none => every caller in callers[..at] { not is_suspect(caller, min_samples) }
    }

    is_contender = is_worse(callers, at, worst)
    if at < listed or (is_contender and callers[at].tally.count >= min_samples) {
      callers[at].samples = count_trees(at)
    }

    if is_contender and has_enough_samples(callers[at], min_samples) { worst = at }
  }
}

// Returns the position of the caller with the highest failure rate, among those with enough
// samples. Of several with that rate, it's the first.
pub fn likeliest_trouble(callers: [Caller], min_samples: Size) -> Size? {
  proved require is_settled(callers, min_samples)
  claim (result is none) == every caller in callers { not is_suspect(caller, min_samples) }
  claim if result is some(at) { is_likeliest_trouble(callers, at, min_samples) }

  var worst: Size? = none
  for at, caller in callers {
    invariant if worst is some(so_far) { so_far < at and is_suspect(callers[so_far], min_samples) }
    invariant every done in 0..at {
      worst == done or not is_likeliest_trouble(callers, done, min_samples)
    }

    if has_enough_samples(caller, min_samples) and is_worse(callers, at, worst) { worst = at }
  }

  worst
}

fn has_enough_samples(caller: Caller, min_samples: Size) -> Bool {
  caller.samples is some(samples) and samples >= min_samples
}

fn is_worse(callers: [Caller], at: Size, worst: Size?) -> Bool {
  so_far = worst else return callers[at].tally.failures > 0
  fails_more_often(callers[at].tally, callers[so_far].tally)
}

// Rates are compared exactly, as fractions.
fn fails_more_often(a: Tally, b: Tally) -> Bool {
  i128(a.failures) * i128(b.count) > i128(b.failures) * i128(a.count)
}

// A tie goes to the first.
pub spec fn has_most_failures(callers: [Caller], at: Int) -> Bool {
  0 <= at < callers.size
    and (every other in callers { other.tally.failures <= callers[at].tally.failures })
    and every earlier in 0..at { callers[earlier].tally.failures < callers[at].tally.failures }
}

// Its trees were counted, and are enough. No other suspect fails more often, and a tie goes to the
// first.
pub spec fn is_likeliest_trouble(callers: [Caller], at: Int, min_samples: Int) -> Bool {
  0 <= at < callers.size
    and callers[at].samples is not none
    and is_suspect(callers[at], min_samples)
    and (every other in callers {
      if is_suspect(other, min_samples) { rate_is_at_most(other.tally, callers[at].tally) }
    })
    and every earlier in 0..at {
      not is_suspect(callers[earlier], min_samples)
        or not rate_is_at_most(callers[at].tally, callers[earlier].tally)
    }
}

// It has failed, and may have enough samples. Until they're counted, each of its occurrences may be
// in a tree of its own.
pub spec fn is_suspect(caller: Caller, min_samples: Int) -> Bool {
  (caller.samples else caller.tally.count) >= min_samples and caller.tally.failures > 0
}

// No count that's still missing could change who is named.
pub spec fn is_settled(callers: [Caller], min_samples: Int) -> Bool {
  (every caller in callers { not is_suspect(caller, min_samples) })
    or any at in 0..callers.size { is_likeliest_trouble(callers, at, min_samples) }
}

spec fn rate_is_at_most(a: Tally, b: Tally) -> Bool { a.failures * b.count <= b.failures * a.count }
