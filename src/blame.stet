// Picks out the callers to name in a report.
import ./tallies { Caller, Tally }

// Returns the position of the caller with the most failures, or none if no caller has any.
pub fn most_failures(callers: [Caller]) -> Size? {
  claim (result is none) == every caller in callers { caller.tally.failures == 0 }
  claim if result is some(at) { has_most_failures(callers, at) }

  at = try callers.find_max_by(caller => caller.tally.failures)
  if callers[at].tally.failures > 0 { at } else { none }
}

pub fn has_enough_samples(tally: Tally, min_samples: Size) -> Bool { tally.count >= min_samples }

// Returns the position of the caller with the highest failure rate, among those with enough
// samples. Of several with that rate, it's the first.
pub fn likeliest_trouble(callers: [Caller], min_samples: Size) -> Size? {
  claim (result is none) == every caller in callers { not is_suspect(caller.tally, min_samples) }
  claim if result is some(at) { is_likeliest_trouble(callers, at, min_samples) }

  var worst: Size? = none
  for at, caller in callers {
    if caller.tally.failures == 0 or not has_enough_samples(caller.tally, min_samples) { continue }
    if worst is some(so_far) and not fails_more_often(caller.tally, callers[so_far].tally) {
      continue
    }

    worst = at
  }

  worst
}

// Rates are compared exactly, as fractions.
fn fails_more_often(a: Tally, b: Tally) -> Bool {
  i128(a.failures) * i128(b.count) > i128(b.failures) * i128(a.count)
}

// A tie goes to the first.
pub spec fn has_most_failures(callers: [Caller], at: Int) -> Bool {
  0 <= at < callers.size
    and (every other in callers { other.tally.failures <= callers[at].tally.failures })
    and every earlier in 0..at { callers[earlier].tally.failures < callers[at].tally.failures }
}

// Nobody else with enough samples fails more often, and a tie goes to the first.
pub spec fn is_likeliest_trouble(callers: [Caller], at: Int, min_samples: Int) -> Bool {
  0 <= at < callers.size
    and is_suspect(callers[at].tally, min_samples)
    and (every other in callers {
      if other.tally.count >= min_samples { rate_is_at_most(other.tally, callers[at].tally) }
    })
    and every earlier in 0..at {
      not is_suspect(callers[earlier].tally, min_samples)
        or not rate_is_at_most(callers[at].tally, callers[earlier].tally)
    }
}

// Nobody is named on too little evidence, or without having failed.
pub spec fn is_suspect(tally: Tally, min_samples: Int) -> Bool {
  tally.count >= min_samples and tally.failures > 0
}

spec fn rate_is_at_most(a: Tally, b: Tally) -> Bool { a.failures * b.count <= b.failures * a.count }
