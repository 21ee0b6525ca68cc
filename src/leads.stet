// Ranks the services that are above a chain, and picks the best lead.
import ./tallies { Caller, Tally }

pub type Leads {
  pub readonly total: Tally,
  pub readonly services: List<Caller>,
  pub readonly best: Size?,  // a position in `services`
  pub readonly min_samples: Size,
  pub readonly listed: Size,  // how many of the services are to be shown, at most
}
  claim are_ranked(@services, @total)
  claim every at, service in @services { at >= @listed or service.samples is not none }
  claim if @best is some(at) {
    at < @services.size and is_lead(@services[at], @total, @min_samples)
  }

  // Nobody is sent after a service with no failures, or one that's above every occurrence.
  claim if @total.count > 0 and @best is some(at) {
    @services[at].tally.failures > 0 and @services[at].tally != @total
  }

  // No service that might be a lead was passed over.
  claim every at, service in @services {
    at >= (@best else @services.size) or not may_lead(service, @total, @min_samples)
  }

// Counting trees is slow, so past the first `listed` services, this only counts for one that would
// then be the best lead.
pub fn Leads.new<E>(
  total: Tally,
  take services: List<Caller>,
  min_samples: Size,
  listed: Size,
  count_trees: fn(Str) -> Size fails E,
) -> Leads {
  proved require every service in services { service.samples is none }
  claim if succeeds {
    result.total == total and result.min_samples == min_samples and result.listed == listed
  }

  rank(edit services, total)
  var best: Size? = none
  for at in 0..services.size {
    invariant if best is some(lead) { lead < at and is_lead(services[lead], total, min_samples) }

    // No service before the best one qualifies.
    invariant every done in 0..(best else at) { not may_lead(services[done], total, min_samples) }

    tally = services[at].tally
    is_contender = best is none and is_outstanding(tally, total)
    if at < listed or (is_contender and tally.count >= min_samples) {
      samples = count_trees(services[at].name)
      services[at].samples = samples
      if is_contender and samples >= min_samples { best = at }
    }
  }

  Leads { total, services, best, min_samples, listed }
}

fn rank(edit services: [Caller], total: Tally) {
  claim is_permutation(services, old services) and are_ranked(services, total)

  services.sort_by(service => (-scaled_excess(service.tally, total), service.name[..]))
}

// Returns a tally's failures beyond its share of the total's, times the total's count. That's
// whole, so it can be compared exactly.
fn scaled_excess(tally: Tally, total: Tally) -> i128 {
  i128(tally.failures) * total.count - i128(tally.count) * total.failures
}

fn is_outstanding(tally: Tally, total: Tally) -> Bool {
  claim result == stands_out(tally, total)

  elsewhere = total.minus(tally)
  scaled_excess(tally, total) >= total.count
    and i128(tally.failures) * elsewhere.count >= 2 * i128(elsewhere.failures) * tally.count
}

// Halves are rounded away from zero.
pub fn excess_in_tenths(tally: Tally, total: Tally) -> Int {
  require total.count > 0
  spec exact = 10 * (tally.failures * total.count - tally.count * total.failures)
  spec error = 2 * (result * total.count - exact)
  claim if exact < 0 {
    -total.count <= error < total.count
  } else {
    -total.count < error <= total.count
  }

  scaled = scaled_excess(tally, total)
  Int(scaled.sign() * ((20 * scaled.abs() + total.count) / (2 * total.count)))
}

// They go by most excess, and then by name.
spec fn are_ranked(services: [Caller], total: Tally) -> Bool {
  every later in 0..services.size {
    every earlier in 0..later {
      (a, b) = (services[earlier], services[later])
      more = (a.tally.failures - b.tally.failures) * total.count
        - (a.tally.count - b.tally.count) * total.failures
      more > 0 or (more == 0 and a.name <= b.name)
    }
  }
}

// It has at least one failure beyond its share, and fails at least twice as often as the rest.
spec fn stands_out(tally: Tally, total: Tally) -> Bool {
  (tally.failures - 1) * total.count >= tally.count * total.failures
    and tally.failures * (total.count - tally.count)
      >= 2 * (total.failures - tally.failures) * tally.count
}

// Its trees were counted, and are enough.
pub spec fn is_lead(service: Caller, total: Tally, min_samples: Int) -> Bool {
  stands_out(service.tally, total) and service.samples is some(samples) and samples >= min_samples
}

// Until its trees are counted, each of its occurrences may be in a tree of its own.
pub spec fn may_lead(service: Caller, total: Tally, min_samples: Int) -> Bool {
  stands_out(service.tally, total) and (service.samples else service.tally.count) >= min_samples
}
