// How often a chain occurs, and how many of those times its last call failed.
pub data Tally { count: Size = 0, failures: Size = 0 } where failures <= count

pub fn Tally.plus(self, other: Tally) -> Tally {
  Tally { count: @count + other.count, failures: @failures + other.failures }
}

pub fn Tally.minus(self, part: Tally) -> Tally {
  Tally { count: @count - part.count, failures: @failures - part.failures }
}

// `samples` is how many different trees have the chain under this caller. They're counted no
// further than the floor that was asked for, and only if a report depends on them.
pub data Caller { name: Text, tally: Tally, samples: Size? = none }

pub data Breakdown {
  callers: List<Caller>,  // by most failures, and then by name
  without_caller: Tally,  // where the chain begins too near a root to have such a caller
}

pub fn Breakdown.total(self) -> Tally {
  claim @adds_up_to(result)

  total_of(@callers).plus(@without_caller)
}

pub spec fn Breakdown.adds_up_to(self, total: Tally) -> Bool {
  total.count == found_by(@callers) + @without_caller.count
    and total.failures == failed_by(@callers) + @without_caller.failures
}

pub fn total_of(callers: [Caller]) -> Tally {
  claim result.count == found_by(callers) and result.failures == failed_by(callers)

  var total = Tally {}
  for caller in callers { total = total.plus(caller.tally) }
  total
}

pub spec fn found_by(callers: [Caller]) -> Int { callers.sum(caller => caller.tally.count) }

pub spec fn failed_by(callers: [Caller]) -> Int { callers.sum(caller => caller.tally.failures) }

// How many calls above the chain's first service a caller is. Its direct caller is 1. The upper
// bound is that of any Size.
pub type Distance = Int where 1 <= it <= 1 << 56

// A tree that has a chain in it. Trees count from 0.
pub data Example { tree: Size, line: Text }
