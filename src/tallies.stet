// How often a chain occurs, and how many of those times its last call failed.
pub data Tally { count: Size = 0, failures: Size = 0 } where failures <= count

pub fn Tally.plus(self, other: Tally) -> Tally {
  Tally { count: @count + other.count, failures: @failures + other.failures }
}

pub data Caller { name: Text, tally: Tally }

pub data Breakdown {
  callers: List<Caller>,  // by most failures, and then by name
  without_caller: Tally,  // where the chain begins too near a root to have such a caller
}

// How many calls above the chain's first service a caller is. Its direct caller is 1. The upper
// bound is that of any Size.
pub type Distance = Int where 1 <= it <= 1 << 56
