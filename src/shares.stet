// Gathers a chain's occurrences by caller, for either format.
import ./blame
import ./census { Census, Climbable }
import ./span { Span }
import ./tallies { Breakdown, Caller, Tally }

// The occurrences under one caller, and the stretches of nodes that they end at.
pub data Share { tally: Tally = Tally {}, nodes: List<Span> = [] }

pub fn Share.add(edit self, tally: Tally, stretches: [Span]) {
  @tally = @tally.plus(tally)
  @nodes.extend(stretches)
}

// `nodes` has those of each of the breakdown's callers.
pub data Split { breakdown: Breakdown, nodes: List<List<Span>> }

// Each key is a position in `names`.
pub fn Split.new(take shares: Map<u32, Share>, names: [Text], without_caller: Tally) -> Split {
  var order = List.filled_by(shares.size, at => at)
  order.sort_by(at => (-shares.value_at(at).tally.failures, names[shares.key_at(at)][..]))
  callers =
    order.map(at => Caller { name: names[shares.key_at(at)], tally: shares.value_at(at).tally })
  Split {
    breakdown: Breakdown { callers, without_caller },
    nodes: order.map(at => shares.value_at(at).nodes.take()),
  }
}

pub fn Split.count_samples<I: Climbable>(
  edit self,
  take census: Census<I>,
  min_samples: Size,
  listed: Size,
) {
  blame.count_samples(edit @breakdown.callers, min_samples, listed, at => {
    census.count_trees(@nodes[at], min_samples)
  })
}
