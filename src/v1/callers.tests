import ../fixtures { plain_index_of }
import ../model
import ../tallies { Breakdown, Caller, Tally }
import ../format { Unreadable }

fn tally_of(found: [model.Occurrence]) -> Tally {
  Tally { count: found.size, failures: found.count(one => one.failed) }
}

fn check_against_walk(trees: [model.Tree]) {
  index = plain_index_of(model.written(trees))
  for chain in model.all_chains(2) {
    found = model.occurrences(trees, chain)
    for distance in 1..=3 {
      groups = found.group_by(one => one.callers.get(one.callers.size - distance).map(n => copy n))
      var expected = Breakdown { callers: [], without_caller: Tally {} }
      for caller, group in groups {
        match caller {
          some(name) => expected.callers.push(Caller { name, tally: tally_of(group) })
          none => expected.without_caller = tally_of(group)
        }
      }

      expected.callers.sort_by(caller => caller.name[..])
      expected.callers.sort_by(caller => -caller.tally.failures)
      expect split(index, chains.parse(chain.join(" ")), distance).breakdown == expected
    }
  }
}

test "each caller's tally equals a walk over the trees" (steps: List<model.Step>) {
  check_against_walk(model.grow(steps))
}

test "each caller's tally equals a walk in a forest of several blocks" {
  check_against_walk(model.random_trees(4, 1500))
}

test "a distance beyond every root finds no caller" {
  index = plain_index_of("a(a(a!))")
  expect split(index, chains.parse("a"), 1 << 56).breakdown
    == Breakdown { callers: [], without_caller: Tally { count: 3, failures: 1 } }
}

test "a forged index in which a call is its own caller is refused" {
  index = fixtures.index_with_a_loop()
  expect split(index, chains.parse("a"), 1 << 56) fails Unreadable.inconsistent
}
