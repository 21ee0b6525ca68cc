import ../model
import ./xbw
import ../tallies { Tally }

fn tally_of(index: Index, chain: [Text]) -> Tally? {
  var labels = List<u32>()
  for name in chain { labels.push(try index.label_of(name)) }
  index.tally(index.find(labels))
}

fn digits(row: Bits) -> Text {
  List.filled_by(row.size, at => "{Int(row.get(at))}").join("")
}

test "the transform, worked by hand" {
  // Read upward, the nodes are: a, a b, a c b, b, b a, c a, c b.
  index = index_of(forest.parse("b(c(a!) a)\na(c! b)"))
  rows = index.labels.to_sorted([0, 1, 2, 3, 4, 5, 6]).map(row => copy index.names[row.label])
  expect rows == ["b", "a", "c", "b", "c", "a", "a"]
  expect digits(index.shape) == "100" + "1" + "1" + "100" + "1" + "1" + "10" + "1"
  expect digits(index.failed) == "0010010"
}

test "a chain matches only direct calls, in the given order, wherever it begins" {
  index = index_of(forest.parse("a(b(c!) d)\nx(a(b(c c)))"))
  expect tally_of(index, ["a", "b", "c"]) == Tally { count: 3, failures: 1 }
  expect tally_of(index, ["a", "b"]) == Tally { count: 2, failures: 0 }
  for chain in ["a c", "b a", "b d", "c c", "d x"] {
    expect tally_of(index, chain.words().map(word => Text(word))) == Tally { count: 0, failures: 0 }
  }
}

test "a service that calls itself has overlapping chains" {
  index = index_of(forest.parse("a(a(a(a!)))"))
  expect tally_of(index, ["a", "a"]) == Tally { count: 3, failures: 1 }
  expect tally_of(index, ["a", "a", "a", "a", "a"]) == Tally { count: 0, failures: 0 }
}

fn check_against_walk(trees: [model.Tree], longest: Int) {
  index = index_of(forest.parse(model.written(trees)))
  for chain in model.all_chains(longest) {
    found = model.occurrences(trees, chain)
    if tally_of(index, chain) is some(tally) {
      expect tally == Tally { count: found.size, failures: found.count(one => one.failed) }
    } else {
      expect found.is_empty()
    }
  }
}

test "every short chain's tally equals a walk over the trees" (steps: List<model.Step>) {
  check_against_walk(model.grow(steps), 3)
}

test "and so it does in a forest of several blocks" {
  check_against_walk(model.random_trees(each(1, 2), 1500), 4)
}
