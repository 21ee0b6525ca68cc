// The plain builder. It makes a forest's XBW transform just as xbw.stet defines it.
import ./bits { Bits, bits_of }
import ./forest { Forest }
import ./wavelet { wavelet_of }
import ./xbw { Index }
import ../model
import ../tallies { Tally }

pub fn index_of(trees: Forest) -> Index {
  calls = trees.calls
  names = Set.of(calls.map(call => copy call.name)).keys().sorted()

  // By call: its own label and then its callers', nearest first, and how many calls it made.
  var upward = List<List<u32>>(), child_counts = List.filled(calls.size, 0)
  for call in calls {
    var path: List<u32> = [u32(names.count(name => name < call.name))]
    if call.caller is some(caller) {
      path.extend(upward[caller])
      child_counts[caller] += 1
    }

    upward.push(path)
  }

  as_written = List.filled_by(calls.size, call => call)
  rows = as_written.sorted_by(call => upward[call][1..])
  nodes = as_written.sorted_by(call => upward[call][..])
  shape = nodes.flat_map(call => [true].list() + List.filled(child_counts[call], false)) + [true]
  Index {
    names,
    tree_count: trees.tree_count(),
    labels: wavelet_of(rows.map(call => upward[call][0]), names.size),
    shape: bits_of(shape),
    failed: bits_of(nodes.map(call => calls[call].failed)),
  }
}

fn tally_of(index: Index, chain: [Text]) -> Tally? {
  var labels = List<u32>()
  for name in chain { labels.push(try index.label_of(name)) }
  index.tally(index.find(labels))
}

fn digits(row: Bits) -> Text {
  List.filled_by(row.size, at => "{Int(row.get(at))}").join("")
}

test "the transform, worked by hand" {
  // Read upward, the nodes are: a, a b, a c b, b, b a, c a, c b.
  index = index_of(forest.parse("b(c(a!) a)\na(c! b)"))
  rows = index.labels.to_sorted([0, 1, 2, 3, 4, 5, 6]).map(row => copy index.names[row.label])
  expect rows == ["b", "a", "c", "b", "c", "a", "a"]
  expect digits(index.shape) == "100" + "1" + "1" + "100" + "1" + "1" + "10" + "1"
  expect digits(index.failed) == "0010010"
}

test "a chain matches only direct calls, in the given order, wherever it begins" {
  index = index_of(forest.parse("a(b(c!) d)\nx(a(b(c c)))"))
  expect tally_of(index, ["a", "b", "c"]) == Tally { count: 3, failures: 1 }
  expect tally_of(index, ["a", "b"]) == Tally { count: 2, failures: 0 }
  for chain in ["a c", "b a", "b d", "c c", "d x"] {
    expect tally_of(index, chain.words().map(word => Text(word))) == Tally { count: 0, failures: 0 }
  }
}

test "a service that calls itself has overlapping chains" {
  index = index_of(forest.parse("a(a(a(a!)))"))
  expect tally_of(index, ["a", "a"]) == Tally { count: 3, failures: 1 }
  expect tally_of(index, ["a", "a", "a", "a", "a"]) == Tally { count: 0, failures: 0 }
}

test "two long paths that differ only at their roots are told apart" {
  (down, up) = ("b(".repeat(100), ")".repeat(100))
  index = index_of(forest.parse("c({down}d!{up})\na({down}d{up})"))
  for (root, failures) in [("a", 0), ("c", 1)] {
    chain = "{root} {"b ".repeat(100)}d".words().map(word => Text(word))
    expect tally_of(index, chain) == Tally { count: 1, failures }
  }
}

fn check_against_walk(trees: [model.Tree], longest: Int) {
  index = index_of(forest.parse(model.written(trees)))
  for chain in model.all_chains(longest) {
    found = model.occurrences(trees, chain)
    if tally_of(index, chain) is some(tally) {
      expect tally == Tally { count: found.size, failures: found.count(one => one.failed) }
    } else {
      expect found.is_empty()
    }
  }
}

test "every short chain's tally equals a walk over the trees" (steps: List<model.Step>) {
  check_against_walk(model.grow(steps), 3)
}

test "every short chain's tally equals a walk in a forest of several blocks" {
  check_against_walk(model.random_trees(each(1, 2), 1500), 4)
}
