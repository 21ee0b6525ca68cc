import random
import ./chains
import ./model
import ./fixtures { each_large_forest, indexed, plain_index_of }
import ./v1/climbing { Climber, census_of }
import ./v1/examples as plain_examples
import ./v1/wavelet { Placed }
import ./v1/xbw { Index }

// Checks both formats. `trees_with` says how many trees have a chain.
fn check_counts(text: Str, trees_with: fn([Text]) -> Size) {
  (index, plain) = (indexed(text), plain_index_of(text))
  var searcher = index.searcher()
  var current = Census(searcher)
  var first = census_of(plain)
  for chain in index.chains(2) {
    named = index.named(chain)
    stretches = searcher.stretches_of(searcher.find(chain)).map(stretch => stretch.nodes)
    (plain_stretch, expected) = (plain.find_named(named), trees_with(named.names))
    for enough in [0, 1, 2, 30, 1 << 56] {
      expect current.count_trees(stretches, enough) == min(expected, enough)
      expect first.count_trees([plain_stretch], enough) == min(expected, enough)
    }
  }
}

fn check_against_walk(trees: [model.Tree]) {
  check_counts(model.written(trees), chain => model.tree_count(model.occurrences(trees, chain)))
}

test "a census counts the trees in which a walk finds the chain" (steps: List<model.Step>) {
  check_against_walk(model.grow(steps))
}

test "a census agrees with a walk in trees that are deep enough for landmarks" (seed: u8) {
  var rng = random.new(seed)
  check_against_walk(List.filled(4, 0).flat_map(_ => model.grow(List.filled_by(40, _ => model.Step {
    service: model.Service.all[rng.below(2)],
    failed: false,
    closes: rng.below(2),
  }))))
}

test "in large forests, a census counts the trees that are found as examples" {
  text = each_large_forest()
  plain = plain_index_of(text)
  check_counts(text, chain => {
    nodes = plain.find(chain.filter_map(name => plain.label_of(name)))
    plain_examples.trees_with(plain, [nodes], plain.tree_count).size
  })
}

test "a forged index in which a call is its own caller is refused" {
  index = fixtures.index_with_a_loop()
  var census = census_of(index)
  expect census.count_trees([Span { start: 0, end: 2 }], 30) fails Unreadable.inconsistent
}

pub type Counting { climber: Climber, steps: Int = 0 }

pub Counting is Climbable {
  fn tree_count(self) -> Size { @climber.tree_count() }

  fn call_count(self) -> Size { @climber.call_count() }

  fn call_at(edit self, node: Size) -> Placed {
    @steps += 1
    @climber.call_at(node)
  }

  fn tree_at(self, call: Placed) -> Size? { @climber.tree_at(call) }

  fn caller_of(edit self, call: Placed) -> Placed {
    @steps += 1
    @climber.caller_of(call)
  }

  fn end_of_repeats(edit self, node: Size, path: [Placed]) -> Size {
    @steps += path.size
    @climber.end_of_repeats(node, path)
  }
}

pub fn counting(index: Index) -> Census<Counting> {
  Census(Counting { climber: Climber { index } })
}

pub fn steps_of(census: Census<Counting>) -> Int { census.index.steps }

// Returns the steps that it takes to count up to 30 trees that have db.
fn steps_to_count(text: Str) -> Int {
  index = plain_index_of(text)
  var census = counting(index)
  expect census.count_trees([index.find_named(chains.parse("db"))], 30) == min(index.tree_count, 30)
  steps_of(census)
}

test "more trees, retries or items of a batch take no more steps" {
  for (before, repeated, after) in [
    ("", "web(db)\n", ""),
    ("cron(", "db! ", ")\n"),
    ("cron(", "job(a(db) b(db! db)) ", ")\n"),
  ] {
    texts = [50, 2000].map(count => "{before}{repeated.repeat(count)}{after}".repeat(2))
    expect steps_to_count(texts[0]) == steps_to_count(texts[1])
  }
}

test "the steps are in proportion to the calls, however deep the trees" {
  // The root's name decides whether the deepest calls are met first or last.
  (root, depth) = (each("a", "z"), each(5, 50, 3000))
  text = "{root}({"m(db ".repeat(depth)}{")".repeat(depth)})\n".repeat(2)
  expect steps_to_count(text) <= 10 * plain_index_of(text).call_count()
}
