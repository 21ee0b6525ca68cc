import ../index/examples
import ../model
import ../fixtures { Loaded, each_large_forest, indexed }
import ./limits { TooLarge }

fn print_to(edit out: List<u8>, index: Loaded, calls_per_batch: Size, limits: Limits) {
  index.listing(limits).print(index.catalog, calls_per_batch, text => out.extend(text))
}

pub fn picked_from(
  index: Loaded,
  found: [Calls],
  limit: Size,
  batch_size: Size,
) -> List<(Size, Text)> {
  picked = index.listing().pick(index.catalog, batch_size, found, limit)
  List
    .filled_by(picked.batch_count(), number => picked.batch(number, index.names()))
    .flatten()
    .map(example => (example.tree, copy example.line))
}

pub fn trees_in(index: Loaded, calls_per_batch: Size, limits: Limits = Limits {}) -> List<u8> {
  var out = List<u8>()
  print_to(edit out, index, calls_per_batch, limits)
  out
}

fn check_round_trip(text: Str, calls_per_batch: Size = 100) {
  expect trees_in(indexed(text), calls_per_batch).utf8() == text
}

test "every tree comes back as it went in" (steps: List<model.Step>, calls_per_batch: u8) {
  check_round_trip(model.written(model.grow(steps)), calls_per_batch % 16)
}

test "every tree of a large forest comes back as it went in" {
  check_round_trip(each_large_forest())
}

test "a deep tree and a wide one come back" {
  check_round_trip(
    "a(".repeat(3000) + "a!" + ")".repeat(3000) + "\na(" + "b ".repeat(3000) + "a)\n"
  )
}

test "names, groups and closing parentheses of each length come back" {
  check_round_trip(
    List
      .filled_by(40, n => {
        "{"a(".repeat(n + 1)}{"b ".repeat(n)}{"c".repeat(n + 1)}!{")".repeat(n + 1)}\n"
      })
      .join("")
  )
}

test "an index is listed with the most pairs allowed, and refused with one more" {
  text = "a(b(c!) c)\nc(a)\n"  // The roots make two of its six pairs.
  expect trees_in(indexed(text), 100, Limits { pairs: 6 }).utf8() == text
  expect trees_in(indexed(text), 100, Limits { pairs: each(0..6) }) fails TooLarge.pairs
}

test "a batch with too many calls is refused, after only whole trees in their order" (
  steps: List<model.Step>,
  limit: u8,
) {
  trees = model.grow(steps)
  text = "web\n".repeat(3 * batches_per_round) + model.written(trees)
  limits = Limits { batch_calls: 1 + limit % 12 }
  var out = List<u8>()
  if trees.all(tree => tree.call_count() <= limits.batch_calls) {
    print_to(edit out, indexed(text), 1, limits)
    expect out == text.bytes
  } else {
    expect print_to(edit out, indexed(text), 1, limits) fails TooLarge.batch
    expect text.bytes.starts_with(out) and (out.is_empty() or out.ends_with("\n"))
  }
}

test "the limit is on all of a batch's trees together" {
  text = "a({"b ".repeat(1498)}c!)\n".repeat(2)
  expect trees_in(indexed(text), 3000, Limits { batch_calls: 3000 }).utf8() == text
  expect trees_in(indexed(text), 3000, Limits {
    batch_calls: each(1500, 2999),
  }) fails TooLarge.batch
}

test "closing parentheses of each length come back before a sibling, with or without a failure" {
  mark = each("", "!")
  lines = List.filled_by(40, n => "r({"a{mark}(".repeat(n)}b{mark}{")".repeat(n)} c)\n")
  check_round_trip(lines.join(""))
}

test "names that are too long for the speller's table of sizes come back" {
  name = "n".repeat(each(255, 256, 288, 5000))
  check_round_trip("{name}!({name} é{name}!)\n")
}

test "a service with as many callees as its rows can tell apart comes back" {
  check_round_trip(fixtures.each_limit_of_callees().1)
}

// A `stride` over 1 leaves out some runs, as a sieve would.
fn check_against_climbing(text: Str, limit: Size, batch_size: Size, stride: Int) {
  (index, lines) = (indexed(text), text.lines())
  var searcher = index.searcher()
  for chain in index.chains(2) {
    found = searcher.find(chain).flat_map(calls => {
      calls.runs.pieces(2)
        .filter(runs => runs.start % stride == 0)
        .map(runs => Calls { ..calls, runs })
    })

    expect picked_from(index, found, limit, batch_size)
      == examples
        .trees_with(edit searcher, found, limit, _ => {})
        .map(tree => (tree, "{lines[tree]}\n"))
  }
}

test "the trees that are picked are those that climbing finds, as they went in" (
  seed: u8,
  limit: u8,
  batch_size: u8,
) {
  trees = model.written(model.random_trees(seed, 2 * Int(seed)))
  check_against_climbing(trees, limit % 64, batch_size % 32, each(1, 3))
}

test "in large forests, the trees that are picked are those that climbing finds" {
  check_against_climbing(each_large_forest(), each(1, 150, 5000), 100, 1)
}
