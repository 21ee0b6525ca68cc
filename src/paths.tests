import ./index/runs
import ./model
import ./fixtures { each_large_forest, indexed, plain_index_of }
import ./v1/runs as plain_runs

// Returns each run's path, from the root down.
fn Paths.spelled(self, names: [Text]) -> List<List<Text>> {
  var spelled = List.filled(@above.size, List<Text>())
  for run in @downward {
    service = @runs_of.find_where(made => made.start <= run < made.end) else panic("one made it")
    spelled[run] = spelled[@above[run]] + [names[service]]
  }

  spelled
}

fn spelled_in_both_formats(text: Str) -> List<List<Text>> {
  (index, plain) = (indexed(text), plain_index_of(text))
  var searcher = index.searcher()
  spelled = runs.paths_of(edit searcher).spelled(index.names())
  expect plain_runs.paths_of(plain).spelled(plain.names) == spelled
  spelled
}

test "there's one run for each path of callers that a walk finds" (steps: List<model.Step>) {
  trees = model.grow(steps)
  var expected = Set.of([List<Text>()])
  for chain in model.all_chains(1) {
    for one in model.occurrences(trees, chain) { expected.add(one.callers) }
  }

  expect spelled_in_both_formats(model.written(trees)).sorted() == expected.keys().sorted()
}

test "the formats have the same runs in large forests" {
  _ = spelled_in_both_formats(each_large_forest())
}

test "each run is listed once, after the one above it, however many sweeps that would take" {
  count = each(2, most_sweeps + 1, most_sweeps + 2, 100)
  paths = Paths(List.filled_by(count, run => if run == 0 { 0 } else { (run + 1) % count }), [])
  expect paths.downward == List.filled_by(count - 1, at => count - 1 - at)
}

test "few runs or many climb as far as they're asked to, and stop at the roots" {
  paths = Paths(List.filled_by(100, run => max(run - 1, 0)), [])
  (count, steps) = (each(1, 100), each(0, 1, 2, 37, 99, 500))
  var climbers: List<Size> = List.filled_by(count, at => 99 - at)
  paths.climb(edit climbers, steps)
  expect climbers == List.filled_by(count, at => max(99 - at - steps, 0))
}

test "runs that don't lead to the roots are refused" {
  forged: List<List<Size>> = [[], [1, 0], [0, 1], [0, 2], [0, 2, 3, 2]]
  for above in forged { expect Paths(above, []) fails Unreadable.inconsistent }
}

test "the first format's paths are refused if a call is its own caller" {
  index = fixtures.index_with_a_loop()
  expect plain_runs.paths_of(index) fails Unreadable.inconsistent
}
