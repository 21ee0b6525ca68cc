import ./chains
import ./index/runs
import ./model
import ./fixtures { each_large_forest, indexed, plain_index_of }
import ./v1/climbing { census_of }
import ./v1/runs as plain_runs

fn Routes.rows<I: Climbable>(
  take self,
  names: [Text],
  take census: Census<I>,
) -> List<model.Caller> {
  var rows = List<model.Caller>()
  for service, name in names {
    Tally { count, failures } = @tally_under(u32(service))
    trees = @samples_under(u32(service), edit census)
    if count > 0 {
      rows.push(model.Caller { name, found: count, failed: failures, trees })
    }
  }

  rows
}

// Checks that the formats agree, and passes on each chain with its rows.
fn each_chain(text: Str, min_samples: Size, check: fn([Text], [model.Caller])) {
  (index, plain) = (indexed(text), plain_index_of(text))
  var searcher = index.searcher()
  (paths, plain_paths) = (runs.paths_of(edit searcher), plain_runs.paths_of(plain))
  for chain in index.chains(2) {
    named = index.named(chain)
    calls = searcher.find(chain)
    found = searcher.routes_of(calls)
    expect plain_runs.routes_of(plain, named, plain_paths) == found

    rows = Routes(found, chain.size, paths, min_samples).rows(index.names(), Census(searcher))
    expect rows
      == Routes(found, chain.size, plain_paths, min_samples).rows(plain.names, census_of(plain))
    check(named.names, rows)
  }
}

fn check_against_walk(trees: [model.Tree]) {
  for min_samples in [0, 2, 5, 1 << 56] {
    each_chain(model.written(trees), min_samples, (chain, rows) => {
      expect rows == model.services_above(model.occurrences(trees, chain))
        .map(row => model.Caller { ..row, trees: min(row.trees, min_samples) })
    })
  }
}

test "each service has the occurrences and trees that a walk finds under it" (
  steps: List<model.Step>,
) {
  check_against_walk(model.grow(steps))
}

test "each service has a walk's occurrences and trees in deeper trees" (seed: u8) {
  check_against_walk(model.random_trees(seed, 200))
}

test "the formats agree in large forests" {
  each_chain(each_large_forest(), 30, (_, _) => {})
}

test "however many services are above a route, it's climbed from once" {
  depth = each(5, 50, 2000)
  text = List.filled_by(depth, at => "s{at}(db ").join("") + ")".repeat(depth) + "\nweb(db)\n"
  index = plain_index_of(text)
  paths = plain_runs.paths_of(index)
  var routes = Routes(plain_runs.routes_of(index, chains.parse("db"), paths), 1, paths, 30)
  var counter = census.counting(index)
  for service in 1..index.names.size {
    expect routes.samples_under(u32(service), edit counter) == 1
  }

  expect census.steps_of(counter) <= 10 * depth
}
