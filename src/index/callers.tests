import ../chains
import ../model
import ../samples { catalog_of, chains_in, each_large_forest, file_of, plain_index_of }
import ../v1/callers as plain_callers
import ./source { InMemory }

fn check_against_plain(text: Str, runs_per_job: Size) {
  (file, plain) = (file_of(text), plain_index_of(text))
  catalog = catalog_of(file)
  var searcher = Searcher { catalog, source: InMemory { bytes: file } }
  for chain in chains_in(catalog, 2) {
    named = chains.parse(chain.map(service => catalog.graph.names[service][..]).join(" "))
    jobs = jobs_for(searcher.find(chain), runs_per_job)
    for distance in [1, 2, 4, 1 << 56] {
      splits = jobs.map(job => split(edit searcher, job, chain.size - 2 + distance))
      expect breakdown(splits, catalog) == plain_callers.breakdown(plain, named, distance)
    }
  }
}

test "each caller's tally is the plain index's" (steps: List<model.Step>, runs_per_job: u8) {
  check_against_plain(model.written(model.grow(steps)), 1 + runs_per_job % 8)
}

test "and so it is in large forests" { check_against_plain(each_large_forest(), 100) }

test "and where only a few of a service's many runs have the call" {
  lines = List.filled_by(200, n => "r{n}(a({if n % 70 == 3 { "b! b" } else { "c" }}))\n")
  check_against_plain(lines.join(""), 200)
}
