import ../model
import ../samples { catalog_of, chains_in, each_large_forest, file_of, plain_index_of }
import ./source { InMemory }

fn check_against_plain(text: Str) {
  (file, plain) = (file_of(text), plain_index_of(text))
  catalog = catalog_of(file)
  var searcher = Searcher { catalog, source: InMemory { bytes: file } }
  for chain in chains_in(catalog, 4) {
    (found, nodes) = (searcher.find(chain), plain.find(chain.map(service => service - 1)))
    expect searcher.tally(found) == plain.tally(nodes)
    if nodes.size() > 0 {
      expect searcher.stretches_of(found)[0].nodes.start == nodes.start
    }
  }
}

test "a chain has the same stretch and tally as in the plain index" (steps: List<model.Step>) {
  check_against_plain(model.written(model.grow(steps)))
}

test "a chain has the plain index's stretch and tally in large forests" {
  check_against_plain(each_large_forest())
}

test "a call is the parent of its first child" {
  file = file_of(each_large_forest())
  catalog = catalog_of(file)
  var searcher = Searcher { catalog, source: InMemory { bytes: file } }
  for caller, shelf in catalog.shelves {
    for row in 0..shelf.rows.size() {
      call = Call { caller: u32(caller), row }
      if searcher.details(call).first_child is some(child) { expect searcher.parent(child) == call }
    }
  }
}

test "each of a service's callees is counted, however many it has" {
  (count, text) = samples.each_limit_of_callees()
  file = file_of(text)
  catalog = catalog_of(file)
  var searcher = Searcher { catalog, source: InMemory { bytes: file } }
  chains = List.filled_by(count, callee => [u32(1), u32(2 + callee)])
  in_every_tree = Tally { count: text.count("\n"), failures: text.count("\n") }
  expect searcher.tally_each(chains.map(chain => chain[..])) == List.filled(count, in_every_tree)
}
