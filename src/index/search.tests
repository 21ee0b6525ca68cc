import ../model
import ../fixtures { each_large_forest, indexed, plain_index_of }

fn check_against_plain(text: Str) {
  (index, plain) = (indexed(text), plain_index_of(text))
  var searcher = index.searcher()
  for chain in index.chains(4) {
    (found, nodes) = (searcher.find(chain), plain.find(chain.map(service => service - 1)))
    expect searcher.tally(found) == plain.tally(nodes)
    if nodes.size() > 0 {
      expect searcher.stretches_of(found)[0].nodes.start == nodes.start
    }
  }
}

test "a chain has the same stretch and tally as in the plain index" (steps: List<model.Step>) {
  check_against_plain(model.written(model.grow(steps)))
}

test "a chain has the plain index's stretch and tally in large forests" {
  check_against_plain(each_large_forest())
}

test "a call is the parent of its first child" {
  index = indexed(each_large_forest())
  var searcher = index.searcher()
  for caller, shelf in index.catalog.shelves {
    for row in 0..shelf.rows.size() {
      call = Call { caller: u32(caller), row }
      if searcher.details(call).first_child is some(child) { expect searcher.parent(child) == call }
    }
  }
}

test "each of a service's callees is counted, however many it has" {
  (count, text) = fixtures.each_limit_of_callees()
  index = indexed(text)
  var searcher = index.searcher()
  chains = List.filled_by(count, callee => [u32(1), u32(2 + callee)])
  in_every_tree = Tally { count: text.count("\n"), failures: text.count("\n") }
  expect searcher.tally_each(chains.map(chain => chain[..])) == List.filled(count, in_every_tree)
}
