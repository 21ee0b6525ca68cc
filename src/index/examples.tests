import ../model
import ../fixtures { each_large_forest, indexed, plain_index_of }
import ../v1/examples as plain_examples

fn check_against_plain(text: Str, limit: Size) {
  (index, plain) = (indexed(text), plain_index_of(text))
  var searcher = index.searcher()
  for chain in index.chains(2) {
    (found, nodes) = (searcher.find(chain), plain.find(chain.map(service => service - 1)))
    expect trees_with(edit searcher, found, limit, _ => {})
      == plain_examples.trees_with(plain, [nodes], limit)
  }

  expect List.filled_by(index.catalog.tree_count(), tree => line(edit searcher, tree)).join("")
    == text
}

test "examples are the plain index's, and each tree comes back" (
  steps: List<model.Step>,
  limit: u8,
) {
  check_against_plain(model.written(model.grow(steps)), limit % 8)
}

test "examples and rebuilt trees are right in large forests" {
  check_against_plain(each_large_forest(), 150)
}
