// The search is proved to give what a sound index means. These tests check the other half: that a
// build writes a sound index, and that it means what the trees did.
import ../model
import ../fixtures { catalog_of, file_of }

fn check_sound(_catalog: Catalog, _file: List<u8>) {
  tested claim Stored { catalog: _catalog, file: _file }.is_sound()
}

fn check_gives(_catalog: Catalog, _file: List<u8>, _chain: [u32], _tally: Tally) {
  tested claim Stored { catalog: _catalog, file: _file }.gives(_chain, _tally)
}

test "a build writes a sound index, which has a walk's counts" (steps: List<model.Step>) {
  trees = model.grow(steps)
  file = file_of(model.written(trees))
  catalog = catalog_of(file)
  check_sound(catalog, file)
  for names in model.all_chains(3) {
    chain = catalog.graph.services_named(names) else continue
    found = model.occurrences(trees, names)
    check_gives(catalog, file, chain, Tally {
      count: found.size,
      failures: found.count(one => one.failed),
    })
  }
}

test "an index is sound where a shelf ends at a page's end, and an edge misses a page" {
  file = file_of(each("a({"b ".repeat(2047)}c!)", "a(c! {"b ".repeat(4100)}c b! c!)"))
  check_sound(catalog_of(file), file)
}
