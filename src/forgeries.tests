// An index whose checksum has been made to agree with a change may give wrong answers, but it can't
// crash the program or keep it busy forever.
import crc
import ./census { Census }
import ./format { Unreadable }
import ./index/callers
import ./index/examples
import ./index/runs
import ./index/search { Searcher }
import ./index/source { InMemory }
import ./listing/listing
import ./model { Choice }
import ./routes { Routes }
import ./fixtures { catalog_of, file_of, loaded }
import ./sieves { Sieve }

const two_trees = "b(c(a!) a)\na(c! b a(a(b)))\n"

pub fn forged(take file: List<u8>, at: Size, byte: u8) -> List<u8> {
  file[at] = byte
  file.store_le32(file.size - 4, crc.crc32c(0, file[..file.size - 4]))
  file
}

fn not_under_c(edit searcher: Searcher<InMemory>) -> Sieve {
  filter = fixtures.filter_of(Choice { not_under: ["c"] }, searcher.catalog.graph.names)
  Sieve(filter, runs.paths_of(edit searcher))
}

fn look_upstream(edit searcher: Searcher<InMemory>, chain: [u32]) {
  sieve = not_under_c(edit searcher)
  found = runs.find_kept(edit searcher, chain, sieve)
  var routes = Routes(searcher.routes_of(found), chain.size, sieve.paths, 30)
  _ = routes.leads(searcher.catalog.graph.names, Census(searcher), 10)
}

// Each question is asked even if another has refused the file.
fn ask_everything(file: [u8]) {
  index = loaded(file) catch Unreadable(_) { return }
  var searcher = index.searcher()
  for chain in index.chains(2) + index.chains(3).last_items(27).first_items(3) {
    found = searcher.find(chain) catch Unreadable(_) { continue }
    _ = searcher.tally(found) catch Unreadable(_) {}
    job = callers.jobs_for(found, 2).flatten()
    for steps in [3, 1 << 56] {
      ancestry = callers.ancestry_for(edit searcher, found, steps) catch Unreadable(_) { continue }
      _ = callers.split(edit searcher, job, ancestry) catch Unreadable(_) {}
    }

    var census = Census(searcher)
    _ = census.count_trees(
      searcher.stretches_of(found).map(stretch => stretch.nodes),
      30,
    ) catch Unreadable(_) {}

    look_upstream(edit searcher, chain) catch Unreadable(_) {}
    if chain.size == 1 {
      _ = listing.picked_from(index, found, 3, 100) catch Unreadable(_) {}
    }

    trees = examples.trees_with(edit searcher, found, 3, _ => {}) catch Unreadable(_) { continue }
    expect trees.all(tree => tree < index.catalog.tree_count())
  }

  for tree in 0..index.catalog.tree_count() {
    _ = examples.line(edit searcher, tree) catch Unreadable(_) {}
  }

  all = index.listing() catch Unreadable(_) { return }
  all.print(index.catalog, 100, _ => {}) catch Unreadable(_) {}
}

test "with any byte changed, each question is answered or refused" (at: u16, byte: u8) {
  file = file_of(two_trees)
  ask_everything(forged(file, Int(at) % file.size, byte))
}

test "with each byte a little off, each question is answered or refused" {
  set_time_limit(120s)
  (file, change) = (file_of(two_trees), each(u8(1), 255))
  for at, byte in file { ask_everything(forged(file, at, byte +% change)) }
}

test "with any byte changed, chains that are sifted together are answered or refused" {
  file = file_of("a(p(x y!))\nc(p(x z))\nd(p(z! y))\n")
  change = each(u8(1), 16, 255)
  for at, byte in file {
    index = loaded(forged(file, at, byte +% change)) catch Unreadable(_) { continue }
    var searcher = index.searcher()
    sieve = not_under_c(edit searcher) catch Unreadable(_) { continue }
    chains = List.filled_by(index.names().size - 1, service => [u32(service + 1)])
    tallies = runs.tally_each_kept(
      edit searcher,
      chains.map(chain => chain[..]),
      sieve,
    ) catch Unreadable(_) {
      continue
    }

    expect tallies.size == chains.size
  }
}

test "a catalog that doesn't agree with itself is refused" {
  file = file_of(two_trees)
  start = Int(file.load_le64(file.size - 20))
  for (offset, byte) in [
    (0, u8(5)),  // more names than it lists
    (6, 'b'),    // a name twice
    (6, 27),     // a control character
    (13, 9),     // an edge to no service
    (15, 2),     // more runs than the columns have
  ] {
    expect catalog_of(forged(file, start + offset, byte)) fails Unreadable.inconsistent
  }
}

test "a deepest call that's marked as having made calls is refused" {
  // The second shelf has the rows of `a`, and its second word says which of them are inner.
  file = forged(file_of("a(a(a))"), 32, 0b11)
  expect listing.trees_in(loaded(file), 100) fails Unreadable.inconsistent
}
