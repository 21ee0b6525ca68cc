import ../model { Choice }
import ../samples { catalog_of, chains_in, file_of }
import ./source { InMemory }

// Asks about every service, and some longer chains twice each.
fn check_against_one_by_one(trees: Str, choice: Choice) {
  file = file_of(trees)
  catalog = catalog_of(file)
  var searcher = Searcher { catalog, source: InMemory { bytes: file } }
  sieve = Sieve(samples.filter_of(choice, catalog.graph.names), paths_of(edit searcher))
  var chains = chains_in(catalog, 3) + chains_in(catalog, 2)
  for service in 1..catalog.graph.names.size { chains.push([u32(service)]) }
  one_by_one = chains.map(chain => {
    found = find_kept(edit searcher, chain, sieve)
    searcher.tally(found)
  })

  expect tally_each_kept(edit searcher, chains.map(chain => chain[..]), sieve) == one_by_one
}

fn each_choice() -> Choice { each(Choice { under: ["s0"] }, Choice { not_under: ["s0"] }) }

test "chains that are sifted together have the tallies that each has alone" (
  services: u8,
  calls: u16,
) {
  check_against_one_by_one(samples.fleet(1 + services % 100, calls % 4000), each_choice())
}

test "sifting chains together changes no tally behind a proxy, however many callees it has" {
  count = each(32, 33, 8193)
  trees = List.filled_by(2 * count, at => {
    "s{at % 2}(t{at % 7}(proxy(u{at % count}{if at % 3 == 0 { "!" } else { "" }})))\n"
  })

  check_against_one_by_one(trees.join(""), each_choice())
}
