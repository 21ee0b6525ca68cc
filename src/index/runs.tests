import ../model { Choice }
import ../fixtures { indexed }

// Asks about every service, and some longer chains twice each.
fn check_against_one_by_one(trees: Str, choice: Choice) {
  index = indexed(trees)
  var searcher = index.searcher()
  sieve = Sieve(fixtures.filter_of(choice, index.names()), paths_of(edit searcher))
  var chains = index.chains(3) + index.chains(2)
  for service in 1..index.names().size { chains.push([u32(service)]) }
  one_by_one = chains.map(chain => {
    found = find_kept(edit searcher, chain, sieve)
    searcher.tally(found)
  })

  expect tally_each_kept(edit searcher, chains.map(chain => chain[..]), sieve) == one_by_one
}

fn each_choice() -> Choice { each(Choice { under: ["s0"] }, Choice { not_under: ["s0"] }) }

test "chains that are sifted together have the tallies that each has alone" (
  services: u8,
  calls: u16,
) {
  check_against_one_by_one(fixtures.fleet(1 + services % 100, calls % 4000), each_choice())
}

test "sifting chains together changes no tally behind a proxy, however many callees it has" {
  count = each(32, 33, 8193)
  trees = List.filled_by(2 * count, at => {
    "s{at % 2}(t{at % 7}(proxy(u{at % count}{if at % 3 == 0 { "!" } else { "" }})))\n"
  })

  check_against_one_by_one(trees.join(""), each_choice())
}
