// Reads the transform's runs, for the questions that look any distance up.
import ../chains { Chain }
import ../paths { Paths }
import ../rows { top }
import ../sieves { Sieve }
import ../span { Span }
import ../tallies { Tally }
import ./search { Calls, Searcher }
import ./source { Source }

pub fn paths_of<S: Source>(edit searcher: Searcher<S>) -> Paths {
  catalog = searcher.catalog
  var runs_of = List.filled_by(catalog.shelves.size, service => catalog.runs_of(u32(service)))
  runs_of[top] = Span { start: 0, end: 0 }  // It's no service, so nothing is under it.
  all_runs = Span { start: 0, end: catalog.run_count() }
  Paths(catalog.columns.run_above.get_all(all_runs, edit searcher.source), runs_of)
}

// Returns the calls at which the chain ends and is kept.
pub fn find_named<S: Source>(
  edit searcher: Searcher<S>,
  chain: Chain,
  sieve: Sieve?,
) -> List<Calls> {
  services = searcher.catalog.graph.services_named(chain.names) else return []
  find_kept(edit searcher, services, sieve else return searcher.find(services))
}

// Like `Searcher.find`, but only the calls that are kept.
pub fn find_kept<S: Source>(edit searcher: Searcher<S>, chain: [u32], sieve: Sieve) -> List<Calls> {
  proved require not chain.has(top)

  searcher.find(chain).flat_map(calls => {
    sieve.sift(calls.runs, chain.size).map(runs => Calls { ..calls, runs })
  })
}

// Some of the calls that end a chain of this length.
type Ending { chain: Size, length: Size, calls: Calls }

// Like `Searcher.tally_each`, but of the calls that are kept. Behind a proxy, thousands of chains
// end in the same millions of runs, so those are sifted and read once for them all.
pub fn tally_each_kept<S: Source>(
  edit searcher: Searcher<S>,
  chains: [[u32]],
  sieve: Sieve,
) -> List<Tally> {
  proved require every chain in chains { not chain.has(top) }

  var tallies = Map<List<u32>, Tally>(), positions = List<Size>(), endings = List<Ending>()
  for chain in chains {
    next = tallies.size
    positions.push(tallies.position_or_insert(chain, Tally {}))
    if tallies.size == next or chain.is_empty() { continue }
    for calls in searcher.find(chain) {
      endings.push(Ending { chain: next, length: chain.size, calls })
    }
  }

  endings.sort_by(ending => (ending.length, ending.calls.runs.start))
  for alike in endings.chunks_by(ending => (ending.length, ending.calls.runs)) {
    kept = sieve.sift(alike[0].calls.runs, alike[0].length)
    for at, tally in searcher.tally_along(alike.map(ending => ending.calls.edge), kept) {
      edit total = tallies.value_at(alike[at].chain)
      total = total.plus(tally)
    }
  }

  positions.map(at => tallies.value_at(at))
}
