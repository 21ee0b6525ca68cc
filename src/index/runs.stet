// Reads the transform's runs, for the questions that look any distance up.
import ../paths { Paths }
import ../rows { top }
import ../sieves { Sieve }
import ../span { Span }
import ./search { Calls, Searcher }
import ./source { Source }

pub fn paths_of<S: Source>(edit searcher: Searcher<S>) -> Paths {
  catalog = searcher.catalog
  var runs_of = List.filled_by(catalog.shelves.size, service => catalog.runs_of(u32(service)))
  runs_of[top] = Span { start: 0, end: 0 }  // It's no service, so nothing is under it.
  all_runs = Span { start: 0, end: catalog.run_count() }
  Paths(catalog.columns.run_above.get_all(all_runs, edit searcher.source), runs_of)
}

// Like `Searcher.find`, but only the calls that are kept.
pub fn find_kept<S: Source>(edit searcher: Searcher<S>, chain: [u32], sieve: Sieve) -> List<Calls> {
  proved require not chain.has(top)

  searcher.find(chain).flat_map(calls => {
    sieve.sift(calls.runs, chain.size).map(runs => Calls { ..calls, runs })
  })
}
