// Reads the transform's runs, for the questions that look any distance up.
import ../paths { Paths }
import ../rows { top }
import ../span { Span }
import ./search { Searcher }
import ./source { Source }

pub fn paths_of<S: Source>(edit searcher: Searcher<S>) -> Paths {
  catalog = searcher.catalog
  var runs_of = List.filled_by(catalog.shelves.size, service => catalog.runs_of(u32(service)))
  runs_of[top] = Span { start: 0, end: 0 }  // It's no service, so nothing is under it.
  all_runs = Span { start: 0, end: catalog.run_count() }
  Paths(catalog.columns.run_above.get_all(all_runs, edit searcher.source), runs_of)
}
