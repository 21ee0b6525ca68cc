// The first format doesn't list its runs, so they're found by walking down from the roots.
import ../chains { Chain }
import ../format { Unreadable }
import ../paths { Paths }
import ../routes { Route }
import ../sieves { Sieve }
import ../span { Span }
import ./xbw { Index }

// `row_above` is the first row of the run above.
type Run { rows: Span, row_above: Size }

pub fn paths_of(index: Index) -> Paths {
  var runs: List<Run> = [Run { rows: Span { start: 0, end: index.tree_count }, row_above: 0 }]
  var firsts = List<Size>.filled(index.names.size + 1, 0), done = 0
  while done < runs.size {
    above = runs[done].rows
    for (label, nodes) in index.labels.sorted_spans(above) {
      rows = index.children(nodes)
      if rows.size() == 0 { continue }
      runs.push(Run { rows, row_above: above.start })
      firsts[label] += 1
    }

    done += 1
  }

  // Only in a forged index can a call be under no root.
  if runs.sum(run => run.rows.size()) != index.call_count() { fail Unreadable.inconsistent }

  runs.sort_by_int(run => run.rows.start)
  span.sizes_to_starts(edit firsts)
  first_rows: List<Size> = runs.map(run => run.rows.start)
  Paths(
    runs.map(run => first_rows.partition_point(row => row < run.row_above)),
    List.filled_by(index.names.size, at => Span { start: 1 + firsts[at], end: 1 + firsts[at + 1] }),
    first_rows + [index.call_count()],
  )
}

// Like `Index.find_named`, but only the stretches of nodes that are kept.
pub fn find_kept(index: Index, chain: Chain, sieve: Sieve?) -> List<Span> {
  nodes = index.find_named(chain)
  sifter = sieve else return [nodes]
  (label, runs) = runs_with(index, nodes, sifter.paths) else return []
  sifter.sift(runs, chain.names.size).map(kept => nodes_in(index, label, kept, sifter.paths))
}

pub fn routes_of(index: Index, chain: Chain, paths: Paths, sieve: Sieve? = none) -> List<Route> {
  (label, runs) = runs_with(index, index.find_named(chain), paths) else return []
  kept = sieve?.sift(runs, chain.names.size) else [runs]
  kept.flat_map(part => part.pieces(1)).filter_map(run => {
    nodes = nodes_in(index, label, run, paths)
    if nodes.size() == 0 { return none }
    Route { run: run.start, nodes, failures: index.tally(nodes).failures }
  })
}

// Returns the label of a chain's nodes, and the span of runs that they're in.
fn runs_with(index: Index, nodes: Span, paths: Paths) -> (u32, Span)? {
  if nodes.size() == 0 { return none }
  (first, last) = (index.labels.from_sorted(nodes.start), index.labels.from_sorted(nodes.end - 1))
  runs = Span {
    start: paths.first_rows.partition_point(row => row <= first.at) - 1,
    end: paths.first_rows.partition_point(row => row <= last.at),
  }

  (first.label, runs)
}

fn nodes_in(index: Index, label: u32, runs: Span, paths: Paths) -> Span {
  rows = Span { start: paths.first_rows[runs.start], end: paths.first_rows[runs.end] }
  index.labels.sorted_span(label, rows)
}
