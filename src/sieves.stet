// Applies a filter to an index's runs, once for any number of chains.
import ./filters { Filter }
import ./paths { Paths }
import ./span { Span }

// `keeps` says, by run, whether an occurrence whose first call is there is kept.
pub type Sieve { pub readonly filter: Filter, pub readonly paths: Paths, keeps: List<Bool> }

// `service_named` gives a name's position in the index's names.
pub fn Sieve.new(take filter: Filter, take paths: Paths, service_named: fn(Str) -> u32?) -> Sieve {
  var keeps = paths.are_under(filter.not_under.filter_map(name => service_named(name)))
  for edit is_kept in keeps { is_kept = not is_kept }
  for name in filter.under {
    if not keeps.has(true) { break }
    if service_named(name) is some(service) {
      for run, is_under in paths.are_under([service]) { keeps[run] &= is_under }
    } else {
      keeps.fill(false)
    }
  }

  Sieve { filter, paths, keeps }
}

// A chain of `length` services ends in these runs. Returns the stretches of them where it's kept.
pub fn Sieve.sift(self, runs: Span, length: Size) -> List<Span> {
  var starts: List<Size> = List.filled_by(runs.size(), at => runs.start + at), kept = List<Span>()
  @paths.climb(edit starts, length - 1)
  for at, start in starts {
    if not @keeps[start] { continue }
    run = runs.start + at
    if kept.last()?.end == run {
      kept[kept.size - 1].end += 1
    } else {
      kept.push(Span { start: run, end: run + 1 })
    }
  }

  kept
}
