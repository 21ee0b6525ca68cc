// Applies a filter to an index's runs, once for any number of chains.
import ./filters { Filter }
import ./paths { Paths }
import ./span { Span }

// `keeps` says, by run, whether an occurrence whose first call is there is kept.
pub type Sieve { pub readonly filter: Filter, pub readonly paths: Paths, keeps: List<Bool> }

pub fn Sieve.new(take filter: Filter, take paths: Paths) -> Sieve {
  claim result.filter == old filter and identical(result.paths, old paths)
  claim result.keeps.size == result.paths.above.size and every run, is_kept in result.keeps {
    is_kept
      == (result.filter.under.all(term => is_under(result.paths, run, term.services))
        and not result.filter.not_under.any(term => is_under(result.paths, run, term.services)))
  }

  var keeps = paths.are_under(filter.not_under.flat_map(term => copy term.services))
  for edit is_kept in keeps { is_kept = not is_kept }
  for done, term in filter.under {
    invariant keeps.size == paths.above.size and every run, is_kept in keeps {
      is_kept
        == (filter.under[..done].all(one => is_under(paths, run, one.services))
          and not filter.not_under.any(one => is_under(paths, run, one.services)))
    }

    if not keeps.has(true) { break }
    if term.services.is_empty() {
      keeps.fill(false)
    } else {
      for run, is_below in paths.are_under(term.services) { keeps[run] &= is_below }
    }
  }

  Sieve { filter, paths, keeps }
}

spec fn is_under(paths: Paths, run: Int, services: [u32]) -> Bool {
  services.any(service => paths.is_under(run, service))
}

// A chain of `length` services ends in these runs. Returns the spans of them where it's kept.
pub fn Sieve.sift(self, runs: Span, length: Size) -> List<Span> {
  claim span.are_apart(result)
  claim every run: Size {
    result.any(part => part.has(run))
      == (runs.has(run) and @keeps.get(paths.ancestor(@paths.above, run, length - 1)) == true)
  }

  var starts: List<Size> = List.filled_by(runs.size(), at => runs.start + at), kept = List<Span>()
  @paths.climb(edit starts, length - 1)
  for at, start in starts {
    invariant span.are_apart(kept) and every part in kept { part.end <= runs.start + at }
    invariant every done: Size {
      kept.any(part => part.has(done))
        == (runs.start <= done < runs.start + at and @keeps.get(starts[done - runs.start]) == true)
    }

    if not @keeps[start] { continue }
    run = runs.start + at
    if kept.last()?.end == run {
      kept[kept.size - 1].end += 1
    } else {
      kept.push(Span { start: run, end: run + 1 })
    }
  }

  kept
}
