// Works out the numbers for `count`, `blame` and `upstream`, from an index of either format.
import cores
import ./blame { is_settled }
import ./chains { Chain }
import ./format { Unreadable }
import ./index/callers
import ./index/meaning { Stored }
import ./index/runs
import ./index/search { Searcher }
import ./index/source { OnDisk }
import ./indexes { Index }
import ./leads { Leads }
import ./paths { Paths }
import ./routes { Routes }
import ./shares { Split }
import ./sieves { Sieve }
import ./tallies { Breakdown, Distance, Tally }
import ./v1/callers as v1_callers
import ./v1/climbing
import ./v1/runs as v1_runs

const runs_per_job = 1 << 14

fn tally_of(edit searcher: Searcher<OnDisk>, chain: Chain) -> Tally {
  // A count and its failures are what a visit to every call in the index would give.
  claim every stored: Stored {
    graph = stored.catalog.graph
    if succeeds and searcher.reads(stored) {
      if graph.lacks_one_of(chain.names) {
        result == Tally {}
      } else {
        any services: List<u32> {
          graph.are_named(services, chain.names) and stored.gives(services, result)
        }
      }
    }
  }

  searcher.tally_of_chain(searcher.catalog.graph.services_named(chain.names) else return Tally {})
}

pub fn tally(index: Index, chain: Chain, sieve: Sieve? = none) -> Tally {
  claim if succeeds and index is :current(_) and sieve is none {
    tally_of(chain: chain) returned result
  }

  match index {
    :current(opened) => opened.search((edit searcher) => {
      if sieve is none { return tally_of(edit searcher, chain) }
      found = runs.find_named(edit searcher, chain, sieve)
      searcher.tally(found)
    })
    :v1(first) => {
      var total = Tally {}
      for nodes in v1_runs.find_kept(first, chain, sieve) { total = total.plus(first.tally(nodes)) }
      total
    }
  }
}

// The callers' tallies are worked out apart from the chain's, so each is a check on the other.
pub fn breakdown(
  index: Index,
  chain: Chain,
  distance: Distance,
  min_samples: Size,
  listed: Size,
  sieve: Sieve? = none,
) -> Breakdown {
  claim if succeeds {
    any tally(_, counted, sifter) returned total {
      counted == chain and sifter == sieve and result.adds_up_to(total)
    }
  }

  claim if succeeds { is_settled(result.callers, min_samples) }

  var split = split_by_caller(index, chain, distance, sieve)
  match index {
    :current(opened) => opened.with_census(min_samples, (take census) => {
      split.count_samples(census, min_samples, listed)
    })
    :v1(first) => split.count_samples(climbing.census_of(first), min_samples, listed)
  }

  if split.breakdown.total() != tally(index, chain, sieve) { fail Unreadable.inconsistent }
  split.breakdown
}

fn split_by_caller(index: Index, chain: Chain, distance: Distance, sieve: Sieve?) -> Split {
  match index {
    :current(opened) => {
      found = opened.find(chain, sieve)
      steps = chain.names.size - 2 + distance
      ancestry = opened.search((edit searcher) => callers.ancestry_for(edit searcher, found, steps))
      parts = cores.map(callers.jobs_for(found, runs_per_job), job => {
        opened.search((edit searcher) => callers.split(edit searcher, job, ancestry))
      })

      callers.merge(parts, opened.catalog)
    }
    :v1(first) => v1_callers.split(first, chain, distance, sieve)
  }
}

// The routes are counted apart from the chain, so each is a check on the other.
pub fn leads_for(
  index: Index,
  chain: Chain,
  min_samples: Size,
  listed: Size,
  sieve: Sieve? = none,
) -> Leads {
  claim if succeeds { tally(_, chain, sieve) returned result.total }
  claim if succeeds {
    result.min_samples == min_samples and result.listed == listed
  }

  var routes = match sieve {
    some(sifter) => routes_to(index, chain, min_samples, sifter.paths, sieve)
    none => routes_to(index, chain, min_samples, index.paths(), none)
  }

  leads = match index {
    :current(opened) =>
      opened.with_census(min_samples, (take census) => routes.leads(index.names(), census, listed))
    :v1(first) => routes.leads(index.names(), climbing.census_of(first), listed)
  }

  if leads.total != tally(index, chain, sieve) { fail Unreadable.inconsistent }
  leads
}

fn routes_to(index: Index, chain: Chain, min_samples: Size, paths: Paths, sieve: Sieve?) -> Routes {
  routes = match index {
    :current(opened) => {
      found = opened.find(chain, sieve)
      parts = cores.map(callers.jobs_for(found, runs_per_job), job => {
        opened.search((edit searcher) => searcher.routes_of(job))
      })

      parts.flatten()
    }
    :v1(first) => v1_runs.routes_of(first, chain, paths, sieve)
  }

  Routes(routes, chain.names.size, paths, min_samples)
}
