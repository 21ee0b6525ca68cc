// Finds the trees that `examples` shows.
import parallel
import ./chains { Chain }
import ./filters { Filter }
import ./format { Unreadable }
import ./index/examples as climbs
import ./index/open_file { Opened, cache_for_visiting }
import ./index/search { Calls }
import ./indexes { Index }
import ./listing/limits { TooLarge }
import ./listing/listing
import ./listing/picks { Picks }
import ./rebuilding
import ./sieves { Sieve }
import ./tallies { Example }
import ./v1/examples as v1_examples
import ./v1/runs as v1_runs

// Climbing past one call, or reading a block again, takes as long as listing about this many calls.
const work_per_step = 64

// However small an index is, a few examples are no reason to list it.
const least_listing_work = 1 << 20

// The trees to show as examples. A few are climbed to, and are rebuilt one at a time. Many are
// picked from a listing of them all.
pub type Chosen = numbers(List<Size>) | picked(Picks)

pub fn Chosen.batch_count(self) -> Size {
  match self {
    :numbers(_) => 1
    :picked(picks) => picks.batch_count()
  }
}

// The later batches are tried here too, so that none is printed if any would be refused.
pub fn choose(index: Index, chain: Chain, limit: Size, sieve: Sieve? = none) -> Chosen {
  chosen = trees_with(index, chain, limit, sieve)
  for batch in 1..chosen.batch_count() { _ = batch_of(index, chosen, batch, chain, sieve) }
  chosen
}

// Each tree is read back from its line, which shares no code with finding it.
pub fn batch_of(
  index: Index,
  chosen: Chosen,
  batch: Size,
  chain: Chain,
  sieve: Sieve?,
) -> List<Example> {
  claim if succeeds {
    every example in result { chain.is_in(example.line, sieve?.filter else Filter {}) }
  }

  var found = List<Example>()
  match chosen {
    :numbers(trees) => for at, line in take rebuilding.lines(index, trees) {
      found.push(Example { tree: trees[at], line })
    }
    :picked(picks) => found = picks.batch(batch, index.names())
  }

  filter = sieve?.filter else Filter {}
  if parallel.map(found, example => chain.is_in(example.line, filter)).has(false) {
    fail Unreadable.inconsistent
  }

  found
}

fn trees_with(index: Index, chain: Chain, limit: Size, sieve: Sieve?) -> Chosen {
  match index {
    :current(opened) => {
      found = opened.find(chain, sieve)
      work = max(listing.work(opened.catalog), least_listing_work)
      climbed = climb_from(opened, found, limit, work / work_per_step)
      if climbed is some(trees) and work_to_rebuild(opened, trees) <= work {
        return :numbers(trees)
      }

      :picked(
        opened.listing()
            .pick(opened.catalog, listing.usual_batch_calls, found, limit) catch TooLarge(_) {
          return :numbers(climb_from(opened, found, limit, none) else panic("it has no limit"))
        }
      )
    }
    :v1(first) =>
      :numbers(v1_examples.trees_with(first, v1_runs.find_kept(first, chain, sieve), limit))
  }
}

fn climb_from(opened: Opened, found: [Calls], limit: Size, most_calls: Size?) -> List<Size>? {
  opened.search(
    cache_for_visiting(limit),
    (edit searcher) => climbs.trees_with(edit searcher, found, limit, most_calls),
  )
}

const trees_per_sample = 400
const places_to_sample = 8

// Estimates it as `listing.work` does, where a byte of text is like a call. That takes a sample, as
// these trees may be nothing like the average, and neighbors that are alike are far quicker.
fn work_to_rebuild(opened: Opened, trees: [Size]) -> Size {
  opened.search(cache_for_visiting(trees.size / trees_per_sample), (edit searcher) => {
    bytes = trees.chunks(trees.size / places_to_sample + 1).map(part => {
      part[..part.size / trees_per_sample].sum(tree => climbs.line(edit searcher, tree).size)
    })

    trees_per_sample * (bytes.sum() + work_per_step * searcher.source.evictions)
  })
}
