// Finds the trees that `examples` shows. The present format has two ways, which give the same ones:
// - *Climbing* goes up from occurrences to their roots, and then rebuilds each tree alone.
// - *Listing* visits every tree, and picks them as it goes. It's far quicker for each call.
//
// All that decides between them is in this file, starting at `choose_quicker`.
import parallel
import ./chains { Chain }
import ./filters { Filter }
import ./format { Unreadable }
import ./index/catalog { Catalog }
import ./index/examples as climbs
import ./index/open_file { Opened, cache_for_visiting }
import ./index/search { Calls }
import ./indexes { Index }
import ./listing/limits { TooLarge }
import ./listing/picks { Picks }
import ./rebuilding
import ./reports
import ./sieves { Sieve }
import ./tallies { Example }
import ./v1/examples as v1_examples
import ./v1/runs as v1_runs

// The examples may be too many to hold, so they're printed a batch at a time.
pub fn show<E>(index: Index, chain: Chain, limit: Size, sieve: Sieve?, print: fn(Str) fails E) {
  // Whichever way they're found, no tree is shown twice, in one batch or in two.
  claim before reports.examples(shown) {
    index is :v1(_) or every at, example in shown {
      not was_shown(example.tree) and every earlier in 0..at { shown[earlier].tree != example.tree }
    }
  }

  chosen = choose(index, chain, limit, sieve)

  // The later batches are tried first, so that none is shown if any would be refused.
  for batch in 1..chosen.batch_count() { _ = chosen.checked_batch(batch, index, chain, sieve) }
  for batch in 0..chosen.batch_count() {
    invariant every tree: Size {
      if was_shown(tree) { chosen.trees()[..chosen.start_of(batch)].has(tree) }
    }

    print(reports.examples(chosen.checked_batch(batch, index, chain, sieve)))
  }
}

spec fn was_shown(tree: Int) -> Bool {
  any reports.examples(shown) returned _ {
    any example in shown { example.tree == tree }
  }
}

spec fn are_different(trees: [Size]) -> Bool {
  every at, tree in trees {
    every earlier in 0..at { trees[earlier] != tree }
  }
}

proof fn once_each_is_different(trees: [Size]) {
  require every tree in trees { trees.count_of(tree) == 1 }
  claim are_different(trees)

  prove every at, tree in trees { not trees[..at].has(tree) }
}

pub type Chosen = climbed(List<Size>) | listed(Picks)

spec fn Chosen.trees(self) -> [Size] {
  match self {
    :climbed(trees) => trees
    :listed(picks) => picks.trees()
  }
}

// How many of the trees come before a batch.
spec fn Chosen.start_of(self, batch: Int) -> Int {
  match self {
    :climbed(trees) => if batch == 0 { 0 } else { trees.size }
    :listed(picks) => picks.starts.get(batch) else 0
  }
}

pub fn Chosen.batch_count(self) -> Size {
  match self {
    :climbed(_) => 1
    :listed(picks) => picks.batch_count()
  }
}

// Each tree is read back from its line, which shares no code with finding it.
fn Chosen.checked_batch(
  self,
  batch: Size,
  index: Index,
  chain: Chain,
  sieve: Sieve?,
) -> List<Example> {
  claim if succeeds {
    every example in result { chain.is_in(example.line, sieve?.filter else Filter {}) }
  }

  claim if succeeds and batch < @batch_count() {
    every at, example in result {
      @start_of(batch) + at < @start_of(batch + 1)
        and @trees().get(@start_of(batch) + at) == example.tree
    }
  }

  var found = List<Example>()
  match self {
    :climbed(trees) => for at, line in take rebuilding.lines(index, trees) {
      found.push(Example { tree: trees[at], line })
    }
    :listed(picks) => found = picks.batch(batch, index.names())
  }

  filter = sieve?.filter else Filter {}
  if parallel.map(found, example => chain.is_in(example.line, filter)).has(false) {
    fail Unreadable.inconsistent
  }

  found
}

fn choose(index: Index, chain: Chain, limit: Size, sieve: Sieve?) -> Chosen {
  claim if succeeds and index is :current(_) {
    result.trees().size <= limit and are_different(result.trees())
  } by {
    once_each_is_different(result.trees())
  }

  match index {
    :current(opened) => choose_quicker(opened, opened.find(chain, sieve), limit)
    :v1(first) =>
      :climbed(v1_examples.trees_with(first, v1_runs.find_kept(first, chain, sieve), limit))
  }
}

// The cost of listing is known beforehand, but that of climbing only shows once it's under way. So
// this climbs, unless finding the trees or rebuilding them turns out to cost more than listing.
fn choose_quicker(opened: Opened, found: [Calls], limit: Size) -> Chosen {
  budget = max(cost_to_list(opened.catalog), least_budget)
  climbed = climb_within(budget, opened, found, limit)
  if climbed is some(trees) and cost_to_rebuild(opened, trees) <= budget { return :climbed(trees) }

  // An index that's too large to list has to be climbed, however long that takes.
  :listed(opened.pick(found, limit) catch TooLarge(_) {
    return :climbed(climb(opened, found, limit, _ => {}))
  })
}

fn climb<E>(
  opened: Opened,
  found: [Calls],
  limit: Size,
  watch: fn(climbs.Progress) fails E,
) -> List<Size> {
  opened.search(cache_for_visiting(limit), (edit searcher) => {
    climbs.trees_with(edit searcher, found, limit, watch)
  })
}

// A cost of 1 is the time that it takes to list one call, whose row is read in order from memory.
// The others are rough, since a poor choice only takes longer.
const cost_to_list_run = 8  // Setting up its cursor takes several passes that miss the cache.
const cost_to_list_tree = 8  // If it's picked, it's copied and sorted.
const cost_to_list_edge = 64  // Its runs and failures are looked up in several columns of the file.
const cost_to_climb_call = 64  // Finding its caller takes binary searches in several columns.
const cost_to_read_block = 64  // That's a system call.
const cost_to_rebuild_byte = 1

// However small an index is, it isn't listed to save a few milliseconds.
const least_budget = 1 << 20

fn cost_to_list(catalog: Catalog) -> Size {
  catalog.call_count()
    + cost_to_list_run * catalog.run_count()
    + cost_to_list_tree * catalog.tree_count()
    + cost_to_list_edge * catalog.graph.edges.size
}

// A search isn't judged on this share of its budget, as its first few trees may be unusual.
const head_start = 1.0 / 16.0

type OverBudget {}

// Gives up, and returns none, once it's on course to cost more than the budget. A search ends when
// it has enough trees or has no more climbs to make, so it's enough for either to keep pace.
fn climb_within(budget: Size, opened: Opened, found: [Calls], limit: Size) -> List<Size>? {
  var most_climbs: Size? = none  // Counting them would slow down a search for a few trees.
  climb(opened, found, limit, progress => {
    share_due = F64(progress.calls) / F64(budget / cost_to_climb_call) - head_start
    if F64(progress.trees) / F64(limit) >= share_due { return }

    most =
      most_climbs else opened.search((edit searcher) => climbs.most_climbs(edit searcher, found))
    most_climbs = most
    if F64(progress.climbs) / F64(most) < share_due { fail OverBudget {} }
  }) catch OverBudget(_) {
    return none
  }
}

const trees_per_trial = 400
const places_to_try = 8

// It rebuilds a few of them as a trial, since they may be nothing like the average tree. It tries
// some neighbors at each of several places, as neighbors that share blocks are far quicker.
fn cost_to_rebuild(opened: Opened, trees: [Size]) -> Size {
  opened.search(cache_for_visiting(trees.size / trees_per_trial), (edit searcher) => {
    bytes = trees.chunks(trees.size / places_to_try + 1).map(part => {
      part[..part.size / trees_per_trial].sum(tree => climbs.line(edit searcher, tree).size)
    })

    // Filling an empty cache is only paid for once, so just the blocks that displace others count.
    trees_per_trial
      * (cost_to_rebuild_byte * bytes.sum() + cost_to_read_block * searcher.source.evictions)
  })
}
