// A file in the present format stays open, and is read as it's needed.
import io
import ../census { Census }
import ../chains { Chain }
import ../format { Unreadable }
import ../listing/listing { Listing }
import ../listing/picks { Picks }
import ../sieves { Sieve }
import ./catalog { Catalog }
import ./runs
import ./search { Calls, Searcher }
import ./source { OnDisk }

pub data Opened { file: io.File, size: Size, checked: io.Stat, catalog: Catalog }

// How many of the file's blocks a search keeps in memory. It only affects speed.
pub data Cache { blocks: Size }

// Finding a chain goes through a few columns in order, and seldom comes back to a block.
const lookup_blocks = 32

// One tree's calls are scattered over many shelves, and the next tree's are often in the same
// blocks. A block costs memory as soon as it's used, so the cache stops growing at a few megabytes.
const blocks_per_tree = 256
const most_cached_trees = 7

// For a search that may climb or rebuild up to this many trees.
pub fn cache_for_visiting(most_trees: Size) -> Cache {
  Cache { blocks: lookup_blocks + blocks_per_tree * min(most_trees, most_cached_trees) }
}

// Fails if the file has been written over since it was checked, as `cp` would.
pub fn Opened.search<T: Owned, E>(
  self,
  cache: Cache = Cache { blocks: lookup_blocks },
  ask: fn(edit Searcher<OnDisk>) -> T fails E,
) -> T {
  claim if succeeds { Opened.require_unchanged returned _ }

  var searcher = Searcher { catalog: @catalog, source: OnDisk(@file, @size, cache.blocks) }
  answer = ask(edit searcher)
  @require_unchanged()
  answer
}

fn Opened.require_unchanged(self) {
  claim if succeeds {
    last io.File.stat returned latest
      and latest.size == @checked.size
      and latest.modified == @checked.modified
  }

  now = @file.stat()
  if (now.size, now.modified) != (@checked.size, @checked.modified) { fail @file.error(:changed) }
}

pub fn Opened.find(self, chain: Chain, sieve: Sieve?) -> List<Calls> {
  @search((edit searcher) => runs.find_named(edit searcher, chain, sieve))
}

// `count` is to look for no more than `most_trees` at a time.
pub fn Opened.with_census<T: Owned, E>(
  self,
  most_trees: Size,
  count: fn(take Census<Searcher<OnDisk>>) -> T fails E,
) -> T {
  @search(cache_for_visiting(most_trees), (edit searcher) => count(Census(copy searcher)))
}

pub fn Opened.read_whole(self) -> List<u8> {
  bytes = @file.read_exact(0, @size) else fail Unreadable.wrong_size
  @require_unchanged()
  bytes
}

const calls_per_batch = 1 << 14

pub fn Opened.print_all(self, print: nonblocking fn([u8]) fails io.Error) {
  @listing().print(@catalog, calls_per_batch, print)
}

pub fn Opened.pick(self, found: [Calls], limit: Size) -> Picks {
  @listing().pick(@catalog, calls_per_batch, found, limit)
}

fn Opened.listing(self) -> Listing {
  @search((edit searcher) => {
    listing.read(edit searcher, (at, edit buffer) => source.fill(@file, at, edit buffer))
  })
}
