// A file in the present format stays open, and is read as it's needed.
import io
import ../chains { Chain }
import ../format { Unreadable }
import ../listing/listing { Listing }
import ../sieves { Sieve }
import ./catalog { Catalog }
import ./runs
import ./search { Calls, Searcher }
import ./source { OnDisk }

pub data Opened { file: io.File, size: Size, checked: io.Stat, catalog: Catalog }

// Fails if the file has been written over since it was checked, as `cp` would. A searcher that's to
// visit many trees keeps more of the file.
pub fn Opened.search<T: Owned, E>(
  self,
  tree_count: Size = 0,
  ask: fn(edit Searcher<OnDisk>) -> T fails E,
) -> T {
  claim if succeeds { Opened.require_unchanged returned _ }

  on_disk = OnDisk(@file, @size, 32 + 256 * min(tree_count, 7))
  var searcher = Searcher { catalog: @catalog, source: on_disk }
  answer = ask(edit searcher)
  @require_unchanged()
  answer
}

fn Opened.require_unchanged(self) {
  claim if succeeds {
    last io.File.stat returned latest
      and latest.size == @checked.size
      and latest.modified == @checked.modified
  }

  now = @file.stat()
  if (now.size, now.modified) != (@checked.size, @checked.modified) { fail @file.error(:changed) }
}

pub fn Opened.find(self, chain: Chain, sieve: Sieve?) -> List<Calls> {
  @search((edit searcher) => runs.find_named(edit searcher, chain, sieve))
}

pub fn Opened.read_whole(self) -> List<u8> {
  bytes = @file.read_exact(0, @size) else fail Unreadable.wrong_size
  @require_unchanged()
  bytes
}

pub fn Opened.listing(self) -> Listing {
  @search((edit searcher) => {
    listing.read(edit searcher, (at, edit buffer) => source.fill(@file, at, edit buffer))
  })
}
