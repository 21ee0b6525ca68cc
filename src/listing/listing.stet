// Visits every tree. In each round, every stage works on its own batches, the batches that have
// left the last stage are made into *products*, such as text, and the last round's are delivered.
import io
import parallel
import ../format { Unreadable }
import ../index/catalog { Catalog }
import ../index/search { Calls, Searcher }
import ../index/source { Source }
import ../span { Span }
import ./limits { Limits }
import ./picks { Picks, Ranker, Shortlist }
import ./plan { Plan }
import ./speller { Speller }
import ./stages { Batch, Stage, Tables }
import ./tokens
import ./unpacked

const products_per_round = 12
const batches_per_product = 2
const batches_per_round = products_per_round * batches_per_product
const batches_per_print = 8

// A text's buffer is kept from round to round, and `size` is how much of it is in use.
type Spelled { buffer: List<u8> = [], size: Size = 0 }

type Job<P> = advance(Stage, List<Batch>) | finish(List<Batch>, P)

pub type Listing { stages: List<Stage>, tables: Tables, numbers: List<u32> }

// Reads all that it takes to visit every tree, whether to print them all or to pick examples.
// `fill(at, buffer)` reads part of the file.
pub fn read<S: Source>(
  edit searcher: Searcher<S>,
  fill: fn(Size, edit [u8]) fails Unreadable | io.Error,
  limits: Limits = Limits {},
) -> Listing {
  callees = tokens.callees_in(searcher.catalog.graph, limits)
  var all_rows = unpacked.read(searcher.catalog, fill)
  all_rows.mark_failures(edit searcher)
  Plan { stages, places, numbers } = plan.of(edit searcher, all_rows.starts)
  tables = Tables { rows: take all_rows.bytes, callees, places, limits }
  Listing { stages, tables, numbers }
}

pub fn Listing.print(
  take self,
  catalog: Catalog,
  calls_per_batch: Size,
  print: nonblocking fn([u8]) fails io.Error,
) {
  Listing { stages, tables, .. } = take self
  speller = Speller(catalog.graph.names, tables.callees)
  run_stages(
    stages,
    tables,
    catalog,
    calls_per_batch,
    Spelled {},
    (batches, edit text) => {
      text.size = 0
      for batch in batches {
        text.size = speller.write(batch, edit text.buffer, text.size)
      }
    },
    (edit text) => print(text.buffer[..text.size]),
  )
}

// Returns the trees that `examples.trees_with` would find.
pub fn Listing.pick(
  take self,
  catalog: Catalog,
  calls_per_batch: Size,
  found: [Calls],
  limit: Size,
) -> Picks {
  claim if succeeds { result.trees().size <= limit }

  @tables.notes_runs = true
  Listing { stages, tables, numbers } = take self
  ranker = Ranker(found, catalog.graph, numbers)
  var best = Shortlist()
  run_stages(
    stages,
    tables,
    catalog,
    calls_per_batch,
    Shortlist(),
    (batches, edit more) => for batch in batches {
      ranker.add_trees(batch, tables.callees, edit more)
    },
    (edit more) => {
      best.append(replace(edit more, Shortlist()))
      if best.size() > 2 * limit { best.keep_first(limit) }
    },
  )

  best.keep_first(limit)
  Picks(best, take tables.callees, batches_per_print * calls_per_batch)
}

// Products are delivered in the order of their trees, and are then used again.
fn run_stages<P: Copy + Owned>(
  take stages: List<Stage>,
  tables: Tables,
  catalog: Catalog,
  calls_per_batch: Size,
  empty: P,
  make: pure fn([Batch], edit P) fails Unreadable,
  deliver: nonblocking fn(edit P) fails io.Error,
) {
  if catalog.tree_count() == 0 { return }
  trees_per_batch = max(calls_per_batch / (catalog.call_count() / catalog.tree_count()), 1)
  batches = Span { start: 0, end: catalog.tree_count() }.pieces(trees_per_batch)
  round_count = batches.size.ceil_div(batches_per_round) + stages.size + 1
  var jobs = List<Job<P>>()
  var products = List.filled(products_per_round, empty)
  var waiting = batches[..]
  for stage in take stages { jobs.push(:advance(stage, [])) }
  jobs.grow_by(products_per_round, :finish([], empty))
  for _ in 0..round_count {
    starting = waiting.first_items(batches_per_round)
    waiting = waiting[starting.size..]
    pass_along(starting, edit jobs, edit products)
    _ = parallel.both_complete(
      () => for edit product in products { deliver(edit product) },
      () => jobs.parallel_each((_, edit job) => match edit job {
        :advance(stage, held) => stage.advance(edit held, tables)
        :finish(held, product) => make(held, edit product)
      }),
    )
  }
}

// Gives each job what the one before it has finished, and the first stage these trees.
fn pass_along<P: Owned>(starting: [Span], edit jobs: [Job<P>], edit products: [P]) {
  var batches = List<Batch>()
  for edit job in jobs {
    if edit job is :finish(finished, _) { batches.append(finished.take()) }
  }

  batches.grow_to(starting.size, Batch {})
  batches.truncate(starting.size)
  for at, trees in starting { batches[at].restart(trees) }

  var made = 0
  for edit job in jobs {
    match edit job {
      :advance(_, held) => swap(edit held, edit batches)
      :finish(held, product) => {
        rest = batches.split_off(min(batches_per_product, batches.size))
        held = replace(edit batches, rest)
        swap(edit product, edit products[made])
        made += 1
      }
    }
  }
}
