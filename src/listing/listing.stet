// Prints every tree. In each round, every stage works on its own batches, the batches that have
// left the last stage are spelled out, and the text of the round before is printed.
import io
import parallel
import ../format { Unreadable }
import ../index/catalog { Catalog }
import ../index/search { Searcher }
import ../index/source { Source }
import ../span { Span }
import ./limits { Limits }
import ./plan { Plan }
import ./speller { Speller }
import ./stages { Batch, Stage, Tables }
import ./tokens
import ./unpacked

const texts_per_round = 12
const batches_per_text = 2
const batches_per_round = texts_per_round * batches_per_text

// A text's buffer is kept from round to round, and `size` is how much of it is in use.
type Spelled { buffer: List<u8> = [], size: Size = 0 }

type Job = advance(Stage, List<Batch>) | spell(List<Batch>, Spelled)

pub type Listing { stages: List<Stage>, tables: Tables }

// Reads all that it takes to print the trees. `fill(at, buffer)` reads part of the file.
pub fn read<S: Source>(
  edit searcher: Searcher<S>,
  fill: fn(Size, edit [u8]) fails Unreadable | io.Error,
  limits: Limits = Limits {},
) -> Listing {
  callees = tokens.callees_in(searcher.catalog.graph, limits)
  var all_rows = unpacked.read(searcher.catalog, fill)
  all_rows.mark_failures(edit searcher)
  Plan { stages, places } = plan.of(edit searcher, all_rows.starts)
  Listing { stages, tables: Tables { rows: take all_rows.bytes, callees, places, limits } }
}

pub fn Listing.print(
  take self,
  catalog: Catalog,
  calls_per_batch: Size,
  print: nonblocking fn([u8]) fails io.Error,
) {
  if catalog.tree_count() == 0 { return }
  Listing { stages, tables } = take self
  speller = Speller(catalog.graph.names, tables.callees)

  trees_per_batch = max(calls_per_batch / (catalog.call_count() / catalog.tree_count()), 1)
  batches = Span { start: 0, end: catalog.tree_count() }.pieces(trees_per_batch)
  round_count = batches.size.ceil_div(batches_per_round) + stages.size + 1
  var jobs = List<Job>(), texts = List.filled(texts_per_round, Spelled {}), waiting = batches[..]
  for stage in take stages { jobs.push(:advance(stage, [])) }
  jobs.grow_by(texts_per_round, :spell([], Spelled {}))
  for _ in 0..round_count {
    starting = waiting.first_items(batches_per_round)
    waiting = waiting[starting.size..]
    pass_along(starting, edit jobs, edit texts)
    _ = parallel.both_complete(
      () => for text in texts { print(text.buffer[..text.size]) },
      () => jobs.parallel_each((_, edit job) => job.run(tables, speller)),
    )
  }
}

// Gives each job what the one before it has finished, and the first stage these trees.
fn pass_along(starting: [Span], edit jobs: [Job], edit texts: [Spelled]) {
  var batches = List<Batch>()
  for edit job in jobs {
    if edit job is :spell(finished, _) { batches.append(finished.take()) }
  }

  batches.grow_to(starting.size, Batch {})
  batches.truncate(starting.size)
  for at, trees in starting { batches[at].restart(trees.size()) }

  var spelled = 0
  for edit job in jobs {
    match edit job {
      :advance(_, held) => swap(edit held, edit batches)
      :spell(held, text) => {
        rest = batches.split_off(min(batches_per_text, batches.size))
        held = replace(edit batches, rest)
        swap(edit text, edit texts[spelled])
        spelled += 1
      }
    }
  }
}

fn Job.run(edit self, tables: Tables, speller: Speller) {
  match edit self {
    :advance(stage, batches) => stage.advance(edit batches, tables)
    :spell(batches, text) => {
      text.size = 0
      for batch in batches {
        text.size = speller.write(batch, edit text.buffer, text.size)
      }
    }
  }
}
