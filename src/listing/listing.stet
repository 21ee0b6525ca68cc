// Prints every tree. In each round, every stage works on its own batches, the batches that have
// left the last stage are spelled out, and the text of the round before is printed.
import io
import parallel
import ../format { Unreadable }
import ../index/search { Searcher }
import ../index/source { Source }
import ../span { Span }
import ./plan { Plan }
import ./speller { Speller }
import ./stages { Batch, Stage }
import ./unpacked

const batches_per_round = 16

// A text's buffer is kept from round to round, and `size` is how much of it is in use.
type Spelled { buffer: List<u8> = [], size: Size = 0 }

type Job = advance(Stage, List<Batch>) | spell(Batch?, Spelled)

// `fill(at, buffer)` reads part of the file.
pub fn print_all<S: Source>(
  edit searcher: Searcher<S>,
  calls_per_batch: Size,
  fill: fn(Size, edit [u8]) fails Unreadable | io.Error,
  print: nonblocking fn([u8]) fails io.Error,
) {
  catalog = searcher.catalog
  if catalog.tree_count() == 0 { return }
  var all_rows = unpacked.read(catalog, fill)
  all_rows.mark_failures(edit searcher)
  Plan { stages, places } = plan.of(edit searcher, all_rows.starts)
  speller = Speller(catalog.graph)

  trees_per_batch = max(calls_per_batch / (catalog.call_count() / catalog.tree_count()), 1)
  batches = Span { start: 0, end: catalog.tree_count() }.pieces(trees_per_batch)
  round_count = batches.size.ceil_div(batches_per_round) + stages.size + 1
  var jobs = List<Job>(), texts = List.filled(batches_per_round, Spelled {}), waiting = batches[..]
  for stage in take stages { jobs.push(:advance(stage, [])) }
  jobs.grow_by(batches_per_round, :spell(none, Spelled {}))
  for _ in 0..round_count {
    starting = waiting.first_items(batches_per_round)
    waiting = waiting[starting.size..]
    pass_along(starting.map(trees => Batch(trees.size())), edit jobs, edit texts)
    _ = parallel.both_complete(
      () => for text in texts { print(text.buffer[..text.size]) },
      () => jobs.parallel_each((_, edit job) => job.run(all_rows.bytes, places, speller)),
    )
  }
}

// Gives each job what the one before it has finished.
fn pass_along(take batches: List<Batch>, edit jobs: [Job], edit texts: [Spelled]) {
  var spelled = 0
  for edit job in jobs {
    match edit job {
      :advance(_, held) => swap(edit held, edit batches)
      :spell(batch, text) => {
        batch = if spelled < batches.size { replace(edit batches[spelled], Batch {}) } else { none }
        swap(edit text, edit texts[spelled])
        spelled += 1
      }
    }
  }
}

fn Job.run(edit self, all_rows: [u8], places: [u32], speller: Speller) {
  match edit self {
    :advance(stage, batches) => for edit batch in batches {
      stage.advance(edit batch, all_rows, places)
    }
    :spell(some(batch), text) => text.size = speller.write(batch, edit text.buffer)
    :spell(none, text) => text.size = 0
  }
}
