// Counts the chains on standard input, a batch of lines at a time, on all cores.
import cores
import io
import ./filters { Filter }
import ./format { Unreadable }
import ./index/search { Searcher }
import ./index/source { InMemory }
import ./indexes { Index }
import ./lines
import ./many_counts { Answers, Directory }
import ./questions

// Reads a chain from each line, and passes on the answers in order, with how many lines came before
// them. It doesn't wait for more input to answer what it has.
pub fn answer_each_line<E: Copy>(
  index: Index,
  take reader: io.Reader,
  filter: Filter,
  report: concurrent fn(Size, Answers) fails E,
) {
  sieve = index.sieve_for(filter)
  :current(opened) = index
    else return answer_each_batch(
      reader,
      report,
      batch => many_counts.answer_plainly(batch, filter, chain => {
        (questions.tally(index, chain, sieve), index.unknown_name(chain).map(name => copy name))
      }),
    )

  bytes = opened.read_whole()
  directory = Directory(opened.catalog.graph)
  answer_each_batch(reader, report, batch => {
    var searcher = Searcher { catalog: opened.catalog, source: InMemory { bytes } }
    directory.answer(batch, edit searcher, sieve)
  })
}

fn answer_each_batch<E: Copy>(
  take reader: io.Reader,
  report: concurrent fn(Size, Answers) fails E,
  answer: concurrent fn([u8]) -> Answers fails Unreadable | io.Error,
) {
  _ = cores.fold_stream(
    reader,
    lines.arrived_lines,
    :in_order,
    Size(0),
    (take batch) => answer(batch),
    (edit line_count, take answers) => {
      report(line_count, answers)
      line_count += answers.line_count
    },
  )
}
