// Gets trees back out of an index of either format.
import cores
import io
import parallel
import ./index/examples
import ./index/open_file { cache_for_visiting }
import ./indexes { Index }
import ./span { Span }
import ./v1/rebuild

const rebuild_jobs = 4

// The first format's trees are rebuilt in runs, one to a core, and printed after each batch of
// runs.
const trees_per_run = 1024
const runs_per_batch = 32

// Returns each of these trees as a line.
pub fn lines(index: Index, trees: [Size]) -> List<Text> {
  match index {
    :current(opened) => cores
      .map(trees.chunks(trees.size / rebuild_jobs + 1).list(), job => {
        opened.search(
          cache_for_visiting(job.size),
          (edit searcher) => job.map(tree => examples.line(edit searcher, tree)),
        )
      })
      .flatten()
    :v1(first) => trees.map(tree => rebuild.line(first, tree))
  }
}

pub fn print_all(index: Index, print: nonblocking fn([u8]) fails io.Error) {
  match index {
    :current(opened) => opened.print_all(print)
    :v1(first) => {
      for batch in Span { start: 0, end: first.tree_count }.pieces(trees_per_run)
          .chunks(runs_per_batch) {
        for text in parallel.map(batch, run => rebuild.lines(first, run)) { print(text) }
      }
    }
  }
}
