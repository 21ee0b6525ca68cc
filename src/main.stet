// The command line, and all that touches files and streams. The other modules use no ports.
import cli
import io
import parallel
import system
import ./chains { Chain }
import ./v1/forest
import ./v1/index_file
import ./v1/rebuild
import ./reports
import ./v1/transform
import ./v1/xbw { Index }
import ./span { Span }
import ./tallies { Distance }
import ./syntax
import ./format { Unreadable }

// Trees are read in batches, whose parts are parsed side by side.
const batch_bytes = 64 << 20
const parts_per_batch = 8

// Trees are rebuilt in runs, one to a core, and printed after each batch of runs.
const trees_per_run = 1024
const runs_per_batch = 32

// Indexes request trees, and counts any chain of service calls in them.
data Options { command: Command }

type Command =
  // index a file with a tree on each line, such as: gateway(auth cart(db!) pay)
  | build(trees: cli.FileOrDash, Build)
  // count a chain and its failures, or with no services, each chain on standard input
  | count(index: cli.File, services: List<Text>)
  // print trees that have a chain in them, starting with those where it failed
  | examples(index: cli.File, services: List<Text>, Examples)
  // split a chain's failures by an earlier caller, and name the likeliest trouble
  | blame(index: cli.File, services: List<Text>, Blame)
  // print the trees with these numbers, or all of them. The first is 1
  | trees(index: cli.File, numbers: List<Int>)

data Build {
  out: cli.File,  // where to save the index
}

data Examples {
  limit: Size = 3,  // how many trees to print
}

data Blame {
  min_samples: Size = 30,  // the fewest occurrences that the likeliest trouble can have
  back: Distance = 1,      // how many calls above the chain to look
  limit: Size = 10,        // how many callers to list
}

Options is cli.Cli { command as "COMMAND" }
Build is cli.Cli { out as "-o --out INDEX" }
Examples is cli.Cli { limit as "-n --limit" }
Blame is cli.Cli { limit as "-n --limit" }

// Why a command couldn't be carried out.
type Refusal { message: Text }

fn main() -> u8 {
  options = cli.read<Options>("callpath") catch e { return cli.report(e) }
  run(options.command) catch failure {
    return match failure {
      Refusal(refusal) => io.report(1, "callpath: {system.unquoted_line(refusal.message)}")
      Unreadable(e) => io.report(1, "callpath: {system.unquoted_line(e.message)}")
      io.Error(e) => io.report(1, "callpath: {e}")
      cli.Error(e) => cli.report(e)
    }
  }

  0
}

fn run(command: Command) {
  // Only a build changes a file, and only once it has read all the trees and checked what's there.
  claim never uses files except [files.read, io.save_with]
  claim if command is not :build(_, _) { io.save_with never called }
  claim before io.save_with(path, _, _) {
    may_replace(path) returned true and read_trees returned _
  }

  match command {
    :build(trees, options) => build(trees, options.out)
    :count(file, services) if services.is_empty() => count_each_line(load(file))
    :count(file, services) => answer(file, services, (index, chain) => reports.count(index, chain))
    :examples(file, services, options) =>
      answer(file, services, (index, chain) => reports.examples(index, chain, options.limit))
    :blame(file, services, options) => answer(
      file,
      services,
      (index, chain) => reports.blame(
        index, chain, options.back, options.min_samples, options.limit,
      ),
    )
    :trees(file, numbers) if numbers.is_empty() => print_all_trees(load(file))
    :trees(file, numbers) => print_trees(load(file), numbers)
  }
}

fn build(trees: cli.FileOrDash, out: cli.File) {
  if not may_replace(out.path()) {
    fail Refusal { message: "{out.text()}: this isn't an index, so it won't be replaced" }
  }

  parsed = read_trees(trees.path(), batch_bytes) catch syntax.BadLine(e) {
    fail Refusal { message: "{trees.text()}:{e.line}:{e.column}: {e.problem.message}" }
  }

  index = transform.index_of(parsed)
  io.save_with(out.path(), add => index_file.write(index, add))
  print(reports.contents(index))
}

// Holds only a batch of the text at a time, or more if one line is longer than that.
fn read_trees(path: Path?, batch_size: Size) -> forest.Forest {
  require batch_size > 0

  var reader = io.reader_or_stdin(path), trees = forest.Forest.new(), wanted = batch_size
  part_size = batch_size / parts_per_batch
  while reader.fill(wanted) >= wanted {
    if reader.buffered().find_last('\n') is some(last) {
      trees.add_lines(reader.buffered()[..last + 1], part_size)
      reader.skip(last + 1)
      wanted = batch_size
    } else {
      wanted *= 2
    }
  }

  trees.add_lines(reader.buffered(), part_size)
  trees
}

// Only an index is replaced, so that a slip on the command line can't cost anyone their trees.
fn may_replace(path: Path) -> Bool {
  stat = io.stat(path) else return true
  if stat.kind is not :file or stat.size == 0 { return true }
  io.open(path).read_exact(0, format.magic.size) is some(start) and start == format.magic.bytes
}

fn load(named: cli.File) -> Index {
  file = io.open(named.path())
  index_file.read(file.size(), (at, size) => file.read_exact(at, size)) catch Unreadable(e) {
    fail Refusal { message: "{named.text()}: {e.message}" }
  }
}

// Prints a report on the chain that the command line gives.
fn answer<E>(file: cli.File, services: [Text], report: fn(Index, Chain) -> Text fails E) {
  chain = chains.parse(services.join(" ")) catch e {
    fail cli.invalid("callpath", "{system.unquoted_line(e.message)}")
  }

  index = load(file)
  warn_of_unknown_name(index, chain)
  print(report(index, chain))
}

fn count_each_line(index: Index) {
  var number = 0
  io.with_stdout(add => io.each_stdin_line(line => {
    number += 1
    if line.trim().is_empty() { return }
    chain = chains.parse(line) catch e { fail Refusal { message: "line {number}: {e.message}" } }
    warn_of_unknown_name(index, chain)
    add(reports.count(index, chain))
  }))
}

fn print_trees(index: Index, numbers: [Int]) {
  if numbers.first_where(number => not (1 <= number <= index.tree_count)) is some(missing) {
    fail Refusal { message: "there's no tree {missing}, as the index has {index.tree_count}" }
  }

  for number in numbers { print(rebuild.line(index, number - 1)) }
}

fn print_all_trees(index: Index) {
  runs = List.filled_by(index.tree_count.ceil_div(trees_per_run), run => Span {
    start: run * trees_per_run,
    end: min((run + 1) * trees_per_run, index.tree_count),
  })

  for batch in runs.chunks(runs_per_batch) {
    for text in parallel.map(batch, run => rebuild.lines(index, run)) { print(text) }
  }
}

fn warn_of_unknown_name(index: Index, chain: Chain) {
  if chain.unknown_name(index) is some(name) {
    io.print_error("callpath: no tree has a service named {name}")
  }
}

fn print(text: Str) { io.with_stdout(add => add(text)) }
