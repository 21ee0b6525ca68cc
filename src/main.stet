// The command line. No other module opens a file or changes one.
import cli
import io
import system
import ./build/input { Trees }
import ./build/transform
import ./build/tree_file
import ./chains { Chain }
import ./count_stream
import ./examples
import ./filters { Filter, FilterOptions }
import ./format { Unreadable }
import ./indexes { Index }
import ./listing/limits { TooLarge }
import ./questions
import ./rebuilding
import ./reports
import ./sieves { Sieve }
import ./syntax
import ./tallies { Distance }

// How much text one core parses at a time. A stream's has to be held in memory, so it's less.
const file_stretch_bytes = 16 << 20
const stream_stretch_bytes = 512 << 10

pub const trees_per_batch = 4096

// Indexes request trees, and counts any chain of service calls in them.
// A question can keep to a family of services, as in: count INDEX db --under 'ads-*'
data Options { command: Command }

type Command =
  // index a file with a tree on each line, such as: gateway(auth cart(db!) pay)
  | build(trees: cli.FileOrDash, Build)
  // count a chain and its failures, or with no services, each chain on standard input
  | count(index: cli.File, services: List<Text>, FilterOptions)
  // print trees that have a chain in them, starting with those where it failed
  | examples(index: cli.File, services: List<Text>, Examples, FilterOptions)
  // split a chain's failures by an earlier caller, and name the likeliest trouble
  | blame(index: cli.File, services: List<Text>, Blame, FilterOptions)
  // rank the services that are any distance above a chain, and name the best lead
  | upstream(index: cli.File, services: List<Text>, Upstream, FilterOptions)
  // print the trees with these numbers, or all of them. The first is 1
  | trees(index: cli.File, numbers: List<Int>)

data Build {
  out: cli.File,  // where to save the index
}

data Examples {
  limit: Size = 3,  // how many trees to print
}

data Blame {
  min_samples: Size = 30,  // the fewest trees that the likeliest trouble can be in
  back: Distance = 1,      // how many calls above the chain to look
  limit: Size = 10,        // how many callers to list
}

data Upstream {
  min_samples: Size = 30,  // the fewest trees that the best lead can be in
  limit: Size = 10,        // how many services to list
}

Options is cli.Cli { command as "COMMAND" }
Build is cli.Cli { out as "-o --out INDEX" }
Examples is cli.Cli { limit as "-n --limit" }
Blame is cli.Cli { limit as "-n --limit" }
Upstream is cli.Cli { limit as "-n --limit" }

// Why a command couldn't be carried out.
type Refusal { message: Text }

// A file is only changed once all the trees have been read, and what's there has been checked.
claim never uses files except [files.read, io.save_with]

claim before io.save_with(path, _, _) {
  last may_replace(path) returned true and read_trees returned _
}

// Nor is any file touched for the sake of an index with no trees.
claim before io.save_with(_, _, _) { last transform.of returned index and index.tree_count() > 0 }

fn main() -> u8 {
  options = cli.read<Options>("callpath") catch e { return cli.report(e) }
  run(options.command) catch failure {
    return match failure {
      Refusal(refusal) => io.report(1, "callpath: {system.unquoted_line(refusal.message)}")
      Unreadable(e) => io.report(1, "callpath: {system.unquoted_line(e.message)}")
      TooLarge(e) => io.report(1, "callpath: {system.unquoted_line(e.message)}")
      io.Error(e) => io.report(1, "callpath: {e}")
      cli.Error(e) => cli.report(e)
    }
  }

  0
}

fn run(command: Command) {
  claim if command is not :build(_, _) { io.save_with never called }
  claim never uses Stdout except [print, report_saved]
  claim before report_saved(_) { io.save_with returned _ }

  // Once a new index has been saved, nothing can make the command fail.
  claim if fails { io.save_with never returned _ }

  match command {
    :build(trees, options) => build(trees, options.out)
    :count(file, services, keep) if services.is_empty() => count_each_line(load(file), keep)
    :count(file, services, keep) => count(file, services, keep)
    :examples(file, services, options, keep) => print_examples(file, services, options, keep)
    :blame(file, services, options, keep) => blame(file, services, options, keep)
    :upstream(file, services, options, keep) => upstream(file, services, options, keep)
    :trees(file, numbers) if numbers.is_empty() =>
      rebuilding.print_all(load(file), text => print(text))
    :trees(file, numbers) => print_trees(load(file), numbers)
  }
}

// The output is checked at once, so that a slip costs no time, and again once the index is written
// and about to take its place, since trees may have been put there meanwhile, as by `tee`.
fn build(trees: cli.FileOrDash, out: cli.File) {
  require_replaceable(out)
  parsed = read_trees(trees.path()) catch syntax.BadLine(e) {
    fail Refusal { message: "{trees.text()}:{e.line}:{e.column}: {e.problem.message}" }
  }

  index = transform.of(parsed)
  if index.tree_count() == 0 {
    fail Refusal { message: "{trees.text()}: there are no trees to index" }
  }

  report = reports.contents(index.tree_count(), index.call_count(), index.service_count())
  io.save_with(out.path(), add => {
    claim if succeeds {
      after transform.Transform.write returned _ { may_replace(out.path()) returned true }
    }

    index.write(add)
    require_replaceable(out)
  })

  report_saved(report)
}

// It's too late to fail, as that would say that the old index is still there.
fn report_saved(report: Str) {
  io.write_stdout(report) catch e {
    io.print_error("callpath: the index was saved, but its summary was lost: {e}")
  }
}

fn require_replaceable(out: cli.File) {
  if not may_replace(out.path()) {
    fail Refusal { message: "{out.text()}: this isn't an index, so it won't be replaced" }
  }
}

// Each core reads its own stretches of a plain file. Anything else has to be read in order.
fn read_trees(path: Path?) -> Trees {
  if path is some(named) { return read_named_trees(named) }
  file = io.open_stdin() else return input.from_stream(io.stdin(), stream_stretch_bytes)
  tree_file.read(file, file_stretch_bytes, :keep)
}

// A log that's empty looks like a file that never has a size, as in /proc, until it has bytes.
fn read_named_trees(path: Path) -> Trees {
  if not has_size(path) {
    var reader = io.reader(path)
    if reader.fill(1) == 0 { return input.no_trees() }
    if not has_size(path) { return input.from_stream(reader, stream_stretch_bytes) }
  }

  tree_file.read(io.open(path), file_stretch_bytes, :drop_if_file_grows)
}

fn has_size(path: Path) -> Bool {
  io.stat(path) is some(stat) and stat.kind is :file and stat.size > 0
}

// Only an index is replaced, so that a slip on the command line can't cost anyone their trees.
fn may_replace(path: Path) -> Bool {
  // A plain file passes only if it's empty, or starts as an index does. Anything else is left to
  // the save, which replaces no folder, pipe or device.
  claim never uses files except [files.read]
  claim every contents: List<u8> {
    if succeeds and io.holds(path.display(), contents) {
      last io.stat(path) returned found
        and if found is some(stat) and stat.kind is :file and stat.size != 0 {
          result == contents.starts_with("\0XBWIDX")
        } else {
          result
        }
    }
  }

  stat = io.stat(path) else return true
  if stat.kind is not :file or stat.size == 0 { return true }
  io.open(path).read_exact(0, format.magic.size) is some(start) and start == format.magic.bytes
}

fn load(named: cli.File) -> Index {
  claim if succeeds { Index.new returned _ }

  Index(io.open(named.path())) catch Unreadable(e) {
    fail Refusal { message: "{named.text()}: {e.message}" }
  }
}

// The filter was made from these options, and the sieve from the filter.
spec fn is_asked_for(keep: FilterOptions, filter: Filter, sieve: Sieve?) -> Bool {
  Index.filter_for(_, keep) returned filter and Index.sieve_for(_, filter) returned sieve
}

fn count(file: cli.File, services: [Text], keep: FilterOptions) {
  claim if succeeds { print.calls.size == 1 }
  claim before print(text) {
    any questions.tally(_, chain, sieve) returned tally {
      any Index.filter_for returned filter {
        is_asked_for(keep, filter, sieve)
          and text == "{chain.written()}{filter.written()}: {reports.summary(tally)}\n".bytes
      }
    }
  }

  answer(file, services, keep, (index, chain, filter, sieve) => {
    reports.count(chain, filter, questions.tally(index, chain, sieve))
  })
}

fn print_examples(file: cli.File, services: [Text], options: Examples, keep: FilterOptions) {
  claim if succeeds {
    any examples.choose returned chosen { print.calls.size == chosen.batch_count() }
  }

  claim before print(text) {
    last reports.examples returned report and text == report.bytes
  }

  claim before reports.examples(shown) {
    any examples.Chosen.checked_batch(_, _, _, _, sieve) returned found {
      shown == found and any Index.filter_for returned filter { is_asked_for(keep, filter, sieve) }
    }
  }

  ask(file, services, keep, (index, chain, _, sieve) => {
    examples.show(index, chain, options.limit, sieve, text => print(text))
  })
}

fn blame(file: cli.File, services: [Text], options: Blame, keep: FilterOptions) {
  // It prints its report and nothing else, and makes it with the options that were given.
  claim if succeeds { print.calls.size == 1 }
  claim before print(text) {
    any reports.blame returned report { text == report.bytes }
  }

  claim before reports.blame(chain, filter, split, min_samples, limit) {
    (any Index.sieve_for returned sieve {
      is_asked_for(keep, filter, sieve)
        and questions.breakdown(_, chain, options.back, min_samples, limit, sieve) returned split
    })
      and min_samples == options.min_samples
      and limit == options.limit
  }

  answer(file, services, keep, (index, chain, filter, sieve) => {
    split =
      questions.breakdown(index, chain, options.back, options.min_samples, options.limit, sieve)
    reports.blame(chain, filter, split, options.min_samples, options.limit)
  })
}

fn upstream(file: cli.File, services: [Text], options: Upstream, keep: FilterOptions) {
  // It prints its report and nothing else, and makes it with the options that were given.
  claim if succeeds { print.calls.size == 1 }
  claim before print(text) {
    any reports.upstream returned report { text == report.bytes }
  }

  claim before reports.upstream(chain, filter, leads) {
    any Index.sieve_for returned sieve {
      is_asked_for(keep, filter, sieve)
        and questions.leads_for(_, chain, options.min_samples, options.limit, sieve) returned leads
    }
  }

  answer(file, services, keep, (index, chain, filter, sieve) => {
    reports.upstream(
      chain,
      filter,
      questions.leads_for(index, chain, options.min_samples, options.limit, sieve),
    )
  })
}

// Prints a report on the chain that the command line gives.
fn answer<E>(
  file: cli.File,
  services: [Text],
  keep: FilterOptions,
  report: fn(Index, Chain, Filter, Sieve?) -> Text fails E,
) {
  ask(
    file,
    services,
    keep,
    (index, chain, filter, sieve) => print(report(index, chain, filter, sieve)),
  )
}

fn ask<E>(
  file: cli.File,
  services: [Text],
  keep: FilterOptions,
  question: fn(Index, Chain, Filter, Sieve?) fails E,
) {
  chain = chains.parse(services.join(" ")) catch e {
    fail cli.invalid("callpath", "{system.unquoted_line(e.message)}")
  }

  index = load(file)
  filter = index.filter_for(keep)
  warn_of_slips(index.unknown_name(chain), filter)
  question(index, chain, filter, index.sieve_for(filter))
}

fn count_each_line(index: Index, keep: FilterOptions) {
  filter = index.filter_for(keep)
  warn_of_slips(none, filter)
  count_stream.answer_each_line(index, io.stdin(), filter, (lines_before, answers) => {
    var printed = 0
    for (at, name) in answers.unknown {
      print(answers.text[printed..at])
      warn(no_service("named {name}"))
      printed = at
    }

    print(answers.text[printed..])
    if answers.bad_line is some(e) {
      fail Refusal { message: "line {lines_before + answers.line_count}: {e.message}" }
    }
  })
}

fn print_trees(index: Index, numbers: [Int]) {
  if numbers.first_where(number => not (1 <= number <= index.tree_count())) is some(missing) {
    fail Refusal { message: "there's no tree {missing}, as the index has {index.tree_count()}" }
  }

  for batch in numbers.chunks(trees_per_batch) {
    for line in rebuilding.lines(index, batch.map(number => Size(number - 1))) { print(line) }
  }
}

// Warns of a chain's unknown name, and then once of each other term that matches no service, or
// hides a pattern.
fn warn_of_slips(in_chain: Str?, filter: Filter) {
  var warnings = Set<Text>()
  if in_chain is some(name) { warnings.add(no_service("named {name}")) }
  for term in filter.terms() {
    match term.meaning {
      :name_hiding_pattern =>
        warnings.add("{term.value} is a service's name, so it isn't taken as a pattern")
      _ if not term.services.is_empty() => {}
      :name => warnings.add(no_service("named {term.value}"))
      :pattern(_) => warnings.add(no_service("matching {term.value}"))
    }
  }

  for warning in warnings { warn(warning) }
}

fn no_service(description: Str) -> Text { "no tree has a service {description}" }

fn warn(warning: Str) { io.print_error("callpath: {warning}") }

fn print(text: [u8]) {
  claim if succeeds { io.printed() == text }

  io.with_stdout(add => add(text))
}
