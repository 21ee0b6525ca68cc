// Answers questions from an index of either format.
import cores
import io
import parallel
import ./blame { is_settled }
import ./census { Census }
import ./chains { Chain }
import ./filters { Conditions, Filter }
import ./format { Unreadable, magic }
import ./index/callers
import ./index/catalog { Catalog }
import ./index/examples
import ./index/frame
import ./index/meaning { Stored }
import ./index/runs
import ./index/search { Calls, Searcher }
import ./index/source { InMemory, OnDisk }
import ./leads { Leads }
import ./listing/limits { TooLarge }
import ./listing/listing { Listing }
import ./listing/picks { Picks }
import ./lines
import ./many_counts { Answers, Directory }
import ./paths { Paths }
import ./routes { Routes }
import ./shares { Split }
import ./sieves { Sieve }
import ./span { Span }
import ./syntax
import ./tallies { Breakdown, Distance, Example, Tally }
import ./v1/callers as v1_callers
import ./v1/climbing { Climber }
import ./v1/examples as v1_examples
import ./v1/index_file
import ./v1/rebuild
import ./v1/runs as v1_runs
import ./v1/xbw

// A file in the present format stays open, and is read as it's needed.
pub type Index = current(Opened) | v1(xbw.Index)

pub data Opened { file: io.File, size: Size, checked: io.Stat, catalog: Catalog }

const runs_per_job = 1 << 14
const rebuild_jobs = 4
const calls_per_batch = 1 << 14

// Climbing past one call, or reading a block again, takes as long as listing about this many calls.
const work_per_step = 64

// However small an index is, a few examples are no reason to list it.
const least_listing_work = 1 << 20

// The first format's trees are rebuilt in runs, one to a core, and printed after each batch of
// runs.
const trees_per_run = 1024
const runs_per_batch = 32

// Checks the whole file. One that isn't in the present format is left to the first format's reader.
pub fn Index.new(take file: io.File) -> Index {
  claim if succeeds and result is :current(opened) {
    any frame.read(whole, _) returned catalog {
      io.File.size returned whole and identical(opened.catalog, catalog)
    }
  }

  (checked, size) = (file.stat(), file.size())
  if size < index_file.header_size
      or file.read_exact(0, magic.size + 1) != concat([magic, [frame.version]]) {
    return :v1(index_file.read(size, (at, count) => file.read_exact(at, count)))
  }

  catalog = frame.read(size, (at, edit buffer) => source.fill(file, at, edit buffer))
  :current(Opened { file, size, checked, catalog })
}

// Fails if the file has been written over since it was checked, as `cp` would. A searcher that's to
// visit many trees keeps more of the file.
fn Opened.search<T: Owned, E>(
  self,
  tree_count: Size = 0,
  ask: fn(edit Searcher<OnDisk>) -> T fails E,
) -> T {
  claim if succeeds { Opened.require_unchanged returned _ }

  on_disk = OnDisk(@file, @size, 32 + 256 * min(tree_count, 7))
  var searcher = Searcher { catalog: @catalog, source: on_disk }
  answer = ask(edit searcher)
  @require_unchanged()
  answer
}

fn Opened.require_unchanged(self) {
  claim if succeeds {
    last io.File.stat returned latest
      and latest.size == @checked.size
      and latest.modified == @checked.modified
  }

  now = @file.stat()
  if (now.size, now.modified) != (@checked.size, @checked.modified) { fail @file.error(:changed) }
}

fn find(edit searcher: Searcher<OnDisk>, chain: Chain, sieve: Sieve?) -> List<Calls> {
  services = searcher.catalog.graph.services_named(chain.names) else return []
  runs.find_kept(edit searcher, services, sieve else return searcher.find(services))
}

fn tally_of(edit searcher: Searcher<OnDisk>, chain: Chain) -> Tally {
  // A count and its failures are what a visit to every call in the index would give.
  claim every stored: Stored {
    graph = stored.catalog.graph
    if succeeds and searcher.reads(stored) {
      if graph.lacks_one_of(chain.names) {
        result == Tally {}
      } else {
        any services: List<u32> {
          graph.are_named(services, chain.names) and stored.gives(services, result)
        }
      }
    }
  }

  searcher.tally_of_chain(searcher.catalog.graph.services_named(chain.names) else return Tally {})
}

pub fn Index.tree_count(self) -> Size {
  match self {
    :current(opened) => opened.catalog.tree_count()
    :v1(index) => index.tree_count
  }
}

// Returns the first name that no tree has, which is likely to be a slip.
pub fn Index.unknown_name(self, chain: Chain) -> read Text? {
  from chain

  chain.names.first_where(name => @service_named(name) is none)
}

fn Index.service_named(self, name: Str) -> u32? {
  match self {
    :current(opened) => opened.catalog.graph.service_named(name)
    :v1(index) => index.label_of(name)
  }
}

// By service. The empty name is that of `top`, which is no service.
fn Index.names(self) -> [Text] {
  match self {
    :current(opened) => opened.catalog.graph.names
    :v1(index) => index.names
  }
}

// Returns the services that a name or a pattern in a filter stands for.
pub fn Index.services_matching(self, term: Str) -> List<u32> {
  // A service's name matches that service alone, however it ends.
  claim if @service_named(term) is some(service) {
    result == [service] and @names().get(service) is some(name) and name == term
  }

  // A pattern matches just the services that begin with what comes before its last `*`.
  claim if @service_named(term) is none and term.ends_with("*") {
    every service: u32 {
      result.has(service)
        == (@names().get(service) is some(name)
          and not name.is_empty()
          and name.starts_with(term.bytes[..term.size - 1]))
    }
  }

  // Anything else matches no service but the one that has that very name.
  claim if not term.ends_with("*") {
    every service in result { @names().get(service) is some(name) and name == term }
  }

  named = @service_named(term)
  :starting_with(prefix) =
    filters.meaning_of(term, named is not none) else return [named else return []]
  var services = List<u32>()
  for at, name in @names() {
    if not name.is_empty() and name.starts_with(prefix) { services.push(u32(at)) }
  }

  services
}

// Whether the term is a service's name, and as a pattern would have matched another service too.
pub fn Index.hides_pattern(self, term: Str) -> Bool {
  filters.prefix_of(term) is some(prefix)
    and @service_named(term) is not none
    and @names().any(name => name != term and not name.is_empty() and name.starts_with(prefix))
}

fn Index.conditions_of(self, sieve: Sieve?) -> Conditions {
  sifter = sieve else return Conditions {}
  sifter.filter.conditions(term => @service_named(term) is not none)
}

fn Index.paths(self) -> Paths {
  match self {
    :current(opened) => opened.search((edit searcher) => runs.paths_of(edit searcher))
    :v1(index) => v1_runs.paths_of(index)
  }
}

// A question that's given a sieve is about the kept occurrences alone. An empty filter needs none,
// and so doesn't wait for the paths to be read.
pub fn Index.sieve_for(self, filter: Filter) -> Sieve? {
  claim if succeeds {
    result?.filter == if filter.is_empty() { none } else { filter }
  }

  if filter.is_empty() { none } else { Sieve(filter, @paths(), term => @services_matching(term)) }
}

pub fn Index.tally(self, chain: Chain, sieve: Sieve? = none) -> Tally {
  claim if succeeds and self is :current(_) and sieve is none {
    tally_of(chain: chain) returned result
  }

  match self {
    :current(opened) => opened.search((edit searcher) => {
      if sieve is none { return tally_of(edit searcher, chain) }
      found = find(edit searcher, chain, sieve)
      searcher.tally(found)
    })
    :v1(index) => {
      var total = Tally {}
      for nodes in v1_runs.find_kept(index, chain, sieve) { total = total.plus(index.tally(nodes)) }
      total
    }
  }
}

// Reads a chain from each line, and passes on the answers in order, with how many lines came before
// them. It doesn't wait for more input to answer what it has.
pub fn Index.count_each_line<E: Copy>(
  self,
  take reader: io.Reader,
  filter: Filter,
  report: concurrent fn(Size, Answers) fails E,
) {
  sieve = @sieve_for(filter)
  :current(opened) = self
    else return answer_each_batch(
      reader,
      report,
      batch => many_counts.answer_plainly(batch, filter, chain => {
        (@tally(chain, sieve), @unknown_name(chain).map(name => copy name))
      }),
    )

  bytes = opened.file.read_exact(0, opened.size) else fail Unreadable.wrong_size
  opened.require_unchanged()
  directory = Directory(opened.catalog.graph)
  answer_each_batch(reader, report, batch => {
    var searcher = Searcher { catalog: opened.catalog, source: InMemory { bytes } }
    directory.answer(batch, edit searcher, sieve)
  })
}

fn answer_each_batch<E: Copy>(
  take reader: io.Reader,
  report: concurrent fn(Size, Answers) fails E,
  answer: concurrent fn([u8]) -> Answers fails Unreadable | io.Error,
) {
  _ = cores.fold_stream(
    reader,
    next_batch,
    :in_order,
    Size(0),
    (take batch) => answer(batch),
    (edit line_count, take answers) => {
      report(line_count, answers)
      line_count += answers.line_count
    },
  )
}

// Returns the whole lines that have arrived, and only waits if there are none.
fn next_batch(edit reader: io.Reader) -> List<u8>? {
  is_first = reader.position() == 0
  _ = reader.fill(1)
  batch = try lines.next_lines(edit reader, reader.buffered().find_last('\n') else 0)
  if is_first and batch.strip_prefix(syntax.byte_order_mark) is some(rest) {
    rest.list()
  } else {
    batch
  }
}

// The callers' tallies are worked out apart from the chain's, so each is a check on the other.
pub fn Index.breakdown(
  self,
  chain: Chain,
  distance: Distance,
  min_samples: Size,
  listed: Size,
  sieve: Sieve? = none,
) -> Breakdown {
  claim if succeeds {
    any Index.tally(_, counted, sifter) returned total {
      counted == chain and sifter == sieve and result.adds_up_to(total)
    }
  }

  claim if succeeds { is_settled(result.callers, min_samples) }

  var split = @split_by_caller(chain, distance, sieve)
  match self {
    :current(opened) => opened.search(min_samples, (edit searcher) => {
      var census = Census(copy searcher, @tree_count(), opened.catalog.call_count())
      split.count_samples(edit census, min_samples, listed)
    })
    :v1(index) => {
      var census = Census(Climber { index }, @tree_count(), index.call_count())
      split.count_samples(edit census, min_samples, listed)
    }
  }

  if split.breakdown.total() != @tally(chain, sieve) { fail Unreadable.inconsistent }
  split.breakdown
}

fn Index.split_by_caller(self, chain: Chain, distance: Distance, sieve: Sieve?) -> Split {
  match self {
    :current(opened) => {
      found = opened.search((edit searcher) => find(edit searcher, chain, sieve))
      steps = chain.names.size - 2 + distance
      ancestry = opened.search((edit searcher) => callers.ancestry_for(edit searcher, found, steps))
      parts = cores.map(callers.jobs_for(found, runs_per_job), job => {
        opened.search((edit searcher) => callers.split(edit searcher, job, ancestry))
      })

      callers.merge(parts, opened.catalog)
    }
    :v1(index) => v1_callers.split(index, chain, distance, sieve)
  }
}

// The routes are counted apart from the chain, so each is a check on the other.
pub fn Index.leads(
  self,
  chain: Chain,
  min_samples: Size,
  listed: Size,
  sieve: Sieve? = none,
) -> Leads {
  claim if succeeds { Index.tally(_, chain, sieve) returned result.total }
  claim if succeeds {
    result.min_samples == min_samples and result.listed == listed
  }

  var routes = match sieve {
    some(sifter) => @routes(chain, min_samples, sifter.paths, sieve)
    none => @routes(chain, min_samples, @paths(), none)
  }

  leads = match self {
    :current(opened) => opened.search(min_samples, (edit searcher) => {
      var census = Census(copy searcher, @tree_count(), opened.catalog.call_count())
      routes.leads(opened.catalog.graph.names, edit census, listed)
    })
    :v1(index) => {
      var census = Census(Climber { index }, @tree_count(), index.call_count())
      routes.leads(index.names, edit census, listed)
    }
  }

  if leads.total != @tally(chain, sieve) { fail Unreadable.inconsistent }
  leads
}

fn Index.routes(self, chain: Chain, min_samples: Size, paths: Paths, sieve: Sieve?) -> Routes {
  routes = match self {
    :current(opened) => {
      found = opened.search((edit searcher) => find(edit searcher, chain, sieve))
      parts = cores.map(callers.jobs_for(found, runs_per_job), job => {
        opened.search((edit searcher) => searcher.routes_of(job))
      })

      parts.flatten()
    }
    :v1(index) => v1_runs.routes_of(index, chain, paths, sieve)
  }

  Routes(routes, chain.names.size, paths, min_samples)
}

// The trees to show as examples. A few are climbed to, and are rebuilt one at a time. Many are
// picked from a listing of them all.
pub type Chosen = numbers(List<Size>) | picked(Picks)

pub fn Chosen.batch_count(self) -> Size {
  match self {
    :numbers(_) => 1
    :picked(picks) => picks.batch_count()
  }
}

// The later batches are tried here too, so that none is printed if any would be refused.
pub fn Index.choose_examples(self, chain: Chain, limit: Size, sieve: Sieve? = none) -> Chosen {
  chosen = @trees_with(chain, limit, sieve)
  for batch in 1..chosen.batch_count() { _ = @examples(chosen, batch, chain, sieve) }
  chosen
}

// Each tree is read back from its line, which shares no code with finding it.
pub fn Index.examples(
  self,
  chosen: Chosen,
  batch: Size,
  chain: Chain,
  sieve: Sieve?,
) -> List<Example> {
  claim if succeeds {
    every example in result { chain.is_in(example.line, @conditions_of(sieve)) }
  }

  var found = List<Example>()
  match chosen {
    :numbers(trees) => for at, line in take @lines(trees) {
      found.push(Example { tree: trees[at], line })
    }
    :picked(picks) => found = picks.batch(batch, @names())
  }

  conditions = @conditions_of(sieve)
  if parallel.map(found, example => chain.is_in(example.line, conditions)).has(false) {
    fail Unreadable.inconsistent
  }

  found
}

fn Index.trees_with(self, chain: Chain, limit: Size, sieve: Sieve?) -> Chosen {
  match self {
    :current(opened) => {
      found = opened.search((edit searcher) => find(edit searcher, chain, sieve))
      work = max(listing.work(opened.catalog), least_listing_work)
      climbed = opened.climb_from(found, limit, work / work_per_step)
      if climbed is some(trees) and opened.work_to_rebuild(trees) <= work { return :numbers(trees) }

      :picked(
        opened.listing().pick(opened.catalog, calls_per_batch, found, limit) catch TooLarge(_) {
          return :numbers(opened.climb_from(found, limit, none) else panic("it has no limit"))
        }
      )
    }
    :v1(index) =>
      :numbers(v1_examples.trees_with(index, v1_runs.find_kept(index, chain, sieve), limit))
  }
}

fn Opened.climb_from(self, found: [Calls], limit: Size, most_calls: Size?) -> List<Size>? {
  @search(limit, (edit searcher) => examples.trees_with(edit searcher, found, limit, most_calls))
}

const trees_per_sample = 400
const places_to_sample = 8

// Estimates it as `listing.work` does, where a byte of text is like a call. That takes a sample, as
// these trees may be nothing like the average, and neighbors that are alike are far quicker.
fn Opened.work_to_rebuild(self, trees: [Size]) -> Size {
  @search(trees.size / trees_per_sample, (edit searcher) => {
    bytes = trees.chunks(trees.size / places_to_sample + 1).map(part => {
      part[..part.size / trees_per_sample].sum(tree => examples.line(edit searcher, tree).size)
    })

    trees_per_sample * (bytes.sum() + work_per_step * searcher.source.evictions)
  })
}

// Returns each of these trees as a line.
pub fn Index.lines(self, trees: [Size]) -> List<Text> {
  match self {
    :current(opened) => cores
      .map(trees.chunks(trees.size / rebuild_jobs + 1).list(), job => {
        opened.search(
          job.size,
          (edit searcher) => job.map(tree => examples.line(edit searcher, tree)),
        )
      })
      .flatten()
    :v1(index) => trees.map(tree => rebuild.line(index, tree))
  }
}

fn Opened.listing(self) -> Listing {
  @search((edit searcher) => {
    listing.read(edit searcher, (at, edit buffer) => source.fill(@file, at, edit buffer))
  })
}

pub fn Index.print_all_trees(self, print: nonblocking fn([u8]) fails io.Error) {
  match self {
    :current(opened) => opened.listing().print(opened.catalog, calls_per_batch, print)
    :v1(index) => {
      for batch in Span { start: 0, end: index.tree_count }.pieces(trees_per_run)
          .chunks(runs_per_batch) {
        for text in parallel.map(batch, run => rebuild.lines(index, run)) { print(text) }
      }
    }
  }
}
