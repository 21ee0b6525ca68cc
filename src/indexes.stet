// An index of either format, and what both formats can say of their services.
import io
import ./chains { Chain }
import ./filters { Filter, FilterOptions, Term }
import ./format { magic }
import ./index/frame
import ./index/open_file { Opened }
import ./index/runs
import ./paths { Paths }
import ./sieves { Sieve }
import ./v1/index_file
import ./v1/runs as v1_runs
import ./v1/xbw
import ./index/source

pub type Index = current(Opened) | v1(xbw.Index)

// Checks the whole file. One that isn't in the present format is left to the first format's reader.
pub fn Index.new(take file: io.File) -> Index {
  claim if succeeds and result is :current(opened) {
    any frame.read(whole, _) returned catalog {
      io.File.size returned whole and identical(opened.catalog, catalog)
    }
  }

  (checked, size) = (file.stat(), file.size())
  if size < index_file.header_size
      or file.read_exact(0, magic.size + 1) != concat([magic, [frame.version]]) {
    return :v1(index_file.read(size, (at, count) => file.read_exact(at, count)))
  }

  catalog = frame.read(size, (at, edit buffer) => source.fill(file, at, edit buffer))
  :current(Opened { file, size, checked, catalog })
}

pub fn Index.tree_count(self) -> Size {
  match self {
    :current(opened) => opened.catalog.tree_count()
    :v1(index) => index.tree_count
  }
}

// Returns the first name that no tree has, which is likely to be a slip.
pub fn Index.unknown_name(self, chain: Chain) -> read Text? {
  from chain

  chain.names.first_where(name => @service_named(name) is none)
}

fn Index.service_named(self, name: Str) -> u32? {
  match self {
    :current(opened) => opened.catalog.graph.service_named(name)
    :v1(index) => index.label_of(name)
  }
}

// By service. The empty name is that of `top`, which is no service.
pub fn Index.names(self) -> [Text] {
  match self {
    :current(opened) => opened.catalog.graph.names
    :v1(index) => index.names
  }
}

pub fn Index.filter_for(self, options: FilterOptions) -> Filter {
  claim result.under == options.under.map(value => Term(value, @service_named(value), @names()))
  claim result.not_under
    == options.not_under.map(value => Term(value, @service_named(value), @names()))

  Filter {
    under: options.under.map(value => @term_for(value)),
    not_under: options.not_under.map(value => @term_for(value)),
  }
}

fn Index.term_for(self, value: Str) -> Term { Term(value, @service_named(value), @names()) }

pub fn Index.paths(self) -> Paths {
  match self {
    :current(opened) => opened.search((edit searcher) => runs.paths_of(edit searcher))
    :v1(index) => v1_runs.paths_of(index)
  }
}

// A question that's given a sieve is about the kept occurrences alone. An empty filter needs none,
// and so doesn't wait for the paths to be read.
pub fn Index.sieve_for(self, filter: Filter) -> Sieve? {
  claim if succeeds {
    result?.filter == if filter.is_empty() { none } else { filter }
  }

  if filter.is_empty() { none } else { Sieve(filter, @paths()) }
}
