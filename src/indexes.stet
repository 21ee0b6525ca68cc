// An index of either format, and what both formats can say of their services.
import io
import ./chains { Chain }
import ./filters { Conditions, Filter }
import ./format { magic }
import ./index/frame
import ./index/open_file { Opened }
import ./index/runs
import ./paths { Paths }
import ./sieves { Sieve }
import ./v1/index_file
import ./v1/runs as v1_runs
import ./v1/xbw
import ./index/source

pub type Index = current(Opened) | v1(xbw.Index)

// Checks the whole file. One that isn't in the present format is left to the first format's reader.
pub fn Index.new(take file: io.File) -> Index {
  claim if succeeds and result is :current(opened) {
    any frame.read(whole, _) returned catalog {
      io.File.size returned whole and identical(opened.catalog, catalog)
    }
  }

  (checked, size) = (file.stat(), file.size())
  if size < index_file.header_size
      or file.read_exact(0, magic.size + 1) != concat([magic, [frame.version]]) {
    return :v1(index_file.read(size, (at, count) => file.read_exact(at, count)))
  }

  catalog = frame.read(size, (at, edit buffer) => source.fill(file, at, edit buffer))
  :current(Opened { file, size, checked, catalog })
}

pub fn Index.tree_count(self) -> Size {
  match self {
    :current(opened) => opened.catalog.tree_count()
    :v1(index) => index.tree_count
  }
}

// Returns the first name that no tree has, which is likely to be a slip.
pub fn Index.unknown_name(self, chain: Chain) -> read Text? {
  from chain

  chain.names.first_where(name => @service_named(name) is none)
}

fn Index.service_named(self, name: Str) -> u32? {
  match self {
    :current(opened) => opened.catalog.graph.service_named(name)
    :v1(index) => index.label_of(name)
  }
}

// By service. The empty name is that of `top`, which is no service.
pub fn Index.names(self) -> [Text] {
  match self {
    :current(opened) => opened.catalog.graph.names
    :v1(index) => index.names
  }
}

// Returns the services that a name or a pattern in a filter stands for.
pub fn Index.services_matching(self, term: Str) -> List<u32> {
  // A service's name matches that service alone, however it ends.
  claim if @service_named(term) is some(service) {
    result == [service] and @names().get(service) is some(name) and name == term
  }

  // A pattern matches just the services that begin with what comes before its last `*`.
  claim if @service_named(term) is none and term.ends_with("*") {
    every service: u32 {
      result.has(service)
        == (@names().get(service) is some(name)
          and not name.is_empty()
          and name.starts_with(term.bytes[..term.size - 1]))
    }
  }

  // Anything else matches no service but the one that has that very name.
  claim if not term.ends_with("*") {
    every service in result { @names().get(service) is some(name) and name == term }
  }

  named = @service_named(term)
  :starting_with(prefix) =
    filters.meaning_of(term, named is not none) else return [named else return []]
  var services = List<u32>()
  for at, name in @names() {
    if not name.is_empty() and name.starts_with(prefix) { services.push(u32(at)) }
  }

  services
}

// Whether the term is a service's name, and as a pattern would have matched another service too.
pub fn Index.hides_pattern(self, term: Str) -> Bool {
  filters.prefix_of(term) is some(prefix)
    and @service_named(term) is not none
    and @names().any(name => name != term and not name.is_empty() and name.starts_with(prefix))
}

pub fn Index.conditions_of(self, sieve: Sieve?) -> Conditions {
  sifter = sieve else return Conditions {}
  sifter.filter.conditions(term => @service_named(term) is not none)
}

pub fn Index.paths(self) -> Paths {
  match self {
    :current(opened) => opened.search((edit searcher) => runs.paths_of(edit searcher))
    :v1(index) => v1_runs.paths_of(index)
  }
}

// A question that's given a sieve is about the kept occurrences alone. An empty filter needs none,
// and so doesn't wait for the paths to be read.
pub fn Index.sieve_for(self, filter: Filter) -> Sieve? {
  claim if succeeds {
    result?.filter == if filter.is_empty() { none } else { filter }
  }

  if filter.is_empty() { none } else { Sieve(filter, @paths(), term => @services_matching(term)) }
}
