// Which of a chain's occurrences a question is about, going by the services above them.
//
// Each value on the command line is looked up once, as a `Term`, and all else goes by that.
import cli
import ./syntax

pub data FilterOptions {
  under: List<Value> = [],      // keep only what's anywhere below this, or a family such as 'ads-*'
  not_under: List<Value> = [],  // leave out what's anywhere below this, or a family such as 'ads-*'
}

pub FilterOptions is cli.Cli {
  under as "--under SERVICE", not_under as "--not-under SERVICE"
}

pub type Value = Text where syntax.as_name(it) is not none, "has to be one service's name"

pub data Filter { under: List<Term> = [], not_under: List<Term> = [] }

pub type Term {
  pub readonly value: Text,
  pub readonly meaning: Meaning,
  pub readonly services: List<u32>,  // those that it matches, as positions in the index's names
}

pub type Meaning =
  | name                 // which may be no service's
  | name_hiding_pattern  // a service's name that as a pattern would have matched another too
  | pattern(prefix: Text)

// `named` is where the value is in the index's names. The empty name, of `top`, is no service's.
pub fn Term.new(value: Str, named: u32?, names: [Text]) -> Term {
  proved require if named is some(service) { names.get(service) is some(name) and name == value }
  claim result.value == value

  // A service's name matches that service alone, however it ends.
  claim if named is some(service) { result.services == [service] }

  // A pattern matches just the services that begin with what comes before its last `*`.
  claim if named is none and value.ends_with("*") {
    every service: u32 {
      result.services.has(service)
        == (names.get(service) is some(name)
          and not name.is_empty()
          and name.starts_with(value.bytes[..value.size - 1]))
    }
  }

  // Anything else matches no service but the one that has that very name.
  claim if not value.ends_with("*") {
    every service in result.services { names.get(service) is some(name) and name == value }
  }

  var term = Term { value, meaning: :name, services: [] }
  if named is some(service) { term.services.push(service) }
  prefix = value.strip_suffix("*") else return term
  if named is none {
    term.meaning = :pattern(prefix)
    for at, name in names {
      if is_in_family(name, prefix) { term.services.push(u32(at)) }
    }
  } else if names.any(name => name != value and is_in_family(name, prefix)) {
    term.meaning = :name_hiding_pattern
  }

  term
}

inline fn is_in_family(name: Str, prefix: Str) -> Bool {
  not name.is_empty() and name.starts_with(prefix)
}

pub fn Filter.is_empty(self) -> Bool { @under.is_empty() and @not_under.is_empty() }

pub fn Filter.terms(self) -> List<read Term> {
  var terms = List<read Term>()
  for term in @under { terms.push(term) }
  for term in @not_under { terms.push(term) }
  terms
}

// Returns what follows the chain in `count`'s line.
pub fn Filter.written(self) -> Text {
  if @is_empty() { return "" }
  terms =
    @under.map(term => "under {term.value}") + @not_under.map(term => "not under {term.value}")
  " ({terms.join(", ")})"
}
