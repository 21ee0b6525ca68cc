// Which of a chain's occurrences a question is about, going by the services above them.
import cli
import ./syntax

pub data Filter {
  under: List<Term> = [],      // keep only what's anywhere below this, or a family such as 'ads-*'
  not_under: List<Term> = [],  // leave out what's anywhere below this, or a family such as 'ads-*'
}

pub Filter is cli.Cli {
  under as "--under SERVICE", not_under as "--not-under SERVICE"
}

// A service's name, or a pattern, which is spelled as a name that ends in `*`.
pub type Term = Text where syntax.as_name(it) is not none, "has to be one service's name"

// Returns what a pattern's services begin with, or none if the term isn't spelled as one.
pub fn prefix_of(term: Str) -> Str? { term.strip_suffix("*") }

// What a term stands for in one index.
pub type Services = named(Text) | starting_with(Text)

// A service that has the term as its very name hides the pattern.
pub fn meaning_of(term: Str, is_a_name: Bool) -> Services {
  if not is_a_name and prefix_of(term) is some(prefix) {
    :starting_with(prefix)
  } else {
    :named(term)
  }
}

pub inline fn Services.has(self, name: [u8]) -> Bool {
  match self {
    :named(only) => name == only.bytes
    :starting_with(prefix) => name.starts_with(prefix)
  }
}

// What a filter stands for in one index.
pub data Conditions { under: List<Services> = [], not_under: List<Services> = [] }

pub fn Filter.conditions(self, is_a_name: pure fn(Str) -> Bool) -> Conditions {
  Conditions {
    under: @under.map(term => meaning_of(term, is_a_name(term))),
    not_under: @not_under.map(term => meaning_of(term, is_a_name(term))),
  }
}

pub fn Filter.is_empty(self) -> Bool { @under.is_empty() and @not_under.is_empty() }

pub fn Filter.terms(self) -> List<Term> { @under + @not_under }

// Returns what follows the chain in `count`'s line.
pub fn Filter.written(self) -> Text {
  if @is_empty() { return "" }
  terms = @under.map(term => "under {term}") + @not_under.map(term => "not under {term}")
  " ({terms.join(", ")})"
}
