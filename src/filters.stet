// Which of a chain's occurrences a question is about, going by the services above them.
import cli
import ./syntax

pub data Filter {
  under: List<Name> = [],      // keep only what has this service anywhere above it
  not_under: List<Name> = [],  // leave out what has this service anywhere above it
}

pub Filter is cli.Cli {
  under as "--under SERVICE", not_under as "--not-under SERVICE"
}

pub type Name = Text where syntax.as_name(it) is not none, "has to be one service's name"

pub fn Filter.is_empty(self) -> Bool { @under.is_empty() and @not_under.is_empty() }

pub fn Filter.names(self) -> List<Name> { @under + @not_under }

// Returns what follows the chain in `count`'s line.
pub fn Filter.written(self) -> Text {
  if @is_empty() { return "" }
  terms = @under.map(name => "under {name}") + @not_under.map(name => "not under {name}")
  " ({terms.join(", ")})"
}
