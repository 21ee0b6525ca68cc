// A chain of calls as the user writes it: services' names, with each caller before what it calls.
import ./filters { Filter, Term }
import ./syntax

pub type Chain { pub readonly names: List<Text> } where not names.is_empty()

pub table BadChain | message: Str {
  empty            | "a chain needs at least one service"
  bad_name         | "a chain is just services' names, with spaces between them"
}

pub fn parse(text: [u8]) -> Chain {
  var names = List<Text>()
  for word in text.split_in(syntax.separators) {
    if not word.is_empty() { names.push(syntax.as_name(word) else fail BadChain.bad_name) }
  }

  if names.is_empty() { fail BadChain.empty }
  Chain { names }
}

pub fn Chain.written(self) -> Text { @names.join(" ") }

// Whether a tree has an occurrence that's kept, going only by its line as the commands print it.
// It's a check on the search, so it matches names itself, and doesn't use a term's `services`.
pub fn Chain.is_in(self, line: [u8], filter: Filter) -> Bool {
  wanted = @names.map(name => name.bytes)
  (terms, needed) = (filter.terms(), filter.under.size)

  // `above` counts each term's services on the path, before the calls that may be the chain.
  var path = List<[u8]>(), above = List.filled(terms.size, 0), at = 0
  while at < line.size {
    size = line[at..].find_in_or_end(punctuation)
    if size > 0 {
      path.push(line[at..at + size])
      recount(edit above, terms, path.get(path.size - 1 - wanted.size), 1)
      is_kept = not above[..needed].has(0) and above[needed..].all(count => count == 0)
      if is_kept and path.ends_with(wanted) { return true }
    } else if line[at] is ' ' | ')' {
      recount(edit above, terms, path.get(path.size - 1 - wanted.size), -1)
      path.pop()
    }

    at += max(size, 1)
  }

  false
}

inline fn recount(edit counts: [Int], terms: [read Term], caller: [u8]?, change: Int) {
  name = caller else return
  for at, term in terms {
    matches = match term.meaning {
      :name | :name_hiding_pattern => name == term.value.bytes
      :pattern(prefix) => name.starts_with(prefix)
    }

    if matches { counts[at] += change }
  }
}

const punctuation = ascii_set(" ()!\n")

expect parse(" a,b\t c ").names == ["a", "b", "c"]
expect parse(" , ") fails BadChain.empty
expect parse("a b!") fails BadChain.bad_name
expect parse("a(b)") fails BadChain.bad_name
