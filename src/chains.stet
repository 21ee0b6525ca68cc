// A chain of calls as the user writes it: services' names, with each caller before what it calls.
import ./syntax

pub type Chain { pub readonly names: List<Text> } where not names.is_empty()

pub table BadChain | message: Str {
  empty            | "a chain needs at least one service"
  bad_name         | "a chain is just services' names, with spaces between them"
}

pub fn parse(text: [u8]) -> Chain {
  var names = List<Text>()
  for word in text.split_in(syntax.separators) {
    if not word.is_empty() { names.push(syntax.as_name(word) else fail BadChain.bad_name) }
  }

  if names.is_empty() { fail BadChain.empty }
  Chain { names }
}

pub fn Chain.written(self) -> Text { @names.join(" ") }

expect parse(" a,b\t c ").names == ["a", "b", "c"]
expect parse(" , ") fails BadChain.empty
expect parse("a b!") fails BadChain.bad_name
expect parse("a(b)") fails BadChain.bad_name
