// The plain parser, which the program's is compared with.
import ../syntax

// `caller` is a position in the forest's calls, or none for a root.
pub data Call { name: Text, failed: Bool, caller: Size? }

// The calls are in the order in which they're written.
pub data Forest { calls: List<Call> = [] }

// Blank lines are skipped.
pub fn parse(text: [u8]) -> Forest {
  var forest = Forest {}
  for at, line in text.split('\n').list() { forest.add_tree(line, at + 1) }
  forest
}

// It loops, since some tests' trees are too deep for recursion.
fn Forest.add_tree(edit self, line: [u8], number: Size) {
  // Files that were joined together can each have brought a byte-order mark.
  start = if line.starts_with(syntax.byte_order_mark) { syntax.byte_order_mark.size } else { 0 }
  var at = line.skip(start, syntax.separators), caller: Size? = none
  if at == line.size { return }
  loop {
    word = line[at..][..line[at..].find_in_or_end(syntax.name_ends)]
    if word.is_empty() { fail syntax.bad_line(number, at, :no_name) }
    name = syntax.as_name(word) else fail syntax.bad_line(number, at, :bad_name)
    at += name.size

    failed = line.get(at) == '!'
    at += Int(failed)
    @calls.push(Call { name, failed, caller })

    var end = at
    at = line.skip(end, syntax.separators)
    if line.get(at) == '(' {
      caller = @calls.size - 1
      at = line.skip(at + 1, syntax.separators)
      if line.get(at) != ')' { continue }
    }

    while line.get(at) == ')' {
      closed = caller else fail syntax.bad_line(number, at, :unopened)
      caller = @calls[closed].caller
      end = at + 1
      at = line.skip(end, syntax.separators)
    }

    if caller is none { break }
    if at == line.size { fail syntax.bad_line(number, at, :unclosed) }
    if at == end { fail syntax.bad_line(number, at, :no_separator) }
  }

  if at < line.size { fail syntax.bad_line(number, at, :second_root) }
}

pub fn Forest.tree_count(self) -> Size { @calls.count(call => call.caller is none) }

pub fn Call.written(self) -> Text {
  @name + if @failed { "!" } else { "" }
}

// Returns, by call, its callers from the root down, as in "/a/b".
pub fn Forest.paths_above(self) -> List<Text> {
  var paths = List<Text>()
  for call in @calls {
    paths.push(call.caller.map(caller => "{paths[caller]}/{@calls[caller].name}") else "")
  }

  paths
}

// Lists each call as its path from the root, as in "/a/b!".
pub fn call_paths(text: [u8]) -> List<Text> {
  forest = parse(text)
  above = forest.paths_above()
  List.filled_by(above.size, at => "{above[at]}/{forest.calls[at].written()}")
}

test "calls are read in order, each under its caller" {
  expect call_paths("a(b!(c d) b e(f(g!)))\nb!")
    == ["/a", "/a/b!", "/a/b/c", "/a/b/d", "/a/b", "/a/e", "/a/e/f", "/a/e/f/g!", "/b!"]
}

test "spaces, commas, empty parentheses, blank lines and CR LF change nothing" {
  expect call_paths("\n  a ( b! (), c,\td( ) ) \r\n\r\n") == ["/a", "/a/b!", "/a/c", "/a/d"]
  expect parse("a\n\n \nb\n").tree_count() == 2
  expect parse("").tree_count() == 0
}

test "a byte-order mark isn't part of a name" {
  expect call_paths("\u{feff}a(b)\n\u{feff}\n\u{feff}a") == ["/a", "/a/b", "/a"]
}

test "a name can have punctuation, and letters from any language" {
  expect call_paths("GET:/v1/\{id}(café db.eu-1)")
    == ["/GET:/v1/\{id}", "/GET:/v1/\{id}/café", "/GET:/v1/\{id}/db.eu-1"]
}

test "a bad line says where and why" {
  expect parse("a\n\n(b)") fails syntax.BadLine { line: 3, column: 1, problem: :no_name }
  expect parse("a(b !)") fails syntax.BadLine { line: 1, column: 5, problem: :no_name }
  expect parse("a(") fails syntax.BadLine { line: 1, column: 3, problem: :no_name }
  expect parse("a(b(c)\n)") fails syntax.BadLine { line: 1, column: 7, problem: :unclosed }
  expect parse("a(b))") fails syntax.BadLine { line: 1, column: 5, problem: :unopened }
  expect parse("a(b!c)") fails syntax.BadLine { line: 1, column: 5, problem: :no_separator }
  expect parse("a(b(c)d)") fails syntax.BadLine { line: 1, column: 7, problem: :no_separator }
  expect parse("a(b) c") fails syntax.BadLine { line: 1, column: 6, problem: :second_root }
  expect parse("a(b)(c)") fails syntax.BadLine { line: 1, column: 5, problem: :second_root }
  expect parse("a(b\u{1b}[2J)") fails syntax.BadLine { line: 1, column: 3, problem: :bad_name }
  expect parse([u8('a'), 0xff]) fails syntax.BadLine { line: 1, column: 1, problem: :bad_name }
}
