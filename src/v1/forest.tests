import ../model
import ../syntax

// Lists each call as its path from the root, as in "a/b!".
fn call_paths(text: Str) -> List<Text> {
  forest = parse(text)
  List.filled_by(forest.calls.size, at => {
    var names = List<Text>(), number = forest.calls[at]
    while number != top {
      names.insert(0, forest.names[forest.path(number).label])
      number = forest.path(number).above
    }

    names.join("/") + if forest.failed[at] { "!" } else { "" }
  })
}

test "calls are read in order, each under its caller" {
  expect call_paths("a(b!(c d) b e(f(g!)))\nb!")
    == ["a", "a/b!", "a/b/c", "a/b/d", "a/b", "a/e", "a/e/f", "a/e/f/g!", "b!"]
}

test "spaces, commas, empty parentheses, blank lines and CR LF change nothing" {
  expect call_paths("\n  a ( b! (), c,\td( ) ) \r\n\r\n") == ["a", "a/b!", "a/c", "a/d"]
  expect parse("a\n\n \nb\n").tree_count == 2
  expect parse("").tree_count == 0
}

test "a byte-order mark isn't part of a name" {
  expect call_paths("\u{feff}a(b)\n\u{feff}\n\u{feff}a") == ["a", "a/b", "a"]
}

test "a name can have punctuation, and letters from any language" {
  expect call_paths("GET:/v1/\{id}(café db.eu-1)")
    == ["GET:/v1/\{id}", "GET:/v1/\{id}/café", "GET:/v1/\{id}/db.eu-1"]
}

test "each distinct path is kept once, with its count" {
  forest = parse("a(b b)\na(b)\nb")
  expect forest.names == ["a", "b"]
  expect forest.paths.values() == [2, 3, 1]
}

test "a bad line says where and why" {
  expect parse("a\n\n(b)") fails syntax.BadLine { line: 3, column: 1, problem: :no_name }
  expect parse("a(b !)") fails syntax.BadLine { line: 1, column: 5, problem: :no_name }
  expect parse("a(") fails syntax.BadLine { line: 1, column: 3, problem: :no_name }
  expect parse("a(b(c)\n)") fails syntax.BadLine { line: 1, column: 7, problem: :unclosed }
  expect parse("a(b))") fails syntax.BadLine { line: 1, column: 5, problem: :unopened }
  expect parse("a(b!c)") fails syntax.BadLine { line: 1, column: 5, problem: :no_separator }
  expect parse("a(b(c)d)") fails syntax.BadLine { line: 1, column: 7, problem: :no_separator }
  expect parse("a(b) c") fails syntax.BadLine { line: 1, column: 6, problem: :second_root }
  expect parse("a(b)(c)") fails syntax.BadLine { line: 1, column: 5, problem: :second_root }
  expect parse("a(b\u{1b}[2J)") fails syntax.BadLine { line: 1, column: 3, problem: :bad_name }
  expect parse([u8('a'), 0xff]) fails syntax.BadLine { line: 1, column: 1, problem: :bad_name }
}

test "parsing in parts gives the same forest" (steps: List<model.Step>, part_size: u8) {
  text = model.written(model.grow(steps))
  var forest = Forest.new()
  forest.add_lines(text, part_size % 32)
  forest.add_lines(text, part_size)
  expect forest == parse(text + text)
}
