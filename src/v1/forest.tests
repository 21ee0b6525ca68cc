// Reads request trees.
//
// Requests are much alike, so each distinct path from a root is kept once, and a call is only the
// number of its path.
import parallel
import ../syntax
import ../model

// The number of the empty path, which is above every root.
pub const top: u32 = 0

// A path is a shorter path and one more service, whose label is its position in `Forest.names`.
pub data CallPath { above: u32, label: u32 }

pub type Forest {
  pub readonly names: List<Text> = [],
  labels: Map<List<u8>, u32> = Map(),

  // How many calls have each path. A path's number is one more than its position here.
  pub readonly paths: Map<CallPath, Size> = Map(),

  // Each call's path and whether it failed, tree by tree, with callers before their calls.
  pub readonly calls: List<u32> = [],
  pub readonly failed: List<Bool> = [],
  pub readonly tree_count: Size = 0,
  line_feeds: Size = 0,
}

pub fn Forest.new() -> Forest { Forest {} }

// Blank lines are skipped.
pub fn parse(text: [u8]) -> Forest {
  var forest = Forest {}, callers = List<u32>(), number = 0
  for line in text.split('\n') {
    number += 1
    forest.add_tree(line, number, edit callers)
  }

  forest.line_feeds = number - 1
  forest
}

// Adds more of the input, which has to end where a line does. It's parsed on all cores, in parts of
// about `part_size` bytes. A bad line's number counts from the start of the whole input.
pub fn Forest.add_lines(edit self, text: [u8], part_size: Size) {
  var bounds: List<(Size, Size)> = [], start = 0
  while start < text.size {
    least = min(start + part_size, text.size)
    end = min(least + text[least..].find_or_end('\n') + 1, text.size)
    bounds.push((start, end))
    start = end
  }

  parts = parallel.map(bounds, ((from, to)) => parse(text[from..to]) catch e {
    fail syntax.BadLine {
      ..e,
      line: @line_feeds + text[..from].count(byte => byte == '\n') + e.line,
    }
  })

  for part in parts { @append(part) }
}

// Adds another forest's trees, with its labels and paths renumbered as this one's.
fn Forest.append(edit self, other: Forest) {
  labels = other.names.map(name => @label_for(name) else panic("a forest's names are valid"))
  var numbers: List<u32> = [top]
  for path, calls in other.paths {
    numbers.push(
      @count_path(CallPath { above: numbers[path.above], label: labels[path.label] }, calls)
    )
  }

  for number in other.calls { @calls.push(numbers[number]) }
  @failed.extend(other.failed)
  @tree_count += other.tree_count
  @line_feeds += other.line_feeds
}

// `callers` is scratch space for the calls that are still open, so that depth takes no stack.
fn Forest.add_tree(edit self, line: [u8], number: Size, edit callers: List<u32>) {
  // Files that were joined together can each have brought a byte-order mark.
  start = if line.starts_with(syntax.byte_order_mark) { syntax.byte_order_mark.size } else { 0 }
  var at = line.skip(start, syntax.separators), above = top
  if at == line.size { return }
  loop {
    name = line[at..][..line[at..].find_in_or_end(syntax.name_ends)]
    if name.is_empty() { fail syntax.bad_line(number, at, :no_name) }
    label = @label_for(name) else fail syntax.bad_line(number, at, :bad_name)
    at += name.size

    has_failed = line.get(at) == '!'
    at += Int(has_failed)
    path = @count_path(CallPath { above, label }, 1)
    @calls.push(path)
    @failed.push(has_failed)

    var end = at
    at = line.skip(end, syntax.separators)
    if line.get(at) == '(' {
      callers.push(above)
      above = path
      at = line.skip(at + 1, syntax.separators)
      if line.get(at) != ')' { continue }
    }

    while line.get(at) == ')' {
      above = callers.pop() else fail syntax.bad_line(number, at, :unopened)
      end = at + 1
      at = line.skip(end, syntax.separators)
    }

    if above == top { break }
    if at == line.size { fail syntax.bad_line(number, at, :unclosed) }
    if at == end { fail syntax.bad_line(number, at, :no_separator) }
  }

  if at < line.size { fail syntax.bad_line(number, at, :second_root) }
  @tree_count += 1
}

// Gives a new name the next label. Returns none if it can't be a name.
fn Forest.label_for(edit self, name: [u8]) -> u32? {
  if @labels.get(name) is some(known) { return known }
  label = u32(@names.size)
  @names.push(try syntax.as_name(name))
  @labels[name] = label
  label
}

// Counts more calls with this path, and returns its number.
fn Forest.count_path(edit self, path: CallPath, calls: Size) -> u32 {
  position = @paths.position_or_insert(path, 0)
  @paths.value_at(position) += calls
  u32(position + 1)
}

// Returns the path that has this number, which can't be `top`.
pub fn Forest.path(self, number: u32) -> CallPath { @paths.key_at(Int(number) - 1) }

// Returns how many calls have the path with this number, which can't be `top`.
pub fn Forest.call_count_of(self, number: u32) -> Size { @paths.value_at(Int(number) - 1) }

// Lists each call as its path from the root, as in "a/b!".
fn call_paths(text: Str) -> List<Text> {
  forest = parse(text)
  List.filled_by(forest.calls.size, at => {
    var names = List<Text>(), number = forest.calls[at]
    while number != top {
      names.insert(0, forest.names[forest.path(number).label])
      number = forest.path(number).above
    }

    names.join("/") + if forest.failed[at] { "!" } else { "" }
  })
}

test "calls are read in order, each under its caller" {
  expect call_paths("a(b!(c d) b e(f(g!)))\nb!")
    == ["a", "a/b!", "a/b/c", "a/b/d", "a/b", "a/e", "a/e/f", "a/e/f/g!", "b!"]
}

test "spaces, commas, empty parentheses, blank lines and CR LF change nothing" {
  expect call_paths("\n  a ( b! (), c,\td( ) ) \r\n\r\n") == ["a", "a/b!", "a/c", "a/d"]
  expect parse("a\n\n \nb\n").tree_count == 2
  expect parse("").tree_count == 0
}

test "a byte-order mark isn't part of a name" {
  expect call_paths("\u{feff}a(b)\n\u{feff}\n\u{feff}a") == ["a", "a/b", "a"]
}

test "a name can have punctuation, and letters from any language" {
  expect call_paths("GET:/v1/\{id}(café db.eu-1)")
    == ["GET:/v1/\{id}", "GET:/v1/\{id}/café", "GET:/v1/\{id}/db.eu-1"]
}

test "each distinct path is kept once, with its count" {
  forest = parse("a(b b)\na(b)\nb")
  expect forest.names == ["a", "b"]
  expect forest.paths.values() == [2, 3, 1]
}

test "a bad line says where and why" {
  expect parse("a\n\n(b)") fails syntax.BadLine { line: 3, column: 1, problem: :no_name }
  expect parse("a(b !)") fails syntax.BadLine { line: 1, column: 5, problem: :no_name }
  expect parse("a(") fails syntax.BadLine { line: 1, column: 3, problem: :no_name }
  expect parse("a(b(c)\n)") fails syntax.BadLine { line: 1, column: 7, problem: :unclosed }
  expect parse("a(b))") fails syntax.BadLine { line: 1, column: 5, problem: :unopened }
  expect parse("a(b!c)") fails syntax.BadLine { line: 1, column: 5, problem: :no_separator }
  expect parse("a(b(c)d)") fails syntax.BadLine { line: 1, column: 7, problem: :no_separator }
  expect parse("a(b) c") fails syntax.BadLine { line: 1, column: 6, problem: :second_root }
  expect parse("a(b)(c)") fails syntax.BadLine { line: 1, column: 5, problem: :second_root }
  expect parse("a(b\u{1b}[2J)") fails syntax.BadLine { line: 1, column: 3, problem: :bad_name }
  expect parse([u8('a'), 0xff]) fails syntax.BadLine { line: 1, column: 1, problem: :bad_name }
}

test "parsing in parts gives the same forest" (steps: List<model.Step>, part_size: u8) {
  text = model.written(model.grow(steps))
  var forest = Forest.new()
  forest.add_lines(text, part_size % 32)
  forest.add_lines(text, part_size)
  expect forest == parse(text + text)
}
