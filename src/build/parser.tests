import random
import ../model
import ../syntax { BadLine }
import ../v1/forest
import ./registry { Register }

with Registry = Register()

// Each call is written as its path from the root, as in "/a/b!".
type Outcome = calls(List<Text>) | refused(BadLine)

fn outcome(text: [u8]) -> Outcome {
  var parser = Parser()
  parser.add_text(text) catch e { return :refused(e) }
  (parsed, legend) = (parser.finish().tapes.flatten(), Registry.legend())
  var calls = List<Text>(), open = List<(u32, Text)>(), at: Size = 0
  while at < parsed.size {
    if open.is_empty() { open.push((top, "")) }
    (place, byte) = tape.next(parsed, edit at)
    (caller, above) = open[open.size - 1]
    callee = legend.graph.edges[legend.edges[caller][place]].callee
    path = "{above}/{legend.graph.names[callee]}"
    calls.push(path + if byte & rows.failed != 0 { "!" } else { "" })
    if byte & rows.last != 0 { open.pop() }
    if byte & rows.inner != 0 { open.push((callee, path)) }
  }

  expect open.is_empty()
  :calls(calls)
}

fn plain_outcome(text: [u8]) -> Outcome {
  :calls(forest.call_paths(text) catch e { return :refused(e) })
}

fn check_against_plain(text: [u8]) { expect outcome(text) == plain_outcome(text) }

fn is_scanned(lines: Str) -> Bool {
  var parser = Parser()
  parser.scan(concat([lines, "x".repeat(padding)]))
}

const scraps: List<Text> = [
  "a",
  "(",
  ")",
  "!",
  " ",
  "\n",
  ",",
  "\t",
  "\r",
  "()",
  "\u{feff}",
  "\0",
  "é",
  "         ",
  "a-name-of-over-24-bytes-in-all",
]

test "trees with scraps put into them are read or refused as the plain parser does" (
  steps: List<model.Step>,
  insertions: List<(u16, u8)>,
) {
  var text = model.written(model.grow(steps)).into_bytes()
  check_against_plain(text)
  for (position, scrap) in insertions {
    var changed = copy text
    at = Int(position) % (text.size + 1)
    changed.replace_range(at, at, copy scraps[Int(scrap) % scraps.size].bytes)
    check_against_plain(changed)
    if outcome(changed) is :calls(_) { text = changed }
  }
}

test "every short gap, at each depth, is read or refused as the plain parser does" {
  (before, after) = each(("", "b"), ("a", "b"), ("a", "b)"), ("a(a", "b)"), ("a(a(a", "b"))
  marks = ["", "(", ")", "!", " ", "\n"]
  for n in 0..6 * 6 * 6 * 6 {
    gap = [n, n / 6, n / 36, n / 216].map(digit => marks[digit % 6]).join("")
    check_against_plain("{before}{gap}{after}")
  }
}

test "every byte is read or refused as the plain parser does" {
  for byte in 0..256 {
    check_against_plain(concat(["a(b b", [u8(byte)], "c b", [u8(byte)], ")"]))
  }
}

test "many windows of trees are read or refused as the plain parser does" {
  text = model.written(model.random_trees(1, 9000))
  check_against_plain(text + each("", "\u{feff}a\n \u{feff}a\n\u{feff}a", "a(b))"))
}

test "names of any length that differ in one byte are told apart" {
  var names = List<Text>(), rng = random.new(1)
  for size in 1..42 {
    for at in 0..size { names.push("a".repeat(at) + "b" + "a".repeat(size - at - 1)) }
  }

  names = names + names
  rng.shuffle(edit names)
  text = "web({names.join(" ")})\n"
  expect is_scanned(text)
  check_against_plain(text)
}

test "long gaps that begin alike are told apart" {
  text = [8, 9, 8, 10, 9].map(n => "r({"a(".repeat(n)}b{")".repeat(n)} c)\n").join("")
  check_against_plain(text + "a(b        c        (d) e        f)\n")
}

test "the scanner doesn't give up on any way of spacing a tree" {
  expect is_scanned("\n  a ( b! (), c,\td( ) ) \r\n\r\nb!\n")
}

test "a tree that's too deep for the scanner is still read" {
  depth = most_scanned_depth + each(0, 1)
  text = "{"a(".repeat(depth)}b{")".repeat(depth)}\n"
  expect is_scanned(text) == (depth == most_scanned_depth)
  check_against_plain(text)
}

test "so many closing parentheses that a 16-bit count would wrap are refused" {
  check_against_plain("a{")".repeat(1 << 16)}\n")
}
