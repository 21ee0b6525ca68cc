// Parses lines of trees into tapes.
part scanner, proofs/scanner

import ../rows { Edge, top }
import ../syntax { bad_line, byte_order_mark, name_ends, separators }
import ./blocks { with_room }
import ./registry { Register, Registry }
import ./tape

// Each tape is a block of whole trees.
pub data Parsed { tapes: List<List<u8>> = [], line_count: Size = 0 }

// It keeps the registry's answers, so that it seldom has to take the lock.
pub type Parser {
  parsed: Parsed = Parsed {},
  calls: List<u8> = [],  // the tape of the present window
  services: Map<List<u8>, u32> = Map(),
  places: Map<Edge, u32> = Map(),
  scanner: Scanner = Scanner {},
}

// Lines are scanned this many bytes at a time, so that the scanner's lists stay in the cache.
const window_bytes = 8 << 10

pub fn Parser.new() -> Parser { Parser {} }

// The last few lines are the padding for the rest, so only they are copied.
pub fn Parser.add_text(edit self, text: [u8]) {
  var start = 0
  if text[..max(text.size - padding, 0)].find_last('\n') is some(line_feed) {
    start = line_feed + 1
    @add_lines(text[..start + padding])
  }

  var rest = text[start..].list()
  if not rest.ends_with("\n") { rest.push('\n') }
  rest.grow_by(padding, 0)
  @add_lines(rest)
}

// `padded` is whole lines, each with its line feed, and then `padding` bytes that are ignored. A
// bad line's number counts from the last `finish`.
pub fn Parser.add_lines(edit self, padded: [u8]) {
  text = padded[..padded.size - padding]
  var start = 0
  while start < text.size {
    least = min(start + window_bytes, text.size - 1)
    end = least + text[least..].find_or_end('\n') + 1
    if not @scan(padded[start..end + padding]) { @add_plainly(text[start..end]) }
    with_room(edit @parsed.tapes, @calls.size).extend(@calls)
    @calls.clear()
    start = end
  }
}

// Returns what it has parsed, and starts again.
pub fn Parser.finish(edit self) -> Parsed { replace(edit @parsed, Parsed {}) }

// Whether a line that has no line feed yet is the start of a tree that it doesn't have all of.
pub fn could_go_on(line: [u8]) -> Bool {
  // Only a root with no calls is a whole tree and the start of another.
  if line.has('(') and line.count(byte => byte == '(') <= line.count(byte => byte == ')') {
    return false
  }

  // Part of a character could become any that a name can have.
  var text = line.trim_partial_char().list(), parser = Parser()
  if text.size < line.size { text.push('x') }
  with Registry = Register() {
    parser.add_tree(text, 1) catch bad { return bad.column > text.size }
  }

  not parser.calls.is_empty()
}

fn Parser.add_plainly(edit self, lines: [u8]) {
  for line in lines[..lines.size - 1].split('\n') {
    @parsed.line_count += 1
    @add_tree(line, @parsed.line_count)
  }
}

// Each call is put down as a last call, until another turns up after it.
fn Parser.add_tree(edit self, line: [u8], number: Size) {
  // Files that were joined together can each have brought a byte-order mark.
  start = if line.starts_with(byte_order_mark) { byte_order_mark.size } else { 0 }
  var at = line.skip(start, separators), caller = top, open = List<(u32, Size)>()
  if at == line.size { return }
  loop {
    name = line[at..][..line[at..].find_in_or_end(name_ends)]
    if name.is_empty() { fail bad_line(number, at, :no_name) }
    callee = @service_named(name) else fail bad_line(number, at, :bad_name)
    at += name.size

    has_failed = line.get(at) == '!'
    at += Int(has_failed)
    place = @place_of(Edge { caller, callee })
    tape.write(place, rows.last | (u8(has_failed) * rows.failed), edit @calls)

    var end = at, row: Size = @calls.size - 1
    at = line.skip(end, separators)
    if line.get(at) == '(' {
      open.push((caller, row))
      caller = callee
      at = line.skip(at + 1, separators)
      if line.get(at) != ')' {
        @calls[row] |= rows.inner
        continue
      }
    }

    while line.get(at) == ')' {
      (caller, row) = open.pop() else fail bad_line(number, at, :unopened)
      end = at + 1
      at = line.skip(end, separators)
    }

    if caller == top { break }
    if at == line.size { fail bad_line(number, at, :unclosed) }
    if at == end { fail bad_line(number, at, :no_separator) }
    @calls[row] ^= rows.last
  }

  if at < line.size { fail bad_line(number, at, :second_root) }
}

// Returns none if it can't be a name.
fn Parser.service_named(edit self, name: [u8]) -> u32? {
  if @services.get(name) is some(known) { return known }
  service = Registry.service_named(try syntax.as_name(name))
  @services[name] = service
  service
}

fn Parser.place_of(edit self, edge: Edge) -> u32 {
  @places.get_or_insert_by(edge, () => Registry.place_of(edge))
}
