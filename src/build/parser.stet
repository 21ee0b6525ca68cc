// Parses a stretch of the input into a tape. Each stretch numbers the services and their places in
// the order that it meets them, so that no stretch waits for another.
part scanner

import ../rows { Edge, top }
import ../syntax { bad_line, byte_order_mark, name_ends, separators }
import ./tape

pub data Parsed {
  names: List<Text> = [""],  // by service, starting with `top`
  edges: List<Edge> = [],    // one caller's are in the order of their places
  tape: List<u8> = [],
  line_count: Size = 0,
}

pub type Parser {
  parsed: Parsed = Parsed {},
  services: Map<List<u8>, u32> = Map(),
  places: Map<Edge, u32> = Map(),
  callee_counts: List<u32> = [0],
  scanner: Scanner = Scanner {},
}

// Lines are scanned this many bytes at a time, so that the scanner's lists stay in the cache.
const window_bytes = 8 << 10

pub fn Parser.new() -> Parser { Parser {} }

// The last few lines are the padding for the rest, so only they are copied.
pub fn parse(text: [u8]) -> Parsed {
  var parser = Parser(), start = 0
  if text[..max(text.size - padding, 0)].find_last('\n') is some(line_feed) {
    start = line_feed + 1
    parser.add_lines(text[..start + padding])
  }

  var rest = text[start..].list()
  if not rest.ends_with("\n") { rest.push('\n') }
  rest.grow_by(padding, 0)
  parser.add_lines(rest)
  parser.finish()
}

// `padded` is whole lines, each with its line feed, and then `padding` bytes that are ignored. A
// bad line's number counts from this parser's first line.
pub fn Parser.add_lines(edit self, padded: [u8]) {
  text = padded[..padded.size - padding]
  var start = 0
  while start < text.size {
    least = min(start + window_bytes, text.size - 1)
    end = least + text[least..].find_or_end('\n') + 1
    if not @scan(padded[start..end + padding]) { @add_plainly(text[start..end]) }
    start = end
  }
}

pub fn Parser.finish(take self) -> Parsed { take @parsed }

fn Parser.add_plainly(edit self, lines: [u8]) {
  for line in lines[..lines.size - 1].split('\n') {
    @parsed.line_count += 1
    @add_tree(line, @parsed.line_count)
  }
}

// Each call is put down as a last call, until another turns up after it.
fn Parser.add_tree(edit self, line: [u8], number: Size) {
  // Files that were joined together can each have brought a byte-order mark.
  start = if line.starts_with(byte_order_mark) { byte_order_mark.size } else { 0 }
  var at = line.skip(start, separators), caller = top, open = List<(u32, Size)>()
  if at == line.size { return }
  loop {
    name = line[at..][..line[at..].find_in_or_end(name_ends)]
    if name.is_empty() { fail bad_line(number, at, :no_name) }
    callee = @service_named(name) else fail bad_line(number, at, :bad_name)
    at += name.size

    has_failed = line.get(at) == '!'
    at += Int(has_failed)
    place = @place_of(Edge { caller, callee })
    tape.write(place, rows.last | (u8(has_failed) * rows.failed), byte => @parsed.tape.push(byte))

    var end = at, row: Size = @parsed.tape.size - 1
    at = line.skip(end, separators)
    if line.get(at) == '(' {
      open.push((caller, row))
      caller = callee
      at = line.skip(at + 1, separators)
      if line.get(at) != ')' {
        @parsed.tape[row] |= rows.inner
        continue
      }
    }

    while line.get(at) == ')' {
      (caller, row) = open.pop() else fail bad_line(number, at, :unopened)
      end = at + 1
      at = line.skip(end, separators)
    }

    if caller == top { break }
    if at == line.size { fail bad_line(number, at, :unclosed) }
    if at == end { fail bad_line(number, at, :no_separator) }
    @parsed.tape[row] ^= rows.last
  }

  if at < line.size { fail bad_line(number, at, :second_root) }
}

// Gives a new name the next number. Returns none if it can't be a name.
fn Parser.service_named(edit self, name: [u8]) -> u32? {
  if @services.get(name) is some(known) { return known }
  service = u32(@parsed.names.size)
  @parsed.names.push(try syntax.as_name(name))
  @services[name] = service
  @callee_counts.push(0)
  service
}

// Gives a new edge its caller's next place.
fn Parser.place_of(edit self, edge: Edge) -> u32 {
  if @places.get(edge) is some(known) { return known }
  place = @callee_counts[edge.caller]
  @callee_counts[edge.caller] += 1
  @places[edge] = place
  @parsed.edges.push(edge)
  place
}
