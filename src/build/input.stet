// Reads all the trees. The input is cut into stretches, which are parsed on all cores.
import cores
import io
import ../graph { Graph }
import ../rows { Edge }
import ../span { Span }
import ../syntax { BadLine }
import ./parser { Parsed, Parser, padding }

pub data Trees { graph: Graph, stretches: List<Stretch> }

// A tape's places are its own. `edges` has the graph's number for each edge that it uses, with one
// caller's in the order of those places.
pub data Stretch { tape: List<u8>, edges: List<u32> }

// A file is read in pieces that are still in the cache when they're parsed.
const piece_bytes = 128 << 10

// `fill(at, buffer)` reads that part of a file.
pub fn from_file(
  size: Size,
  stretch_bytes: Size,
  fill: concurrent fn(Size, edit [u8]) fails io.Error,
) -> Trees {
  require stretch_bytes > 0

  cores
    .fold(
      Span { start: 0, end: size }.pieces(stretch_bytes),
      :in_order,
      Merger {},
      starts => outcome_of(() => parse_lines_starting_in(starts, size, fill)),
      (edit merger, take outcome) => merger.add(outcome),
    )
    .finish()
}

pub fn from_stream(take reader: io.Reader, stretch_bytes: Size) -> Trees {
  (merger, _) = cores.fold_stream(
    reader,
    (edit source) => next_lines(edit source, stretch_bytes),
    :in_order,
    Merger {},
    (take lines) => outcome_of(() => parser.parse(lines)),
    (edit so_far, take outcome) => so_far.add(outcome),
  )

  merger.finish()
}

// Returns more than `size` bytes of whole lines, or all that's left.
fn next_lines(edit reader: io.Reader, size: Size) -> List<u8>? {
  var lines = List<u8>()
  while reader.fill(1) > 0 {
    chunk = reader.buffered()
    least = (size - lines.size).clamp(0, chunk.size)
    line_feed = least + chunk[least..].find_or_end('\n')
    is_enough = line_feed < chunk.size
    used = min(line_feed + 1, chunk.size)
    lines.extend(chunk[..used])
    reader.skip(used)
    if is_enough { break }
  }

  if lines.is_empty() { none } else { lines }
}

fn parse_lines_starting_in(
  starts: Span,
  file_size: Size,
  fill: fn(Size, edit [u8]) fails io.Error,
) -> Parsed {
  // `buffer[..held]` has the bytes from `at` on. The byte before the span is read too, since a line
  // starts after it only if it's a line feed.
  var parser = Parser(), buffer = List<u8>(), at = max(starts.start - 1, 0), held = 0
  var is_in_earlier_line = starts.start > 0
  while at < starts.end {
    var size = min(held + piece_bytes, file_size - at)
    buffer.grow_to(size + 1 + padding, 0)
    fill(at + held, edit buffer[held..size])
    if at + size == file_size and buffer[size - 1] != '\n' {
      buffer[size] = '\n'
      size += 1
    }

    var first = 0
    if is_in_earlier_line {
      line_feed = buffer[..size].find_or_end('\n')
      is_in_earlier_line = line_feed == size
      first = min(line_feed + 1, size)
      if at + first >= starts.end { break }
    }

    // The last line to parse has the span's last byte, or else is the last whole one here.
    last_byte = (starts.end - 1 - at).clamp(held, size)
    end = buffer[last_byte..size].find('\n').map(n => last_byte + n + 1)
      else buffer[held..size].find_last('\n').map(n => held + n + 1)
      else first
    parser.add_lines(buffer[first..end + padding])
    held = size - end
    if end > 0 { buffer.copy_items(end, 0, held) }
    at += end
  }

  parser.finish()
}

// A bad line is passed on as a value, since its number depends on the stretches before it.
type Outcome = parsed(Parsed) | refused(BadLine)

fn outcome_of(parse: fn() -> Parsed fails BadLine | io.Error) -> Outcome {
  :parsed(parse() catch BadLine(e) { return :refused(e) })
}

// Numbers the services and the edges of all the stretches, in the order that they come.
type Merger {
  services: Map<Text, ()> = Map.of_pairs([("", ())]),
  edges: Map<Edge, ()> = Map(),
  stretches: List<Stretch> = [],
  line_count: Size = 0,
}

fn Merger.add(edit self, take outcome: Outcome) {
  Parsed { names, edges, tape, line_count } = match take outcome {
    :parsed(parsed) => parsed
    :refused(e) => fail BadLine { ..e, line: @line_count + e.line }
  }

  services = names.map(name => u32(@services.position_or_insert(name, ())))
  numbers = edges.map(edge => u32(@edges.position_or_insert(renumbered(edge, services), ())))
  @stretches.push(Stretch { tape, edges: numbers })
  @line_count += line_count
}

fn Merger.finish(take self) -> Trees {
  names = @services.keys()
  name_order = names.sorted_indexes((a, b) => a < b)
  services = inverse(name_order)

  edges = @edges.map((edge, _) => renumbered(edge, services))
  edge_order = edges.sorted_indexes((a, b) => (a.callee, a.caller) < (b.callee, b.caller))
  numbers = inverse(edge_order)

  var stretches = take @stretches
  stretches.parallel_each((_, edit stretch) => {
    for edit edge in stretch.edges { edge = numbers[edge] }
  })

  graph = Graph(name_order.map(at => copy names[at]), edge_order.map(at => edges[at]))
  Trees { graph, stretches }
}

fn renumbered(edge: Edge, services: [u32]) -> Edge {
  Edge { caller: services[edge.caller], callee: services[edge.callee] }
}

fn inverse(order: [Int]) -> List<u32> {
  var positions = List.filled(order.size, u32(0))
  for position, item in order { positions[item] = u32(position) }
  positions
}
