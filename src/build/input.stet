// Reads all the trees. The input is cut into stretches, which are parsed on all cores.
import cores
import io
import ../lines { next_lines }
import ../span { Span }
import ../syntax { BadLine }
import ./parser { Parsed, Parser, padding }
import ./registry { Legend, Register, Registry }

pub data Trees { legend: Legend, tapes: List<List<u8>> }

// A file is read in pieces that are still in the cache when they're parsed.
const piece_bytes = 128 << 10

pub fn no_trees() -> Trees { Trees { legend: Register().legend(), tapes: [] } }

// `fill(at, buffer)` reads that part of a file.
pub fn from_file(
  size: Size,
  stretch_bytes: Size,
  fill: concurrent fn(Size, edit [u8]) fails io.Error,
) -> Trees {
  require stretch_bytes > 0

  with Registry = Register(), Parsers = IdleParsers {} {
    read = cores.fold(
      Span { start: 0, end: size }.pieces(stretch_bytes),
      :in_order,
      Tapes {},
      starts => parse_with((edit parser) => add_lines_starting_in(starts, size, fill, edit parser)),
      Tapes.add,
    )

    Trees { legend: Registry.legend(), tapes: read.tapes }
  }
}

pub fn from_stream(take reader: io.Reader, stretch_bytes: Size) -> Trees {
  with Registry = Register(), Parsers = IdleParsers {} {
    (read, _) = cores.fold_stream(
      reader,
      (edit source) => next_lines(edit source, stretch_bytes),
      :in_order,
      Tapes {},
      (take lines) => parse_with((edit parser) => parser.add_text(lines)),
      Tapes.add,
    )

    Trees { legend: Registry.legend(), tapes: read.tapes }
  }
}

fn add_lines_starting_in(
  starts: Span,
  file_size: Size,
  fill: fn(Size, edit [u8]) fails io.Error,
  edit parser: Parser,
) {
  // `buffer[..held]` has the bytes from `at` on. The byte before the span is read too, since a line
  // starts after it only if it's a line feed.
  var buffer = List<u8>(), at = max(starts.start - 1, 0), held = 0
  var is_in_earlier_line = starts.start > 0
  while at < starts.end {
    var size = min(held + piece_bytes, file_size - at)
    buffer.grow_to(size + 1 + padding, 0)
    fill(at + held, edit buffer[held..size])
    if at + size == file_size and buffer[size - 1] != '\n' {
      buffer[size] = '\n'
      size += 1
    }

    var first = 0
    if is_in_earlier_line {
      line_feed = buffer[..size].find_or_end('\n')
      is_in_earlier_line = line_feed == size
      first = min(line_feed + 1, size)
      if at + first >= starts.end { break }
    }

    // The last line to parse has the span's last byte, or else is the last whole one here.
    last_byte = (starts.end - 1 - at).clamp(held, size)
    end = buffer[last_byte..size].find('\n').map(n => last_byte + n + 1)
      else buffer[held..size].find_last('\n').map(n => held + n + 1)
      else first
    parser.add_lines(buffer[first..end + padding])
    held = size - end
    if end > 0 { buffer.copy_items(end, 0, held) }
    at += end
  }
}

// A bad line is passed on as a value, since its number depends on the stretches before it.
type Outcome = parsed(Parsed) | refused(BadLine)

// A parser gets faster as it learns the input's tokens, so it's kept for another stretch.
locked port Parsers = IdleParsers { take_one, give_back }

type IdleParsers { parsers: List<Parser> = [] }

fn IdleParsers.take_one(edit self) -> Parser? { @parsers.pop() }

fn IdleParsers.give_back(edit self, take parser: Parser) { @parsers.push(parser) }

fn parse_with(add_stretch: fn(edit Parser) fails BadLine | io.Error) -> Outcome {
  var parser = Parsers.take_one() else Parser()
  add_stretch(edit parser) catch BadLine(e) { return :refused(e) }
  parsed = parser.finish()
  Parsers.give_back(parser)
  :parsed(parsed)
}

type Tapes { tapes: List<List<u8>> = [], line_count: Size = 0 }

fn Tapes.add(edit self, take outcome: Outcome) {
  claim fails == (old outcome is :refused(_))

  match take outcome {
    :parsed(parsed) => {
      @line_count += parsed.line_count
      @tapes.append(take parsed.tapes)
    }
    :refused(e) => fail BadLine { ..e, line: @line_count + e.line }
  }
}
