// A *tape* lists calls in the order of the input, with each caller before its calls.
//
// A row below 128 is one byte. A larger one has *prefix* bytes before that, each with five more
// bits of its place, highest first. A prefix is neither `last` nor `inner`, so the end of a subtree
// can be found without telling prefixes from rows.
import ../rows

pub const prefix = 128
pub const short_places = 16
const each_byte: u64 = 0x0101_0101_0101_0101

pub inline fn write(place: u32, flags: u8, add: fn(u8)) {
  if place >= short_places {
    high = place / short_places
    for digit in reverse 0..high.bit_width().ceil_div(5) {
      add(prefix | (u8((high >> (5 * digit)) & 31) << 2))
    }
  }

  add((u8(place % short_places) << rows.flag_bits) | flags)
}

// Returns the place of the call at `at`, and a byte that has its flags. Moves `at` past the call.
pub inline fn next(tape: [u8], edit at: Size) -> (Size, u8) {
  var byte = tape[at], high = 0
  at += 1
  if byte < prefix { return (Int(byte >> rows.flag_bits), byte) }

  while byte >= prefix {
    high = high * 32 + ((byte >> 2) & 31)
    byte = tape[at]
    at += 1
  }

  (high * short_places + (byte >> rows.flag_bits), byte)
}

// Returns where one caller's calls end, with all that's under them. They start at `start`.
pub inline fn end_of_calls(tape: [u8], start: Size) -> Size {
  // `open` counts the callers with calls to come. Each byte of `sums` is what it will be after that
  // byte of the tape, plus 127. No more than eight can end in one word.
  var open = 1, at = start
  while at + 8 <= tape.size {
    word = tape.load_le64(at)
    (opening, closing) = ((word / rows.inner) & each_byte, (word / rows.last) & each_byte)
    sums = (opening -% closing +% u64(min(open, 9) + 127)) *% each_byte
    closed = ~sums & (128 * each_byte)
    if closed != 0 { return at + closed.trailing_zeros() / 8 + 1 }
    open += opening.count_ones() - closing.count_ones()
    at += 8
  }

  while open > 0 {
    open += Int(tape[at] & rows.inner != 0) - Int(tape[at] & rows.last != 0)
    at += 1
  }

  at
}

test "a call is read as it was written" (place: u32, flags: u8) {
  var tape = List<u8>(), at: Size = 0
  write(place, flags & rows.flags, byte => tape.push(byte))
  (found, byte) = next(tape, edit at)
  expect found == place and byte & rows.flags == flags & rows.flags and at == tape.size
}
