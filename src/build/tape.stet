// A *tape* lists calls in the order of the input, with each caller before its calls.
//
// A row below 128 is one byte. A larger one has *prefix* bytes before that, each with five more
// bits of its place, highest first. A prefix is neither `last` nor `inner`, so the end of a subtree
// can be found without telling prefixes from rows.
import hint
import ../rows

pub const prefix = 128
pub const short_places = 16

pub inline fn write(place: u32, flags: u8, add: fn(u8)) {
  if place >= short_places {
    high = place / short_places
    for digit in reverse 0..high.bit_width().ceil_div(5) {
      add(prefix | (u8((high >> (5 * digit)) & 31) << 2))
    }
  }

  add((u8(place % short_places) << rows.flag_bits) | flags)
}

// Returns the place of the call at `at`, and a byte that has its flags. Moves `at` past the call.
pub inline fn next(tape: [u8], edit at: Size) -> (Size, u8) {
  var byte = tape[at], high = 0
  at += 1
  if byte < prefix { return (Int(byte >> rows.flag_bits), byte) }

  hint.cold_path()
  while byte >= prefix {
    high = high * 32 + ((byte >> 2) & 31)
    byte = tape[at]
    at += 1
  }

  (high * short_places + (byte >> rows.flag_bits), byte)
}

test "a call is read as it was written" (place: u32, flags: u8) {
  var tape = List<u8>(), at: Size = 0
  write(place, flags & rows.flags, byte => tape.push(byte))
  (found, byte) = next(tape, edit at)
  expect found == place and byte & rows.flags == flags & rows.flags and at == tape.size
}
