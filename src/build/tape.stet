// A *tape* lists calls in the order of the input, with each caller before its calls.
//
// A row below 128 is one byte. A larger one has *prefix* bytes before that, each with five more
// bits of its place, highest first. A prefix is neither `last` nor `inner`, so the end of a subtree
// can be found without telling prefixes from rows.
part proofs/tape

import ../rows

pub const prefix = 128
pub const short_places = 16
const each_byte: u64 = 0x0101_0101_0101_0101

// The bytes at `start..end` are one call, with this place.
pub spec fn is_call(tape: [u8], start: Int, end: Int, place: Int) -> Bool {
  0 <= start < end <= tape.size
    and (every at in start..end { (tape[at] >= prefix) == (at < end - 1) })
    and place == prefix_value(tape[start..end - 1]) * 16 + tape[end - 1] / 8
}

spec fn prefix_value(bytes: [u8]) -> Int {
  last = bytes.last() else return 0
  prefix_value(bytes[..bytes.size - 1]) * 32 + last / 4 % 32
}

pub inline fn write(place: u32, flags: u8, edit tape: List<u8>) {
  require flags <= rows.flags
  claim (old tape).is_prefix_of(tape) and is_call(tape, old tape.size, tape.size, place)
  claim tape[tape.size - 1] % 8 == flags
    and every at in old tape.size..tape.size - 1 { tape[at] % 4 == 0 }

  if place >= short_places {
    high = place / short_places
    for digit in reverse 0..high.bit_width().ceil_div(5) {
      invariant prefix_value(tape[old tape.size..]) == u64(high) >> (5 * digit)

      tape.push(prefix | (u8((high >> (5 * digit)) & 31) << 2))
    }
  }

  tape.push((u8(place % short_places) << rows.flag_bits) | flags)
}

// Returns the place of the call at `at`, and a byte that has its flags. Moves `at` past the call.
pub inline fn next(tape: [u8], edit at: Size) -> (Size, u8) {
  claim is_call(tape, old at, at, result.0) and result.1 == tape[at - 1]

  var byte = tape[at], high = 0
  at += 1
  if byte < prefix { return (Int(byte >> rows.flag_bits), byte) }

  while byte >= prefix {
    high = high * 32 + ((byte >> 2) & 31)
    byte = tape[at]
    at += 1
  }

  (high * short_places + (byte >> rows.flag_bits), byte)
}

// How many callers have calls to come at `end`, if one had at `start`.
spec fn open_at(tape: [u8], start: Int, end: Int) -> Int {
  decreases end - start

  if end <= start {
    1
  } else {
    open_at(tape, start, end - 1) + opened_by(tape.get(end - 1) else 0)
  }
}

spec fn opened_by(byte: u8) -> Int { Int(byte & rows.inner != 0) - Int(byte & rows.last != 0) }

// Returns where one caller's calls end, with all that's under them. They start at `start`.
pub inline fn end_of_calls(tape: [u8], start: Size) -> Size {
  claim open_at(tape, start, result) == 0
  claim every earlier in start..result { open_at(tape, start, earlier) > 0 }

  var open = 1, at = start
  while at + 8 <= tape.size {
    invariant start <= at and open == open_at(tape, start, at)
    invariant every earlier in start..at + 1 { open_at(tape, start, earlier) > 0 }

    word = tape.load_le64(at)
    proof word_opens_as_bytes_do(tape, start, at)
    closed = closed_in(word, open)
    proof first_closed(word, open)
    if closed != 0 { return at + closed.trailing_zeros() / 8 + 1 }
    open += opening(word).count_ones() - closing(word).count_ones()
    at += 8
  }

  while open > 0 {
    invariant start <= at and 0 <= open == open_at(tape, start, at)

    open += Int(tape[at] & rows.inner != 0) - Int(tape[at] & rows.last != 0)
    at += 1
  }

  at
}

// Each byte of `sums` is what `open` will be after that byte of the word, plus 127. No more than
// eight callers can end in one word.
inline fn closed_in(word: u64, open: Int) -> u64 {
  sums = (opening(word) -% closing(word) +% u64(min(open, 9) + 127)) *% each_byte
  ~sums & (128 * each_byte)
}

inline fn opening(word: u64) -> u64 { (word / rows.inner) & each_byte }

inline fn closing(word: u64) -> u64 { (word / rows.last) & each_byte }

test "a call is read as it was written" (place: u32, flags: u8) {
  var tape = List<u8>(), at: Size = 0
  write(place, flags & rows.flags, edit tape)
  (found, byte) = next(tape, edit at)
  expect found == place and byte & rows.flags == flags & rows.flags and at == tape.size
}
