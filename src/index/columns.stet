// A list of numbers, packed for the case where neighbors are close. Any of them can be read alone.
//
// Each block of 64 has a header of two words: its least number, and then its data's offset in the
// column above a byte that gives a width. The data follows all the headers, and has each number's
// excess over the least in that many bits.
part proofs/columns

import parallel
import ../format { Unreadable, most_items }
import ../span { Span }
import ./source { Source }

const block_size = 64
const header_bytes = 16
const part_size = 256 * block_size  // how many numbers a core packs at a time

pub data Column { at: Size, size: Size }

pub fn Column.end_of_headers(self) -> Int { @at + @size.ceil_div(block_size) * header_bytes }

// The format: a number of the column that starts at `start`, or none if the file ends too soon.
pub spec fn stored_number(file: [u8], start: Int, at: Int) -> Int? {
  least = try word_at(file, start + at / 64 * 16)
  rest = try word_at(file, start + at / 64 * 16 + 8)
  (data_at, width) = (Int(rest) / 256, Int(rest) % 256)
  least + try field_at(file, 8 * (start + data_at) + at % 64 * width, width)
}

spec fn field_at(bytes: [u8], bit: Int, width: Int) -> u64? {
  if bit < 0 or not (0 <= width <= 49) { return none }
  ((try word_at(bytes, bit / 8)) >> (bit % 8)) & ((u64(1) <<% width) -% 1)
}

spec fn word_at(bytes: [u8], at: Int) -> u64? {
  if 0 <= at <= bytes.size - 8 { bytes.load_le64(at) } else { none }
}

pub fn pack(size: Size, number_at: pure fn(Int) -> Size) -> List<u8> {
  claim every at in 0..size { stored_number(result, 0, at) == number_at(at) }

  parts = parallel.map(Span { start: 0, end: size }.pieces(part_size), piece => {
    pack_part(List.filled_by(piece.size(), at => number_at(piece.start + at)))
  })

  prove every at in 0..size { parts[at / part_size].has(at % part_size, number_at(at)) }
  bytes = join(parts, size.ceil_div(block_size))
  prove every at in 0..size { stored_number(bytes, 0, at) == number_at(at) } by {
    joined_number(bytes, parts, size.ceil_div(block_size), at, number_at(at))
  }

  bytes
}

fn join(parts: [Part], block_count: Size) -> List<u8> {
  proved require parts.size == block_count.ceil_div(256)
  proved require every at, part in parts { part.headers.size == min(256, block_count - 256 * at) }
  claim is_joined(result, parts, block_count)

  var bytes = List<u8>(), data_at = block_count * header_bytes
  bytes.reserve_exact(data_at + parts.sum(part => part.data.size) + 8)
  for at, part in parts {
    invariant bytes.size == 16 * min(256 * at, block_count)
    invariant data_at == data_start(parts, block_count, at)
    invariant every block in 0..bytes.size / 16 { has_header_of(bytes, parts, block_count, block) }

    for done, header in part.headers {
      invariant bytes.size == 16 * (256 * at + done)
      invariant every block in 0..bytes.size / 16 {
        has_header_of(bytes, parts, block_count, block)
      }

      header.put(data_at, edit bytes)
    }

    data_at += part.data.size
  }

  spec headers = bytes
  for at, part in parts {
    invariant bytes.size == data_start(parts, block_count, at) and headers.is_prefix_of(bytes)
    invariant every done in 0..at {
      appears_at(bytes, parts[done].data, data_start(parts, block_count, done))
    }

    bytes.extend(part.data)
  }

  // The padding lets the last number be read as part of a word.
  bytes.grow_by(8, 0)
  proof words_move(headers, bytes, 0)
  bytes
}

inline fn Header.put(self, part_at: Int, edit bytes: List<u8>) {
  proved require part_at >= 0
  claim bytes.size == old bytes.size + 16 and has_header(bytes, old bytes.size, self, part_at)
  claim every at in 0..old bytes.size - 7 { word_at(bytes, at) == word_at(old bytes, at) }

  bytes.put_le_i64(@least)
  bytes.put_le_i64(((part_at + @data_at) << 8) + @width)
}

type Header { least: Size, data_at: Size, width: Width }
type Width = Int where 0 <= it <= 49
type Part { headers: List<Header> = [], data: List<u8> = [] }

simd fn pack_part(numbers: [Size]) -> Part {
  claim result.headers.size == numbers.size.ceil_div(64)
  claim every at, number in numbers { result.has(at, number) }

  var part = Part {}
  for block in 0..numbers.size.ceil_div(block_size) {
    invariant part.headers.size == block

    spec before = part
    part.add_block(numbers[block * block_size..].first_items(block_size))
    prove every at in 0..64 * block { part.has(at, numbers[at]) } by {
      part_keeps(before, part, at, numbers[at])
    }
  }

  part
}

inline fn Part.add_block(edit self, block: [Size]) {
  proved require 0 < block.size <= 64
  claim @headers.size == old @headers.size + 1
  claim (old @headers).is_prefix_of(@headers) and (old @data).is_prefix_of(@data)
  claim every at, number in block { @has(64 * old @headers.size + at, number) }

  var least = block[0], most = block[0]
  for number in block { (least, most) = (min(least, number), max(most, number)) }
  width = u64(most - least).bit_width()
  prove every number in block { least <= number <= most }
  @headers.push(Header { least, data_at: @data.size, width })

  var bytes = [u8(0); 8 * block_size], word = u64(0), bit: Size = 0
  for at, number in block {
    invariant bit == at * width and is_last_byte(word, bytes, bit)
    invariant every done in 0..at { done * width + width <= bit }
    invariant every done in 0..at { has_bits(bytes, done * width, width, block[done] - least) }

    append_bits(u64(number - least), width, bit, edit word, edit bytes)
    bit += width
  }

  @data.extend(bytes[..bit.ceil_div(8)])
  prove every at, number in block {
    has_bits(@data, 8 * old @data.size + at * width, width, number - least)
  } by {
    bits_move(bytes, bit.ceil_div(8), @data, old @data.size, at * width, width, number - least)
  }
}

// `word` has the bits of the byte that's only partly written.
inline fn append_bits(value: u64, width: Width, bit: Size, edit word: u64, edit bytes: [u8]) {
  proved require value < 1 << width and is_last_byte(word, bytes, bit)
  claim has_bits(bytes, bit, width, value) and is_last_byte(word, bytes, bit + width)
  claim every earlier in 0..bit { bit_at(bytes, earlier) == bit_at(old bytes, earlier) }

  proof bits_of_shifted(value, width, bit % 8)
  word |= value <<% (bit % 8)

  bytes.store_le64(bit / 8, word)
  proof bits_of_word(bytes, bit / 8)
  word >>= (bit % 8 + width) / 8 * 8
}

pub spec fn Column.number(self, file: [u8], at: Int) -> Int {
  opaque

  stored_number(file, @at, at) else 0
}

pub inline fn Column.get(self, at: Size, edit source: any Source) -> Size {
  claim if succeeds { at < @size }
  claim every file: List<u8> {
    if succeeds and source.holds(file) { (old source).holds(file) and result == @number(file, at) }
  }

  header = @header_for(at, edit source)
  bit = at % block_size * header.width
  source.view(@at + header.data_at + bit / 8, 8, bytes => {
    proof words_of_view(bytes, @at + header.data_at + bit / 8)
    header.number_in(bytes, bit % 8)
  })
}

pub simd fn Column.get_all(self, span: Span, edit source: any Source) -> List<Size> {
  claim if succeeds { result.size == span.size() }
  claim every file: List<u8> {
    if succeeds and source.holds(file) {
      (old source).holds(file)
        and every at, number in result { number == @number(file, span.start + at) }
    }
  }

  if span.end > @size { fail Unreadable.inconsistent }
  var numbers: List<Size> = List.filled_by(span.size(), at => span.start + at)
  @look_up_each(edit numbers, edit source)
  numbers
}

// Replaces each position with its number. That's quickest if neighbors are in the same block.
pub inline fn Column.look_up_each(self, edit positions: [Size], edit source: any Source) {
  claim every file: List<u8> {
    if succeeds and source.holds(file) {
      (old source).holds(file)
        and every at, number in positions { number == @number(file, (old positions)[at]) }
    }
  }

  var done = 0
  while done < positions.size {
    invariant 0 <= done <= positions.size and positions[done..] == (old positions)[done..]
    invariant every file: List<u8> {
      if source.holds(file) {
        (old source).holds(file)
          and every at in 0..done { positions[at] == @number(file, (old positions)[at]) }
      }
    }

    header = @header_for(positions[done], edit source)
    first = positions[done] / block_size * block_size
    count = min(block_size, @size - first)
    spec asked = source
    source.view(@at + header.data_at, count * header.width / 8 + 8, bytes => {
      while done < positions.size and 0 <= positions[done] - first < count {
        invariant every file: List<u8> {
          if asked.holds(file) and appears_at(file, bytes, @at + header.data_at) {
            every at in 0..done { positions[at] == @number(file, (old positions)[at]) }
          }
        }

        proof number_of_view(self, header, bytes, positions[done])
        positions[done] = header.number_in(bytes, (positions[done] - first) * header.width)
        done += 1
      }
    })
  }
}

pub spec fn Column.ascends(self, file: [u8], start: Int, end: Int) -> Bool {
  every later in start..end {
    every earlier in start..later { @number(file, earlier) <= @number(file, later) }
  }
}

// If the numbers at `start..end` ascend, then those before `at` are below `least`, and apart from
// the next few that are `unknown`, the rest aren't.
pub spec fn Column.splits_at(
  self,
  file: [u8],
  least: Int,
  start: Int,
  end: Int,
  at: Int,
  unknown: Int,
) -> Bool {
  start <= at <= end - unknown
    and if @ascends(file, start, end) {
      (every low in start..at { @number(file, low) < least })
        and every high in at + unknown..end { @number(file, high) >= least }
    }
}

// Returns the first position in the span whose number is at least `least`, or else the span's end.
// The span's numbers have to be in ascending order.
pub inline fn Column.first_at_least(self, least: Int, span: Span, edit source: any Source) -> Size {
  claim every file: List<u8> {
    if succeeds and source.holds(file) {
      (old source).holds(file) and @splits_at(file, least, span.start, span.end, result, 0)
    }
  }

  var start = span.start, size = span.size()
  while size > 0 {
    half = size / 2
    start += (size - half) * Int(@get(start + half, edit source) < least)
    size = half
  }

  start
}

// A call of `first_at_least`, on `size` positions from `start`.
pub data Search { least: Size, start: Size, size: Size }

// Narrows each search down to its answer, in `start`. They take their steps in turn, so that their
// cache misses overlap.
pub simd fn Column.search_each(self, edit searches: [Search], edit source: any Source) {
  claim every file: List<u8> {
    if succeeds and source.holds(file) {
      (old source).holds(file) and every at, asked in old searches {
        @splits_at(file, asked.least, asked.start, asked.start + asked.size, searches[at].start, 0)
      }
    }
  }

  var unfinished = List.filled(searches.size, 0), count = 0
  for at, search in searches {
    unfinished[count] = at
    count += Int(search.size > 0)
  }

  while count > 0 {
    // No search leaves the list before it's finished.
    invariant every at, search in searches { search.size == 0 or unfinished[..count].has(at) }
    invariant every file: List<u8> {
      if source.holds(file) {
        (old source).holds(file) and @narrows(file, old searches, searches)
      }
    }

    for at in unfinished[..count] {
      @prefetch(searches[at].start + searches[at].size / 2, source)
    }

    turns = replace(edit count, 0)
    for turn in 0..turns {
      invariant every at, other in searches {
        other.size == 0
          or any slot in 0..turns { (slot < count or slot >= turn) and unfinished[slot] == at }
      }

      edit search = searches[unfinished[turn]]
      half = search.size / 2
      search.start += (search.size - half)
        * Int(@get(search.start + half, edit source) < search.least)
      search.size = half
      unfinished[count] = unfinished[turn]
      count += Int(half > 0)
    }
  }
}

// Starts to fetch what `get` will read.
pub inline fn Column.prefetch(self, at: Int, source: any Source) {
  rest = source.word_at_hand(@at + at / block_size * header_bytes + 8) else return
  source.prefetch(@at + Int(rest >> 8) + at % block_size * Int(rest & 255) / 8)
}

inline fn Column.header_for(self, at: Size, edit source: any Source) -> Header {
  claim if succeeds { at < @size }
  claim every file: List<u8> {
    if succeeds and source.holds(file) {
      (old source).holds(file) and has_header(file, @at + at / 64 * 16, result, 0)
    }
  }

  (least, rest) = source.view(@at + at / block_size * header_bytes, header_bytes, bytes => {
    (bytes.load_le64(0), bytes.load_le64(8))
  })

  width = Width.of(Int(rest & 255)) else fail Unreadable.inconsistent
  if at >= @size or least > most_items { fail Unreadable.inconsistent }
  Header { least: Int(least), data_at: Int(rest >> 8), width }
}

inline fn Header.number_in(self, bytes: [u8], bit: Size) -> Size {
  claim field_at(bytes, bit, @width) is some(excess) and result == @least + excess

  @least + Int((bytes.load_le64(bit / 8) >> (bit % 8)) & ((u64(1) << @width) - 1))
}
