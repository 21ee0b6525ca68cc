// Why a packed number reads back. Its bits are followed from a block, to a part, to a column.
part of columns

// A column has the same numbers wherever it's put in a file.
pub proof fn column_moves(packed: [u8], file: [u8], start: Int, at: Int) {
  require appears_at(file, packed, start), 0 <= at, stored_number(packed, 0, at) is not none
  claim stored_number(file, start, at) == stored_number(packed, 0, at)

  words_move(packed, file, start)
}

proof fn words_move(part: [u8], whole: [u8], start: Int) {
  require appears_at(whole, part, start)
  claim every at in 0..part.size - 7 { word_at(whole, start + at) == word_at(part, at) }
}

spec fn bit_at(bytes: [u8], bit: Int) -> Bool { has_bit(bytes.get(bit / 8) else 0, bit % 8) }

spec fn has_bits(bytes: [u8], bit: Int, width: Int, value: Int) -> Bool {
  0 <= width <= 49
    and 0 <= value < 1 << width
    and 0 <= bit <= 8 * bytes.size - width
    and every k in 0..width { bit_at(bytes, bit + k) == has_bit(u64(value), k) }
}

spec fn is_last_byte(word: u64, bytes: [u8], bit: Int) -> Bool {
  every k in 0..64 {
    has_bit(word, k) == (k < bit % 8 and bit_at(bytes, bit / 8 * 8 + k))
  }
}

proof fn bits_of_shifted(value: u64, width: Int, shift: Int) {
  require 0 <= width <= 49, value < 1 << width, 0 <= shift < 8
  claim every k in 0..64 {
    has_bit(value <<% shift, k) == (k < shift + width and has_bit(value, k - shift))
  }
}

proof fn bits_of_word(bytes: [u8], at: Int) {
  require 0 <= at <= bytes.size - 8
  claim every bit in 8 * at..8 * at + 64 {
    bit_at(bytes, bit) == has_bit(bytes.load_le64(at), bit - 8 * at)
  } by {
    loaded_word_has_bytes(bytes, at)
  }
}

// The first `size` bytes of `from` have been copied into `to`.
proof fn bits_move(from: [u8], size: Int, to: [u8], start: Int, bit: Int, width: Int, value: Int) {
  require has_bits(from, bit, width, value), bit + width <= 8 * size, size <= from.size
  require appears_at(to, from[..size], start)
  claim has_bits(to, 8 * start + bit, width, value)
}

proof fn bits_read_back(bytes: [u8], bit: Int, width: Int, value: Int) {
  require has_bits(bytes, bit, width, value), bit / 8 + 8 <= bytes.size
  claim field_at(bytes, bit, width) is some(field) and field == value

  bits_of_word(bytes, bit / 8)
  field_has_bits(bytes.load_le64(bit / 8), bit % 8, width, u64(value))
}

proof fn field_has_bits(word: u64, shift: Int, width: Int, value: u64) {
  require 0 <= shift < 8, 0 <= width <= 49, value < 1 << width
  require every k in 0..64 { k >= width or has_bit(word, shift + k) == has_bit(value, k) }
  claim (word >> shift) & ((u64(1) <<% width) -% 1) == value by bits
}

spec fn Part.has(self, at: Int, number: Int) -> Bool {
  @headers.get(at / 64) is some(header)
    and has_bits(
      @data,
      8 * header.data_at + at % 64 * header.width,
      header.width,
      number - header.least,
    )
}

proof fn part_keeps(before: Part, after: Part, at: Int, number: Int) {
  require 0 <= at, before.has(at, number)
  require before.headers.is_prefix_of(after.headers), before.data.is_prefix_of(after.data)
  claim after.has(at, number)
}

spec fn data_start(parts: [Part], block_count: Int, at: Int) -> Int {
  decreases at
  claim result >= 16 * block_count

  if 0 < at <= parts.size {
    data_start(parts, block_count, at - 1) + parts[at - 1].data.size
  } else {
    16 * block_count
  }
}

spec fn has_header(bytes: [u8], at: Int, header: Header, part_at: Int) -> Bool {
  word_at(bytes, at) is some(least)
    and least == header.least
    and word_at(bytes, at + 8) is some(rest)
    and rest == 256 * (part_at + header.data_at) + header.width
}

spec fn has_header_of(bytes: [u8], parts: [Part], block_count: Int, block: Int) -> Bool {
  parts.get(block / 256) is some(part)
    and part.headers.get(block % 256) is some(header)
    and has_header(bytes, 16 * block, header, data_start(parts, block_count, block / 256))
}

spec fn is_joined(bytes: [u8], parts: [Part], block_count: Int) -> Bool {
  (every block in 0..block_count { has_header_of(bytes, parts, block_count, block) })
    and every at, part in parts {
      start = data_start(parts, block_count, at)
      appears_at(bytes, part.data, start) and start + part.data.size + 8 <= bytes.size
    }
}

proof fn joined_number(bytes: [u8], parts: [Part], block_count: Int, at: Int, number: Int) {
  require is_joined(bytes, parts, block_count),
    0 <= at < 64 * block_count,
    at / part_size < parts.size
  require parts[at / part_size].has(at % part_size, number)
  claim stored_number(bytes, 0, at) == number

  (part, start) = (parts[at / part_size], data_start(parts, block_count, at / part_size))
  header = part.headers[at / 64 % 256]
  bit = 8 * header.data_at + at % 64 * header.width
  bits_move(part.data, part.data.size, bytes, start, bit, header.width, number - header.least)
  bits_read_back(bytes, 8 * start + bit, header.width, number - header.least)
}

proof fn words_of_view(view: [u8], start: Int) {
  claim every file: List<u8> {
    if appears_at(file, view, start) {
      every at in 0..view.size - 7 { word_at(file, start + at) == view.load_le64(at) }
    }
  }
}

proof fn number_of_view(column: Column, header: Header, view: [u8], at: Int) {
  require 0 <= at
  claim every file: List<u8> {
    if appears_at(file, view, column.at + header.data_at)
        and has_header(file, column.at + at / 64 * 16, header, 0)
        and field_at(view, at % 64 * header.width, header.width) is some(excess) {
      column.number(file, at) == header.least + excess
    }
  } by {
    words_move(view, file, column.at + header.data_at)
  }
}

spec fn Column.narrows(self, file: [u8], asked: [Search], now: [Search]) -> Bool {
  asked.size == now.size and every at, first in asked {
    now[at].least == first.least
      and @splits_at(
        file,
        first.least,
        first.start,
        first.start + first.size,
        now[at].start,
        now[at].size,
      )
  }
}
