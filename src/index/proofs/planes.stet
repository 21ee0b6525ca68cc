// Why counting the ones in a block's word counts its rows, and why packing loses none of them.
part of planes

import ../../proofs/ones {
  lacks_first_ones, low_bits, next_one, one_more_bit, shift_keeps_low_bits,
}

// The word has a bit for each of a block's rows that's of this kind, from row `start` on.
spec fn Layout.marks(self, packed: [u8], kind: Kind, block: Int, start: Int, word: u64) -> Bool {
  every k in 0..64 {
    has_bit(word, k) == (64 * block + k >= start and @is_kind(packed, 64 * block + k, kind))
  }
}

proof fn ones_count_rows(
  layout: Layout,
  packed: [u8],
  kind: Kind,
  block: Int,
  start: Int,
  word: u64,
  count: Int,
) {
  require 0 <= count <= 64, 64 * block <= start, layout.marks(packed, kind, block, start, word)
  decreases count
  claim low_bits(word, count).count_ones()
    == layout.rows_of_kind(packed, kind, start, 64 * block + count)

  if count > 0 {
    ones_count_rows(layout, packed, kind, block, start, word, count - 1)
    one_more_bit(word, count - 1)
  }
}

pub proof fn counts_add_up(
  layout: Layout,
  packed: [u8],
  kind: Kind,
  start: Int,
  middle: Int,
  end: Int,
) {
  require start <= middle <= end
  decreases end - middle
  claim layout.rows_of_kind(packed, kind, start, end)
    == layout.rows_of_kind(packed, kind, start, middle)
      + layout.rows_of_kind(packed, kind, middle, end)

  if middle < end { counts_add_up(layout, packed, kind, start, middle, end - 1) }
}

proof fn ones_extend_count(
  layout: Layout,
  packed: [u8],
  kind: Kind,
  block: Int,
  word: u64,
  count: Int,
) {
  require 0 <= count <= 64, 0 <= block, layout.marks(packed, kind, block, 64 * block, word)
  claim layout.rows_of_kind(packed, kind, 0, 64 * block + count)
    == layout.rows_of_kind(packed, kind, 0, 64 * block) + low_bits(word, count).count_ones()

  ones_count_rows(layout, packed, kind, block, 64 * block, word, count)
  counts_add_up(layout, packed, kind, 0, 64 * block, 64 * block + count)
}

spec fn Layout.is_packed_up_to(self, packed: [u8], unpacked: [u8], block: Int, end: Int) -> Bool {
  every row in 0..64 * (block + 1) {
    every word in 0..@block_bytes() / 8 {
      if row < 64 * block or word < end {
        @stored_bit(packed, row, word) == @given_bit(unpacked, row, word)
      }
    }
  }
}

proof fn one_more_word(
  layout: Layout,
  before: [u8],
  packed: [u8],
  unpacked: [u8],
  block: Int,
  word: Int,
) {
  spec at = block * layout.block_bytes() + 8 * word

  require 0 <= block, 0 <= word < layout.block_bytes() / 8, at + 8 <= packed.size
  require packed.size == before.size, packed[..at] == before[..at]
  require layout.is_packed_up_to(before, unpacked, block, word)
  require every k in 0..64 {
    has_bit(packed.load_le64(at), k) == layout.given_bit(unpacked, 64 * block + k, word)
  }

  claim layout.is_packed_up_to(packed, unpacked, block, word + 1)

  prove every earlier in 0..at - 7 { packed.load_le64(earlier) == before.load_le64(earlier) }
}

spec fn Layout.has_first_bytes(self, packed: [u8], block: Int, out: [u8], count: Int) -> Bool {
  every k in 0..64 {
    every byte in 0..count {
      out.get(k * @row_width() + byte) is some(value)
        and @is_byte_of(packed, 64 * block + k, byte, value, @block_bytes() / 8)
    }
  }
}

// Some whole blocks can be counted apart from the rest.
pub proof fn blocks_count_alone(
  layout: Layout,
  packed: [u8],
  blocks: [u8],
  first_block: Int,
  kind: Kind,
  start: Int,
  end: Int,
) {
  spec offset = first_block * layout.block_bytes()

  require 0 <= first_block, 0 <= start, appears_at(packed, blocks, offset)
  require (end + 63) / 64 * layout.block_bytes() <= blocks.size
  decreases end - start

  claim layout.rows_of_kind(blocks, kind, start, end)
    == layout.rows_of_kind(packed, kind, 64 * first_block + start, 64 * first_block + end)

  if start < end {
    row = end - 1
    blocks_count_alone(layout, packed, blocks, first_block, kind, start, row)
    prove every word in 0..layout.block_bytes() / 8 {
      layout.stored_bit(blocks, row, word)
        == layout.stored_bit(packed, 64 * first_block + row, word)
    }
  }
}
