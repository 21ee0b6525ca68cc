// One service's rows, as the index keeps them. Each *block* of 64 rows has a word for each bit of
// their places, then one for `last`, and then one for `inner`, unless no row of the service has it.
// So one operation on each word tests 64 rows. Failures are rare, and are kept elsewhere.
part proofs/planes

import masks
import ../rows

pub const block_rows = 64

pub data Layout { place_bits: PlaceBits, has_inner: Bool }
pub type PlaceBits = Int where 0 <= it <= 32

pub inline fn Layout.block_bytes(self) -> Size { 8 * (@place_bits + 1 + Int(@has_inner)) }

pub inline fn Layout.byte_size(self, row_count: Size) -> Size {
  row_count.ceil_div(block_rows) * @block_bytes()
}

pub inline fn Layout.row_width(self) -> Size { (rows.flag_bits + @place_bits).ceil_div(8) }

// Returns which bit of a row a block's word has.
inline fn Layout.bit_in(self, word: Size) -> Size {
  if word < @place_bits { rows.flag_bits + word } else { word - @place_bits }
}

// Whether a block has a word for this bit of a row, and which.
spec fn Layout.keeps(self, bit: Int) -> Bool {
  bit == 0 or (bit == 1 and @has_inner) or 3 <= bit < 3 + @place_bits
}

spec fn Layout.word_for(self, bit: Int) -> Int {
  if bit < 3 { @place_bits + bit } else { bit - 3 }
}

// A row's bit in one of its block's words.
pub spec fn Layout.stored_bit(self, packed: [u8], row: Int, word: Int) -> Bool {
  at = row / 64 * @block_bytes() + 8 * word
  0 <= at <= packed.size - 8 and has_bit(packed.load_le64(at), row % 64)
}

// The same bit, where each row has its own bytes.
pub spec fn Layout.given_bit(self, unpacked: [u8], row: Int, word: Int) -> Bool {
  bit = if word < @place_bits { 3 + word } else { word - @place_bits }
  has_bit(unpacked.get(row * @row_width() + bit / 8) else 0, bit % 8)
}

// The two forms have the same first rows, apart from their failures.
pub spec fn Layout.agree(self, packed: [u8], unpacked: [u8], row_count: Int) -> Bool {
  every row in 0..row_count {
    every word in 0..@block_bytes() / 8 {
      @stored_bit(packed, row, word) == @given_bit(unpacked, row, word)
    }
  }
}

// `unpacked` has whole blocks of rows.
pub simd fn Layout.pack(self, unpacked: [u8]) -> List<u8> {
  spec row_count = unpacked.size / @row_width() / 64 * 64
  claim result.size == @byte_size(row_count) and @agree(result, unpacked, row_count)

  block_bytes = @block_bytes()
  block_count = unpacked.size / @row_width() / block_rows
  var packed = List.filled(block_count * block_bytes, u8(0))
  for block in 0..block_count {
    for word in 0..block_bytes / 8 {
      spec before = packed
      packed.store_le64(block * block_bytes + 8 * word, @word_of(unpacked, block, word))
      proof one_more_word(self, before, packed, unpacked, block, word)
    }
  }

  packed
}

inline fn Layout.word_of(self, unpacked: [u8], block: Size, word: Size) -> u64 {
  proved require word < @block_bytes() / 8
  claim every k in 0..64 {
    has_bit(result, k) == @given_bit(unpacked, 64 * block + k, word)
  }

  (width, byte, mask) = (@row_width(), @bit_in(word) / 8, u8(1) << (@bit_in(word) % 8))
  bytes = unpacked.chunk(block, block_rows * width)
  if width == 1 {
    narrow = bytes[..block_rows]
    masks.bitmask_x64(k => narrow[k] & mask != 0)
  } else {
    masks.bitmask_x64(k => bytes[k * width + byte] & mask != 0)
  }
}

// Each of the first rows has the bits that were stored for it, and no others.
pub spec fn Layout.is_unpacked(self, packed: [u8], unpacked: [u8], row_count: Int) -> Bool {
  every row in 0..row_count {
    every byte in 0..@row_width() {
      unpacked.get(row * @row_width() + byte) is some(value)
        and @is_byte_of(packed, row, byte, value, @block_bytes() / 8)
    }
  }
}

// One byte of a row has its bits from the first few words of its block, and no others.
spec fn Layout.is_byte_of(self, packed: [u8], row: Int, byte: Int, value: u8, words: Int) -> Bool {
  every bit in 0..8 {
    word = @word_for(8 * byte + bit)
    has_bit(value, bit)
      == (@keeps(8 * byte + bit) and word < words and @stored_bit(packed, row, word))
  }
}

// Fills `unpacked` with the rows of whole blocks.
pub simd fn Layout.unpack(self, packed: [u8], edit unpacked: [u8]) {
  claim @is_unpacked(packed, unpacked, packed.size / @block_bytes() * 64)

  for block in 0..packed.size / @block_bytes() {
    @unpack_block(packed, block, edit unpacked.chunk(block, block_rows * @row_width()))
  }
}

inline fn Layout.unpack_block(self, packed: [u8], block: Size, edit out: [u8]) {
  proved require out.size == 64 * @row_width()
  claim @has_first_bytes(packed, block, out, @row_width())

  width = @row_width()
  for byte in 0..width {
    lanes = @byte_of_each_row(packed, block, byte)
    if width == 1 {
      out[..block_rows].copy_from(lanes)
    } else {
      spread(lanes, byte, width, edit out)
    }
  }
}

inline fn spread(lanes: [u8; block_rows], byte: Size, width: Size, edit out: [u8]) {
  proved require byte < width <= 5 and out.size == 64 * width
  claim every k in 0..64 { out[k * width + byte] == lanes[k] }
  claim every k in 0..64 {
    every other in 0..byte { out[k * width + other] == (old out)[k * width + other] }
  }

  for k, lane in lanes { out[k * width + byte] = lane }
}

inline fn Layout.byte_of_each_row(self, packed: [u8], block: Size, byte: Size) -> [u8; block_rows] {
  proved require byte < @row_width()
  claim every k in 0..64 {
    @is_byte_of(packed, 64 * block + k, byte, result[k], @block_bytes() / 8)
  }

  var lanes = [u8(0); block_rows]
  for word in 0..@block_bytes() / 8 {
    invariant every k in 0..64 { @is_byte_of(packed, 64 * block + k, byte, lanes[k], word) }

    bits = packed.load_le64(block * @block_bytes() + 8 * word)
    mask = u8.wrap((u64(1) << @bit_in(word)) >> (8 * byte))
    set_where(bits, mask, edit lanes)
  }

  lanes
}

inline fn set_where(bits: u64, mask: u8, edit lanes: [u8; block_rows]) {
  claim every k in 0..64 {
    lanes[k] == (old lanes)[k] | if has_bit(bits, k) { mask } else { 0 }
  }

  for k in 0..block_rows {
    lanes[k] |= if (bits >> k) & 1 != 0 { mask } else { 0 }
  }
}

// Returns one row, without its failure.
pub fn Layout.row(self, packed: [u8], at: Size) -> u64 {
  claim every word in 0..@block_bytes() / 8 {
    has_bit(result, @bit_in(word)) == @stored_bit(packed, at, word)
  }

  claim every bit in 0..64 { @keeps(bit) or not has_bit(result, bit) }

  block = packed.chunk(at / block_rows, @block_bytes())
  var row = u64(0)
  for word in 0..block.size / 8 {
    invariant every done in 0..word { has_bit(row, @bit_in(done)) == @stored_bit(packed, at, done) }
    invariant every bit in 0..64 {
      if has_bit(row, bit) { @keeps(bit) and @word_for(bit) < word }
    }

    row |= ((block.load_le64(8 * word) >> (at % block_rows)) & 1) << @bit_in(word)
  }

  row
}

// A kind of row to count or to find.
pub type Kind = last | call(place: u32) | inner_call(place: u32)

pub spec fn Layout.is_kind(self, packed: [u8], row: Int, kind: Kind) -> Bool {
  match kind {
    :last => @stored_bit(packed, row, @place_bits)
    :call(place) => @has_place(packed, row, place)
    :inner_call(place) =>
      @has_inner and @has_place(packed, row, place) and @stored_bit(packed, row, @place_bits + 1)
  }
}

spec fn Layout.has_place(self, packed: [u8], row: Int, place: u32) -> Bool {
  every bit in 0..@place_bits { @stored_bit(packed, row, bit) == has_bit(place, bit) }
}

// Looks at each row from `start` up to `end`.
pub spec fn Layout.rows_of_kind(self, packed: [u8], kind: Kind, start: Int, end: Int) -> Int {
  decreases end - start
  claim 0 <= result <= max(end - start, 0)

  if end <= start { return 0 }
  @rows_of_kind(packed, kind, start, end - 1) + Int(@is_kind(packed, end - 1, kind))
}

// Returns a bit for each of the block's rows.
inline fn Layout.matching(self, packed: [u8], block: Size, kind: Kind) -> u64 {
  claim @marks(packed, kind, block, 64 * block, result)

  words = packed.chunk(block, @block_bytes())
  match kind {
    :last => words.load_le64(8 * @place_bits)
    :call(place) => @with_place(words, place)
    :inner_call(place) if @has_inner =>
      @with_place(words, place) & words.load_le64(8 * @place_bits + 8)
    :inner_call(_) => 0
  }
}

inline fn Layout.with_place(self, words: [u8], place: u32) -> u64 {
  claim every k in 0..64 {
    has_bit(result, k)
      == every bit in 0..@place_bits { has_bit(words.load_le64(8 * bit), k) == has_bit(place, bit) }
  }

  var different = u64(0)
  for bit in 0..@place_bits {
    invariant every k in 0..64 {
      has_bit(different, k) == any done in 0..bit {
        has_bit(words.load_le64(8 * done), k) != has_bit(place, done)
      }
    }

    different |= words.load_le64(8 * bit) ^ (0 -% ((u64(place) >> bit) & 1))
  }

  ~different
}

// Counts the rows of a kind from `start` up to `end`.
pub inline fn Layout.count(self, packed: [u8], kind: Kind, start: Size, end: Size) -> Size {
  claim result == @rows_of_kind(packed, kind, start, end)

  if start >= end { return 0 }
  var count: Size = 0
  var bits = @matching(packed, start / block_rows, kind) & (~u64(0) <<% (start % block_rows))
  for block in start / block_rows + 1..end.ceil_div(block_rows) {
    spec done = max(start, 64 * (block - 1))

    invariant count == @rows_of_kind(packed, kind, start, done)

    // Each block is counted a pass late, so that the last can be cut short.
    invariant @marks(packed, kind, block - 1, done, bits)

    proof ones_count_rows(self, packed, kind, block - 1, done, bits, 64)
    proof counts_add_up(self, packed, kind, start, done, 64 * block)
    count += bits.count_ones()
    bits = @matching(packed, block, kind)
  }

  proof {
    (block, used) = ((end - 1) / 64, (end - 1) % 64 + 1)
    shift_keeps_low_bits(bits, used)
    ones_count_rows(self, packed, kind, block, max(start, 64 * block), bits, used)
    counts_add_up(self, packed, kind, start, max(start, 64 * block), end)
  }

  count + (bits <<% (block_rows - 1 - (end - 1) % block_rows)).count_ones()
}

// Returns the row of a kind that has `earlier` such rows before it.
pub simd fn Layout.find(self, packed: [u8], kind: Kind, earlier: Size) -> Size? {
  claim match result {
    some(row) => @is_kind(packed, row, kind) and @rows_of_kind(packed, kind, 0, row) == earlier
    none => @rows_of_kind(packed, kind, 0, packed.size / @block_bytes() * 64) <= earlier
  }

  var left = earlier
  for block in 0..packed.size / @block_bytes() {
    invariant left == earlier - @rows_of_kind(packed, kind, 0, 64 * block)

    bits = @matching(packed, block, kind)
    proof ones_extend_count(self, packed, kind, block, bits, 64)
    if left < bits.count_ones() {
      bit = position_of_one(bits, left)
      proof ones_extend_count(self, packed, kind, block, bits, bit)
      return block * block_rows + bit
    }

    left -= bits.count_ones()
  }

  none
}

inline fn position_of_one(word: u64, earlier: Size) -> Size {
  proved require earlier < word.count_ones()
  claim has_bit(word, result) and low_bits(word, result).count_ones() == earlier

  var bits = word
  for cleared in 0..earlier {
    invariant lacks_first_ones(bits, word, cleared)

    proof next_one(bits, word, cleared)
    bits = masks.clear_first_set_bit(bits)
  }

  masks.first_set_bit(bits)
}
