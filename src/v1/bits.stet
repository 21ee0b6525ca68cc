// A fixed row of bits that can count the ones before any position (rank), and find the position of
// the nth one or zero (select), without scanning the row.

const block_bits = 512
const block_bytes = 64
const words_per_block = 8

// Select starts from a hint, which is kept for one in this many ones, and likewise for zeros.
const hint_spacing = 1024

// The counts that go with 512 bits. `within` packs seven counts of 9 bits each: the ones in the
// block before its second word, before its third, and so on.
type Block { ones_before: Size, within: u64 }

// Only `bytes` is ever saved. The rest is worked out from it, so it can't disagree with the bits.
pub type Bits {
  pub readonly bytes: List<u8>,
  pub readonly size: Size,
  blocks: List<Block>,
  one_hints: List<Size>,
  zero_hints: List<Size>,
}

// How many bytes hold `size` bits. They're whole blocks, with at least one bit to spare, so that
// the position just past the end can be ranked like any other.
pub fn byte_size(size: Size) -> Size { (size / block_bits + 1) * block_bytes }

pub simd fn Bits.new(take bytes: List<u8>, size: Size) -> Bits {
  require bytes.size == byte_size(size)

  var blocks = List<Block>(), one_hints = List<Size>(), zero_hints = List<Size>()
  var ones: Size = 0
  blocks.reserve_exact(bytes.size / block_bytes)
  for block in 0..bytes.size / block_bytes {
    words = bytes.chunk(block, block_bytes)
    var within = u64(0), count = words.load_le64(0).count_ones()
    for word in 1..words_per_block {
      within |= u64(count) << (9 * (word - 1))
      count += words.load_le64(8 * word).count_ones()
    }

    blocks.push(Block { ones_before: ones, within })
    ones += count
    if one_hints.size * hint_spacing < ones { one_hints.push(block) }
    if zero_hints.size * hint_spacing < (block + 1) * block_bits - ones { zero_hints.push(block) }
  }

  one_hints.push(blocks.size - 1)
  zero_hints.push(blocks.size - 1)
  Bits { bytes, size, blocks, one_hints, zero_hints }
}

pub inline fn Bits.get(self, at: Size) -> Bool {
  require at < @size

  (@bytes[at / 8] >> (at % 8)) & 1 == 1
}

// Starts to fetch what `get` and `rank` will read.
pub inline fn Bits.prefetch(self, at: Size) {
  @bytes.prefetch(at / 8)
  @blocks.prefetch(at / block_bits)
}

// Returns how many of the bits before `at` are ones.
pub inline fn Bits.rank(self, at: Size) -> Size {
  require at <= @size

  block = @blocks[at / block_bits]
  below = @bytes.load_le64(at / 64 * 8) & ((u64(1) << (at % 64)) - 1)
  block.ones_before + block.ones_before_word(at / 64 % words_per_block) + below.count_ones()
}

// Returns the position of the bit that equals `bit` and has `n` such bits before it. There has to
// be one.
pub inline fn Bits.select(self, bit: Bool, n: Size) -> Size {
  hints = if bit { @one_hints[..] } else { @zero_hints[..] }
  var low = hints[n / hint_spacing], high = hints[n / hint_spacing + 1]
  while low < high {
    middle = (low + high + 1) / 2
    if matching(bit, @blocks[middle].ones_before, middle * block_bits) <= n {
      low = middle
    } else {
      high = middle - 1
    }
  }

  block = @blocks[low]
  in_block = n - matching(bit, block.ones_before, low * block_bits)
  var word = 0
  for later in 1..words_per_block {
    word += Int(matching(bit, block.ones_before_word(later), later * 64) <= in_block)
  }

  in_word = in_block - matching(bit, block.ones_before_word(word), word * 64)
  stored = @bytes.load_le64(low * block_bytes + word * 8)
  low * block_bits + word * 64 + select_in_word(if bit { stored } else { ~stored }, in_word)
}

// Returns the position of the first one at or after `from`. There has to be one. This scans, so it
// only beats `select` if that one is near.
pub inline fn Bits.next_one(self, from: Size) -> Size {
  var at = from
  loop {
    rest = @bytes.load_le64(at / 64 * 8) >> (at % 64)
    if rest != 0 { return at + rest.trailing_zeros() }
    at += 64 - at % 64
  }
}

// How many of `total` bits equal `bit`, if `ones` of them are ones.
inline fn matching(bit: Bool, ones: Int, total: Int) -> Int {
  if bit { ones } else { total - ones }
}

inline fn Block.ones_before_word(self, word: Int) -> Size {
  require 0 <= word < words_per_block

  // The first word's count is always 0, and is read from the top bit, which is never set.
  Int((@within >> (9 * ((word + 7) % 8))) & 511)
}

// Returns the position of the one that has `n` ones below it.
inline fn select_in_word(word: u64, n: Int) -> Size {
  require 0 <= n < word.count_ones()

  var at = 0, left = n
  for step in 0..6 {
    width = 32 >> step
    ones = ((word >> at) & ((u64(1) << width) - 1)).count_ones()
    is_above = Int(ones <= left)
    at += is_above * width
    left -= is_above * ones
  }

  at
}
