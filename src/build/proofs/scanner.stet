// Why a block's masks give the starts and lines that its bytes would.
part of parser

import ../../proofs/ones { low_bits, one_more_bit }

proof fn block_is_counted(text: [u8], at: Int, initials: u64, line_feeds: u64, count: Int) {
  require 0 <= at, 0 <= count <= 64, at + count <= text.size
  require every k in 0..count {
    has_bit(initials, k) == starts_name(text, at + k)
      and has_bit(line_feeds, k) == (text[at + k] == '\n')
  }

  decreases count
  claim every k in 0..count + 1 {
    names_before(text, at + k) == names_before(text, at) + low_bits(initials, k).count_ones()
  }

  claim text[..at + count].count_of('\n')
    == text[..at].count_of('\n') + low_bits(line_feeds, count).count_ones()

  if count > 0 {
    block_is_counted(text, at, initials, line_feeds, count - 1)
    one_more_bit(initials, count - 1)
    one_more_bit(line_feeds, count - 1)
  }
}

// The first `count` of the word's ones have their positions listed, and `left` has the rest.
spec fn are_listed(listed: [u32], first: Int, count: Int, at: Int, word: u64, left: u64) -> Bool {
  every k in 0..64 {
    rank = low_bits(word, k).count_ones()
    if has_bit(left, k) {
      rank == count + low_bits(left, k).count_ones()
    } else {
      not has_bit(word, k)
        or (rank < count and listed.get(first + rank) is some(start) and start == at + k)
    }
  }
}
