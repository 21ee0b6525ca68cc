// Facts about the ones in a word.
import masks

pub spec fn low_bits(word: u64, count: Int) -> u64 {
  if count <= 0 { 0 } else if count >= 64 { word } else { word & ~(~u64(0) <<% count) }
}

pub proof fn one_more_bit(word: u64, k: Int) {
  require 0 <= k < 64
  claim low_bits(word, k + 1).count_ones() == low_bits(word, k).count_ones() + Int(has_bit(word, k))
}

pub proof fn shift_keeps_low_bits(word: u64, count: Int) {
  require 1 <= count <= 64
  claim (word <<% (64 - count)).count_ones() == low_bits(word, count).count_ones()
}

pub spec fn lacks_first_ones(bits: u64, word: u64, count: Int) -> Bool {
  cleared = low_bits(word, masks.first_set_bit(bits))
  bits != 0 and bits == word ^ cleared and cleared.count_ones() == count
}

pub proof fn next_one(bits: u64, word: u64, count: Int) {
  require lacks_first_ones(bits, word, count), count + 1 < word.count_ones()
  claim lacks_first_ones(masks.clear_first_set_bit(bits), word, count + 1)

  (first, rest) = (masks.first_set_bit(bits), masks.clear_first_set_bit(bits))
  one_more_bit(word, first)
  prove has_bit(word, first) by { cases first }
  prove rest == word ^ low_bits(word, first + 1) by { cases first }
  prove low_bits(word, masks.first_set_bit(rest)) == low_bits(word, first + 1) by { cases first }
}

pub proof fn ranks_without_first(word: u64) {
  spec (first, rest) = (masks.first_set_bit(word), masks.clear_first_set_bit(word))
  claim low_bits(word, first) == 0
  claim every k in 0..65 {
    low_bits(word, k).count_ones() == low_bits(rest, k).count_ones() + Int(first < k)
  }

  prove every k in 0..65 {
    low_bits(word, k).count_ones() == low_bits(rest, k).count_ones() + Int(first < k)
  } by {
    if k > 0 {
      one_more_bit(word, k - 1)
      one_more_bit(rest, k - 1)
    }
  }
}

pub proof fn ranks_are_lower(word: u64, count: Int) {
  require 0 <= count <= 64
  decreases count
  claim every k in 0..count {
    not has_bit(word, k) or low_bits(word, k).count_ones() < low_bits(word, count).count_ones()
  }

  if count > 0 {
    ranks_are_lower(word, count - 1)
    one_more_bit(word, count - 1)
  }
}
