// Why eight bytes of a tape can be added up by one multiplication.
part of tape

spec fn opened_in(word: u64, count: Int) -> Int {
  opened_at(word, 0, count)
    + opened_at(word, 1, count)
    + opened_at(word, 2, count)
    + opened_at(word, 3, count)
    + opened_at(word, 4, count)
    + opened_at(word, 5, count)
    + opened_at(word, 6, count)
    + opened_at(word, 7, count)
}

spec fn opened_at(word: u64, byte: Int, count: Int) -> Int {
  if 0 <= byte < min(count, 8) { opened_by(byte_of(word, byte)) } else { 0 }
}

proof fn word_opens_as_bytes_do(tape: [u8], start: Int, at: Int) {
  require 0 <= start <= at <= tape.size - 8
  claim every end in at..at + 9 {
    open_at(tape, start, end) == open_at(tape, start, at) + opened_in(tape.load_le64(at), end - at)
  }

  loaded_word_has_bytes(tape, at)
}

proof fn first_closed(word: u64, open: Int) {
  spec whole = closed_in(word, open).trailing_zeros() / 8

  require open > 0

  claim opening(word).count_ones() - closing(word).count_ones() == opened_in(word, 8) by bits
  claim every count in 0..9 { count > whole or open + opened_in(word, count) > 0 } by bits
  claim whole == 8 or open + opened_in(word, whole + 1) == 0 by bits
}
