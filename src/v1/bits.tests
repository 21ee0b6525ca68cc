import random

pub fn bits_of(flags: [Bool]) -> Bits {
  var bytes = List.filled(byte_size(flags.size), u8(0))
  for at, flag in flags { bytes[at / 8] |= u8(flag) << (at % 8) }
  Bits(bytes, flags.size)
}

// Compares every get, rank and select with a scan.
fn check_against_scan(flags: [Bool]) {
  bits = bits_of(flags)
  var ones = 0
  for at, flag in flags {
    expect bits.get(at) == flag
    expect bits.rank(at) == ones
    expect bits.select(flag, if flag { ones } else { at - ones }) == at
    if ones < bits.rank(flags.size) { expect bits.next_one(at) == bits.select(true, ones) }
    ones += Int(flag)
  }

  expect bits.rank(flags.size) == ones
}

test "rank and select agree with a scan" (flags: List<Bool>) { check_against_scan(flags) }

test "rank and select are right at the edges of words, blocks and hints, with any share of ones" {
  size = each(0, 1, 63, 64, 65, 511, 512, 513, 1024, 1025, 5000)
  ones_in_1000 = each(0, 2, 500, 998, 1000)
  var rng = random.new(size)
  check_against_scan(List.filled_by(size, _ => rng.below(1000) < ones_in_1000))
}

test "rank and select are right where long runs put many blocks between two hints" {
  check_against_scan(List.filled_by(20_000, at => at / 4500 % 2 == 1))
}
