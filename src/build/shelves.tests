import random

test "the two ways to count a page agree" {
  place_count = each(1, 2, 9, 32)
  var rng = random.new(place_count)
  unpacked = List.filled_by(page_rows, _ => u8(rng.below(8 * max(place_count - 1, 1))))
  var fast = Piece { bytes: [] }, plain = Piece { bytes: [] }
  for page in 0..u32(2) {
    fast.count_narrow_page(page, unpacked, place_count)
    plain.count_page(page, unpacked, 1)
  }

  expect fast == plain
}
