import random

fn is_of_kind(row: u64, kind: Kind) -> Bool {
  match kind {
    :last => row & rows.last != 0
    :call(place) => row >> rows.flag_bits == place
    :inner_call(place) => row >> rows.flag_bits == place and row & rows.inner != 0
  }
}

test "packed rows are read, counted and found as a scan would" {
  layout = Layout {
    place_bits: each(0, 1, 2, 3, 4, 5, 6, 13, 14, 32),
    has_inner: each(false, true),
  }

  var rng = random.new(layout.place_bits)
  places = List.filled_by(5, _ => u32(rng.below(1 << layout.place_bits)))
  all = List.filled_by(3 * block_rows, _ => {
    rows.of(places[rng.below(5)], u8(rng.below(if layout.has_inner { 4 } else { 2 })))
  })

  unpacked = all.flat_map(row => row.le_bytes()[..layout.row_width()].list())
  packed = layout.pack(unpacked)
  var again = List.filled(unpacked.size, u8(255))
  layout.unpack(packed, edit again)
  expect again == unpacked and packed.size == layout.byte_size(all.size)
  for at, row in all { expect layout.row(packed, at) == row }

  for kind in [Kind.last, :call(places[0]), :inner_call(places[1])] {
    positions = List.filled_by(all.size, at => at).filter(at => is_of_kind(all[at], kind))
    for earlier in 0..=positions.size {
      expect layout.find(packed, kind, earlier) == positions.get(earlier)
    }

    for end in 0..=all.size {
      start = rng.below(end + 1)
      expect layout.count(packed, kind, start, end) == positions.count(at => start <= at < end)
    }
  }
}
