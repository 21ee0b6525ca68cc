// Packs a piece of a shelf, and counts what's in each of its pages.
import masks
import ../index/catalog { page_rows }
import ../index/planes { Layout, block_rows }
import ../rows

// How many of a page's rows have one place, and how many of those made calls or failed.
pub data Subtotal { page: u32, nodes: u16, inner: u16, failures: u16 }

// `failed_rows` has each subtotal's in turn.
pub data Piece {
  bytes: List<u8>,
  groups: List<Size> = [],                // by page
  subtotals: List<(u32, Subtotal)> = [],  // with their places
  failed_rows: List<u16> = [],
}

// `places` gives the index's place for each of the tapes'.
pub simd fn pack(
  take unpacked: List<u8>,
  first_page: Size,
  layout: Layout,
  places: [u32],
) -> Piece {
  width = layout.row_width()
  row_count = unpacked.size / width
  unpacked.grow_to(row_count.round_up(block_rows) * width, 0)
  if width == 1 {
    renumber_narrow(edit unpacked, places)
  } else {
    renumber(edit unpacked, width, places)
  }

  unpacked[row_count * width..].fill(0)

  var piece = Piece { bytes: layout.pack(unpacked) }
  for start in 0..row_count by page_rows {
    (page, end) = (u32(first_page + start / page_rows), min(start + page_rows, row_count))
    piece.groups.push(layout.count(piece.bytes, :last, start, end))
    if width == 1 and end - start == page_rows {
      piece.count_narrow_page(page, unpacked[start..end], places.size)
    } else {
      piece.count_page(page, unpacked[start * width..end * width], width)
    }
  }

  piece
}

fn renumber(edit unpacked: [u8], width: Size, places: [u32]) {
  for at in 0..unpacked.size / width {
    edit bytes = unpacked.chunk(at, width)
    row = rows.of(places[Int(bytes.load_le64_padded() >> rows.flag_bits)], bytes[0] & rows.flags)
    for part, edit byte in bytes { byte = u8.wrap(row >> (8 * part)) }
  }
}

simd fn renumber_narrow(edit unpacked: [u8], places: [u32]) {
  var shifted = [u8(0); 32]
  for at, place in places { shifted[at] = u8(rows.of(place, 0)) }
  for edit row in unpacked {
    row = shifted[Int(row >> rows.flag_bits)] | (row & rows.flags)
  }
}

// Works for any page, by sorting its rows by place.
fn Piece.count_page(edit self, page: u32, unpacked: [u8], width: Size) {
  var found = List.filled_by(unpacked.size / width, at => {
    row = unpacked.chunk(at, width).load_le64_padded()
    (u32(row >> rows.flag_bits), u16(at), u8(row & rows.flags))
  })

  found.sort_by_int(((place, _, _)) => Int(place))
  for at, (place, row, flags) in found {
    if at == 0 or found[at - 1].0 != place {
      @subtotals.push((place, Subtotal { page, nodes: 0, inner: 0, failures: 0 }))
    }

    edit subtotal = @subtotals[@subtotals.size - 1].1
    subtotal.nodes += 1
    subtotal.inner += u16(flags & rows.inner != 0)
    subtotal.failures += u16(flags & rows.failed != 0)
    if flags & rows.failed != 0 { @failed_rows.push(row) }
  }
}

// Does the same for a full page with few places, by comparing all of it with each place.
simd fn Piece.count_narrow_page(edit self, page: u32, unpacked: [u8], place_count: Size) {
  require unpacked.size == page_rows, place_count <= 32

  var inner_bits = [u64(0); page_rows / block_rows], failed = List<u16>(), failures = [u16(0); 32]
  for block in 0..page_rows / block_rows {
    bytes = unpacked.chunk(block, block_rows)
    inner_bits[block] = masks.bitmask_x64(k => bytes[k] & rows.inner != 0)
    var failed_bits = masks.bitmask_x64(k => bytes[k] & rows.failed != 0)
    while failed_bits != 0 {
      row = block * block_rows + masks.first_set_bit(failed_bits)
      failed.push(u16(row))
      failures[unpacked[row] >> rows.flag_bits] += 1
      failed_bits = masks.clear_first_set_bit(failed_bits)
    }
  }

  var next_failure = [0; 32], failure_count = @failed_rows.size
  for place in 0..u32(place_count) {
    wanted = u8(rows.of(place, rows.flags))
    var nodes = 0, inner = 0
    for block in 0..page_rows / block_rows {
      bytes = unpacked.chunk(block, block_rows)
      bits = masks.bitmask_x64(k => bytes[k] | rows.flags == wanted)
      nodes += bits.count_ones()
      inner += (bits & inner_bits[block]).count_ones()
    }

    if nodes == 0 { continue }
    @subtotals.push(
      (place, Subtotal { page, nodes: u16(nodes), inner: u16(inner), failures: failures[place] })
    )
    next_failure[place] = failure_count
    failure_count += failures[place]
  }

  @failed_rows.grow_to(failure_count, 0)
  for row in failed {
    edit next = next_failure[unpacked[row] >> rows.flag_bits]
    @failed_rows[next] = row
    next += 1
  }
}
