import random
import ../fixtures { catalog_of, file_of }
import ./columns { Column }
import ./source { InMemory }

const two_trees = "b(c(a!) a)\na(c! b)\n"

fn numbers(column: Column, file: [u8]) -> List<Size> {
  var source = InMemory { bytes: file }
  column.get_all(Span { start: 0, end: column.size }, edit source)
}

// If this has to change, so does `version`.
test "the format, worked by hand" {
  // The shelves are: b a for the roots, c b for a, c a for b, and a for c.
  var expected = concat([[u8(0)], "XBWIDX", [u8(2)]])
  for word in [0b01, 0b11, 0b11, 0b01, 0b10, 0b01, 0b10, 0b01, 0b1] { expected.put_le_i64(word) }
  file = file_of(two_trees)
  expect file.starts_with(expected)

  // Read upward, the edges are: a, a b, a c, b, b a, c a, c b. The runs are the roots, a, b and c
  // b.
  found = catalog_of(file).columns
  expect found.run_above.at == expected.size
  expect numbers(found.run_above, file) == [0, 0, 0, 2]
  expect numbers(found.run_start, file) == [0, 2, 4, 6, 7]
  expect numbers(found.groups_before, file) == [0, 2, 3, 4, 5]
  expect numbers(found.subtotal_page, file) == [0, 0, 0, 0, 0, 0, 0]
  expect numbers(found.nodes_before, file) == [0, 1, 2, 3, 4, 5, 6, 7]
  expect numbers(found.inner_before, file) == [0, 1, 1, 1, 2, 2, 2, 3]
  expect numbers(found.failures_before, file) == [0, 0, 0, 1, 1, 1, 2, 2]
  expect numbers(found.failed_row, file) == [0, 0]

  // This pins the bytes of the columns and the catalog.
  expect (file.size, file.load_le32(file.size - checksum_bytes)) == (367, 0xc8da_3429)
}

test "the checksum of several stretches is that of their bytes in a row" {
  var rng = random.new(1)
  bytes = rng.bytes(4099).repeat(1100)
  expect bytes.size > 2 * stretch_bytes
  expect checksum_of(bytes.size, (at, edit buffer) => buffer.copy_from(bytes[at..at + buffer.size]))
    == crc.crc32c(0, bytes)
}

test "a file that's cut short or added to is refused" {
  file = file_of(two_trees)
  for size in 0..file.size { expect catalog_of(file[..size]) fails Unreadable.wrong_size }
  expect catalog_of(file + [0]) fails Unreadable.wrong_size
}

test "every flipped bit is noticed" {
  var file = file_of(two_trees)
  for bit in 0..8 * file.size {
    file[bit / 8] ^= u8(1) << (bit % 8)
    expect catalog_of(file) fails _
    file[bit / 8] ^= u8(1) << (bit % 8)
  }
}
