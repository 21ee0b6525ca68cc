import ../fixtures { plain_index_of }
import ../model
import ./rebuild
import ../span { Span }

// Passes the file to `add`, a piece at a time.
pub fn write<E>(index: Index, add: fn([u8]) fails E) {
  var names = ""
  for name in index.names { names.add("{name}\n") }

  var start = concat([format.magic, [version]])
  for number in [index.tree_count, index.call_count(), index.names.size, names.size] {
    start.put_le_i64(number)
  }

  start.extend(names)
  var pieces: List<[u8]> = [start]
  for level in index.labels.levels { pieces.push(level.bytes) }
  pieces.push(index.shape.bytes)
  pieces.push(index.failed.bytes)

  var checksum = u32(0)
  for piece in pieces {
    checksum = crc.crc32c(checksum, piece)
    add(piece)
  }

  add(checksum.le_bytes())
}

const two_trees = "b(c(a!) a)\na(c! b)\n"

fn file_of(trees: Str) -> List<u8> {
  var file = List<u8>()
  write(plain_index_of(trees), piece => file.extend(piece))
  file
}

fn index_in(file: [u8]) -> Index {
  read(file.size, (at, size) => file.slice(at, at + size).map(piece => copy piece))
}

fn trees_in(file: [u8]) -> Text {
  index = index_in(file)
  rebuild.lines(index, Span { start: 0, end: index.tree_count })
}

// Changes a byte, and makes the checksum agree.
fn forged(at: Size, byte: u8) -> List<u8> {
  var file = file_of(two_trees)
  file[at] = byte
  end = file.size - checksum_size
  file.store_le32(end, crc.crc32c(0, file[..end]))
  file
}

// If this has to change, so does `version`.
test "the format, worked by hand" {
  var expected = concat([[u8(0)], "XBWIDX", [u8(1)]])
  for number in [2, 7, 3, 6] { expected.put_le_i64(number) }
  expected.extend("a\nb\nc\n")

  // The rows are b a c b c a a, and then a c c a a b b once they're sorted by their low bits.
  for row in [u16(0b0001001), 0b0000110, 0b1_01_1_1_001_1_1_001, 0b0100100] {
    expected.put_le16(row)
    expected.grow_by(62, 0)
  }

  expected.put_le32(crc.crc32c(0, expected))
  expect file_of(two_trees) == expected
}

test "the trees survive being written and read" (steps: List<model.Step>) {
  text = model.written(model.grow(steps))
  expect trees_in(file_of(text)) == text
}

test "a file that's cut short or added to is refused" {
  file = file_of(two_trees)
  for size in 0..header_size { expect index_in(file[..size]) fails :not_an_index }
  for size in header_size..file.size { expect index_in(file[..size]) fails :wrong_size }
  expect index_in(file + [0]) fails :wrong_size
}

test "every flipped bit is noticed" {
  var file = file_of(two_trees)
  for bit in 0..8 * file.size {
    file[bit / 8] ^= u8(1) << (bit % 8)
    expect index_in(file) fails _
    file[bit / 8] ^= u8(1) << (bit % 8)
  }
}

test "parts that don't fit together are refused, even with the right checksum" {
  expect index_in(forged(7, 2)) fails :other_version
  expect index_in(forged(8, 8)) fails :inconsistent       // more trees than calls
  expect index_in(forged(23, 1)) fails :inconsistent      // more calls than there could be
  expect index_in(forged(21, 1)) fails :wrong_size        // more calls than the file has room for
  expect index_in(forged(24, 4)) fails :inconsistent      // more names than it lists
  expect index_in(forged(40, 'b')) fails :inconsistent    // a name twice
  expect index_in(forged(40, 27)) fails :inconsistent     // a control character
  expect index_in(forged(110, 0xff)) fails :inconsistent  // a label with no name
  expect index_in(forged(174, 0xff)) fails :inconsistent  // too many nodes in the shape
}

test "a forged file is refused, or else can be searched and rebuilt" (at: u8, byte: u8) {
  index = index_in(forged(at, byte)) catch _ { return }
  _ = rebuild.lines(index, Span { start: 0, end: index.tree_count })
  for first in 0..u32(3) {
    for second in 0..u32(3) { _ = index.tally(index.find([first, second])) }
  }
}
