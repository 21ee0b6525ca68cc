// Reads an index in the first format, which is no longer written. Numbers are little-endian.
//
//   8 bytes  a zero byte, "XBWIDX", and then the format's version, which is 1
//   8 bytes  the number of trees
//   8 bytes  the number of calls
//   8 bytes  the number of names
//   8 bytes  the size of the names
//   ...      the names in ascending order, each ending with a line feed
//   ...      each level of the labels, then the shape, then the failures. These are rows of bits,
//            lowest first, each padded with zeros to `bits.byte_size`
//   4 bytes  the CRC-32C of everything before it
import crc
import ./bits { Bits }
import ./wavelet { Wavelet }
import ./xbw { Index }
import ../syntax
import ../format { Unreadable }

const version: u8 = 1
pub const header_size = 40
const checksum_size = 4

type Header { tree_count: Size, call_count: Size, name_count: Size, names_size: Size }

// `read_exact(at, size)` gives part of the file, or none if the file ends first. Each row of bits
// is read straight into the list that keeps it.
pub fn read<E>(file_size: Size, read_exact: fn(Size, Size) -> List<u8>? fails E) -> Index {
  header_bytes = read_exact(0, header_size) else fail Unreadable.not_an_index
  header = parse_header(header_bytes)

  // Nothing is allocated on the header's word until its sizes are known to add up to the file's.
  sizes = header.piece_sizes()
  if header_size + sizes.sum() + checksum_size != file_size { fail Unreadable.wrong_size }

  var pieces = List<List<u8>>(), at: Size = header_size, checksum = crc.crc32c(0, header_bytes)
  for size in sizes {
    piece = read_exact(at, size) else fail Unreadable.wrong_size
    checksum = crc.crc32c(checksum, piece)
    pieces.push(piece)
    at += size
  }

  stored = read_exact(at, checksum_size) else fail Unreadable.wrong_size
  if stored.le32(0) != checksum { fail Unreadable.bad_checksum }
  assemble(header, pieces) else fail Unreadable.inconsistent
}

fn parse_header(bytes: [u8]) -> Header {
  if not bytes.starts_with(format.magic) { fail Unreadable.not_an_index }
  if bytes[format.magic.size] != version { fail Unreadable.other_version }
  header = Header {
    tree_count: size_at(bytes, 8),
    call_count: size_at(bytes, 16),
    name_count: size_at(bytes, 24),
    names_size: size_at(bytes, 32),
  }

  if header.tree_count > header.call_count or u32.of(header.name_count) is none {
    fail Unreadable.inconsistent
  }

  header
}

// No list can be longer than 2^48, so neither can anything that a header counts.
fn size_at(bytes: [u8], at: Size) -> Size {
  number = bytes.load_le64(at)
  if number > 1 << 48 { fail Unreadable.inconsistent }
  Int(number)
}

fn Header.shape_size(self) -> Size { xbw.shape_size(@call_count, @tree_count) }

fn Header.piece_sizes(self) -> List<Size> {
  var sizes: List<Size> = [@names_size]
  sizes.grow_by(wavelet.level_count(@name_count), bits.byte_size(@call_count))
  sizes.push(bits.byte_size(@shape_size()))
  sizes.push(bits.byte_size(@call_count))
  sizes
}

// A checksum only catches accidents, so this tests all that the queries' indexing relies on.
fn assemble(header: Header, take pieces: List<List<u8>>) -> Index? {
  failed = Bits(try pieces.pop(), header.call_count)
  shape = Bits(try pieces.pop(), header.shape_size())
  names = try parse_names(pieces.remove(0))
  var levels = List<Bits>()
  for piece in take pieces { levels.push(Bits(piece, header.call_count)) }
  labels = Wavelet(levels)

  if names.size != header.name_count { return none }
  if not (shape.get(0) and shape.get(shape.size - 1)) { return none }
  if shape.rank(shape.size) != header.call_count + 1 { return none }

  // The last node has the highest label.
  if header.call_count > 0 and labels.from_sorted(header.call_count - 1).label >= names.size {
    return none
  }

  Index { names, tree_count: header.tree_count, labels, shape, failed }
}

fn parse_names(bytes: [u8]) -> List<Text>? {
  var names = List<Text>(), rest = bytes
  while not rest.is_empty() {
    (line, after) = rest.cut('\n')
    name = try syntax.as_name(line)
    if names.last() is some(previous) and previous >= name { return none }
    names.push(name)
    rest = try after
  }

  names
}
