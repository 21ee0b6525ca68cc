// The index as a file. Numbers are little-endian.
//
//   8 bytes  a zero byte, "XBWIDX", and then the format's version, which is 2
//   ...      the shelves, in order of service (planes.stet)
//   ...      the columns (columns.stet)
//   ...      the catalog (catalog.stet)
//   8 bytes  where the catalog starts
//   8 bytes  the size of the file
//   4 bytes  the CRC-32C of everything before it
//
// The catalog is last so that a build can write the shelves as it makes them.
import cores
import crc
import io
import ../format { Unreadable, magic }
import ../span { Span }
import ./catalog { Catalog }

pub const version: u8 = 2
const start_bytes = 8
const checksum_bytes = 4
const end_bytes = 16 + checksum_bytes

// Keeps track of a file as it's passed to `add`.
pub type Writer { pub readonly size: Size = 0, checksum: u32 = 0 }

pub fn Writer.new<E>(add: fn([u8]) fails E) -> Writer {
  var writer = Writer {}
  writer.write(concat([magic, [version]]), add)
  writer
}

pub fn Writer.write<E>(edit self, bytes: [u8], add: fn([u8]) fails E) {
  @size += bytes.size
  @checksum = crc.crc32c(@checksum, bytes)
  add(bytes)
}

pub fn Writer.finish<E>(edit self, take catalog: List<u8>, add: fn([u8]) fails E) {
  file_size = @size + catalog.size + end_bytes
  catalog.put_le_i64(@size)
  catalog.put_le_i64(file_size)
  @write(catalog, add)
  add(@checksum.le_bytes())
}

// Checks every byte of a file that starts as this version's do, and returns its catalog.
// `fill(at, buffer)` reads part of it.
pub fn read(
  size: Size,
  fill: concurrent fn(Size, edit [u8]) fails Unreadable | io.Error,
) -> Catalog {
  claim if succeeds {
    any read_end(_, _) returned end {
      end.file_size == size and any checksum_of(covered, _) returned found {
        covered == size - 4 and found == end.checksum
      }
    }
  }

  if size < start_bytes + end_bytes { fail Unreadable.wrong_size }
  end = read_end(size, fill)
  if end.file_size != u64(size) { fail Unreadable.wrong_size }
  if end.checksum != checksum_of(size - checksum_bytes, fill) { fail Unreadable.bad_checksum }

  if not (start_bytes <= end.catalog_at <= u64(size - end_bytes)) { fail Unreadable.inconsistent }
  parts = Span { start: start_bytes, end: Int(end.catalog_at) }
  var bytes = List.filled(size - end_bytes - parts.end, u8(0))
  fill(parts.end, edit bytes)
  catalog.decode(bytes, parts) else fail Unreadable.inconsistent
}

type End { catalog_at: u64, file_size: u64, checksum: u32 }

fn read_end(size: Size, fill: concurrent fn(Size, edit [u8]) fails Unreadable | io.Error) -> End {
  var end = [u8(0); end_bytes]
  fill(size - end_bytes, edit end)
  End { catalog_at: end.load_le64(0), file_size: end.load_le64(8), checksum: end.load_le32(16) }
}

// Each core takes a stretch at a time, and reads it through a buffer that stays in its cache.
const stretch_bytes = 2 << 20
const buffer_bytes = 128 << 10

fn checksum_of(
  size: Size,
  fill: concurrent fn(Size, edit [u8]) fails Unreadable | io.Error,
) -> u32 {
  stretches = Span { start: 0, end: size }.pieces(stretch_bytes)
  checksums = cores.map(stretches, stretch => {
    var buffer = List.filled(min(stretch.size(), buffer_bytes), u8(0)), checksum = u32(0)
    for piece in stretch.pieces(buffer_bytes) {
      fill(piece.start, edit buffer[..piece.size()])
      checksum = crc.crc32c(checksum, buffer[..piece.size()])
    }

    checksum
  })

  var whole = u32(0)
  for at, stretch in stretches { whole = shifted(whole, stretch.size()) ^ checksums[at] }
  whole
}

// A CRC is a polynomial's remainder, with x^0 in its top bit. This multiplies it by x for each bit
// in `size` bytes, which gives its part in the CRC of a text that's that much longer.
fn shifted(checksum: u32, size: Size) -> u32 {
  var product = checksum, power = u32(1) << (31 - 8)
  for bit in 0..u64(size).bit_width() {
    if (size >> bit) & 1 == 1 { product = times(product, power) }
    power = times(power, power)
  }

  product
}

const crc32c_polynomial: u32 = 0x82f6_3b78

fn times(a: u32, b: u32) -> u32 {
  var product = u32(0), term = b
  for bit in reverse 0..32 {
    product ^= term * ((a >> bit) & 1)
    term = (term >> 1) ^ (crc32c_polynomial * (term & 1))
  }

  product
}
