// A list of numbers, packed for the case where neighbors are close. Any of them can be read alone.
//
// Each block of 64 has a header of two words: its least number, and then its data's offset in the
// column above a byte that gives a width. The data follows all the headers, and has each number's
// excess over the least in that many bits.
import parallel
import ../format { Unreadable, most_items }
import ../span { Span }
import ./source { Source }

const block_size = 64
const header_bytes = 16

pub data Column { at: Size, size: Size }

pub fn Column.end_of_headers(self) -> Int { @at + @size.ceil_div(block_size) * header_bytes }

pub fn pack(size: Size, number_at: pure fn(Int) -> Size) -> List<u8> {
  parts = parallel.map(Span { start: 0, end: size }.pieces(256 * block_size), piece => {
    pack_part(List.filled_by(piece.size(), at => number_at(piece.start + at)))
  })

  var bytes = List<u8>(), data_at = size.ceil_div(block_size) * header_bytes
  bytes.reserve_exact(data_at + parts.sum(part => part.data.size) + 8)
  for part in parts {
    for header in part.headers {
      bytes.put_le_i64(header.least)
      bytes.put_le_i64(((data_at + header.data_at) << 8) + header.width)
    }

    data_at += part.data.size
  }

  // The padding lets the last number be read as part of a word.
  for part in parts { bytes.extend(part.data) }
  bytes.grow_by(8, 0)
  bytes
}

type Header { least: Size, data_at: Size, width: Width }
type Width = Int where 0 <= it <= 49
type Part { headers: List<Header> = [], data: List<u8> = [] }

simd fn pack_part(numbers: [Size]) -> Part {
  var part = Part {}
  for block in numbers.chunks(block_size) {
    var least = block[0], most = block[0]
    for number in block { (least, most) = (min(least, number), max(most, number)) }
    width = u64(most - least).bit_width()
    part.headers.push(Header { least, data_at: part.data.size, width })

    var bytes = [u8(0); 8 * block_size], word = u64(0), bit: Size = 0
    for number in block {
      word |= u64(number - least) <<% (bit % 8)
      bytes.store_le64(bit / 8, word)
      word >>= (bit % 8 + width) / 8 * 8
      bit += width
    }

    part.data.extend(bytes[..bit.ceil_div(8)])
  }

  part
}

pub inline fn Column.get(self, at: Size, edit source: any Source) -> Size {
  header = @header_for(at, edit source)
  bit = at % block_size * header.width
  source.view(@at + header.data_at + bit / 8, 8, bytes => header.number_in(bytes, bit % 8))
}

pub simd fn Column.get_all(self, span: Span, edit source: any Source) -> List<Size> {
  if span.end > @size { fail Unreadable.inconsistent }
  var numbers: List<Size> = List.filled_by(span.size(), at => span.start + at)
  @look_up_each(edit numbers, edit source)
  numbers
}

// Replaces each position with its number. That's quickest if neighbors are in the same block.
pub inline fn Column.look_up_each(self, edit positions: [Size], edit source: any Source) {
  var done = 0
  while done < positions.size {
    header = @header_for(positions[done], edit source)
    first = positions[done] / block_size * block_size
    count = min(block_size, @size - first)
    source.view(@at + header.data_at, count * header.width / 8 + 8, bytes => {
      while done < positions.size and 0 <= positions[done] - first < count {
        positions[done] = header.number_in(bytes, (positions[done] - first) * header.width)
        done += 1
      }
    })
  }
}

// Returns the first position in the span whose number is at least `least`, or else the span's end.
// The span's numbers have to be in ascending order.
pub inline fn Column.first_at_least(self, least: Int, span: Span, edit source: any Source) -> Size {
  var start = span.start, size = span.size()
  while size > 0 {
    half = size / 2
    start += (size - half) * Int(@get(start + half, edit source) < least)
    size = half
  }

  start
}

// A call of `first_at_least`, on `size` positions from `start`.
pub data Search { least: Size, start: Size, size: Size }

// Narrows each search down to its answer, in `start`. They take their steps in turn, so that their
// cache misses overlap.
pub simd fn Column.search_each(self, edit searches: [Search], edit source: any Source) {
  var unfinished = List.filled(searches.size, 0), count = 0
  for at, search in searches {
    unfinished[count] = at
    count += Int(search.size > 0)
  }

  while count > 0 {
    for at in unfinished[..count] {
      @prefetch(searches[at].start + searches[at].size / 2, source)
    }

    for turn in 0..replace(edit count, 0) {
      edit search = searches[unfinished[turn]]
      half = search.size / 2
      search.start += (search.size - half)
        * Int(@get(search.start + half, edit source) < search.least)
      search.size = half
      unfinished[count] = unfinished[turn]
      count += Int(half > 0)
    }
  }
}

// Starts to fetch what `get` will read.
pub inline fn Column.prefetch(self, at: Int, source: any Source) {
  rest = source.word_at_hand(@at + at / block_size * header_bytes + 8) else return
  source.prefetch(@at + Int(rest >> 8) + at % block_size * Int(rest & 255) / 8)
}

inline fn Column.header_for(self, at: Size, edit source: any Source) -> Header {
  (least, rest) = source.view(@at + at / block_size * header_bytes, header_bytes, bytes => {
    (bytes.load_le64(0), bytes.load_le64(8))
  })

  width = Width.of(Int(rest & 255)) else fail Unreadable.inconsistent
  if at >= @size or least > most_items { fail Unreadable.inconsistent }
  Header { least: Int(least), data_at: Int(rest >> 8), width }
}

inline fn Header.number_in(self, bytes: [u8], bit: Size) -> Size {
  @least + Int((bytes.load_le64(bit / 8) >> (bit % 8)) & ((u64(1) << @width) - 1))
}
