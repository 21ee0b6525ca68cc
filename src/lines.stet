// Cuts a stream into batches of lines.
import io
import ./syntax

// Returns more than `size` bytes of whole lines, or all that's left.
pub fn next_lines(edit reader: io.Reader, size: Size) -> List<u8>? {
  var lines = List<u8>()
  lines.reserve(size + size / 16)
  while reader.fill(1) > 0 {
    chunk = reader.buffered()
    least = (size - lines.size).clamp(0, chunk.size)
    line_feed = least + chunk[least..].find_or_end('\n')
    is_enough = line_feed < chunk.size
    used = min(line_feed + 1, chunk.size)
    lines.extend(chunk[..used])
    reader.skip(used)
    if is_enough { break }
  }

  if lines.is_empty() { none } else { lines }
}

// Returns the whole lines that have arrived, and only waits if there are none.
pub fn arrived_lines(edit reader: io.Reader) -> List<u8>? {
  is_first = reader.position() == 0
  _ = reader.fill(1)
  batch = try next_lines(edit reader, reader.buffered().find_last('\n') else 0)
  if is_first and batch.strip_prefix(syntax.byte_order_mark) is some(rest) {
    rest.list()
  } else {
    batch
  }
}
