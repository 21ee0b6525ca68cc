// Cuts a stream into batches of lines.
import io

// Returns more than `size` bytes of whole lines, or all that's left.
pub fn next_lines(edit reader: io.Reader, size: Size) -> List<u8>? {
  var lines = List<u8>()
  lines.reserve(size + size / 16)
  while reader.fill(1) > 0 {
    chunk = reader.buffered()
    least = (size - lines.size).clamp(0, chunk.size)
    line_feed = least + chunk[least..].find_or_end('\n')
    is_enough = line_feed < chunk.size
    used = min(line_feed + 1, chunk.size)
    lines.extend(chunk[..used])
    reader.skip(used)
    if is_enough { break }
  }

  if lines.is_empty() { none } else { lines }
}
