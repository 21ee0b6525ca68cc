// The parser's fast path. It marks where every name starts and ends with vector compares, and then
// takes each name together with the *gap* of punctuation after it. Both are looked up in tables of
// those that it has met before, so no branch depends on the shape of a tree.
//
// It reports no errors. It only gives up, and leaves those lines to `add_plainly`.
part of parser

import hint
import masks

// The scanner may read this many bytes past the end of its lines.
pub const padding = 64

// A longer line is left to the plain parser, which needs no scratch space for each byte.
const most_scanned_bytes = 1 << 20

const blanks = ascii_set(" \t\r\n,")

// The start of a name, padded with zeros.
type Head = [u64; 3]
const head_bytes = 24

const head_masks: List<Head> = List.filled_by(head_bytes + 1, size => [
  low_bytes(size),
  low_bytes(size - 8),
  low_bytes(size - 16),
])

fn low_bytes(count: Int) -> u64 {
  if count >= 8 { ~u64(0) } else { (u64(1) << (8 * max(count, 0))) - 1 }
}

// A name that has been met under a caller.
type Known { head: Head = [0; 3], caller_and_size: u64 = 0, callee: u32 = 0, place: u32 = 0 }

type Gap {
  bytes: u64 = 0,
  descent: i32 = 0,    // how much deeper the next call is
  flags: u8 = 0,       // for the call before the gap
  to_sibling: u8 = 0,  // `rows.last` if the next call comes after another by the same caller
  ends_tree: Bool = false,
}

// One depth of the tree that's being read. `latest` is where its latest call is on the tape.
type Level { caller_hash: u64 = 0, caller: u32 = top, latest: u32 = 0 }

const gap_slot_bits = 9

type Scanner {
  // An open-addressed table of positions in `known`, whose first item matches nothing.
  slots: List<u32> = [0],
  known: List<Known> = [Known {}],
  hashes: List<u64> = [0],
  gaps: [Gap; 1 << gap_slot_bits] = [Gap {}; 1 << gap_slot_bits],
  bounds: List<u32> = [],
  levels: List<Level> = [],
  out: List<u8> = [],
}

// How far a scan has got in its `bounds`, its `levels` and its `out`.
type Progress { bound: Size = 0, depth: Int = 0, size: Size = 0 }

type Stop = finished | gave_up | unknown(hash: u64)

// Adds the lines, or else returns false and adds no call.
fn Parser.scan(edit self, padded: [u8]) -> Bool {
  size = padded.size - padding
  if size > most_scanned_bytes { return false }
  @scanner.bounds.grow_to(size + padding, 0)
  (bound_count, line_count) = find_bounds(padded, edit @scanner.bounds)
  if padded[..size].skip(0, blanks) != @scanner.bounds[0] { return false }

  // No call takes more than eight bytes of a tape.
  @scanner.out.grow_to(bound_count / 2 * 8, 0)
  @scanner.levels.grow_to(bound_count / 2 + 1, Level {})
  var progress = Progress {}
  loop {
    match @scanner.add_known(padded, bound_count, @parsed.names, edit progress) {
      :finished => break
      :gave_up => return false
      :unknown(hash) => if not @learn(padded, progress, hash) { return false }
    }
  }

  @parsed.tape.extend(@scanner.out[..progress.size])
  @parsed.line_count += line_count
  true
}

// Writes each name's start and end, and then the end of the lines. Returns how many bounds the
// names have, and how many lines there are.
simd fn find_bounds(padded: [u8], edit bounds: [u32]) -> (Size, Size) {
  require padding <= padded.size <= most_scanned_bytes + padding

  size = padded.size - padding
  var count: Size = 0, line_count: Size = 0, in_name = u64(0)
  for at in 0..size by 64 {
    block = padded[at..at + 64]
    inside = ~u64(0) >> max(at + 64 - size, 0)
    letters = ~masks.bitmask_x64(k => is_delimiter(block[k])) & inside
    line_count += (masks.bitmask_x64(k => block[k] == '\n') & inside).count_ones()
    var changes = letters ^ ((letters <<% 1) | in_name), to = count
    in_name = letters >> 63
    count += changes.count_ones()

    // Writing a fixed number, of which the spare ones are overwritten, saves a branch on each.
    loop {
      edit some_bounds = bounds[to..to + 14]
      for k in 0..14 {
        some_bounds[k] = u32(at + masks.first_set_bit(changes))
        changes = masks.clear_first_set_bit(changes)
      }

      to += 14
      if to >= count { break }
    }
  }

  bounds[count] = u32(size)
  (count, line_count)
}

// Apart from a tab, no two delimiters have the same low four bits.
inline fn is_delimiter(byte: u8) -> Bool {
  by_low_bits: [u8; 16] = [' ', '!', 0, 0, 0, 0, 0, 0, '(', ')', '\n', 0, ',', '\r', 0, 0]
  (by_low_bits[Int(byte & 15)] == byte) | (byte == '\t')
}

// Writes calls to `out` for as long as their names are known.
simd fn Scanner.add_known(
  edit self,
  text: [u8],
  bound_count: Size,
  names: [Text],
  edit progress: Progress,
) -> Stop {
  (slots, known, bounds) = (@slots[..], @known[..], @bounds[..bound_count + 1])
  edit levels = @levels[..]
  edit out = @out[..]
  var bound = progress.bound, depth = progress.depth, size = progress.size
  while bound + 2 < bounds.size {
    (start, end, next) = (Int(bounds[bound]), Int(bounds[bound + 1]), Int(bounds[bound + 2]))
    head = head_of(text, start, end)
    name_hash = hash_of(head, text, start, end)
    hash = name_hash ^ levels[depth].caller_hash
    key = caller_and_size(levels[depth].caller, start, end)

    var slot = first_slot(hash, slots.size), found = slots[slot]
    while not (known[found].matches(head, key)
        and (end - start <= head_bytes or names[known[found].callee].bytes == text[start..end])) {
      hint.cold_path()
      if found == 0 {
        progress = Progress { bound, depth, size }
        return :unknown(hash)
      }

      slot = (slot + 1) & (slots.size - 1)
      found = slots[slot]
    }

    // A gap of over eight bytes shares its slot with its first eight, so it's never kept.
    gap_bytes = text.load_le64(end) & head_masks[min(next - end, 8)][0]
    edit gap = @gaps[Int((gap_bytes *% 0x9e37_79b9_7f4a_7c15) >> (64 - gap_slot_bits))]
    if gap.bytes != gap_bytes or next - end > 8 {
      hint.cold_path()
      gap = read_gap(text[end..next]) else return :gave_up
      if next - end <= 8 { gap.bytes = gap_bytes }
    }

    Known { callee, place, .. } = known[found]
    if place < tape.short_places {
      out[size] = (u8(place) << rows.flag_bits) | gap.flags
    } else {
      hint.cold_path()
      size += put_long(edit out[size..], place, gap.flags) - 1
    }

    levels[depth].latest = u32(size)
    levels[depth + 1].caller = callee
    levels[depth + 1].caller_hash = name_hash.rotate_right(7)
    depth += gap.descent
    if depth < 0 or (depth == 0) != gap.ends_tree { return :gave_up }
    out[levels[depth].latest] ^= gap.to_sibling
    size += 1
    bound += 2
  }

  progress.size = size
  :finished
}

// Returns how many bytes the call took.
fn put_long(edit out: [u8], place: u32, flags: u8) -> Size {
  hint.no_inline()
  var size: Size = 0
  tape.write(place, flags, byte => {
    out[size] = byte
    size += 1
  })

  size
}

inline fn head_of(text: [u8], start: Int, end: Int) -> Head {
  mask = head_masks[min(end - start, head_bytes)]
  bytes = text[start..start + head_bytes]
  [bytes.load_le64(0) & mask[0], bytes.load_le64(8) & mask[1], bytes.load_le64(16) & mask[2]]
}

inline fn hash_of(head: Head, text: [u8], start: Int, end: Int) -> u64 {
  var hash = mix(head[0] ^ 0xa076_1d64_78bd_642f, head[1] ^ 0xe703_7ed1_a0b4_28db)
    ^ mix(head[2], 0x8ebc_6af0_9c88_c6e3)
  if end - start > head_bytes {
    hint.cold_path()
    for at in start + head_bytes..end by 8 {
      hash = mix(hash ^ text.load_le64(min(at, end - 8)), 0x8ebc_6af0_9c88_c6e3)
    }
  }

  hash
}

inline fn mix(a: u64, b: u64) -> u64 { (a *% b) ^ a.mul_high(b) }

inline fn first_slot(hash: u64, slot_count: Size) -> Int { Int(hash >> 8) & (slot_count - 1) }

inline fn caller_and_size(caller: u32, start: Int, end: Int) -> u64 {
  (u64(caller) << 32) | u64(end - start)
}

inline fn Known.matches(self, head: Head, key: u64) -> Bool {
  (@head[0] ^ head[0]) | (@head[1] ^ head[1]) | (@head[2] ^ head[2]) | (@caller_and_size ^ key) == 0
}

// Returns none if these bytes can't come between two names, at any depth.
fn read_gap(bytes: [u8]) -> Gap? {
  hint.no_inline()
  has_failed = bytes[0] == '!'
  flags = rows.last | (u8(has_failed) * rows.failed)
  var end = Int(has_failed), at = bytes.skip(end, separators), descent = i32(0)
  if bytes.get(at) == '(' {
    descent = 1
    at = bytes.skip(at + 1, separators)
    if at == bytes.size { return Gap { descent, flags: flags | rows.inner } }
  }

  while bytes.get(at) == ')' {
    descent -= 1
    end = at + 1
    at = bytes.skip(end, separators)
  }

  if at == bytes.size and at > end { return Gap { descent, flags, to_sibling: rows.last } }
  if bytes.get(at) != '\n' or bytes.skip(at, blanks) < bytes.size { return none }
  Gap { descent, flags, ends_tree: true }
}

// Adds the name that a scan stopped at to the table. Returns false if it isn't a name, or is a root
// that may have a byte-order mark to skip.
fn Parser.learn(edit self, text: [u8], at: Progress, hash: u64) -> Bool {
  (start, end) = (Int(@scanner.bounds[at.bound]), Int(@scanner.bounds[at.bound + 1]))
  caller = @scanner.levels[at.depth].caller
  if caller == top and text[start..end].starts_with(byte_order_mark) { return false }
  callee = @service_named(text[start..end]) else return false
  place = @place_of(Edge { caller, callee })
  key = caller_and_size(caller, start, end)
  @scanner.remember(
    Known { head: head_of(text, start, end), caller_and_size: key, callee, place },
    hash,
  )
  true
}

// The table is kept sparse, since each collision costs a mispredicted branch.
fn Scanner.remember(edit self, name: Known, hash: u64) {
  var first_unplaced = @known.size
  @known.push(name)
  @hashes.push(hash)
  if @slots.size < 8 * @known.size {
    @slots = List.filled(1 << u64(16 * @known.size).bit_width(), u32(0))
    first_unplaced = 1
  }

  for position in first_unplaced..@known.size {
    var slot = first_slot(@hashes[position], @slots.size)
    while @slots[slot] != 0 { slot = (slot + 1) & (@slots.size - 1) }
    @slots[slot] = u32(position)
  }
}
