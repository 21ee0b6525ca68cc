// Takes the trees out of the transform in order, with no rank or select. A run's groups are in the
// order of the input, so each run only needs a cursor.
//
// A *batch* of trees is collected a depth at a time, so that no lookup waits for another. A *stage*
// has the cursors for a band of depths. Every batch goes through every stage in turn, and the
// stages can work on different batches at once.
import hint
import masks
import ../format { Unreadable }
import ../rows
import ./unpacked { padding }

// A run's cursor. The runs below it are side by side from `first_below`, in order of place. If its
// rows are one byte wide, `places` has a bit for each of theirs. Otherwise it's how many there are.
pub data Cursor { at_and_width: u64 = 0, first_below: u32 = 0, places: u32 = 0 }

const width_shift = 56

pub fn Cursor.new(at: Size, width: Size, first_below: u32, places: u32) -> Cursor {
  Cursor { at_and_width: u64(at) | (u64(width - 1) << width_shift), first_below, places }
}

inline fn Cursor.is_wide(self) -> Bool { @at_and_width >> width_shift != 0 }

inline fn Cursor.width(self) -> Size { Int(@at_and_width >> width_shift) + 1 }

inline fn Cursor.at(self) -> Size { Int(@at_and_width % (1 << width_shift)) }

// Runs are numbered by depth here, and `cursors[0]` is that of run `first`.
pub data Stage { first: u32, depth_count: Size, cursors: List<Cursor> }

// `rows` has one depth after another, and `depth_starts` says where. `runs` has the run of each
// group at the next depth.
pub data Batch { rows: List<u8> = [], depth_starts: List<Size> = [0], runs: List<u32> = [] }

pub fn Batch.new(tree_count: Size) -> Batch { Batch { runs: List.filled(tree_count, 0) } }

// `places` has each run's place, if any run is wide.
pub fn Stage.advance(edit self, edit batch: Batch, all_rows: [u8], places: [u32]) {
  var groups = List<Cursor>()
  for _ in 0..@depth_count {
    if batch.runs.is_empty() { return }
    start = batch.depth_starts[batch.depth_starts.size - 1]
    groups.grow_to(batch.runs.size, Cursor {})
    end = @take_groups(batch.runs, all_rows, edit groups[..batch.runs.size], edit batch.rows, start)
    batch.depth_starts.push(end)
    batch.runs.grow_to(end - start, 0)
    batch.runs.truncate(runs_below(batch.rows[start..end], groups, places, edit batch.runs))
  }
}

const lookahead = 16

// Copies the next group of each run to `out` from `start` on, and returns where they end. Each
// one's cursor is left in `groups`.
simd fn Stage.take_groups(
  edit self,
  runs: [u32],
  all_rows: [u8],
  edit groups: [Cursor],
  edit out: List<u8>,
  start: Size,
) -> Size {
  require groups.size == runs.size

  edit cursors = @cursors[..]
  first = Int(@first)
  for at, run in runs {
    groups[at] = cursors.get(Int(run) - first) else fail Unreadable.inconsistent
    if at + 2 * lookahead < runs.size { cursors.prefetch(Int(runs[at + 2 * lookahead]) - first) }
  }

  var end = start
  for at, run in runs {
    if at + lookahead < groups.size { all_rows.prefetch(groups[at + lookahead].at()) }
    edit cursor = cursors[Int(run) - first]
    if cursor.at_and_width <= u64(all_rows.size - padding) and end + padding <= out.size {
      some_rows = all_rows[Int(cursor.at_and_width)..][..padding]
      lasts = masks.bitmask_x16(k => some_rows[k] & rows.last != 0)
      if lasts != 0 {
        out[end..end + padding].copy_from(some_rows)
        end += lasts.trailing_zeros() + 1
        cursor.at_and_width += u64(lasts.trailing_zeros() + 1)
        continue
      }
    }

    hint.cold_path()
    end = take_any_group(edit cursor, all_rows, edit out, end)
  }

  end
}

fn take_any_group(edit cursor: Cursor, all_rows: [u8], edit out: List<u8>, start: Size) -> Size {
  hint.no_inline()
  var size: Size = 0
  loop {
    // No batch has more rows than the whole index.
    if max(cursor.at(), start) + size >= all_rows.size - padding { fail Unreadable.inconsistent }
    is_last = all_rows[cursor.at() + size] & rows.last != 0
    size += cursor.width()
    if is_last { break }
  }

  if start + size + padding > out.size { out.grow_to(2 * (start + size + padding), 0) }
  out[start..start + size].copy_from(all_rows[cursor.at()..][..size])
  cursor.at_and_width += u64(size)
  start + size
}

// Writes the run below each row that made calls, and returns how many there are.
simd fn runs_below(level: [u8], groups: [Cursor], places: [u32], edit runs: [u32]) -> Size {
  var at: Size = 0, group: Size = 0, count: Size = 0
  while at < level.size {
    (row, cursor) = (u32(level[at]), groups[group])
    if cursor.is_wide() {
      hint.cold_path()
      runs[count] = run_below_wide(cursor, level[at..], places)
      at += cursor.width()
    } else {
      earlier = cursor.places & ((u32(1) << (row >> rows.flag_bits)) - 1)
      runs[count] = cursor.first_below + u32(earlier.count_ones())
      at += 1
    }

    count += row / rows.inner % 2
    group += row & rows.last
  }

  count
}

fn run_below_wide(cursor: Cursor, row: [u8], places: [u32]) -> u32 {
  place = row[..cursor.width()].load_le64_padded() >> rows.flag_bits
  cursor.first_below
    + u32(places[cursor.first_below..][..cursor.places].partition_point(other => other < place))
}
