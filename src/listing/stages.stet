// Takes the trees out of the transform in order, with no rank or select. A run's groups are in the
// order of the input, so each run only needs a cursor.
//
// A *batch* of trees is collected a depth at a time, so that no lookup waits for another. A *stage*
// has the cursors for a band of depths. Every batch goes through every stage in turn, and the
// stages can work on different batches at once.
import masks
import ../format { Unreadable }
import ../rows
import ../span { Span }
import ./limits { Limits }
import ./tokens { Callee }
import ./unpacked { padding }

// A run's cursor. The runs below it are side by side from `first_below`, in order of place. If its
// rows are one byte wide, `places` has a bit for each of theirs. Otherwise it's how many there are.
pub data Cursor { at_and_width: u64 = 0, first_below: u32 = 0, places: u32 = 0 }

const width_shift = 56

pub fn Cursor.new(at: Size, width: Size, first_below: u32, places: u32) -> Cursor {
  Cursor { at_and_width: u64(at) | (u64(width - 1) << width_shift), first_below, places }
}

inline fn Cursor.is_wide(self) -> Bool { @at_and_width >> width_shift != 0 }

inline fn Cursor.width(self) -> Size { Int(@at_and_width >> width_shift) + 1 }

inline fn Cursor.at(self) -> Size { Int(@at_and_width % (1 << width_shift)) }

// Runs are numbered by depth here, and `cursors[0]` is that of run `first`.
pub data Stage { first: u32, depth_count: Size, cursors: List<Cursor> }

// `tokens` has one depth after another, and `depth_starts` says where. `groups` are those to take
// at the next depth.
pub data Batch {
  trees: Span = Span { start: 0, end: 0 },
  tokens: List<u32> = [],
  depth_starts: List<u32> = [],
  groups: List<Group> = [],
  runs: List<List<u32>> = [],  // by depth, and then by group, if the tables ask for them
}

pub data Group { run: u32 = 0, base: u32 = 0 }

// Keeps the batch's memory for the next trees.
pub fn Batch.restart(edit self, trees: Span) {
  @trees = trees
  @depth_starts = [0]
  @groups.clear()
  @groups.grow_by(trees.size(), Group {})
  @runs.clear()
}

// What all the stages read. `places` has each run's place, if any run is wide.
pub data Tables {
  rows: List<u8>,
  callees: List<Callee>,
  places: List<u32>,
  limits: Limits,
  notes_runs: Bool = false,
}

pub fn Stage.advance(edit self, edit batches: [Batch], tables: Tables) {
  var taken = List<Cursor>(), below = List<Group>()
  for edit batch in batches {
    for _ in 0..@depth_count {
      if batch.groups.is_empty() { break }
      if tables.notes_runs { batch.runs.push(batch.groups.map(group => group.run)) }
      start = batch.depth_starts[batch.depth_starts.size - 1]
      taken.grow_to(batch.groups.size + lookahead, Cursor {})
      @look_up(batch.groups, edit taken)
      end = @take_groups(batch.groups, taken, tables, edit batch.tokens, start)
      batch.depth_starts.push(tables.limits.position_after(end))
      batch.tokens.grow_to(end + 64, 0)
      batch.tokens[end..end + 64].fill(0)
      groups_below(batch.tokens[start..end + 64], batch.groups, taken, tables, edit below)
      swap(edit batch.groups, edit below)
    }
  }
}

const lookahead = 32

// Copies each group's cursor. Nothing else happens here, so many cache misses can overlap.
fn Stage.look_up(self, groups: [Group], edit taken: [Cursor]) {
  (cursors, first) = (@cursors[..], Int(@first))
  for at, edit cursor in taken[..groups.size] {
    if at + 2 * lookahead < groups.size { cursors.prefetch(groups[at + 2 * lookahead].run - first) }
    cursor = cursors.get(groups[at].run - first) else fail Unreadable.inconsistent
  }
}

// Writes the next group of each run to `out` from `start` on, and returns where they end.
fn Stage.take_groups(
  edit self,
  groups: [Group],
  taken: [Cursor],
  tables: Tables,
  edit out: List<u32>,
  start: Size,
) -> Size {
  var done: Size = 0, end = start
  loop {
    done += @take_short_groups(
      groups[done..],
      taken[done + lookahead..],
      tables.rows,
      edit out,
      edit end,
    )
    group = groups.get(done) else return end
    end = take_any_group(edit @cursors[group.run - @first], group.base, tables, edit out, end)
    done += 1
  }
}

// The tokens are the narrow rows from `at` on, up to the first that's a last call.
spec fn is_group(tokens: [u32], base: u32, all_rows: [u8], at: Int) -> Bool {
  tokens.size > 0 and every k, token in tokens {
    all_rows.get(at + k) is some(row)
      and token == base + row
      and (row & rows.last != 0) == (k == tokens.size - 1)
  }
}

// Takes groups for as long as each is one word of narrow rows that fits, and returns how many.
simd fn Stage.take_short_groups(
  edit self,
  groups: [Group],
  later: [Cursor],
  all_rows: [u8],
  edit out: [u32],
  edit out_end: Size,
) -> Size {
  require later.size >= groups.size, all_rows.size >= padding

  edit cursors = @cursors[..]
  first = Int(@first)
  var end = out_end, done: Size = 0
  while done < groups.size {
    all_rows.prefetch(later[done].at())
    all_rows.prefetch(later[done].at() + 2 * padding)
    Group { run, base } = groups[done]
    edit at = cursors[run - first].at_and_width
    size = take_short_group(at, base, all_rows, edit out, end) else break
    at += u64(size)
    end += size
    done += 1
  }

  out_end = end
  done
}

// Returns the group's size. A wide cursor's `at` is past every row.
inline fn take_short_group(
  at: u64,
  base: u32,
  all_rows: [u8],
  edit out: [u32],
  start: Size,
) -> Size? {
  require all_rows.size >= padding
  claim out.first_items(start) == (old out).first_items(start)
  claim if result is some(size) {
    start + size <= out.size and is_group(out[start..start + size], base, all_rows, at)
  }

  if at > u64(all_rows.size - padding) or start + padding > out.size { return none }
  some_rows = all_rows[Int(at)..][..padding]
  lasts = some_rows.load_le64(0) & (0x0101_0101_0101_0101 * rows.last)
  if lasts == 0 or base > u32.max_value() - 255 { return none }

  size = lasts.trailing_zeros() / 8 + 1
  proof loaded_word_has_bytes(some_rows, 0)
  prove every k in 0..8 {
    k >= size or (byte_of(some_rows.load_le64(0), k) & rows.last != 0) == (k == size - 1)
  }

  var tokens = [u32(0); padding]
  for k in 0..padding { tokens[k] = base + some_rows[k] }
  out[start..start + padding].copy_from(tokens)
  size
}

fn take_any_group(
  edit cursor: Cursor,
  base: u32,
  tables: Tables,
  edit out: List<u32>,
  start: Size,
) -> Size {
  claim if succeeds and not (old cursor).is_wide() {
    start <= result <= out.size
      and is_group(out[start..result], base, tables.rows, old cursor.at_and_width)
      and cursor.at_and_width == old cursor.at_and_width + result - start
  }

  all_rows = tables.rows[..]
  var end = start
  loop {
    invariant start <= end
      and if not (old cursor).is_wide() {
        cursor.at_and_width == old cursor.at_and_width + end - start < 1 << 56
          and every k in 0..end - start {
            all_rows.get(old cursor.at_and_width + k) is some(taken)
              and taken & rows.last == 0
              and out.get(start + k) is some(token)
              and token == base + taken
          }
      }

    // No batch has more rows than the whole index.
    if max(cursor.at(), end) >= all_rows.size - padding { fail Unreadable.inconsistent }
    if end + padding > out.size {
      // A batch that's too large is refused before it takes any more memory.
      _ = tables.limits.position_after(end)
      out.grow_to(end + 1024, 0)
    }

    row = all_rows[cursor.at()..][..cursor.width()].load_le64_padded()
    out[end] = u32.of(row + base) else fail Unreadable.inconsistent
    end += 1
    cursor.at_and_width += u64(cursor.width())
    if row & rows.last != 0 { return end }
  }
}

// Lists the group below each token that made calls. The tokens are followed by 64 zeros.
simd fn groups_below(
  tokens: [u32],
  groups: [Group],
  taken: [Cursor],
  tables: Tables,
  edit below: List<Group>,
) {
  require taken.size >= groups.size

  callees = tables.callees[..]
  var earlier_groups: Size = 0, count: Size = 0
  for start in 0..=tokens.size - 64 by 64 {
    block = tokens[start..start + 64]
    lasts = masks.bitmask_x64(k => block[k] & rows.last != 0)
    var inner = masks.bitmask_x64(k => block[k] & rows.inner != 0)
    below.grow_to(count + 64, Group {})
    count += inner.count_ones()
    for edit next in below[count - inner.count_ones()..count] {
      token = block[masks.first_set_bit(inner)]
      group = earlier_groups + (lasts & ~inner & (inner - 1)).count_ones()
      callee = callees.get(token >> rows.flag_bits) else fail Unreadable.inconsistent
      place = (token - groups[group].base) >> rows.flag_bits
      next = Group { run: taken[group].run_below(place, tables.places), base: callee.base }
      inner = masks.clear_first_set_bit(inner)
    }

    earlier_groups += lasts.count_ones()
  }

  below.truncate(count)
}

inline fn Cursor.run_below(self, place: u32, places: [u32]) -> u32 {
  if @is_wide() {
    return @first_below
      + u32(places[@first_below..][..@places].partition_point(other => other < place))
  }

  @first_below + u32((@places & ((u32(1) << place) - 1)).count_ones())
}
