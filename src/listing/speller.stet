// Writes batches of trees as text, in the form that syntax.stet describes.
import ../format { Unreadable }
import ../rows
import ./stages { Batch }
import ./tokens { Callee }

// Names and endings are copied at a fixed size, and what follows writes over the spare bytes.
const head_bytes = 32
const ending_bytes = 16

// `heads` has the start of each name, and `sizes` its size, or 255 if that's more.
pub type Speller {
  names: [Text],
  callees: [Callee],
  heads: List<[u8; head_bytes]>,
  sizes: List<u8>,
}

pub fn Speller.new(names: [Text], callees: [Callee]) -> Speller {
  heads = names.map(name => {
    var head = [u8(0); head_bytes]
    head.first_items(name.size).copy_from(name.bytes.first_items(head_bytes))
    head
  })

  Speller { names, callees, heads, sizes: names.map(name => u8(min(name.size, 255))) }
}

// A call's *ending* is the punctuation after its name. As a number, it's `ends_tree` and
// `rows.failed`, plus `per_depth` for each depth by which the next call falls short of being its
// child.
const ends_tree = 1
const per_depth = 8

fn ending_text(ending: Int) -> Text {
  mark = if ending & rows.failed != 0 { "!" } else { "" }
  if ending < per_depth { return "{mark}(" }
  "{mark}{")".repeat(ending / per_depth - 1)}{if ending & ends_tree != 0 { "\n" } else { " " }}"
}

// The texts of the usual endings, each with its size in its last byte.
const short_endings: List<[u8; ending_bytes]> = List.filled_by(15 * per_depth, ending => {
  text = ending_text(ending)
  var bytes = [u8(text.size); ending_bytes]
  bytes[..text.size].copy_from(text)
  bytes
})

// One depth of a batch. `resume` is the depth to go back to after its present group. Its next token
// is read ahead of time, since where to go after a call has to wait for that.
type Level { token: u32, next: u32, resume: Size = 0 }

// Writes over `text` from `start` on, and returns where the trees end. It grows if it has to.
pub fn Speller.write(self, batch: Batch, edit text: List<u8>, start: Size) -> Size {
  // Only in a forged index does a call go deeper than every run.
  if not batch.groups.is_empty() { fail Unreadable.inconsistent }

  var levels = batch.depth_starts.map(next => Level { token: batch.tokens[next], next: next + 1 })
  var at = Position { left: batch.depth_starts[levels.size - 1], depth: 0, size: start }
  while @write_usual(batch.tokens, edit levels, edit text, edit at) is some((service, ending)) {
    at.size = put(@names[service], edit text, at.size)
    at.size = match short_endings.get(ending) {
      some(short) => put(short[..short[ending_bytes - 1]], edit text, at.size)
      none => put(ending_text(ending), edit text, at.size)
    }
  }

  at.size
}

// How many calls are left, the depth of the next, and the size of the text so far.
type Position { left: Size, depth: u32, size: Size }

// Stops after a call that doesn't fit its copies, and returns its service and ending unwritten.
simd fn Speller.write_usual(
  self,
  tokens: [u32],
  edit levels: [Level],
  edit text: [u8],
  edit at: Position,
) -> (u32, Int)? {
  (callees, heads, sizes) = (@callees, @heads[..], @sizes[..@heads.size])
  last_start = text.size - head_bytes - ending_bytes
  var depth = Int(at.depth), size = at.size
  for left in reverse 0..at.left {
    edit here_and_below = levels[depth..depth + 2]
    Level { token, next, resume } = here_and_below[0]
    here_and_below[0].token = tokens[next]
    tokens.prefetch(Int(next) + 32)
    below = depth + 1
    after = if token & rows.last != 0 { resume } else { depth }
    here_and_below[0].next = next + 1
    here_and_below[1].resume = after
    depth = if token & rows.inner != 0 { below } else { after }

    ending = (below - depth) * per_depth + (token & rows.failed) + Int(depth == 0) * ends_tree
    service = callees.get(token >> rows.flag_bits)?.service else fail Unreadable.inconsistent
    if sizes[service] > head_bytes or not (0 <= ending < short_endings.size) or size > last_start {
      at = Position { left, depth: u32(depth), size }
      return (service, ending)
    }

    text[size..size + head_bytes].copy_from(heads[service])
    size += sizes[service]
    text[size..size + ending_bytes].copy_from(short_endings[ending])
    size += short_endings[ending][ending_bytes - 1]
  }

  at.size = size
  none
}

fn put(bytes: [u8], edit text: List<u8>, at: Size) -> Size {
  end = at + bytes.size
  if end + head_bytes + ending_bytes > text.size { text.grow_to(end + 4096, 0) }
  text[at..end].copy_from(bytes)
  end
}
