// Writes a batch of trees as text, in the form that syntax.stet describes.
import hint
import ../format { Unreadable }
import ../graph { Graph }
import ../rows { top }
import ./stages { Batch }

const head_bytes = 32

// What it takes to read a service's rows: where its callees start, and how wide the rows are.
type Caller { first_callee: u32 = 0, width: u32 = 1 }

// `head` is the start of the name.
type Service { head: [u8; head_bytes], name_size: Size, as_caller: Caller }

pub type Speller { names: [Text], services: List<Service>, callees: List<u32> }

pub fn Speller.new(graph: Graph) -> Speller {
  var services = List<Service>(), callees = List<u32>()
  for number, name in graph.names {
    var head = [u8(0); head_bytes]
    head.first_items(name.size).copy_from(name.bytes.first_items(head_bytes))
    as_caller = Caller { first_callee: u32(callees.size), width: u32(graph.row_width(u32(number))) }
    services.push(Service { head, name_size: name.size, as_caller })
    for edge in graph.edges_from(u32(number)) { callees.push(graph.edges[edge].callee) }
  }

  Speller { names: graph.names, services, callees }
}

// One depth of the batch. `resume` is the depth to go back to after its present group.
type Level { next_row: Size, caller: Caller = Caller {}, resume: Size = 0 }

// Writes over the start of `out`, which grows if it has to, and returns how much of it was used.
pub simd fn Speller.write(self, batch: Batch, edit out: List<u8>) -> Size {
  var levels = batch.depth_starts.map(next_row => Level { next_row })
  var depth: Size = 0
  var size: Size = 0
  levels[0].caller = @services[top].as_caller
  (all_rows, root_bytes) = (batch.rows[..], batch.depth_starts[1])
  while (depth > 0) | (levels[0].next_row < root_bytes) {
    Level { next_row, caller, resume } = levels[depth]
    levels[depth].next_row = next_row + caller.width
    var row = Int(all_rows[next_row])
    if caller.width > 1 {
      hint.cold_path()
      row = Int(all_rows[next_row..][..caller.width].load_le64_padded())
    }

    number = @callees.get(Int(caller.first_callee) + (row >> rows.flag_bits))
      else fail Unreadable.inconsistent
    service = @services[number]
    after = if row & rows.last != 0 { resume } else { depth }
    levels[depth + 1].caller = service.as_caller
    levels[depth + 1].resume = after
    next_depth = if row & rows.inner != 0 { depth + 1 } else { after }
    closed = max(depth - next_depth, 0)
    depth = next_depth

    name_end = size + service.name_size
    if name_end + closed + head_bytes > out.size {
      hint.cold_path()
      out.grow_to((name_end + closed + head_bytes) * 5 / 4, 0)
    }

    // Each of these writes more than it may need, and the next writes over what's spare.
    out[size..size + head_bytes].copy_from(service.head)
    out[name_end] = '!'
    marked_end = name_end + row / rows.failed % 2
    out.store_le64(marked_end, 0x2929_2929_2929_2929)
    if (service.name_size > head_bytes) | (closed > 8) {
      hint.cold_path()
      out[size..name_end].copy_from(@names[number])
      out[marked_end..marked_end + closed].fill(')')
    }

    out[marked_end + closed] = if depth == 0 {
      '\n'
    } else if row & rows.inner != 0 {
      '('
    } else {
      ' '
    }

    size = marked_end + closed + 1
  }

  size
}
