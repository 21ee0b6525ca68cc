// Every row of an index in memory, with its failure, for a reader that wants them all.
import io
import parallel
import ../format { Unreadable }
import ../index/catalog { Catalog }
import ../index/planes { Layout, block_rows }
import ../index/search { Searcher }
import ../index/source { Source }
import ../rows
import ../span { Span }

// This many bytes can be read at once from any row.
pub const padding = 8

// `starts` has where each service's shelf is in `bytes`.
pub data Unpacked { bytes: List<u8>, starts: List<Size> }

const rows_per_piece = 1 << 16
const pieces_per_read = 64

type Piece { layout: Layout, packed: Span, unpacked: Span }

// `fill(at, buffer)` reads part of the file. The failures are left to `mark_failures`.
pub fn read(catalog: Catalog, fill: fn(Size, edit [u8]) fails Unreadable | io.Error) -> Unpacked {
  var pieces = List<Piece>(), starts = List<Size>(), size: Size = 0
  for shelf in catalog.shelves {
    starts.push(size)
    for rows in Span { start: 0, end: shelf.rows.size().round_up(block_rows) }.pieces(
      rows_per_piece
    ) {
      layout = shelf.layout
      packed = Span {
        start: shelf.at + layout.byte_size(rows.start),
        end: shelf.at + layout.byte_size(rows.end),
      }

      unpacked = Span { start: size, end: size + rows.size() * layout.row_width() }
      pieces.push(Piece { layout, packed, unpacked })
      size = unpacked.end
    }
  }

  var bytes = List.filled(size + padding, u8(0)), buffer = List<u8>()
  for batch in pieces.chunks(pieces_per_read) {
    (start, end) = (batch[0].packed.start, batch[batch.size - 1].packed.end)
    buffer.grow_to(end - start, 0)
    fill(start, edit buffer[..end - start])

    var bounds: List<Int> = [batch[0].unpacked.start]
    for piece in batch { bounds.push(piece.unpacked.end) }
    parallel.parts(edit bytes, bounds, (at, edit part) => {
      batch[at].layout.unpack(
        buffer[batch[at].packed.start - start..batch[at].packed.end - start],
        edit part,
      )
    })
  }

  Unpacked { bytes, starts }
}

pub fn Unpacked.mark_failures<S: Source>(edit self, edit searcher: Searcher<S>) {
  catalog = searcher.catalog
  for number, edge in catalog.graph.edges {
    shelf = catalog.shelves[edge.caller]
    for row in searcher.all_failed_rows(u32(number)) {
      if row >= shelf.rows.size() { fail Unreadable.inconsistent }
      @bytes[@starts[edge.caller] + row * shelf.layout.row_width()] |= rows.failed
    }
  }
}
