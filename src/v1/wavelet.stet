// A wavelet matrix: a list of labels that takes only as many bits for each as the labels need, and
// can say where any of them would go if the list were stably sorted.
//
// It's the record of a radix sort, one bit at a time, lowest bit first. Level k holds bit k of each
// label, in the order that sorting by the lower bits leaves them. So a position is followed into
// sorted order by one rank for each level, and back out by one select.
import ./bits { Bits }
import ../span { Span }

const lookahead = 16

// A label, and its position in either the original order or the sorted one.
pub data Placed { label: u32, at: Size }

pub type Wavelet { pub readonly levels: List<Bits>, zeros: List<Size> }

// How many levels it takes to tell `label_count` labels apart.
pub fn level_count(label_count: Size) -> Size { u64(max(label_count - 1, 0)).bit_width() }

pub fn Wavelet.new(take levels: List<Bits>) -> Wavelet {
  zeros: List<Size> = levels.map(level => level.size - level.rank(level.size))
  Wavelet { levels, zeros }
}

// Returns where sorting puts the copies of `label` that are in `span`. They end up side by side.
pub simd fn Wavelet.sorted_span(self, label: u32, span: Span) -> Span {
  var start = span.start, end = span.end
  for level in 0..@levels.size {
    bit = (label >> level) & 1 == 1
    start = @step_down(level, bit, start)
    end = @step_down(level, bit, end)
  }

  Span { start, end }
}

// Returns each label that's in the span, with its `sorted_span`.
pub simd fn Wavelet.sorted_spans(self, span: Span) -> List<(u32, Span)> {
  var found = List<(u32, Span)>()
  if span.size() > 0 { found.push((0, span)) }
  for level in 0..@levels.size {
    for (label, part) in found.take() {
      for bit in [false, true] {
        (start, end) = (@step_down(level, bit, part.start), @step_down(level, bit, part.end))
        if start < end {
          found.push((label | (u32(bit) << level), Span { start, end }))
        }
      }
    }
  }

  found
}

// Returns the label at each of these positions, and where sorting puts it. They go through a level
// together, so that their cache misses overlap.
pub simd fn Wavelet.to_sorted(self, positions: [Size]) -> List<Placed> {
  var placed = positions.map(at => Placed { label: 0, at })
  for level, row in @levels {
    for i in 0..placed.size {
      if i + lookahead < placed.size { row.prefetch(placed[i + lookahead].at) }
      Placed { label, at } = placed[i]
      bit = row.get(at)
      placed[i] = Placed { label: label | (u32(bit) << level), at: @step_down(level, bit, at) }
    }
  }

  placed
}

// Returns the label that sorting puts at `at`, and where it came from.
pub simd fn Wavelet.from_sorted(self, at: Size) -> Placed {
  var label = u32(0), position = at
  for level, row in reverse @levels {
    bit = position >= @zeros[level]
    label |= u32(bit) << level
    position = row.select(bit, if bit { position - @zeros[level] } else { position })
  }

  Placed { label, at: position }
}

// One pass of the sort, which moves a level's zeros in front of its ones.
inline fn Wavelet.step_down(self, level: Size, bit: Bool, at: Size) -> Size {
  ones = @levels[level].rank(at)
  if bit { @zeros[level] + ones } else { at - ones }
}
