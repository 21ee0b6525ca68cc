// The positions from `start` up to, but not including, `end`.
pub data Span { start: Size, end: Size } where start <= end

pub fn Span.size(self) -> Size { @end - @start }

pub spec fn Span.has(self, at: Int) -> Bool { @start <= at < @end }

// Replaces each size with the sum of those before it.
pub fn sizes_to_starts(edit sizes: [Size]) {
  claim every at in 0..sizes.size { sizes[at] == (old sizes)[..at].sum() }

  var total: Size = 0
  for edit size in sizes { total += replace(edit size, total) }
}

// Cuts a span into pieces of this size, and a last one that may be shorter.
pub fn Span.pieces(self, size: Size) -> List<Span> {
  require size > 0
  claim result.size == @size().ceil_div(size)
  claim every n, piece in result {
    piece.start == @start + n * size and piece.end == min(piece.start + size, @end)
  }

  List.filled_by(@size().ceil_div(size), n => Span {
    start: @start + n * size,
    end: min(@start + (n + 1) * size, @end),
  })
}

// They're in order, and no two overlap or touch.
pub spec fn are_apart(spans: [Span]) -> Bool {
  every later in 0..spans.size {
    every earlier in 0..later { spans[earlier].end < spans[later].start }
  }
}

// Returns spans that have each of these spans' positions once, and no others.
pub fn union(spans: [Span]) -> List<Span> {
  claim every at: Size {
    result.any(span => span.has(at)) == spans.any(span => span.has(at))
  }

  claim are_apart(result)

  var sorted = spans.filter(span => span.size() > 0), whole = List<Span>()
  sorted.sort_by_int(span => span.start)
  for done, span in sorted {
    invariant every later in sorted[done..] { (whole.last()?.start else 0) <= later.start }
    invariant every at: Size {
      whole.any(one => one.has(at)) == sorted[..done].any(one => one.has(at))
    }

    if whole.last() is some(last) and span.start <= last.end {
      whole[whole.size - 1].end = max(last.end, span.end)
    } else {
      whole.push(span)
    }
  }

  whole
}
