// Writes trees back out of an index, in the form that forest.stet reads.
import ./wavelet { Span }
import ./xbw { Index }

// Adds one tree to `out`, with no line ending. Trees count from 0.
pub fn write_tree(index: Index, tree: Size, edit out: Text) {
  require tree < index.tree_count

  // The rows that are left to write here, and at each level above. A tree's number is its root's
  // row.
  var rows = Span { start: tree, end: tree + 1 }, above = List<Span>()
  loop {
    call = index.labels.to_sorted(rows.start)
    rows.start += 1
    out.add(index.names[call.label])
    if index.failed.get(call.at) { out.push('!') }

    children = index.children(Span { start: call.at, end: call.at + 1 })
    if children.size() > 0 {
      above.push(replace(edit rows, children))
      out.push('(')
      continue
    }

    while rows.size() == 0 {
      rows = above.pop() else return
      out.push(')')
    }

    out.push(' ')
  }
}

// Returns a stretch of trees, one on each line.
pub fn lines(index: Index, trees: Span) -> Text {
  var out = ""
  for tree in trees.start..trees.end {
    write_tree(index, tree, edit out)
    out.push('\n')
  }

  out
}
