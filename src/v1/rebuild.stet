// Writes trees back out of an index, in the form that syntax.stet describes.
import ./xbw { Index }
import ../span { Span }

// `children` are positions in the same list as this call.
type Call { label: u32, failed: Bool, children: Span }

// Returns a stretch of trees, one on each line. Trees count from 0.
pub fn lines(index: Index, trees: Span) -> Text {
  require trees.end <= index.tree_count

  calls = unpack(index, trees)
  var out = ""
  for root in 0..trees.size() {
    write_tree(calls, root, index.names, edit out)
    out.push('\n')
  }

  out
}

// Lists the trees' calls a depth at a time, starting with the roots. The lookups at one depth don't
// wait for each other, which makes this several times faster than following one call at a time.
fn unpack(index: Index, trees: Span) -> List<Call> {
  var calls = List<Call>(), rows: List<Size> = List.filled_by(trees.size(), at => trees.start + at)
  while not rows.is_empty() {
    nodes = index.labels.to_sorted(rows)
    child_rows = nodes.map(node => index.children_of(node.at))
    next_depth = calls.size + nodes.size
    rows.clear()
    for at, node in nodes {
      start = next_depth + rows.size
      for row in child_rows[at].start..child_rows[at].end { rows.push(row) }
      children = Span { start, end: next_depth + rows.size }
      calls.push(Call { label: node.label, failed: index.failed.get(node.at), children })
    }
  }

  calls
}

fn write_tree(calls: [Call], root: Size, names: [Text], edit out: Text) {
  // The calls that are left to write at this depth, and at each one above it.
  var left = Span { start: root, end: root + 1 }, above = List<Span>()
  loop {
    call = calls[left.start]
    left.start += 1
    out.add(names[call.label])
    if call.failed { out.push('!') }
    if call.children.size() > 0 {
      above.push(replace(edit left, call.children))
      out.push('(')
      continue
    }

    while left.size() == 0 {
      left = above.pop() else return
      out.push(')')
    }

    out.push(' ')
  }
}

pub fn line(index: Index, tree: Size) -> Text { lines(index, Span { start: tree, end: tree + 1 }) }
