import ../model
import ../fixtures { fleet, trees_of }
import ./tape
import ../graph
import ../rows

// Returns the graph, and each call's edge and flags.
fn contents(trees: Trees) -> (graph.Graph, List<(u32, u8)>) {
  var calls = List<(u32, u8)>(), open = List<u32>()
  for stretch in trees.tapes {
    var at: Size = 0
    while at < stretch.size {
      if open.is_empty() { open.push(rows.top) }
      (place, byte) = tape.next(stretch, edit at)
      edge = trees.legend.edges[open[open.size - 1]][place]
      calls.push((edge, byte & rows.flags))
      if byte & rows.last != 0 { open.pop() }
      if byte & rows.inner != 0 { open.push(trees.legend.graph.edges[edge].callee) }
    }
  }

  (trees.legend.graph, calls)
}

test "services and edges are numbered in sorted order" {
  (graph, calls) = contents(trees_of("b(c a!)\na(c)"))
  expect graph.names == ["", "a", "b", "c"]
  expect graph.edges.map(edge => "{edge.caller}{edge.callee}") == ["01", "21", "02", "13", "23"]
  expect calls == [(2, 3), (4, 0), (1, 5), (0, 3), (3, 1)]
  expect graph.edge_between(2, 3) == 4 and graph.edge_between(2, 2) is none
}

test "where a file is cut changes nothing" (steps: List<model.Step>, size: u8, has_ending: Bool) {
  text = model.written(model.grow(steps)) + if has_ending { "\n" } else { "db" }
  expect contents(trees_of(text, 1 + size % 32)) == contents(trees_of(text, text.size))
}

test "where a file is cut changes nothing, even in a line that's longer than a piece" {
  text = fleet(40, 100) + "a({"b".repeat(2 * piece_bytes)})\n" + fleet(40, 100)
  expect contents(trees_of(text, piece_bytes - 9)) == contents(trees_of(text, text.size))
}

test "the order in which cores reach the registry changes nothing" {
  text = fleet(20, 60)
  expected = contents(trees_of(text, text.size))
  simulate(() => { expect contents(trees_of(text, 80)) == expected })
}

test "the first bad line is reported, by its number in the whole file" {
  expect trees_of("a\n\nb(c)\n\n\nb(\na)", each(1..16)) fails BadLine { line: 6, column: 3, .. }
}
