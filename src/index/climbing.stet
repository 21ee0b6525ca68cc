// The steps that a census takes in the transform.
part of search

import ../census { Climbable }

pub Searcher<S: Source> is Climbable {
  fn tree_count(self) -> Size { @catalog.tree_count() }

  fn call_count(self) -> Size { @catalog.call_count() }

  fn call_at(edit self, node: Size) -> Call { @call_at_node(@edge_of(node), node) }

  fn tree_at(self, call: Call) -> Size? {
    if call.caller == top { call.row } else { none }
  }

  fn caller_of(edit self, call: Call) -> Call { @parent(call) }

  // Follows the end of the highest call's row down the path.
  fn end_of_repeats(edit self, node: Size, path: [Call]) -> Size {
    catalog = @catalog
    var end = path[path.size - 1].row + 1
    for at in reverse 1..path.size {
      callee = path[at - 1].caller
      edge = catalog.graph.edge_between(path[at].caller, callee) else panic("it was climbed")
      kind = Kind.inner_call(catalog.graph.places[edge])
      inner = @rank_along(edge, kind, catalog.columns.inner_before, end)
      end = @first_of_group(callee, catalog.tree_count() + inner).row
    }

    edge = @edge_of(node)
    @rank_along(edge, :call(catalog.graph.places[edge]), catalog.columns.nodes_before, end)
  }
}

fn Searcher.edge_of<S: Source>(edit self, node: Size) -> u32 {
  @edge_with(@catalog.columns.nodes_before, Span { start: 0, end: @catalog.graph.edges.size }, node)
}

// The inverse of `select_along`. The row may be the end of its shelf.
simd fn Searcher.rank_along<S: Source>(
  edit self,
  edge: u32,
  kind: Kind,
  totals: Column,
  row: Size,
) -> Size {
  @rank(@catalog.shelf_of(edge), kind, row, totals, @subtotal_for(edge, row))
}
