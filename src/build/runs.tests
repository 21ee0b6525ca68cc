import ../model
import ../fixtures { fleet, trees_of }
import ../v1/forest
import ./input

// Returns the calls that each path made, in order.
fn calls_by_path(text: Str, shares: Size) -> Map<Text, List<Text>> {
  input.Trees { legend, tapes } = trees_of(text)
  (runs, graph) = (gather(tapes, legend, shares), legend.graph)
  var found = Map<Text, List<Text>>()
  for run, path in runs.paths {
    caller = if run == 0 { rows.top } else { graph.edges[path.edge].callee }
    name = if run == 0 { "" } else { "{found.key_at(path.above)}/{graph.names[caller]}" }
    expect not found.has(name)
    var all = List<u8>()
    runs.copy_bytes(u32(run), 0, runs.byte_size(u32(run)), edit all)
    found[name] = all.chunks(graph.row_width(caller)).map(bytes => {
      row = bytes.load_le64_padded()
      callee = graph.edges[legend.edges[caller][Int(row >> rows.flag_bits)]].callee
      graph.names[callee] + if row & rows.failed != 0 { "!" } else { "" }
    })
  }

  found
}

fn plain_calls_by_path(text: Str) -> Map<Text, List<Text>> {
  trees = forest.parse(text)
  var found = Map<Text, List<Text>>.of_pairs([("", [])])
  for at, path in trees.paths_above() {
    found.get_or_insert(path, []).push(trees.calls[at].written())
  }

  found
}

test "each run has its path's calls in order, whatever the trunk" (
  steps: List<model.Step>,
  shares: u8,
) {
  text = model.written(model.grow(steps))
  expect calls_by_path(text, shares % 16) == plain_calls_by_path(text)
}

test "each run has its path's calls where places take prefixes, and rows are wide" {
  text = fleet(each(20, 200), 2000)
  expect calls_by_path(text, each(0, 24, 500)) == plain_calls_by_path(text)
}

test "each run has its path's calls in a tree that's deeper than the trunk can be" {
  text = "a(".repeat(200) + "a!" + " b)".repeat(200)
  expect calls_by_path(text, 24) == plain_calls_by_path(text)
}
