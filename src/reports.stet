// The text that the commands print.
import ./chains { Chain }
import ./examples { trees_with }
import ./rebuild
import ./xbw { Index, Tally }

pub fn contents(index: Index) -> Text {
  trees = index.tree_count.with_noun("tree", "trees")
  calls = index.call_count().with_noun("call", "calls")
  services = index.names.size.with_noun("service", "services")
  "{trees}, {calls}, {services}\n"
}

pub fn count(index: Index, chain: Chain) -> Text {
  "{chain.written()}: {summary(index.tally(chain.find(index)))}\n"
}

// Each line has a tree's number, counting from 1, and the tree.
pub fn examples(index: Index, chain: Chain, limit: Size) -> Text {
  var out = ""
  for tree in trees_with(index, chain.find(index), limit) {
    out.add("{tree + 1}: ")
    rebuild.write_tree(index, tree, edit out)
    out.push('\n')
  }

  out
}

fn summary(tally: Tally) -> Text {
  if tally.count == 0 { return "0 found" }
  "{tally.count} found, {tally.failures} failed ({failure_rate(tally)})"
}

fn failure_rate(tally: Tally) -> Text {
  require tally.count > 0

  "{(100.0 * F64(tally.failures) / F64(tally.count)).to_fixed(2)}%"
}

expect summary(Tally { count: 3, failures: 2 }) == "3 found, 2 failed (66.67%)"
