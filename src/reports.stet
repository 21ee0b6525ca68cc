// The text that the commands print.
import unicode
import ./blame { has_enough_samples, likeliest_trouble, most_failures }
import ./v1/callers { breakdown }
import ./chains { Chain }
import ./v1/examples { trees_with }
import ./v1/rebuild
import ./v1/xbw { Index }
import ./tallies { Breakdown, Caller, Distance, Tally }

pub fn contents(index: Index) -> Text {
  trees = index.tree_count.with_noun("tree", "trees")
  calls = index.call_count().with_noun("call", "calls")
  services = index.names.size.with_noun("service", "services")
  "{trees}, {calls}, {services}\n"
}

pub fn count(index: Index, chain: Chain) -> Text {
  "{chain.written()}: {summary(index.tally(chain.find(index)))}\n"
}

// Each line has a tree's number, counting from 1, and the tree.
pub fn examples(index: Index, chain: Chain, limit: Size) -> Text {
  var out = ""
  for tree in trees_with(index, chain.find(index), limit) {
    out.add("{tree + 1}: {rebuild.line(index, tree)}")
  }

  out
}

// The callers that are named are chosen from them all, and not just the `limit` that are listed.
pub fn blame(
  index: Index,
  chain: Chain,
  distance: Distance,
  min_samples: Size,
  limit: Size,
) -> Text {
  split = breakdown(index, chain, distance)
  var out = count(index, chain)
  if split.callers.is_empty() and split.without_caller.count == 0 { return out }
  out.add("\n{caller_table(split, min_samples, limit)}\n")

  most = most_failures(split.callers).map(at => named(split.callers[at]))
  out.add("most failures: {most else "none, as no caller has any"}\n")

  trouble = likeliest_trouble(split.callers, min_samples).map(at => named(split.callers[at]))
  nobody = "none, as no caller with {min_samples} or more samples has a failure"
  out.add("likeliest trouble: {trouble else nobody}\n")
  out
}

// No name has parentheses, so the last two rows can't be taken for services.
fn caller_table(split: Breakdown, min_samples: Size, limit: Size) -> Text {
  var rows: List<List<Text>> = [["caller", "found", "failed", "rate"]]
  listed = split.callers.first_items(limit)
  for caller in listed {
    var row = table_row(caller.name, caller.tally)
    if not has_enough_samples(caller.tally, min_samples) { row.push("too few samples") }
    rows.push(row)
  }

  unlisted = split.callers[listed.size..]
  var rest = Tally {}
  for caller in unlisted { rest = rest.plus(caller.tally) }
  if rest.count > 0 { rows.push(table_row("({unlisted.size} more)", rest)) }
  if split.without_caller.count > 0 { rows.push(table_row("(no caller)", split.without_caller)) }
  unicode.format_table(rows, [:left, :right, :right, :right])
}

fn table_row(name: Str, tally: Tally) -> List<Text> {
  [name, "{tally.count}", "{tally.failures}", failure_rate(tally)]
}

fn named(caller: Caller) -> Text { "{caller.name}, with {summary(caller.tally)}" }

fn summary(tally: Tally) -> Text {
  if tally.count == 0 { return "0 found" }
  "{tally.count} found, {tally.failures} failed ({failure_rate(tally)})"
}

fn failure_rate(tally: Tally) -> Text {
  require tally.count > 0

  "{(100.0 * F64(tally.failures) / F64(tally.count)).to_fixed(2)}%"
}

expect summary(Tally { count: 3, failures: 2 }) == "3 found, 2 failed (66.67%)"
