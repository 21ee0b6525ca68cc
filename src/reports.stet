// The text that the commands print.
import unicode
import ./blame { has_enough_samples, likeliest_trouble, most_failures }
import ./chains { Chain }
import ./tallies { Breakdown, Caller, Tally }

pub fn contents(tree_count: Size, call_count: Size, service_count: Size) -> Text {
  trees = tree_count.with_noun("tree", "trees")
  calls = call_count.with_noun("call", "calls")
  services = service_count.with_noun("service", "services")
  "{trees}, {calls}, {services}\n"
}

pub fn count(chain: Chain, tally: Tally) -> Text { "{chain.written()}: {summary(tally)}\n" }

// Each line has a tree's number, counting from 1, and the tree.
pub fn examples(trees: [Size], lines: [Text]) -> Text {
  var out = ""
  for at, tree in trees { out.add("{tree + 1}: {lines[at]}") }
  out
}

// The callers that are named are chosen from them all, and not just the `limit` that are listed.
pub fn blame(chain: Chain, split: Breakdown, min_samples: Size, limit: Size) -> Text {
  var total = split.without_caller
  for caller in split.callers { total = total.plus(caller.tally) }

  var out = count(chain, total)
  if total.count == 0 { return out }
  out.add("\n{caller_table(split, min_samples, limit)}\n")

  most = most_failures(split.callers).map(at => named(split.callers[at]))
  out.add("most failures: {most else "none, as no caller has any"}\n")

  trouble = likeliest_trouble(split.callers, min_samples).map(at => named(split.callers[at]))
  nobody = "none, as no caller with {min_samples} or more samples has a failure"
  out.add("likeliest trouble: {trouble else nobody}\n")
  out
}

// No name has parentheses, so the last two rows can't be taken for services.
fn caller_table(split: Breakdown, min_samples: Size, limit: Size) -> Text {
  var rows: List<List<Text>> = [["caller", "found", "failed", "rate"]]
  listed = split.callers.first_items(limit)
  for caller in listed {
    var row = table_row(caller.name, caller.tally)
    if not has_enough_samples(caller.tally, min_samples) { row.push("too few samples") }
    rows.push(row)
  }

  unlisted = split.callers[listed.size..]
  var rest = Tally {}
  for caller in unlisted { rest = rest.plus(caller.tally) }
  if rest.count > 0 { rows.push(table_row("({unlisted.size} more)", rest)) }
  if split.without_caller.count > 0 { rows.push(table_row("(no caller)", split.without_caller)) }
  unicode.format_table(rows, [:left, :right, :right, :right])
}

fn table_row(name: Str, tally: Tally) -> List<Text> {
  [name, "{tally.count}", "{tally.failures}", failure_rate(tally)]
}

fn named(caller: Caller) -> Text { "{caller.name}, with {summary(caller.tally)}" }

pub fn summary(tally: Tally) -> Text {
  if tally.count == 0 { return "0 found" }
  "{tally.count} found, {tally.failures} failed ({failure_rate(tally)})"
}

fn failure_rate(tally: Tally) -> Text {
  require tally.count > 0

  "{(100.0 * F64(tally.failures) / F64(tally.count)).to_fixed(2)}%"
}

expect summary(Tally { count: 3, failures: 2 }) == "3 found, 2 failed (66.67%)"
