// The text that the commands print.
import unicode
import ./blame {
  has_most_failures, is_likeliest_trouble, is_settled, is_suspect, likeliest_trouble, most_failures,
}
import ./chains { Chain }
import ./filters { Filter }
import ./leads { Leads, excess_in_tenths, is_lead, may_lead }
import ./tallies { Breakdown, Caller, Example, Tally, failed_by, found_by, total_of }

pub fn contents(tree_count: Size, call_count: Size, service_count: Size) -> Text {
  trees = tree_count.with_noun("tree", "trees")
  calls = call_count.with_noun("call", "calls")
  services = service_count.with_noun("service", "services")
  "{trees}, {calls}, {services}\n"
}

pub fn count(chain: Chain, filter: Filter, tally: Tally) -> Text {
  "{chain.written()}{filter.written()}: {summary(tally)}\n"
}

// Each line has a tree's number, counting from 1, and the tree.
pub fn examples(found: [Example]) -> Text {
  claim result.bytes == found.flat_map(example => "{example.tree + 1}: {example.line}".bytes)

  var out = ""
  for example in found { out.add("{example.tree + 1}: {example.line}") }
  out
}

// The callers that are named are chosen from them all, and not just the `limit` that are listed.
pub fn blame(
  chain: Chain,
  filter: Filter,
  split: Breakdown,
  min_samples: Size,
  limit: Size,
) -> Text {
  proved require is_settled(split.callers, min_samples)
  spec first_line = count(chain, filter, split.total())
  claim if split.total().count == 0 {
    result == first_line
  } else {
    result
      == first_line
        + "\n"
        + caller_table(split, min_samples, limit)
        + "\n"
        + most_failures_line(split.callers)
        + trouble_line(split.callers, min_samples)
  }

  total = split.total()
  var out = count(chain, filter, total)
  if total.count == 0 { return out }
  out.add("\n{caller_table(split, min_samples, limit)}\n")
  out.add(most_failures_line(split.callers))
  out.add(trouble_line(split.callers, min_samples))
  out
}

fn most_failures_line(callers: [Caller]) -> Text {
  claim if callers.any(caller => caller.tally.failures > 0) {
    any at, caller in callers {
      has_most_failures(callers, at)
        and result == "most failures: {caller.name}, with {summary(caller.tally)}\n"
    }
  } else {
    result == "most failures: none, as no caller has any\n"
  }

  at = most_failures(callers) else return "most failures: none, as no caller has any\n"
  "most failures: {named(callers[at])}\n"
}

fn trouble_line(callers: [Caller], min_samples: Size) -> Text {
  proved require is_settled(callers, min_samples)
  claim if callers.any(caller => is_suspect(caller, min_samples)) {
    any at, caller in callers {
      is_likeliest_trouble(callers, at, min_samples)
        and result == "likeliest trouble: {caller.name}, with {summary(caller.tally)}\n"
    }
  } else {
    result
      == "likeliest trouble: none, as no caller with {min_samples} or more samples has a failure\n"
  }

  nobody = "none, as no caller with {min_samples} or more samples has a failure"
  trouble = likeliest_trouble(callers, min_samples).map(at => named(callers[at]))
  "likeliest trouble: {trouble else nobody}\n"
}

fn caller_table(split: Breakdown, min_samples: Size, limit: Size) -> Text {
  var rows: List<List<Text>> = [["caller", "found", "failed", "rate"]]
  for entry in table_entries(split, limit) {
    rows.push(table_row(entry.name, entry.tally) + mark(entry, min_samples))
  }

  unicode.format_table(rows, [:left, :right, :right, :right])
}

// No name has parentheses, so the last two can't be taken for services.
fn table_entries(split: Breakdown, limit: Size) -> List<Caller> {
  claim split.callers.first_items(limit).is_prefix_of(result)

  // However few callers are listed, no occurrence is left out or shown twice.
  claim found_by(result) == found_by(split.callers) + split.without_caller.count
  claim failed_by(result) == failed_by(split.callers) + split.without_caller.failures

  var entries = split.callers.first_items(limit).list()
  unlisted = split.callers[entries.size..]
  rest = total_of(unlisted)
  if rest.count > 0 {
    entries.push(Caller { name: "({unlisted.size} more)", tally: rest })
  }

  if split.without_caller.count > 0 {
    entries.push(Caller { name: "(no caller)", tally: split.without_caller })
  }

  entries
}

pub fn upstream(chain: Chain, filter: Filter, leads: Leads) -> Text {
  claim result.starts_with(count(chain, filter, leads.total))
  claim leads.total.count == 0 or result.ends_with(lead_line(leads))

  first_line = count(chain, filter, leads.total)
  if leads.total.count == 0 { return first_line }
  "{first_line}\n{service_table(leads)}\n{lead_line(leads)}"
}

fn lead_line(leads: Leads) -> Text {
  claim match leads.services.find_where(
    service => may_lead(service, leads.total, leads.min_samples)
  ) {
    some(at) => is_lead(leads.services[at], leads.total, leads.min_samples)
      and result
        == "best lead: {leads.services[at].name}, with {summary(leads.services[at].tally)}\n"
    none => result == "best lead: none\n"
  }

  at = leads.best else return "best lead: none\n"
  "best lead: {named(leads.services[at])}\n"
}

fn service_table(leads: Leads) -> Text {
  listed = leads.services.first_items(leads.listed)
  var rows: List<List<Text>> = [["service", "found", "failed", "rate", "elsewhere", "excess"]]
  for service in listed {
    elsewhere = leads.total.minus(service.tally)
    var row = table_row(service.name, service.tally)
    row.push(if elsewhere.count == 0 { "-" } else { failure_rate(elsewhere) })
    row.push(excess(service.tally, leads.total))
    rows.push(row + mark(service, leads.min_samples))
  }

  var out = unicode.format_table(rows, [:left, :right, :right, :right, :right, :right])
  if listed.size < leads.services.size { out.add("({leads.services.size - listed.size} more)\n") }
  out
}

fn excess(tally: Tally, total: Tally) -> Text {
  tenths = excess_in_tenths(tally, total)
  "{if tenths < 0 { "-" } else { "" }}{tenths.abs() / 10}.{tenths.abs() % 10}"
}

expect excess(Tally { count: 1, failures: 1 }, Tally { count: 20, failures: 17 }) == "0.2"
expect excess(Tally { count: 1 }, Tally { count: 4, failures: 1 }) == "-0.3"
expect excess(Tally { count: 1 }, Tally { count: 20, failures: 1 }) == "-0.1"
expect excess(Tally { count: 1 }, Tally { count: 21, failures: 1 }) == "0.0"

// Returns the cell that ends a row with too few samples, or no cells.
fn mark(entry: Caller, min_samples: Size) -> List<Text> {
  if entry.samples is some(samples) and samples < min_samples {
    ["too few samples ({samples} {if samples == 1 { "tree" } else { "trees" }})"]
  } else {
    []
  }
}

fn table_row(name: Str, tally: Tally) -> List<Text> {
  [name, "{tally.count}", "{tally.failures}", failure_rate(tally)]
}

fn named(caller: Caller) -> Text { "{caller.name}, with {summary(caller.tally)}" }

pub fn summary(tally: Tally) -> Text {
  claim result.starts_with("{tally.count} found")
  claim tally.count == 0 or result.starts_with("{tally.count} found, {tally.failures} failed (")

  if tally.count == 0 { return "0 found" }
  "{tally.count} found, {tally.failures} failed ({failure_rate(tally)})"
}

fn failure_rate(tally: Tally) -> Text {
  require tally.count > 0

  "{(100.0 * F64(tally.failures) / F64(tally.count)).to_fixed(2)}%"
}

expect summary(Tally { count: 3, failures: 2 }) == "3 found, 2 failed (66.67%)"
