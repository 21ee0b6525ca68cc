// Counts a chain on each line of a text, for a caller that has a great many.
import ./chains { BadChain, Chain }
import ./filters { Filter }
import ./graph { Graph }
import ./index/runs
import ./index/search { Searcher }
import ./index/source { InMemory }
import ./reports
import ./rows { top }
import ./sieves { Sieve }
import ./span { Span }
import ./syntax { separators }
import ./tallies { Tally }

// `unknown` has each name to warn of, and where its chain's answer starts in `text`. Lines are only
// counted as far as the first bad one.
pub data Answers {
  text: List<u8> = [],
  unknown: List<(Size, Text)> = [],
  line_count: Size = 0,
  bad_line: BadChain? = none,
}

// `answer` returns a chain's tally, and the first name in it that no tree has.
pub fn answer_plainly<E>(
  lines: [u8],
  filter: Filter,
  answer: fn(Chain) -> (Tally, Text?) fails E,
) -> Answers {
  var answers = Answers {}
  for line in lines.lines() {
    if not answers.add_line(line, filter, answer) { break }
  }

  answers
}

// Returns false if the line is bad.
fn Answers.add_line<E>(
  edit self,
  line: [u8],
  filter: Filter,
  answer: fn(Chain) -> (Tally, Text?) fails E,
) -> Bool {
  @line_count += 1
  if is_blank(line) { return true }
  chain = chains.parse(line) catch e {
    @bad_line = e
    return false
  }

  (tally, unknown) = answer(chain)
  if unknown is some(name) { @unknown.push((@text.size, name)) }
  @text.extend(reports.count(chain, filter, tally))
  true
}

// Neither test covers the other. A form feed, as at a page break, is white space but can't separate
// names. A comma, as in a spreadsheet's empty row, separates them but isn't white space.
fn is_blank(line: [u8]) -> Bool {
  line.trim().is_empty() or line.trim_chars(separators).is_empty()
}

pub type Directory { services: Map<List<u8>, u32> }
  claim every _, service in @services { service != top }

pub fn Directory.new(graph: Graph) -> Directory {
  var services = Map<List<u8>, u32>()
  for service in 1..graph.names.size { services[graph.names[service].bytes] = u32(service) }
  Directory { services }
}

// Enough chains to overlap their cache misses, and few enough to stay in the cache.
const lines_per_search = 512

pub fn Directory.answer(
  self,
  text: [u8],
  edit searcher: Searcher<InMemory>,
  sieve: Sieve? = none,
) -> Answers {
  filter = sieve?.filter else Filter {}
  (all_lines, options) = (text.lines(), filter.written())
  var answers = Answers {}
  answers.text.reserve(2 * text.size)

  // The more chains are sifted together, the more work they share.
  for lines in all_lines.chunks(if sieve is none { lines_per_search } else { all_lines.size + 1 }) {
    var services = List<u32>()
    spans = lines.map(line => @read_chain(line, edit services))
    known = spans.map(span => services[span.start..span.end])
    tallies = match sieve {
      none => searcher.tally_each(known)
      some(sifter) => runs.tally_each_kept(edit searcher, known, sifter)
    }

    for at, tally in tallies {
      if not known[at].is_empty() {
        answers.add_known(known[at], options, tally, searcher.catalog.graph.names)
      } else if not answers.add_line(lines[at], filter, named => (Tally {}, @unknown_name(named))) {
        return answers
      }
    }
  }

  answers
}

fn Answers.add_known(edit self, chain: [u32], options: Str, tally: Tally, names: [Text]) {
  @line_count += 1
  for service in chain {
    @text.extend(names[service])
    @text.push(' ')
  }

  @text.pop()
  @text.extend(options)
  add_summary(tally, edit @text)
}

// Adds a line's services to the list, and returns where they are. That's nowhere unless the index
// has them all.
fn Directory.read_chain(self, line: [u8], edit services: List<u32>) -> Span {
  claim services.has(top) == (old services).has(top)

  start = services.size
  var at = line.skip(0, separators)
  while at < line.size {
    end = at + line[at..].find_in_or_end(separators)
    services.push(@services.get(line[at..end]) else return Span { start, end: start })
    at = line.skip(end, separators)
  }

  Span { start, end: services.size }
}

fn Directory.unknown_name(self, chain: Chain) -> Text? {
  copy try chain.names.first_where(name => not @services.has(name.bytes))
}

// Adds what `reports.count` puts after the chain. That rounds a float, whose error can only matter
// if the rate is exactly halfway between two hundredths, or the count is enormous.
fn add_summary(tally: Tally, edit out: List<u8>) {
  Tally { count, failures } = tally
  if count == 0 { return out.extend(": 0 found\n") }
  if count > 1 << 32 or (20_000 * failures + count) % (2 * count) == 0 {
    return out.extend(": {reports.summary(tally)}\n")
  }

  hundredths = (20_000 * failures + count) / (2 * count)
  out.extend(": ")
  out.extend_number(count, 10)
  out.extend(" found, ")
  out.extend_number(failures, 10)
  out.extend(" failed (")
  out.extend_number(hundredths / 100, 10)
  out.extend(['.', '0' + u8(hundredths / 10 % 10), '0' + u8(hundredths % 10), '%', ')', '\n'])
}
