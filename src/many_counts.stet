// Counts a chain on each line of a text, for a caller that has a great many.
import ./chains { BadChain, Chain }
import ./graph { Graph }
import ./index/search { Searcher }
import ./index/source { InMemory }
import ./reports
import ./syntax { separators }
import ./tallies { Tally }

// `unknown` has each name to warn of, and where its chain's answer starts in `text`. Lines are only
// counted as far as the first bad one.
pub data Answers {
  text: List<u8> = [],
  unknown: List<(Size, Text)> = [],
  line_count: Size = 0,
  bad_line: BadChain? = none,
}

// `answer` returns a chain's tally, and the first name in it that no tree has.
pub fn answer_plainly<E>(lines: [u8], answer: fn(Chain) -> (Tally, Text?) fails E) -> Answers {
  var answers = Answers {}
  for line in lines.lines() {
    if not answers.add_line(line, answer) { break }
  }

  answers
}

// Returns false if the line is bad.
fn Answers.add_line<E>(edit self, line: [u8], answer: fn(Chain) -> (Tally, Text?) fails E) -> Bool {
  @line_count += 1
  if line.trim().is_empty() { return true }
  chain = chains.parse(line) catch e {
    @bad_line = e
    return false
  }

  (tally, unknown) = answer(chain)
  if unknown is some(name) { @unknown.push((@text.size, name)) }
  @text.extend(reports.count(chain, tally))
  true
}

pub type Directory { services: Map<List<u8>, u32> }

pub fn Directory.new(graph: Graph) -> Directory {
  var services = Map<List<u8>, u32>()
  for service in 1..graph.names.size { services[graph.names[service].bytes] = u32(service) }
  Directory { services }
}

pub fn Directory.answer(self, lines: [u8], edit searcher: Searcher<InMemory>) -> Answers {
  var answers = Answers {}, chain = List<u32>()
  answers.text.reserve(2 * lines.size)
  for line in lines.lines() {
    if not @read_chain(line, edit chain) {
      if answers.add_line(line, named => (Tally {}, @unknown_name(named))) { continue }
      break
    }

    answers.line_count += 1
    for service in chain {
      answers.text.extend(searcher.catalog.graph.names[service])
      answers.text.push(' ')
    }

    answers.text.pop()
    add_summary(searcher.tally(searcher.find(chain)), edit answers.text)
  }

  answers
}

// Returns false unless the line is one or more services that the index has.
fn Directory.read_chain(self, line: [u8], edit chain: List<u32>) -> Bool {
  chain.clear()
  var at = line.skip(0, separators)
  while at < line.size {
    end = at + line[at..].find_in_or_end(separators)
    chain.push(@services.get(line[at..end]) else return false)
    at = line.skip(end, separators)
  }

  not chain.is_empty()
}

fn Directory.unknown_name(self, chain: Chain) -> Text? {
  copy try chain.names.first_where(name => not @services.has(name.bytes))
}

// Adds what `reports.count` puts after the chain. That rounds a float, whose error can only matter
// if the rate is exactly halfway between two hundredths, or the count is enormous.
fn add_summary(tally: Tally, edit out: List<u8>) {
  Tally { count, failures } = tally
  if count == 0 { return out.extend(": 0 found\n") }
  if count > 1 << 32 or (20_000 * failures + count) % (2 * count) == 0 {
    return out.extend(": {reports.summary(tally)}\n")
  }

  hundredths = (20_000 * failures + count) / (2 * count)
  out.extend(": ")
  out.extend_number(count, 10)
  out.extend(" found, ")
  out.extend_number(failures, 10)
  out.extend(" failed (")
  out.extend_number(hundredths / 100, 10)
  out.extend(['.', '0' + u8(hundredths / 10 % 10), '0' + u8(hundredths % 10), '%', ')', '\n'])
}
