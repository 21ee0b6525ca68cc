import random
import ../model
import ../fixtures { each_large_forest, indexed, plain_index_of }
import ../v1/callers as plain_callers
import ./source { InMemory }

fn check_against_plain(text: Str, runs_per_job: Size) {
  (index, plain) = (indexed(text), plain_index_of(text))
  var searcher = index.searcher()
  for chain in index.chains(2) {
    named = index.named(chain)
    jobs = jobs_for(searcher.find(chain), runs_per_job)
    for distance in [1, 2, 4, 6, 1 << 56] {
      (steps, expected) = (chain.size - 2 + distance, plain_callers.split(plain, named, distance))
      for ancestry in [Ancestry.climb(steps), :listed(every_ancestor(edit searcher, steps))] {
        merged = merge(jobs.map(job => split(edit searcher, job, ancestry)), index.catalog)
        expect merged.breakdown == expected.breakdown
        expect merged.nodes.map(joined) == expected.nodes.map(joined)
      }
    }
  }
}

// The two formats cut a caller's nodes at different places.
fn joined(stretches: List<Span>) -> List<Span> {
  var whole = List<Span>()
  for nodes in stretches {
    if whole.last()?.end == nodes.start {
      whole[whole.size - 1].end = nodes.end
    } else {
      whole.push(nodes)
    }
  }

  whole
}

test "each caller's tally and nodes are the plain index's" (
  steps: List<model.Step>,
  runs_per_job: u8,
) {
  check_against_plain(model.written(model.grow(steps)), 1 + runs_per_job % 8)
}

test "each caller's tally and nodes are the plain index's in large forests" {
  check_against_plain(each_large_forest(), 100)
}

test "the callers are the plain index's where only a few of a service's many runs have the call" {
  lines = List.filled_by(200, n => "r{n}(a({if n % 70 == 3 { "b! b" } else { "c" }}))\n")
  check_against_plain(lines.join(""), 200)
}

type Counting { memory: InMemory, loads: Int = 0 }

Counting is Source {
  spec fn holds(self, file: [u8]) -> Bool { @memory.holds(file) }

  spec fn has_loaded(self, at: Int, size: Int) -> Bool { @memory.has_loaded(at, size) }

  fn load(edit self, at: Int, size: Size) fails Unreadable {
    @loads += 1
    @memory.load(at, size)
  }

  fn loaded(self, at: Int, size: Size) -> [u8] { @memory.loaded(at, size) }

  fn word_at_hand(self, _at: Int) -> u64? { none }

  fn prefetch(self, _at: Int) {}
}

type FewServices = Int where 1 <= it <= 8

// Any load may have to read the file.
test "the loads are in proportion to the calls, however deep the trees and far the caller" (
  service_count: FewServices,
  seed: u8,
) {
  var rng = random.new(seed), text = ""
  depth = each(5, 50, 3000)
  for _ in 0..3000 / depth {
    for _ in 0..depth { text.add("s{rng.below(service_count)}(db ") }
    text.add("{")".repeat(depth)}\n")
  }

  index = indexed(text)
  for chain in index.chains(1) {
    for steps in [0, 1, 2, 7, 40, 2500, 1 << 56] {
      var searcher = Searcher {
        catalog: index.catalog,
        source: Counting { memory: index.searcher().source },
      }

      found = searcher.find(chain)
      ancestry = ancestry_for(edit searcher, found, steps)
      for job in jobs_for(found, 500) { _ = split(edit searcher, job, ancestry) }
      expect searcher.source.loads <= 20 * index.catalog.call_count()
    }
  }
}
