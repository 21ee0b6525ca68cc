// Trees for tests, and the program's own forms of them.
import random
import ./build/input { Trees }
import ./build/transform
import ./chains { Chain }
import ./filters { Filter, Term }
import ./index/catalog { Catalog }
import ./index/frame
import ./index/search { Searcher }
import ./index/source { InMemory }
import ./listing/limits { Limits }
import ./listing/listing { Listing }
import ./model
import ./v1/bits { bits_of }
import ./v1/forest
import ./v1/transform as plain_transform
import ./v1/xbw { Index }

pub fn trees_of(text: [u8], stretch_bytes: Size = 500) -> Trees {
  input.from_file(text.size, stretch_bytes, (at, edit buffer) => {
    buffer.copy_from(text[at..at + buffer.size])
  })
}

pub fn file_of(text: [u8], stretch_bytes: Size = 5000) -> List<u8> {
  var file = List<u8>()
  transform.of(trees_of(text, stretch_bytes)).write(piece => file.extend(piece))
  file
}

pub fn catalog_of(file: [u8]) -> Catalog {
  frame.read(file.size, (at, edit buffer) => buffer.copy_from(file[at..at + buffer.size]))
}

// An index in the present format, in memory.
pub data Loaded { file: List<u8>, catalog: Catalog }

pub fn loaded(take file: List<u8>) -> Loaded { Loaded { catalog: catalog_of(file), file } }

pub fn indexed(text: [u8]) -> Loaded { loaded(file_of(text)) }

pub fn Loaded.searcher(self) -> Searcher<InMemory> {
  Searcher { catalog: @catalog, source: InMemory { bytes: @file } }
}

pub fn Loaded.listing(self, limits: Limits = Limits {}) -> Listing {
  var searcher = @searcher()
  listing.read(
    edit searcher,
    (at, edit buffer) => buffer.copy_from(@file[at..at + buffer.size]),
    limits,
  )
}

pub fn Loaded.names(self) -> [Text] { @catalog.graph.names }

pub fn Loaded.named(self, chain: [u32]) -> Chain {
  chains.parse(chain.map(service => @names()[service][..]).join(" "))
}

// Every chain of the first few services, up to some length.
pub fn Loaded.chains(self, longest: Size) -> List<List<u32>> {
  if longest == 0 { return [] }
  var all = List<List<u32>>()
  for shorter in [List<u32>()].list() + @chains(longest - 1) {
    for service in 1..u32(min(@names().size, 4)) { all.push(shorter + [service]) }
  }

  all
}

// The first format's index, which is the plain version of the present one.
pub fn plain_index_of(text: [u8]) -> Index { plain_transform.index_of(forest.parse(text)) }

// A forgery in the first format, in which the second `a` is its own caller.
pub fn index_with_a_loop() -> Index {
  Index { ..plain_index_of("a(a)\nb"), shape: bits_of([true, true, false, true, true]) }
}

// `names` are an index's.
pub fn filter_of(choice: model.Choice, names: [Text]) -> Filter {
  Filter { under: terms_of(choice.under, names), not_under: terms_of(choice.not_under, names) }
}

fn terms_of(values: [Text], names: [Text]) -> List<Term> {
  values.map(value => Term(value, names.find(value).map(at => u32(at)), names))
}

// Forests whose shelves have several pages, have edges that miss pages, or have wide rows. In one,
// a shelf ends exactly where a page does.
pub fn each_large_forest() -> Text {
  match each(0..4) {
    0 => fleet(2, 9000)
    1 => fleet(90, 3000)
    2 => "a(b!(c))\n".repeat(2048)
    else =>
      "a(b(c!) b)\n".repeat(1100) + "a(c!(b))\n" + "b(a(b b b b))\n".repeat(1100) + "a(c(b!))\n"
  }
}

// Trees in which `a` calls each of the others, over more than a page. There are just enough of
// them, or one too many, for a place to fit in one byte of a tape, one of a row, or two of a row.
pub fn each_limit_of_callees() -> (Size, Text) {
  count = each(16, 17, 32, 33, 8192, 8193)
  calls = List.filled_by(count, callee => "s{callee}!(z)").join(" ")
  (count, "a({calls})\n".repeat(2048 / count + 1))
}

// Random trees from any number of services. Half of the calls go to the first three.
pub fn fleet(service_count: Size, call_count: Size) -> Text {
  var rng = random.new(service_count), text = "", depth = 0
  for call in 1..=call_count {
    service = rng.below(if rng.chance(0.5) { min(service_count, 3) } else { service_count })
    text.add("s{service}{if rng.chance(0.1) { "!" } else { "" }}")
    if call < call_count and rng.below(depth + 2) < 2 {
      text.push('(')
      depth += 1
      continue
    }

    while depth > 0 and (call == call_count or rng.chance(0.5)) {
      text.push(')')
      depth -= 1
    }

    text.add(if depth == 0 { "\n" } else { " " })
  }

  text
}
