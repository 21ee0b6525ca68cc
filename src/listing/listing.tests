import ../index/source { InMemory }
import ../model
import ../samples { catalog_of, each_large_forest, file_of }

pub fn trees_in(file: [u8], calls_per_batch: Size) -> List<u8> {
  catalog = catalog_of(file)
  var searcher = Searcher { catalog, source: InMemory { bytes: file } }, out = List<u8>()
  all = read(edit searcher, (at, edit buffer) => buffer.copy_from(file[at..at + buffer.size]))
  all.print(catalog, calls_per_batch, text => out.extend(text))
  out
}

fn check_round_trip(text: Str, calls_per_batch: Size = 100) {
  expect trees_in(file_of(text), calls_per_batch).utf8() == text
}

test "every tree comes back as it went in" (steps: List<model.Step>, calls_per_batch: u8) {
  check_round_trip(model.written(model.grow(steps)), calls_per_batch % 16)
}

test "and so it does in large forests" { check_round_trip(each_large_forest()) }

test "a deep tree and a wide one" {
  check_round_trip(
    "a(".repeat(3000) + "a!" + ")".repeat(3000) + "\na(" + "b ".repeat(3000) + "a)\n"
  )
}

test "names, groups and closing parentheses of each length" {
  check_round_trip(
    List
      .filled_by(40, n => {
        "{"a(".repeat(n + 1)}{"b ".repeat(n)}{"c".repeat(n + 1)}!{")".repeat(n + 1)}\n"
      })
      .join("")
  )
}
