// Trees for tests, and the program's own forms of them.
import random
import ./build/input { Trees }
import ./build/transform
import ./index/catalog { Catalog }
import ./index/frame

pub fn trees_of(text: [u8], stretch_bytes: Size = 500) -> Trees {
  input.from_file(text.size, stretch_bytes, (at, edit buffer) => {
    buffer.copy_from(text[at..at + buffer.size])
  })
}

pub fn file_of(text: [u8], stretch_bytes: Size = 5000) -> List<u8> {
  var file = List<u8>()
  transform.of(trees_of(text, stretch_bytes)).write(piece => file.extend(piece))
  file
}

pub fn catalog_of(file: [u8]) -> Catalog {
  frame.read(file.size, (at, edit buffer) => buffer.copy_from(file[at..at + buffer.size]))
}

// Random trees from any number of services. Half of the calls go to the first three.
pub fn fleet(service_count: Size, call_count: Size) -> Text {
  var rng = random.new(service_count), text = "", depth = 0
  for call in 1..=call_count {
    service = rng.below(if rng.chance(0.5) { min(service_count, 3) } else { service_count })
    text.add("s{service}{if rng.chance(0.1) { "!" } else { "" }}")
    if call < call_count and rng.below(depth + 2) < 2 {
      text.push('(')
      depth += 1
      continue
    }

    while depth > 0 and (call == call_count or rng.chance(0.5)) {
      text.push(')')
      depth -= 1
    }

    text.add(if depth == 0 { "\n" } else { " " })
  }

  text
}
