import ../fixtures { plain_index_of }
import ../model
import ../span { Span }

fn round_trip(text: Str) -> Text {
  index = plain_index_of(text)
  lines(index, Span { start: 0, end: index.tree_count })
}

test "every tree comes back as it went in" (steps: List<model.Step>) {
  text = model.written(model.grow(steps))
  expect round_trip(text) == text
}

test "every tree comes back from a forest of several blocks" {
  text = model.written(model.random_trees(each(1, 2), 3000))
  expect round_trip(text) == text
}

test "children keep their order, even where they have the same name" {
  text = "z(b(y) a b!(x) b)\nz(b(x) b(y))\nz\na\n"
  expect round_trip(text) == text
}

test "one tree can be rebuilt alone" {
  index = plain_index_of("a(b)\n a ( c!, b() )\nb")
  expect line(index, 1) == "a(c! b)\n"
}

test "a deep tree and a wide one come back" {
  text = "a(".repeat(3000) + "a!" + ")".repeat(3000) + "\na(" + "b ".repeat(3000) + "a)\n"
  expect round_trip(text) == text
}
