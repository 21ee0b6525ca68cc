// How request trees are written, one on each line:
//
//   gateway(auth cart(db!) pay)
//
// A service's calls follow it in parentheses, in order, with spaces or commas between them. A `!`
// straight after a name marks a call that failed.

pub table Problem | message: Str {
  no_name         | "expected a service's name"
  bad_name        | "a name has to be UTF-8, with no control characters"
  no_separator    | "expected a space or a comma between calls"
  unopened        | "this ) has no ("
  unclosed        | "the line ends before its last )"
  second_root     | "a line holds one tree, and this is after its end"
}

// Both count from 1, and the column is in bytes.
pub data BadLine { line: Size, column: Size, problem: Problem }

pub const separators = ascii_set(" \t\r,")
pub const byte_order_mark = "\u{feff}"
pub const name_ends = ascii_set(" \t\r,()!")

pub fn bad_line(line: Size, at: Size, problem: Problem) -> BadLine {
  BadLine { line, column: at + 1, problem }
}

// Returns the bytes as text if they're a service's name. Names are printed as they are, so one can
// hold nothing that would upset a terminal, or change the shape of a tree.
pub fn as_name(bytes: [u8]) -> Str? {
  name = try bytes.utf8()
  if name.is_empty() or bytes.find_in(name_ends) is not none { return none }
  for char in name.chars {
    if char.is_unsafe_to_print() { return none }
  }

  name
}
