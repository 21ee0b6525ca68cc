import random
import ./source { InMemory }

fn check_round_trip(numbers: [Size]) {
  bytes = concat(["abc", pack(numbers.size, at => numbers[at])])
  var source = InMemory { bytes }
  column = Column { at: 3, size: numbers.size }
  for at, number in numbers { expect column.get(at, edit source) == number }
  expect column.get(numbers.size, edit source) fails Unreadable.inconsistent

  span = Span { start: numbers.size / 3, end: numbers.size }
  expect column.get_all(span, edit source) == numbers[span.start..]
}

test "numbers come back" (numbers: List<u32>) { check_round_trip(numbers.map(n => Size(n))) }

test "numbers come back at every width, and across blocks and parts" {
  var rng = random.new(1)
  for bits in 0..=48 {
    check_round_trip(List.filled_by(129, _ => rng.below(1 << bits)))
  }

  check_round_trip([0, most_items])
  check_round_trip(List.filled_by(17_000, at => at * at))
}

test "a search agrees with a scan" (numbers: List<u8>, least: u8) {
  sorted = numbers.sorted()
  bytes = pack(sorted.size, at => sorted[at])
  var source = InMemory { bytes }
  all = Span { start: 0, end: sorted.size }
  expect Column { at: 0, size: sorted.size }.first_at_least(least, all, edit source)
    == sorted.count(number => number < least)
}
