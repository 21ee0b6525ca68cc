import random
import ../span { Span }

// Every label has to be below `label_count`.
pub fn wavelet_of(labels: [u32], label_count: Size) -> Wavelet {
  var order = labels.list(), levels = List<Bits>()
  for level in 0..level_count(label_count) {
    levels.push(bits.bits_of(order.map(label => (label >> level) & 1 == 1)))
    order.sort_by(label => (label >> level) & 1)
  }

  Wavelet(levels)
}

type FewLabels = Int where 1 <= it <= 9

// Compares each position's trip into sorted order and back with a stable sort.
fn check_against_sort(labels: [u32], label_count: Size) {
  wavelet = wavelet_of(labels, label_count)
  order = List.filled_by(labels.size, at => at).sorted_by(at => labels[at])
  placed = wavelet.to_sorted(List.filled_by(labels.size, at => at))
  for sorted_at, at in order {
    expect placed[at] == Placed { label: labels[at], at: sorted_at }
    expect wavelet.from_sorted(sorted_at) == Placed { label: labels[at], at }
  }
}

test "positions follow a stable sort" (numbers: List<u8>, label_count: FewLabels) {
  check_against_sort(numbers.map(n => u32(Int(n) % label_count)), label_count)
}

test "positions follow a stable sort in long lists, with label counts around a power of two" {
  label_count = each(1, 2, 255, 256, 257, 70_000)
  var rng = random.new(label_count)
  check_against_sort(List.filled_by(1500, _ => u32(rng.below(label_count))), label_count)
}

test "a span keeps just one label's copies" (numbers: List<u8>, count: FewLabels, a: u8, b: u8) {
  labels = numbers.map(n => u32(Int(n) % count))
  ends = [Int(a) % (labels.size + 1), Int(b) % (labels.size + 1)].sorted()
  wavelet = wavelet_of(labels, count)
  for label in 0..u32(count) {
    smaller = labels.count(other => other < label)
    expect wavelet.sorted_span(label, Span { start: ends[0], end: ends[1] }) == Span {
      start: smaller + labels[..ends[0]].count(other => other == label),
      end: smaller + labels[..ends[1]].count(other => other == label),
    }
  }
}

test "labels take no more levels than they need" {
  expect [0, 1, 2, 3, 4, 5, 256, 257].map(count => level_count(count)) == [0, 0, 1, 2, 2, 3, 8, 9]
}
