// The steps that a census takes in the first format.
import ../census { Census, Climbable }
import ../span { Span }
import ./wavelet { Placed }
import ./xbw { Index }

pub data Climber { index: read Index }

pub fn census_of(index: Index) -> Census<Climber> { Census(Climber { index }) }

// A call is its label and its row.
pub Climber is Climbable {
  fn tree_count(self) -> Size { @index.tree_count }

  fn call_count(self) -> Size { @index.call_count() }

  fn call_at(edit self, node: Size) -> Placed { @index.labels.from_sorted(node) }

  fn tree_at(self, call: Placed) -> Size? {
    if call.at < @index.tree_count { call.at } else { none }
  }

  fn caller_of(edit self, call: Placed) -> Placed {
    @index.labels.from_sorted(@index.parent(call.at) else panic("it isn't a root"))
  }

  fn end_of_repeats(edit self, _node: Size, path: [Placed]) -> Size {
    row = path[path.size - 1].at
    @index.follow(path.reversed().map(call => call.label), Span { start: row, end: row + 1 }).end
  }
}
