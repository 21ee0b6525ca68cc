// Which services there are, and which of them ever call which.
import ./rows { Edge }
import ./span { Span }

pub type Graph {
  pub readonly names: List<Text>,  // by service, in ascending order. That of `top` is empty
  pub readonly edges: List<Edge>,  // by callee, and then by caller, as the transform sorts calls
  pub readonly places: List<u32>,  // by edge
  by_caller: List<u32>,            // the edges' numbers, by caller and then by place
  first_from: List<Size>,          // by service, and then the end: a position in `by_caller`
  first_into: List<Size>,          // likewise, in `edges`
}

pub fn Graph.new(take names: List<Text>, take edges: List<Edge>) -> Graph {
  var first_from = List<Size>.filled(names.size + 1, 0), first_into = copy first_from
  var places = List<u32>()
  for edge in edges {
    places.push(u32(first_from[edge.caller]))
    first_from[edge.caller] += 1
    first_into[edge.callee] += 1
  }

  span.sizes_to_starts(edit first_from)
  span.sizes_to_starts(edit first_into)
  var by_caller = List.filled(edges.size, u32(0))
  for number, edge in edges {
    by_caller[first_from[edge.caller] + places[number]] = u32(number)
  }

  Graph { names, edges, places, by_caller, first_from, first_into }
}

pub fn Graph.service_named(self, name: [u8]) -> u32? {
  at = @names.partition_point(other => other.bytes.less(name))
  if 0 < at < @names.size and @names[at].bytes == name { u32(at) } else { none }
}

// Returns the numbers of a caller's edges, by place.
pub fn Graph.edges_from(self, caller: u32) -> [u32] {
  @by_caller[@first_from[caller]..@first_from[Int(caller) + 1]]
}

pub fn Graph.edges_into(self, callee: u32) -> Span {
  Span { start: @first_into[callee], end: @first_into[Int(callee) + 1] }
}

pub fn Graph.edge_between(self, caller: u32, callee: u32) -> u32? {
  numbers = @edges_from(caller)
  number = try numbers.get(numbers.partition_point(number => number < @first_into[callee]))
  if number < @first_into[Int(callee) + 1] { number } else { none }
}

pub fn Graph.row_width(self, caller: u32) -> Size { rows.width(@edges_from(caller).size) }
