// Which services there are, and which of them ever call which.
part proofs/graph

import ./rows { Edge }
import ./span { Span }

pub type Graph {
  pub readonly names: List<Text>,  // by service, in ascending order. That of `top` is empty
  pub readonly edges: List<Edge>,  // by callee, and then by caller, as the transform sorts calls
  pub readonly places: List<u32>,  // by edge
  by_caller: List<u32>,            // the edges' numbers, by caller and then by place
  first_from: List<Size>,          // by service, and then the end: a position in `by_caller`
  first_into: List<Size>,          // likewise, in `edges`
}
  claim starts_by(@first_from, @edges.map(edge => edge.caller), @names.size)
  claim starts_by(@first_into, @edges.map(edge => edge.callee), @names.size)
  claim is_placed(@places, @edges.map(edge => edge.caller))
  claim is_dealt(@by_caller, @edges.map(edge => edge.caller), @edges.size)

// No name or edge is out of order, or there twice.
pub spec fn Graph.is_sorted(self) -> Bool { names_ascend(@names) and edges_ascend(@edges) }

pub spec fn names_ascend(names: [Text]) -> Bool {
  every later in 0..names.size {
    every earlier in 0..later { names[earlier] < names[later] }
  }
}

pub spec fn edges_ascend(edges: [Edge]) -> Bool {
  every later in 0..edges.size {
    every earlier in 0..later {
      (a, b) = (edges[earlier], edges[later])
      a.callee < b.callee or (a.callee == b.callee and a.caller < b.caller)
    }
  }
}

pub fn Graph.new(take names: List<Text>, take edges: List<Edge>) -> Graph {
  require every edge in edges { edge.caller < names.size and edge.callee < names.size }
  claim result.names == old names and result.edges == old edges

  spec (callers, callees) = (edges.map(edge => edge.caller), edges.map(edge => edge.callee))
  var first_from = List<Size>.filled(names.size + 1, 0), first_into = copy first_from
  var places = List<u32>()
  for done, edge in edges {
    invariant places.size == done
      and every at, place in places { place == seen(callers, at, callers[at]) }
    invariant every service in 0..names.size + 1 {
      first_from[service] == seen(callers, done, service)
    }

    places.push(u32(first_from[edge.caller]))
    first_from[edge.caller] += 1
    first_into[edge.callee] += 1
  }

  proof sums_are_starts(first_from, callers, names.size)
  proof sums_are_starts(first_into, callees, names.size)
  span.sizes_to_starts(edit first_from)
  span.sizes_to_starts(edit first_into)
  var by_caller = List.filled(edges.size, u32(0))
  for number, edge in edges {
    // Each edge so far is in its caller's slot.
    invariant is_dealt(by_caller, callers, number)

    proof slot_is_new(callers, number)
    by_caller[first_from[edge.caller] + places[number]] = u32(number)
  }

  Graph { names, edges, places, by_caller, first_from, first_into }
}

pub fn Graph.service_named(self, name: [u8]) -> u32? {
  claim if result is some(service) { 0 < service < @names.size and @names[service].bytes == name }
  claim if result is none and @is_sorted() {
    every service in 1..@names.size { @names[service].bytes != name }
  }

  at = @names.partition_point(other => other.bytes.less(name))
  if 0 < at < @names.size and @names[at].bytes == name { u32(at) } else { none }
}

// Returns none if any of them is missing.
pub fn Graph.services_named(self, names: [Text]) -> List<u32>? {
  claim if result is some(services) { @are_named(services, names) }
  claim if result is none and @is_sorted() { @lacks_one_of(names) }

  var services = List<u32>()
  for name in names { services.push(try @service_named(name)) }

  services
}

pub spec fn Graph.are_named(self, services: [u32], names: [Text]) -> Bool {
  services.size == names.size
    and every at, service in services { 0 < service < @names.size and @names[service] == names[at] }
}

pub spec fn Graph.lacks_one_of(self, names: [Text]) -> Bool {
  any name in names {
    every service in 1..@names.size { @names[service] != name }
  }
}

// How many edges have a lower caller than this.
pub spec fn Graph.edges_before(self, caller: Int) -> Int {
  claim 0 <= result <= @edges.size and (caller > 0 or result == 0)
  claim caller < @names.size or result == @edges.size

  callers = @edges.map(edge => edge.caller)
  prove every count in 0..callers.size + 1 {
    caller < @names.size or lower(callers, count, caller) == count
  }

  lower(callers, callers.size, caller)
}

// Returns the numbers of a caller's edges, by place.
pub fn Graph.edges_from(self, caller: u32) -> [u32] {
  claim result.size == @edges_before(caller + 1) - @edges_before(caller)
  claim every place, number in result {
    number < @edges.size and @edges[number].caller == caller and @places[number] == place
  }

  claim every number, edge in @edges {
    edge.caller != caller or result.get(@places[number]) is some(found) and found == number
  }

  claim every later in 0..result.size {
    every earlier in 0..later { result[earlier] < result[later] }
  }

  proof dealt_in_order(@by_caller, @edges.map(edge => edge.caller), caller)
  @by_caller[@first_from[caller]..@first_from[Int(caller) + 1]]
}

pub fn Graph.edges_into(self, callee: u32) -> Span {
  claim result.end <= @edges.size
  claim if @is_sorted() {
    every number, edge in @edges { result.has(number) == (edge.callee == callee) }
  }

  proof if @is_sorted() {
    sorted_keys_split(@edges.map(edge => edge.callee), @edges.size, callee)
    sorted_keys_split(@edges.map(edge => edge.callee), @edges.size, callee + 1)
  }

  Span { start: @first_into[callee], end: @first_into[Int(callee) + 1] }
}

pub fn Graph.edge_between(self, caller: u32, callee: u32) -> u32? {
  claim if @is_sorted() {
    match result {
      some(number) => @edges.get(number) == Edge { caller, callee }
      none => not @edges.has(Edge { caller, callee })
    }
  }

  (numbers, into) = (@edges_from(caller), @edges_into(callee))
  number = try numbers.get(numbers.partition_point(number => number < into.start))
  if number < into.end { number } else { none }
}

pub fn Graph.row_width(self, caller: u32) -> Size { rows.width(@edges_from(caller).size) }
