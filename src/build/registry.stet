// Numbers the services, and each one's callees, in the order that any core meets them. That differs
// from one build to the next, so the index has a sorted numbering, and a `Legend` leads to it.
import ../graph { Graph }
import ../rows { Edge }

pub locked port Registry = Register { service_named, place_of, legend }

pub type Register {
  services: Map<Text, u32> = Map.of_pairs([("", 0)]),  // how many callees each has
  places: Map<Edge, u32> = Map(),
}

pub fn Register.new() -> Register { Register {} }

pub fn Register.service_named(edit self, name: Str) -> u32 {
  u32(@services.position_or_insert(name, 0))
}

pub fn Register.place_of(edit self, edge: Edge) -> u32 {
  if @places.get(edge) is some(known) { return known }
  place = @services.value_at(edge.caller)
  @services.value_at(edge.caller) += 1
  @places[edge] = place
  place
}

// `edges[caller][place]` is the edge that a tape means by that place.
pub data Legend { graph: Graph, edges: List<List<u32>> }

pub fn Register.legend(self) -> Legend {
  names = @services.keys()
  by_name = names.sorted_indexes((a, b) => a < b)
  var services = List.filled(names.size, u32(0))
  for sorted, met in by_name { services[met] = u32(sorted) }

  var placed = @places.map((edge, place) => {
    (Edge { caller: services[edge.caller], callee: services[edge.callee] }, place)
  })

  placed.sort_by(((edge, _)) => (edge.callee, edge.caller))
  var edges = by_name.map(met => List.filled(@services.value_at(met), u32(0)))
  for number, (edge, place) in placed { edges[edge.caller][place] = u32(number) }
  Legend {
    graph: Graph(by_name.map(met => copy names[met]), placed.map(((edge, _)) => edge)),
    edges,
  }
}
