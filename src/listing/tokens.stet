// A *token* is a row that can be read without knowing its caller. Above the flags, it has a
// position in the list of every service's callees. So it's the row plus its caller's *base*.
import ../graph { Graph }
import ./limits { Limits }
import ../rows

pub data Callee { service: u32, base: u32 }

// Returns that list. The base of `top` is 0.
pub fn callees_in(graph: Graph, limits: Limits) -> List<Callee> {
  claim fails == (graph.edges.size > limits.pairs)

  // Each edge's token leads to its callee, and to that service's own base.
  claim if succeeds {
    every number, edge in graph.edges {
      result.get(graph.edges_before(edge.caller) + graph.places[number]) is some(callee)
        and callee.service == edge.callee
        and callee.base == graph.edges_before(edge.callee) << rows.flag_bits
    }
  }

  var bases: List<u32> = [0], services = List<u32>()
  for caller in 0..u32(graph.names.size) {
    invariant services.size == graph.edges_before(caller) <= limits.pairs
      and bases.size == caller + 1
    invariant every service, base in bases { base == graph.edges_before(service) << rows.flag_bits }
    invariant every number, edge in graph.edges {
      edge.caller >= caller
        or services.get(graph.edges_before(edge.caller) + graph.places[number]) == edge.callee
    }

    spec earlier = services
    edges = graph.edges_from(caller)
    for place, edge in edges {
      invariant services == earlier + edges[..place].map(number => graph.edges[number].callee)

      services.push(graph.edges[edge].callee)
    }

    bases.push(limits.base_after(services.size))
  }

  services.map(service => Callee { service, base: bases[service] })
}
