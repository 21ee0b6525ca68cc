// A *token* is a row that can be read without knowing its caller. Above the flags, it has a
// position in the list of every service's callees. So it's the row plus its caller's *base*.
import ../graph { Graph }
import ./limits { Limits }

pub data Callee { service: u32, base: u32 }

// Returns that list. The base of `top` is 0.
pub fn callees_in(graph: Graph, limits: Limits) -> List<Callee> {
  var bases: List<u32> = [0], services = List<u32>()
  for caller in 0..u32(graph.names.size) {
    for edge in graph.edges_from(caller) { services.push(graph.edges[edge].callee) }
    bases.push(limits.base_after(services.size))
  }

  services.map(service => Callee { service, base: bases[service] })
}
