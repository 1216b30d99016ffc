// Numbers a graph's nodes so that linked ones sit near each other.

pub module

import ./src/adjacency { Adjacency }
import ./src/cuthill_mckee
import ./src/graph
import ./src/measures
import ./src/ordering
import ./src/pieces { find_pieces }
import ./src/recount { is_recount }
import ./src/sloan as sloan_sweep

pub type Graph = graph.Graph
pub type Link = graph.Link
pub type NoSuchNode = graph.NoSuchNode
pub type Ordering = ordering.Ordering
pub type OrderingError = ordering.OrderingError
pub type Measure = measures.Measure
pub type Measures = measures.Measures

// Measures any ordering of the graph's nodes, in time proportional to the nodes and links.
pub fn measure(graph: Graph, ordering: Ordering) -> Measures {
  require ordering.size() == graph.node_count
  claim is_recount(result, graph.links, ordering.positions)

  measures.measure(graph, ordering)
}

// Returns the start and the end of the sweeps in each connected piece, in the order of the pieces'
// lowest nodes. Each of the two is as far from the other as any node is, though another pair may be
// farther apart.
pub fn distant_pairs(graph: Graph) -> List<(Int, Int)> {
  find_pieces(Adjacency(graph)).map(piece => (piece.start, piece.end()))
}

// The reverse Cuthill-McKee ordering, which tends to have the smaller bandwidth. It may be worse
// than the graph's own order.
pub fn reverse_cuthill_mckee(graph: Graph) -> Ordering {
  claim result.size() == graph.node_count

  checked_ordering(graph, cuthill_mckee.sweep(find_pieces(Adjacency(graph))))
}

// Sloan's ordering, which tends to have the smaller profile and wavefront. It may be worse than the
// graph's own order.
pub fn sloan(graph: Graph) -> Ordering {
  claim result.size() == graph.node_count

  adjacency = Adjacency(graph)
  checked_ordering(graph, sloan_sweep.sweep(adjacency, find_pieces(adjacency)))
}

// The sweeps aren't proved, so this is what keeps a bug in one from reaching a caller's data.
fn checked_ordering(graph: Graph, take nodes: List<Int>) -> Ordering {
  claim result.size() == graph.node_count

  if nodes.size != graph.node_count { panic("a sweep placed the wrong number of nodes") }
  Ordering(nodes) catch e { panic("a sweep went wrong: {e}") }
}
