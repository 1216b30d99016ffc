// Finds the nodes that have far more links than their neighbors do, such as a ground node.
import ./adjacency { Adjacency }

const min_degree = 16

// The hubs, lowest first.
pub fn find_hubs(adjacency: Adjacency) -> List<Int> {
  List.filled_by(adjacency.node_count, node => node).filter(node => is_hub(adjacency, node))
}

// A hub has 16 neighbors or more, and over half of them have at most a quarter as many as it has.
pub fn is_hub(adjacency: Adjacency, node: Int) -> Bool {
  degree = adjacency.degree(node)
  if degree < min_degree { return false }
  small = adjacency.neighbors(node).count(neighbor => 4 * adjacency.degree(neighbor) <= degree)
  2 * small > degree
}
