// What it means for a list of nodes to be one connected piece of a graph.
import ./adjacency { Adjacency }
import ./node_lists { are_different_nodes }

pub spec fn is_piece(adjacency: Adjacency, nodes: [Int]) -> Bool {
  nodes.size > 0
    and are_different_nodes(nodes, adjacency.node_count)
    and is_connected(adjacency, nodes)
    and is_closed(adjacency, nodes)
}

// Each node after the first is linked to one that's before it.
pub spec fn is_connected(adjacency: Adjacency, nodes: [Int]) -> Bool {
  every index in 1..nodes.size {
    any earlier in 0..index { adjacency.joins(nodes[earlier], nodes[index]) }
  }
}

// No link leads out of these nodes.
pub spec fn is_closed(adjacency: Adjacency, nodes: [Int]) -> Bool {
  every node in nodes { has_neighbors_of(adjacency, nodes, node) }
}

pub spec fn has_neighbors_of(adjacency: Adjacency, nodes: [Int], node: Int) -> Bool {
  every other in 0..adjacency.node_count {
    if adjacency.joins(node, other) { nodes.has(other) }
  }
}

// Nodes that no link leads out of have either all of a piece or none of it.
pub proof fn has_all_or_none(adjacency: Adjacency, closed: [Int], piece: [Int]) {
  require is_closed(adjacency, closed), is_piece(adjacency, piece)
  claim every node in piece { closed.has(node) == closed.has(piece[0]) }

  prove every index in 0..piece.size { closed.has(piece[index]) == closed.has(piece[0]) }
}

pub proof fn pieces_that_meet_are_the_same(adjacency: Adjacency, a: [Int], b: [Int], common: Int) {
  require is_piece(adjacency, a), is_piece(adjacency, b), a.has(common), b.has(common)
  claim every node in a { b.has(node) }
  claim every node in b { a.has(node) }

  has_all_or_none(adjacency, a, b)
  has_all_or_none(adjacency, b, a)
}

// A piece that has one new node has only new nodes.
pub proof fn adding_a_piece(adjacency: Adjacency, covered: [Int], piece: [Int], new_node: Int) {
  require are_different_nodes(covered, adjacency.node_count), is_closed(adjacency, covered)
  require is_piece(adjacency, piece), piece.has(new_node), not covered.has(new_node)
  claim are_different_nodes(covered + piece, adjacency.node_count)
  claim is_closed(adjacency, covered + piece)
  claim every node in 0..adjacency.node_count {
    (covered + piece).has(node) == (covered.has(node) or piece.has(node))
  }

  has_all_or_none(adjacency, covered, piece)
}
