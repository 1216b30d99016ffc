// Terms for claims about lists of nodes, in a graph whose nodes are 0..node_count.

pub spec fn are_nodes(nodes: [Int], node_count: Int) -> Bool {
  every node in nodes { 0 <= node < node_count }
}

pub spec fn are_different_nodes(nodes: [Int], node_count: Int) -> Bool {
  are_nodes(nodes, node_count) and nodes.all_distinct(node => node)
}

// A list of n different numbers from 0..n can't leave one out.
pub spec fn has_each_node_once(nodes: [Int], node_count: Int) -> Bool {
  nodes.size == node_count and are_different_nodes(nodes, node_count)
}

pub proof fn there_are_no_more_than_all(nodes: [Int], node_count: Int) {
  require node_count >= 0, are_different_nodes(nodes, node_count)
  claim nodes.size <= node_count
  claim (nodes.size == node_count) == every node in 0..node_count { nodes.has(node) }

  pigeonhole_in_range(nodes, node => node, 0, node_count)
  if every node in 0..node_count { nodes.has(node) } {
    pigeonhole(range_list(0, node_count), node => node, nodes)
  }
}
