// A term and a lemma for the proof that measuring nodes alone equals a recount.
part of measures

// Whether the earliest neighbor that the list has for the node at this index is `found` back.
spec fn is_reach(adjacency: Adjacency, nodes: [Int], index: Int, found: Int) -> Bool {
  0 <= found <= index < nodes.size
    and (found == 0 or adjacency.joins(nodes[index], nodes[index - found]))
    and every earlier in 0..index - found { not adjacency.joins(nodes[index], nodes[earlier]) }
}

proof fn reach_among(adjacency: Adjacency, nodes: [Int], index: Int, found: Int) {
  require is_reach(adjacency, nodes, index, found)
  claim found == reach(links_among(adjacency, nodes), range_list(0, nodes.size), index)

  prove found == 0 or links_among(adjacency, nodes).has((index, index - found))
}
