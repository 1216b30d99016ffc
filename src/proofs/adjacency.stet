// Terms and lemmas for the proofs of how an Adjacency is built.
part of adjacency

// How many of the links' ends are at this node. A loop has two.
spec fn ends_at(links: [Link], node: Int) -> Int {
  links.count(link => link.0 == node) + links.count(link => link.1 == node)
}

spec fn ends_below(links: [Link], node: Int) -> Int {
  links.count(link => link.0 < node) + links.count(link => link.1 < node)
}

proof fn ends_add_up(links: [Link], node: Int) {
  claim ends_below(links, node + 1) == ends_below(links, node) + ends_at(links, node)
}

// Each row has room for its node's links, between the end of the row before it and its own end.
spec fn has_room(ends: [Int], links: [Link]) -> Bool {
  ends.size > 0
    and ends[0] == ends_at(links, 0)
    and ends[ends.size - 1] == 2 * links.size
    and (every node, end in ends { ends_at(links, node) <= end <= 2 * links.size })
    and (every node in 1..ends.size { ends[node - 1] == ends[node] - ends_at(links, node) })
    and every later in 0..ends.size {
      every earlier in 0..later { ends[earlier] <= ends[later] - ends_at(links, later) }
    }
}

proof fn running_totals_leave_room(ends: [Int], links: [Link]) {
  require ends.size > 0, stay_inside(links, ends.size - 1)
  require every node, end in ends { end == ends_below(links, node + 1) }
  claim has_room(ends, links)

  prove every node in 0..ends.size { ends[node] == ends_below(links, node) + ends_at(links, node) }
}

// The rows that `starts` has so far hold the original's neighbors, but for each node itself.
spec fn has_rows_without_loops(starts: [Int], targets: [Int], original: Adjacency) -> Bool {
  every a in 0..starts.size - 1 {
    every b in 0..original.node_count {
      is_in_run(starts, targets, a, b) == (a != b and original.joins(a, b))
    }
  }
}
