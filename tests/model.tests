// Slow, plain versions, written from the definitions. They call none of the package's functions.
import ../neighbors { Graph, Measures }

pub fn are_linked(graph: Graph, a: Int, b: Int) -> Bool {
  a != b and (graph.links.has((a, b)) or graph.links.has((b, a)))
}

// Counts the measures on the adjacency chart, with the nodes listed first to last.
pub fn recount(graph: Graph, nodes: [Int]) -> Measures {
  chart = nodes.map(a => nodes.map(b => a == b or are_linked(graph, a, b)))
  var bandwidth = 0, profile = 0, wavefront = 0
  for i, row in chart {
    for j, is_marked in row {
      if is_marked { bandwidth = max(bandwidth, (i - j).abs()) }
      if j < i and row[..j + 1].has(true) { profile += 1 }
    }

    wavefront = max(wavefront, chart[i..].count(later => later[..i + 1].has(true)))
  }

  Measures { bandwidth, profile, wavefront }
}

pub fn all_nodes(graph: Graph) -> List<Int> { List.filled_by(graph.node_count, node => node) }

pub fn degree(graph: Graph, node: Int) -> Int {
  all_nodes(graph).count(other => are_linked(graph, node, other))
}

// Those with the fewest neighbors of their own come first.
pub fn neighbors(graph: Graph, node: Int) -> List<Int> {
  all_nodes(graph)
    .filter(other => are_linked(graph, node, other))
    .sorted_by(other => degree(graph, other))
}

// The fewest links from the root to each node that it can reach.
pub fn distances(graph: Graph, root: Int) -> Map<Int, Int> {
  var found = Map.of_pairs([(root, 0)])
  for distance in 0..graph.node_count {
    for (a, b) in graph.links {
      if found.get(a) == distance and not found.has(b) { found[b] = distance + 1 }
      if found.get(b) == distance and not found.has(a) { found[a] = distance + 1 }
    }
  }

  found
}

// Numbers the piece that the end is in.
pub fn reverse_cuthill_mckee(graph: Graph, end: Int) -> List<Int> {
  var queue: List<Int> = [end], next = 0
  while next < queue.size {
    for neighbor in neighbors(graph, queue[next]) { queue.push_unique(neighbor) }
    next += 1
  }

  queue.reversed()
}

// Numbers the piece that the two nodes are in, working each priority out afresh at every step.
pub fn sloan(graph: Graph, start: Int, end: Int) -> List<Int> {
  to_end = distances(graph, end)
  around = all_nodes(graph).map(node => neighbors(graph, node) + [node])
  var order: List<Int> = [start]
  loop {
    opened = Set.of(order.flat_map(node => around[node]))
    eligible = all_nodes(graph)
      .filter(node => not order.has(node) and around[node].any(near => opened.has(near)))
    next = eligible.min_by(node => {
      distance = to_end.get(node) else panic("it's in another piece")
      (2 * around[node].count(near => not opened.has(near)) - distance, node)
    })

    order.push(next else return order)
  }
}
