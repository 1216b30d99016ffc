import ../tests/model
import ../tests/samples { Sketch }

test "loops and repeats are left out, and nodes with few neighbors come first" {
  adjacency = Adjacency(Graph(5, [(0, 1), (1, 2), (0, 2), (3, 0), (3, 3), (0, 3), (1, 0)]))
  expect adjacency.neighbors(0) == [3, 1, 2]
  expect adjacency.neighbors(3) == [0]
  expect adjacency.neighbors(4).is_empty()
}

test "each node's neighbors are those that a scan of the links finds" (sketch: Sketch) {
  graph = sketch.graph()
  adjacency = Adjacency(graph)
  expect adjacency.node_count == graph.node_count
  for node in 0..graph.node_count {
    expect adjacency.neighbors(node) == model.neighbors(graph, node)
    expect adjacency.degree(node) == model.degree(graph, node)
  }
}
