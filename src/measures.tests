import ../tests/model
import ../tests/samples { Sketch }

fn as_given(graph: Graph) -> Measures { measure(graph, Ordering.identity(graph.node_count)) }

expect as_given(Graph(0, [])) == Measures { bandwidth: 0, profile: 0, wavefront: 0 }
expect as_given(Graph(3, [(1, 1)])) == Measures { bandwidth: 0, profile: 0, wavefront: 1 }
expect as_given(samples.path(5)) == Measures { bandwidth: 1, profile: 4, wavefront: 2 }

test "a star's hub opens every leaf if it's first, and none if it's last" {
  star = samples.star(4)
  expect as_given(star) == Measures { bandwidth: 4, profile: 10, wavefront: 5 }
  expect measure(star, Ordering([1, 2, 3, 4, 0]))
    == Measures { bandwidth: 4, profile: 4, wavefront: 2 }
}

test "each measure is looked up by its name" {
  measures = Measures { bandwidth: 1, profile: 2, wavefront: 3 }
  expect [measures.get(:bandwidth), measures.get(:profile), measures.get(:wavefront)] == [1, 2, 3]
}

test "the measures equal a recount on the adjacency chart" (sketch: Sketch, seed: u64) {
  graph = sketch.graph()
  ordering = samples.shuffled(graph.node_count, seed)
  expect measure(graph, ordering) == model.recount(graph, ordering.nodes)
  expect measure(graph, ordering) == as_given(graph.renumbered(ordering))
}

test "nodes that are measured alone lose their links to the others" {
  adjacency = Adjacency(samples.star(4))
  expect measure_alone(adjacency, Ordering.identity(5), 0, 3)
    == Measures { bandwidth: 2, profile: 3, wavefront: 3 }
  expect measure_alone(adjacency, Ordering.identity(5), 1, 5)
    == Measures { bandwidth: 0, profile: 0, wavefront: 1 }
}

test "measuring nodes alone equals a recount on their own chart" (
  sketch: Sketch,
  seed: u64,
  cuts: (u8, u8),
) {
  graph = sketch.graph()
  ordering = samples.shuffled(graph.node_count, seed)
  to = Int(cuts.1) % (graph.node_count + 1)
  from = Int(cuts.0) % (to + 1)
  expect measure_alone(Adjacency(graph), ordering, from, to)
    == model.recount(graph, ordering.nodes[from..to])
}
