import ../neighbors { Graph, distant_pairs }
import ./model
import ./samples { Sketch }

expect distant_pairs(Graph(0, [])).is_empty()
expect distant_pairs(samples.path(5)) == [(0, 4)]
expect distant_pairs(samples.grid(4, 3)) == [(0, 11)]
expect distant_pairs(Graph(5, [(4, 0), (0, 2), (1, 1)])) == [(2, 4), (1, 1), (3, 3)]

test "the search moves on from a first try that's in the middle" {
  // Node 0 hangs off the middle of the path from 1 to 5.
  expect distant_pairs(Graph(6, [(1, 2), (2, 3), (3, 4), (4, 5), (0, 3)])) == [(1, 5)]
}

test "the end is the node whose levels are narrower" {
  // Seen from node 5, nodes 0, 7 and 8 share a level. Seen from node 0, no level has more than two.
  tree = Graph(9, samples.path(6).links + [(2, 6), (6, 7), (1, 8)])
  expect distant_pairs(tree) == [(5, 0)]
}

test "each piece has one pair, and each of the two is as far as can be from the other" (
  sketch: Sketch,
) {
  graph = sketch.graph()
  var covered = List<Int>(), lowest_nodes = List<Int>()
  for (start, end) in distant_pairs(graph) {
    from_start = model.distances(graph, start)
    from_end = model.distances(graph, end)
    expect from_start.get(end) == from_start.values().max()
    expect from_end.get(start) == from_end.values().max()
    covered.extend(from_start.keys())
    lowest_nodes.push(from_start.keys().sorted()[0])
  }

  expect covered.sorted() == model.all_nodes(graph)
  expect lowest_nodes.is_sorted()
}
