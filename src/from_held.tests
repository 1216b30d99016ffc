import ../tests/samples

// Returns a sweep's ordering of the whole graph. The nodes that it never reaches go from the
// highest to the lowest.
fn swept(direction: Direction, graph: Graph, first: [Int], last: [Int]) -> List<Int> {
  held = Held(graph.node_count, first, last)
  fallback = Ordering(Ordering.identity(held.free.size).nodes.reversed())
  held.around(HeldGraph(graph, held).sweep(direction, fallback))
}

test "outward reads the first list forwards, and inward reads the last one backwards" {
  expect swept(:outward, samples.path(6), [3, 2], []) == [3, 2, 4, 1, 5, 0]
  expect swept(:inward, samples.path(6), [], [3, 2]) == [5, 0, 4, 1, 3, 2]
}

test "a sweep stops at the other list, and the nodes beyond keep the fallback's order" {
  expect swept(:outward, samples.path(6), [0], [3]) == [0, 1, 2, 5, 4, 3]
  expect swept(:inward, samples.path(6), [2], [5]) == [2, 1, 0, 3, 4, 5]
}

test "only free neighbors count in a node's rank" {
  // Node 1 has the fewest neighbors, but node 2 has the fewest free ones.
  graph = Graph(6, [(0, 1), (0, 2), (1, 3), (2, 4), (2, 5)])
  expect swept(:outward, graph, [0], [4, 5]) == [0, 2, 1, 3, 4, 5]
}

test "outward and inward leave out a held hub, even if most of its neighbors are held" {
  others = List.filled_by(13, index => index + 4)
  expect swept(:outward, samples.star(16), [0], others)[..4] == [0, 3, 2, 1]
  expect swept(:outward, samples.star(15), [0], others[..12])[..4] == [0, 1, 2, 3]
  expect swept(:inward, Graph(17, samples.star(16).links + [(1, 2)]), others, [0])[13..]
    == [3, 2, 1, 0]
}

test "a sweep goes through a free hub" {
  expect swept(:outward, samples.star(17), [17], []) == [17] + Ordering.identity(17).nodes
}

test "both ways sweeps from a held hub, in either list" {
  graph = Graph(17, samples.star(16).links + [(1, 2)])
  expect swept(:both_ways, graph, [0], []) == [0] + List.filled_by(14, index => index + 3) + [1, 2]
  expect swept(:both_ways, graph, [], [0]) == [2, 1] + List.filled_by(14, index => 16 - index) + [0]
}

test "a piece that both lists reach goes with the first" {
  expect swept(:both_ways, samples.shared_piece(), [5, 1], [7, 2])
    == [5, 1, 0, 9, 10, 8, 4, 6, 3, 7, 2]
}
