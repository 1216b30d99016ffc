test "the earliest fault is refused, reading the first list and then the last" {
  expect Held(5, [], [5]) fails :no_such_node(5)
  expect Held(5, [-1], [2, 2]) fails :no_such_node(-1)
  expect Held(5, [1, 3], [3, 9]) fails :listed_twice(3)
  expect Held(5, [1], [9, 1]) fails :no_such_node(9)
  expect Held(5, [1, 2, 2, 1], []) fails :listed_twice(2)
  expect Held(0, [0], []) fails :no_such_node(0)
}

expect "{HoldError.no_such_node(5)}" == "held node 5 isn't in the graph"
expect "{HoldError.listed_twice(3)}" == "held node 3 is listed twice"

test "the graph that's left numbers the free nodes from the lowest" {
  graph = Graph(6, [(5, 0), (0, 1), (1, 4), (3, 2), (4, 2), (3, 3)])
  expect Held(6, [4], [1]).free_graph(graph) == Graph(4, [(3, 0), (2, 1), (2, 2)])
  expect Held(6, [], []).free_graph(graph) == graph
  expect Held(6, [5, 4, 3], [0, 1, 2]).free_graph(graph) == Graph(0, [])
}

test "the held nodes go around the free ones, in the order that they were given" {
  expect Held(7, [4, 0], [6, 1]).around(Ordering([2, 0, 1])) == [4, 0, 5, 2, 3, 6, 1]
}
