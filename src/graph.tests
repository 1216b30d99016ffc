test "a link to a node that doesn't exist is refused" {
  expect Graph(3, [(0, 1), (1, 3)]) fails NoSuchNode { link_index: 1, node: 3 }
  expect Graph(3, [(-1, 1)]) fails NoSuchNode { link_index: 0, node: -1 }
  expect Graph(0, [(0, 0)]) fails NoSuchNode { link_index: 0, node: 0 }
  expect "{NoSuchNode { link_index: 1, node: 3 }}"
    == "link 1 names node 3, which isn't in the graph"
}

test "the earliest of several bad links is the one that's refused" {
  expect Graph(3, [(0, 1), (7, -1), (3, 0)]) fails NoSuchNode { link_index: 1, node: 7 }
}

test "renumbering keeps every link in its place, even a repeat or a loop" {
  graph = Graph(3, [(0, 2), (2, 0), (1, 1), (0, 2)])
  ordering = Ordering([2, 0, 1])
  renumbered = graph.renumbered(ordering)
  expect renumbered == Graph(3, [(1, 0), (0, 1), (2, 2), (1, 0)])
  expect renumbered.renumbered(ordering.inverse()) == graph
}
