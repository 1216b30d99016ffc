// Whole jobs, done as a user would do them.
import ../neighbors { Graph, Link, Measure, Ordering, reorder }
import ./samples { counts }

test "a sparse matrix is reordered by its entries, and the inverse brings it back" {
  rows: List<List<Int>> = [[1, 0, 0, 2], [0, 3, 4, 0], [0, 5, 6, 7], [8, 0, 0, 9]]
  entries: List<Link> = [(0, 0), (0, 3), (1, 1), (1, 2), (2, 1), (2, 2), (2, 3), (3, 0), (3, 3)]
  graph = Graph(4, entries)
  best = reorder(graph, each(Measure.all))
  expect best.method == :reverse_cuthill_mckee and best.ordering.nodes == [0, 3, 2, 1]
  expect best.measures == counts(1, 3, 2) and best.comparison.incoming == counts(3, 4, 3)
  expect graph.renumbered(best.ordering).links
    == [(0, 0), (0, 1), (3, 3), (3, 2), (2, 3), (2, 2), (2, 1), (1, 0), (1, 1)]

  arranged = best.ordering.arrange_matrix(rows)
  expect arranged == [[1, 2, 0, 0], [8, 9, 0, 0], [0, 7, 6, 5], [0, 0, 4, 3]]
  expect best.ordering.inverse().arrange_matrix(arranged) == rows
}

test "a second call can do better than the first" {
  graph = Graph(6, [(0, 2), (0, 4), (1, 2), (1, 3), (1, 5), (2, 5), (3, 4)])
  first = reorder(graph, :profile)
  expect first.method == :reverse_cuthill_mckee and first.measures == counts(3, 10, 4)
  expect first.ordering.nodes == [2, 5, 0, 1, 4, 3]

  renumbered = graph.renumbered(first.ordering)
  second = reorder(renumbered, :profile)
  expect second.comparison.incoming == counts(3, 10, 4)
  expect second.method == :reverse_cuthill_mckee and second.measures == counts(2, 9, 3)
  expect second.ordering.nodes == [1, 3, 0, 5, 2, 4]

  third = reorder(renumbered.renumbered(second.ordering), :profile)
  expect third.method == :incoming and third.ordering == Ordering.identity(6)
}
