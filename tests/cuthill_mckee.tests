import ../neighbors { Graph, distant_pairs, measure, reverse_cuthill_mckee }
import ./model
import ./samples { Recipe, Sketch }

expect reverse_cuthill_mckee(Graph(0, [])).nodes.is_empty()
expect reverse_cuthill_mckee(samples.grid(3, 2)).nodes == [0, 3, 1, 4, 2, 5]

test "the pieces follow one another, in the order of their lowest nodes" {
  expect reverse_cuthill_mckee(Graph(6, [(4, 0), (0, 2), (5, 1)])).nodes == [2, 0, 4, 1, 5, 3]
}

test "a scrambled path is laid out straight" (seed: u64) {
  path = samples.scrambled(samples.path(40), seed)
  expect measure(path, reverse_cuthill_mckee(path)).bandwidth == 1
}

test "a scrambled grid's bandwidth is within one of its short side" (seed: u64) {
  grid = samples.scrambled(samples.grid(12, 5), seed)
  expect 5 <= measure(grid, reverse_cuthill_mckee(grid)).bandwidth <= 6
}

fn expect_textbook_order(graph: Graph) {
  expected = distant_pairs(graph).flat_map(((_, end)) => model.reverse_cuthill_mckee(graph, end))
  expect reverse_cuthill_mckee(graph).nodes == expected
}

test "it matches the textbook's version, on small graphs" (sketch: Sketch) {
  expect_textbook_order(sketch.graph())
}

test "it matches the textbook's version, on larger graphs" (recipe: Recipe) {
  expect_textbook_order(recipe.graph())
}
