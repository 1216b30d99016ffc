import ../neighbors { Graph, Measures, distant_pairs, measure, sloan }
import ./model
import ./samples { Recipe, Sketch }

expect sloan(Graph(0, [])).nodes.is_empty()

test "the pieces follow one another, in the order of their lowest nodes" {
  expect sloan(Graph(6, [(4, 0), (0, 2), (5, 1)])).nodes == [2, 0, 4, 1, 5, 3]
}

test "a star's hub waits until it would open hardly any leaves" {
  expect sloan(samples.star(5)).nodes == [1, 3, 4, 5, 0, 2]
}

test "a scrambled path is laid out straight" (seed: u64) {
  path = samples.scrambled(samples.path(40), seed)
  expect measure(path, sloan(path)) == Measures { bandwidth: 1, profile: 39, wavefront: 2 }
}

test "a scrambled grid is swept along its length" (seed: u64) {
  grid = samples.scrambled(samples.grid(12, 5), seed)
  expect measure(grid, sloan(grid)).wavefront == 6
}

fn expect_plain_order(graph: Graph) {
  expected = distant_pairs(graph).flat_map(((start, end)) => model.sloan(graph, start, end))
  expect sloan(graph).nodes == expected
}

test "it matches a version that has no queue, on small graphs" (sketch: Sketch) {
  expect_plain_order(sketch.graph())
}

test "it matches a version that has no queue, on larger graphs" (recipe: Recipe) {
  expect_plain_order(recipe.graph())
}
