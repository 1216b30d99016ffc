// Compares the package with the plain versions, on graphs of 25 to 200 nodes.
import ../neighbors { Measure, Method, distant_pairs, reorder, reverse_cuthill_mckee, sloan }
import ./model
import ./samples { Recipe }

test "the pairs are those that a plain search chooses" (recipe: Recipe) {
  graph = recipe.graph()
  expect distant_pairs(graph) == model.distant_pairs(graph)
}

test "reverse Cuthill-McKee matches the textbook's version" (recipe: Recipe) {
  graph = recipe.graph()
  expected = distant_pairs(graph).flat_map(((_, end)) => model.reverse_cuthill_mckee(graph, end))
  expect reverse_cuthill_mckee(graph).nodes == expected
}

test "Sloan's sweep matches a version that has no queue" (recipe: Recipe) {
  graph = recipe.graph()
  expected = distant_pairs(graph).flat_map(((start, end)) => model.sloan(graph, start, end))
  expect sloan(graph).nodes == expected
}

test "the best ordering is the one that a recount picks" (recipe: Recipe, goal: Measure) {
  graph = recipe.graph()
  candidates = [
    model.all_nodes(graph),
    reverse_cuthill_mckee(graph).nodes,
    sloan(graph).nodes,
    model.piece_by_piece(graph, goal),
  ]
  counts = candidates.map(nodes => model.recount(graph, nodes))
  winner = model.winner(counts, goal, is_first_unchanged: true)

  best = reorder(graph, goal)
  expect Int(best.method) == winner
  expect best.ordering.nodes == candidates[winner] and best.measures == counts[winner]
  expect Method.all.map(method => best.comparison.get(method)) == counts
}
