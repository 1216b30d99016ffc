import ./tests/model
import ./tests/samples { Recipe, Sketch }

test "a graph with nothing to improve comes back unchanged" {
  graph = each(Graph(0, []), Graph(1, [(0, 0)]), Graph(4, []), samples.path(6))
  best = reorder(graph, each(Measure.all))
  expect best.method == :incoming
  expect best.ordering == Ordering.identity(graph.node_count)
}

test "a tie leaves the order alone, though a sweep would change it" {
  triangle = Graph(3, [(0, 1), (1, 2), (2, 0)])
  expect reverse_cuthill_mckee(triangle).nodes != [0, 1, 2]
  expect reorder(triangle, each(Measure.all)).ordering.nodes == [0, 1, 2]
}

test "an order that's better than both sweeps is kept" {
  hub_in_middle = Graph(7, [(3, 0), (3, 1), (3, 2), (3, 4), (3, 5), (3, 6)])
  best = reorder(hub_in_middle, :bandwidth)
  expect best.comparison.reverse_cuthill_mckee.bandwidth == 5
    and best.comparison.sloan.bandwidth == 5
  expect best.method == :incoming and best.measures.bandwidth == 3
  expect reorder(hub_in_middle, :profile).measures.profile == 6
}

test "the goal decides which sweep wins" {
  var links = List<Link>()
  for node in 1..31 { links.push((node, (node - 1) / 2)) }
  tree = samples.scrambled(Graph(31, links), 1)
  expect reorder(tree, :profile).method == :sloan
  expect reorder(tree, :wavefront).method == :sloan

  // The sweeps tie on this tree's bandwidth, so there it's the profile that decides.
  tied = reorder(tree, :bandwidth)
  expect tied.comparison.reverse_cuthill_mckee.bandwidth == 8 and tied.measures.bandwidth == 8
  expect tied.method == :sloan

  small_tree = Graph(7, [(0, 5), (1, 3), (1, 6), (2, 4), (3, 4), (3, 5)])
  expect reorder(small_tree, :bandwidth).method == :reverse_cuthill_mckee
  expect reorder(small_tree, :profile).method == :sloan
}

test "the best ordering keeps the rules, by a recount" (sketch: Sketch, goal: Measure) {
  graph = sketch.graph()
  best = reorder(graph, goal)
  unchanged = model.all_nodes(graph)
  expect best.ordering.nodes.sorted() == unchanged
  expect best.ordering.inverse().arrange(best.ordering.nodes) == unchanged
  expect best.measures == model.recount(graph, best.ordering.nodes)

  piece_by_piece = model.piece_by_piece(graph, goal)
  counts = [unchanged, reverse_cuthill_mckee(graph).nodes, sloan(graph).nodes, piece_by_piece].map(
    nodes => model.recount(graph, nodes)
  )
  expect Method.all.map(method => best.comparison.get(method)) == counts
  expect counts.map(count => count.get(goal)).min() == best.measures.get(goal)
  expect (best.ordering.nodes == unchanged) == (best.measures.get(goal) == counts[0].get(goal))
}

test "the best ordering is the one that a recount picks" (recipe: Recipe, goal: Measure) {
  graph = recipe.graph()
  candidates = [
    model.all_nodes(graph),
    reverse_cuthill_mckee(graph).nodes,
    sloan(graph).nodes,
    model.piece_by_piece(graph, goal),
  ]
  counts = candidates.map(nodes => model.recount(graph, nodes))
  winner = model.winner(counts, goal, is_first_unchanged: true)

  best = reorder(graph, goal)
  expect Int(best.method) == winner
  expect best.ordering.nodes == candidates[winner] and best.measures == counts[winner]
  expect Method.all.map(method => best.comparison.get(method)) == counts
}

test "it doesn't matter how the links are listed" (sketch: Sketch, goal: Measure, seed: u64) {
  graph = sketch.graph()
  relisted = samples.relisted(graph, repeats: graph.links.first_items(3), seed: seed)
  expect reorder(relisted, goal) == reorder(graph, goal)
}

test "piece by piece matches a plain version, whether or not it wins" (seed: u64, goal: Measure) {
  graph = samples.mixed_parts(seed)
  expected = model.piece_by_piece(graph, goal)
  expect by_pieces_of(graph, goal).nodes == expected

  best = reorder(graph, goal)
  expect best.comparison.piece_by_piece == model.recount(graph, expected)
  counts = Method.all.map(method => best.comparison.get(method))
  expect Int(best.method) == model.winner(counts, goal, is_first_unchanged: true)
  if best.method == :piece_by_piece { expect best.ordering.nodes == expected }
}

test "no piece does worse than in its own order or either sweep's" (seed: u64, goal: Measure) {
  graph = samples.mixed_parts(seed)
  chosen = by_pieces_of(graph, goal).nodes
  for node in 0..graph.node_count {
    piece = model.distances(graph, node)
    achieved = model.recount(graph, chosen.filter(other => piece.has(other))).get(goal)
    for nodes in [model.all_nodes(graph), reverse_cuthill_mckee(graph).nodes, sloan(graph).nodes] {
      expect achieved <= model.recount(graph, nodes.filter(other => piece.has(other))).get(goal)
    }
  }
}

test "the mixed parts give every method a win" {
  var winners = Set<Method>()
  for seed in 0..200 {
    for goal in Measure.all {
      winners.add(reorder(samples.mixed_parts(u64(seed)), goal).method)
    }
  }

  expect winners == Set.of(Method.all)
}

// Compares all seven candidates with the plain version's, and not just the one that wins.
fn expect_plain_answer(graph: Graph, goal: Measure, seed: u64) {
  (first, last) = samples.held_lists(graph.node_count, model.hubs(graph), seed)
  expected = model.held_candidates(graph, goal, first, last)
  tried = HeldCandidates(graph, Held(graph.node_count, first, last), goal)
  expect HeldMethod.all.map(method => tried.pick(method).nodes) == expected

  counts = expected.map(nodes => model.recount(graph, nodes))
  winner = model.winner(counts, goal, is_first_unchanged: expected[0] == model.all_nodes(graph))
  best = reorder_holding(graph, goal, first, last)
  expect Int(best.method) == winner and best.ordering.nodes == expected[winner]
  expect best.measures == counts[winner] and best.comparison.winner(goal) == best.method
  expect HeldMethod.all.map(method => best.comparison.get(method)) == counts
  expect best.unmoved == model.recount(graph, model.all_nodes(graph))
}

test "holding matches a plain version on small graphs" (sketch: Sketch, goal: Measure, seed: u64) {
  expect_plain_answer(sketch.graph(), goal, seed)
}

test "holding matches a plain version on mixed parts" (seed: u64, goal: Measure) {
  expect_plain_answer(samples.mixed_parts(seed), goal, seed)
}

test "holding matches a plain version on graphs with hubs" (recipe: Recipe, goal: Measure) {
  expect_plain_answer(samples.with_busy_nodes(recipe.graph(), recipe.seed), goal, recipe.seed)
}

test "holding nothing gives what reorder does" (seed: u64, goal: Measure) {
  graph = samples.mixed_parts(seed)
  best = reorder_holding(graph, goal)
  plain = reorder(graph, goal)
  expect best.ordering == plain.ordering and best.measures == plain.measures
  expect best.method.name == plain.method.name and best.unmoved == plain.comparison.incoming
}

test "a numbering with the held nodes in place only changes for the better" (
  sketch: Sketch,
  goal: Measure,
  seed: u64,
) {
  graph = sketch.graph()
  (first, last) = samples.held_lists(graph.node_count, [], seed)
  nodes = model.all_nodes(graph)
  best = reorder_holding(graph, goal, nodes.first_items(first.size), nodes.last_items(last.size))
  expect best.measures.get(goal) < best.unmoved.get(goal) or best.ordering.nodes == nodes
}

test "holding doesn't depend on how the links are listed" (seed: u64, goal: Measure) {
  graph = samples.with_busy_nodes(samples.mixed_parts(seed), seed)
  (first, last) = samples.held_lists(graph.node_count, hubs(graph), seed)
  relisted = samples.relisted(graph, repeats: graph.links.last_items(20), seed: seed)
  expect reorder_holding(relisted, goal, first, last) == reorder_holding(graph, goal, first, last)
}

test "the drawn lists give each of the seven a win" {
  var winners = Set<HeldMethod>()
  for seed in 0..200 {
    graph = samples.mixed_parts(u64(seed))
    (first, last) = samples.held_lists(graph.node_count, [], u64(seed))
    for goal in Measure.all {
      winners.add(reorder_holding(graph, goal, first, last).method)
    }
  }

  expect winners == Set.of(HeldMethod.all)
}
