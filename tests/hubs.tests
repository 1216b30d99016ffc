// Which nodes are hubs.
import ../neighbors { Graph, Link, hubs }
import ./model
import ./samples { Recipe }

// Links each of the nodes from..to to each of other_from..other_to.
fn all_links(from: Int, to: Int, other_from: Int, other_to: Int) -> List<Link> {
  var links = List<Link>()
  for a in from..to {
    for b in other_from..other_to { links.push((a, b)) }
  }

  links
}

test "a hub needs 16 neighbors, and repeats and loops add none" {
  expect hubs(samples.star(16)) == [0]
  expect hubs(samples.star(15)) == []
  expect hubs(Graph(16, samples.star(15).links + [(0, 0), (1, 0)])) == []
  expect hubs(Graph(0, [])) == []
}

test "over half of a hub's neighbors have few of their own" {
  expect hubs(Graph(17, samples.star(16).links + all_links(1, 8, 1, 8))) == [0]
  expect hubs(Graph(17, samples.star(16).links + all_links(1, 9, 1, 9))) == []
}

test "a neighbor may have a quarter as many, and no more" {
  expect hubs(Graph(20, all_links(0, 16, 16, 20))) == [16, 17, 18, 19]
  expect hubs(Graph(21, all_links(0, 16, 16, 21))) == []
  expect hubs(Graph(24, all_links(0, 19, 19, 24))) == []
}

test "repeats and loops don't count against a hub's neighbors" {
  links = all_links(0, 16, 16, 20) + all_links(16, 20, 0, 16) + List.filled_by(16, n => (n, n))
  expect hubs(Graph(20, links)) == [16, 17, 18, 19]
}

test "the hubs match a plain version" (recipe: Recipe) {
  graph = samples.with_busy_nodes(recipe.graph(), recipe.seed)
  expect hubs(graph) == model.hubs(graph)
}
