import ../neighbors { Graph, Link, distant_pairs }
import ./model
import ./samples { Recipe, Sketch }
import ./tailed_ring { ring_with_growing_tails }

fn ring(nodes: [Int]) -> List<Link> {
  List.filled_by(nodes.size, index => (nodes[index], nodes[(index + 1) % nodes.size]))
}

// Node 1 is linked to all of the others, and those from 2 on form cliques of these sizes. The
// search begins at node 0, and every clique is on its far side. A member's degree is its clique's
// size, and the larger that is, the narrower its levels are.
fn hub_of_cliques(sizes: [Int]) -> Graph {
  var links: List<Link> = [(0, 1)], first = 2
  for size in sizes {
    for member in first..first + size {
      links.push((1, member))
      for other in first..member { links.push((other, member)) }
    }

    first += size
  }

  Graph(first, links)
}

expect distant_pairs(Graph(0, [])).is_empty()
expect distant_pairs(samples.path(5)) == [(0, 4)]
expect distant_pairs(samples.grid(4, 3)) == [(0, 11)]
expect distant_pairs(Graph(5, [(4, 0), (0, 2), (1, 1)])) == [(2, 4), (1, 1), (3, 3)]

test "the search moves on from a first try that's in the middle" {
  // Node 0 hangs off the middle of the path from 1 to 5.
  expect distant_pairs(Graph(6, [(1, 2), (2, 3), (3, 4), (4, 5), (0, 3)])) == [(1, 5)]
}

test "the end is the node whose levels are narrower" {
  // Seen from node 5, nodes 0, 7 and 8 share a level. Seen from node 0, no level has more than two.
  tree = Graph(9, samples.path(6).links + [(2, 6), (6, 7), (1, 8)])
  expect distant_pairs(tree) == [(5, 0)]
}

test "the search moves on again if the distance grows again" {
  // Two rings of four and six nodes share node 0. The search goes from 1 to 4, 7 and 6.
  rings = Graph(9, ring([0, 2, 7, 8]) + ring([0, 1, 5, 6, 4, 3]))
  expect distant_pairs(rings) == [(7, 6)]
}

test "the search stops after 20 moves" {
  // It begins at the first tail's tip, and each move takes it to the next tail's.
  tail_count = each(21, 22, 23, 30)
  graph = ring_with_growing_tails(tail_count)
  tips = model.all_nodes(graph).filter(node => model.degree(graph, node) == 1)
  last = min(tail_count, 22) - 1
  expect distant_pairs(graph).map(((a, b)) => (min(a, b), max(a, b)))
    == [(tips[last - 1], tips[last])]
  expect distant_pairs(graph) == model.distant_pairs(graph)
}

test "a far node with deeper levels beats one with narrower levels" {
  // Nodes 3 and 8 are the farthest from node 5, which is tried first. Node 8's levels are 5 deep
  // and 3 wide, and node 3's are 4 deep and 2 wide.
  ring_with_tails = Graph(9, ring([0, 1, 2, 3, 7, 4]) + [(0, 5), (1, 6), (6, 8)])
  expect distant_pairs(ring_with_tails) == [(8, 7)]
}

test "of the far nodes with equally deep levels, the narrowest wins" {
  expect distant_pairs(hub_of_cliques([1, 2, 3])) == [(0, 5)]
}

test "exactly five far nodes are tried, from the lowest degree up" {
  // The clique of six would be narrower still. Node 18 is the first in the clique of five.
  expect distant_pairs(hub_of_cliques([6, 4, 3, 2, 1, 5])) == [(0, 18)]
}

test "only one far node of each degree is tried" {
  expect distant_pairs(hub_of_cliques([1, 1, 1, 1, 1, 1, 2])) == [(0, 8)]
}

test "of the far nodes with one degree, the lowest is tried, though it's reached last" {
  fork = Graph(6, [(0, 1), (1, 2), (1, 3), (2, 5), (3, 4)])
  expect distant_pairs(fork) == [(4, 5)]
}

fn expect_plain_pairs(graph: Graph) { expect distant_pairs(graph) == model.distant_pairs(graph) }

test "the pairs are those that a plain search chooses, on small graphs" (sketch: Sketch) {
  expect_plain_pairs(sketch.graph())
}

test "the pairs are those that a plain search chooses, on larger graphs" (recipe: Recipe) {
  expect_plain_pairs(recipe.graph())
}

test "each piece has one pair, and each of the two is as far as can be from the other" (
  sketch: Sketch,
) {
  graph = sketch.graph()
  var covered = List<Int>(), lowest_nodes = List<Int>()
  for (start, end) in distant_pairs(graph) {
    from_start = model.distances(graph, start)
    from_end = model.distances(graph, end)
    expect from_start.get(end) == from_start.values().max()
    expect from_end.get(start) == from_end.values().max()
    covered.extend(from_start.keys())
    lowest_nodes.push(from_start.keys().sorted()[0])
  }

  expect covered.sorted() == model.all_nodes(graph)
  expect lowest_nodes.is_sorted()
}
