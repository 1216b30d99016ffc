// Examples of letting each piece have the order that suits it.
import ../neighbors { Graph, Link, Measure, Measures, Method, reorder }
import ./model
import ./samples { counts }

const star: List<Link> = [(2, 0), (2, 1), (2, 3), (2, 4)]
const scrambled_path: List<Link> = [(5, 8), (8, 6), (6, 9), (9, 7)]

test "a well-numbered star is left alone while the path beside it is mended" {
  best = reorder(Graph(10, star + scrambled_path), :bandwidth)
  expect best.method == :piece_by_piece and best.measures == counts(2, 9, 3)
  expect best.ordering.nodes == [0, 1, 2, 3, 4, 5, 8, 6, 9, 7]
  expect Method.all.map(method => best.comparison.get(method))
    == [counts(3, 11, 3), counts(3, 8, 2), counts(3, 8, 2), counts(2, 9, 3)]
}

test "a sweep wins if piece by piece ties with it on all three measures" {
  best = reorder(Graph(10, star + scrambled_path), :profile)
  expect best.comparison.piece_by_piece == counts(3, 8, 2)
  expect best.method == :reverse_cuthill_mckee
  expect best.ordering.nodes == [4, 3, 0, 2, 1, 5, 8, 6, 9, 7]
}

test "a piece keeps its own order if the sweeps only tie with it" {
  best = reorder(Graph(15, star + scrambled_path + [(11, 10), (11, 12), (11, 13)]), :bandwidth)
  expect best.method == :piece_by_piece and best.measures == counts(2, 13, 3)
  expect best.ordering.nodes == [0, 1, 2, 3, 4, 5, 8, 6, 9, 7, 10, 11, 12, 13, 14]
}

test "a piece's own order has no other nodes between its own" {
  alternating = Graph(10, [(4, 0), (4, 2), (4, 6), (4, 8), (1, 3), (3, 5), (5, 7), (7, 9)])
  best = reorder(alternating, :bandwidth)
  expect best.method == :piece_by_piece and best.measures == counts(2, 9, 3)
  expect best.ordering.nodes == [0, 2, 4, 6, 8, 1, 3, 5, 7, 9]
  expect best.comparison.incoming == counts(4, 18, 4)
}

test "nothing moves if mending a piece doesn't help the whole graph" {
  best = reorder(Graph(8, star + [(5, 7), (7, 6)]), :bandwidth)
  expect best.comparison.piece_by_piece == counts(2, 7, 3)
  expect best.comparison.incoming == counts(2, 7, 3)
  expect best.method == :incoming and best.ordering.nodes == [0, 1, 2, 3, 4, 5, 6, 7]
}

test "two pieces can take different sweeps" {
  first: List<Link> = [(0, 1), (0, 2), (0, 3), (0, 4), (1, 2), (1, 4), (1, 5)]
  second: List<Link> = [(6, 7), (6, 8), (6, 10), (6, 11), (7, 8), (7, 12), (8, 9), (9, 11)]
  best = reorder(Graph(13, first + second), each(Measure.profile, Measure.wavefront))
  expect best.comparison.reverse_cuthill_mckee == counts(3, 18, 4)
  expect best.comparison.sloan == counts(5, 18, 4)
  expect best.method == :piece_by_piece and best.measures == counts(3, 17, 3)
  expect best.ordering.nodes == [3, 2, 0, 4, 1, 5, 12, 10, 7, 6, 8, 11, 9]
}

// The cable is 1800, 1850, 1801, 1851 and so on.
fn mesh_beside_cable() -> Graph {
  var links = samples.mesh(has_diagonals: true).links
  cable = List.filled_by(100, step => 1800 + step / 2 + step % 2 * 50)
  for step in 1..100 { links.push((cable[step - 1], cable[step])) }
  Graph(1900, links)
}

test "mending a cable doesn't spoil the mesh beside it" {
  graph = mesh_beside_cable()
  best = reorder(graph, each(Measure.all))
  expect best.comparison.incoming == counts(50, 57340, 51)
  expect best.method == :piece_by_piece and best.measures == counts(31, 54939, 32)
  expect best.ordering.nodes[..1800] == model.all_nodes(graph)[..1800]
}

test "with no nodes, all four candidates measure nothing" {
  best = reorder(Graph(0, []), each(Measure.all))
  expect best.method == :incoming
  expect Method.all.map(method => best.comparison.get(method)) == List.filled(4, counts(0, 0, 0))
}
