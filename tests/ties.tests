// Examples of letting the other measures settle a tie.
import ../neighbors { Graph, HeldMethod, Link, Measure, reorder, reorder_holding }
import ./samples { counts }

const tree: List<Link> = [(0, 5), (1, 3), (1, 6), (2, 4), (3, 4), (3, 5)]

test "profile settles a tie on wavefront, before bandwidth does" {
  best = reorder(Graph(7, tree), :wavefront)
  expect best.method == :sloan and best.measures == counts(3, 7, 3)
  expect best.ordering.nodes == [0, 5, 1, 6, 3, 4, 2]
  expect best.comparison.reverse_cuthill_mckee == counts(2, 8, 3)
}

test "the earliest wins a tie on all three measures" {
  best = reorder(Graph(7, tree), :bandwidth)
  expect best.method == :reverse_cuthill_mckee and best.measures == counts(2, 8, 3)
  expect best.ordering.nodes == [0, 6, 5, 1, 3, 4, 2]
  expect best.comparison.piece_by_piece == best.measures
}

test "profile settles a tie on bandwidth, before wavefront does" {
  links: List<Link> = [(0, 5), (1, 5), (1, 6), (1, 7), (2, 5), (2, 9), (3, 5)]
  more: List<Link> = [(3, 8), (4, 6), (4, 8), (4, 9), (5, 8), (6, 7), (7, 8)]
  best = reorder(Graph(10, links + more), :bandwidth)
  expect best.method == :sloan and best.measures == counts(5, 21, 5)
  expect best.ordering.nodes == [0, 3, 5, 1, 7, 6, 8, 2, 4, 9]
  expect best.comparison.reverse_cuthill_mckee == counts(5, 22, 4)
}

test "wavefront settles a tie on profile, before bandwidth does" {
  graph = Graph(9, [(1, 2), (1, 7), (1, 8), (3, 7), (4, 8), (5, 8), (6, 7), (6, 8), (7, 8)])
  best = reorder(graph, :profile)
  expect best.method == :sloan and best.measures == counts(5, 11, 3)
  expect best.ordering.nodes == [0, 2, 1, 4, 5, 6, 8, 7, 3]
  expect best.comparison.reverse_cuthill_mckee == counts(3, 11, 4)
}

test "bandwidth settles a tie on both profile and wavefront" {
  graph = Graph(7, [(0, 3), (1, 3), (2, 4), (2, 6), (3, 4), (3, 5), (5, 6)])
  best = reorder(graph, each(Measure.profile, Measure.wavefront))
  expect best.method == :sloan and best.measures == counts(2, 9, 3)
  expect best.ordering.nodes == [0, 1, 3, 5, 4, 6, 2]
  expect best.comparison.reverse_cuthill_mckee == counts(3, 9, 3)
}

test "wavefront settles a tie on both bandwidth and profile" {
  links: List<Link> = [(0, 3), (0, 7), (2, 3), (2, 5), (2, 8)]
  more: List<Link> = [(3, 4), (3, 9), (5, 8), (5, 9), (6, 9)]
  best = reorder(Graph(10, links + more), :bandwidth)
  expect best.method == :sloan and best.measures == counts(3, 12, 3)
  expect best.ordering.nodes == [8, 5, 6, 2, 9, 4, 3, 0, 7, 1]
  expect best.comparison.reverse_cuthill_mckee == counts(3, 12, 4)
}

test "piece by piece can win where it only ties on the goal" {
  star: List<Link> = [(0, 1), (0, 3), (0, 4)]
  other: List<Link> = [(5, 8), (6, 8), (6, 9), (7, 8), (7, 9), (8, 10), (9, 10)]
  best = reorder(Graph(11, star + other), :wavefront)
  expect best.method == :piece_by_piece and best.measures == counts(3, 11, 3)
  expect best.ordering.nodes == [4, 1, 0, 3, 2, 5, 6, 7, 8, 9, 10]
  expect best.comparison.sloan == counts(4, 11, 3)
}

test "the other two measures never outweigh the goal" {
  best = reorder(Graph(6, [(0, 3), (1, 3), (3, 4), (3, 5)]), :bandwidth)
  expect best.method == :piece_by_piece and best.measures == counts(2, 5, 3)
  expect best.ordering.nodes == [0, 1, 3, 4, 5, 2]
  expect best.comparison.reverse_cuthill_mckee == counts(3, 4, 2)
  expect best.comparison.sloan == counts(3, 4, 2)
}

// The sweeps tie with this numbering on bandwidth, and beat it on both of the other measures.
const small_star: List<Link> = [(1, 0), (1, 2), (1, 3)]

test "the incoming order keeps a tie on the goal, though another is better in every other way" {
  best = reorder(Graph(4, small_star), :bandwidth)
  expect best.method == :incoming and best.measures == counts(2, 4, 3)
  expect best.ordering.nodes == [0, 1, 2, 3]
  expect best.comparison.sloan == counts(2, 3, 2)
}

test "it keeps that tie if the held nodes are in their places" {
  graph = Graph(5, small_star)
  best = reorder_holding(graph, :bandwidth, last: each([], [4]))
  expect best.method == :incoming and best.measures == counts(2, 4, 3)
  expect best.ordering.nodes == [0, 1, 2, 3, 4]
  expect best.comparison.sloan == counts(2, 3, 2)
}

test "it loses that tie if a held node has to move, even one with no links" {
  best = reorder_holding(Graph(5, small_star), :bandwidth, first: [4])
  expect best.method == :reverse_cuthill_mckee and best.measures == counts(2, 3, 2)
  expect best.comparison.incoming == counts(2, 4, 3)
}

test "it loses that tie if the held nodes are at their end, but in another order" {
  best = reorder_holding(Graph(6, small_star), :bandwidth, last: [5, 4])
  expect best.method == :reverse_cuthill_mckee and best.measures == counts(2, 3, 2)
  expect best.comparison.incoming == counts(2, 4, 3)
}

test "profile chooses among seven that a held ground node ties on bandwidth" {
  mesh = samples.scrambled_mesh(has_diagonals: false).links.map(((a, b)) => (a + 1, b + 1))
  best = reorder_holding(Graph(1801, mesh + samples.star(1800).links), :bandwidth, last: [0])
  expect HeldMethod.all.all(method => best.comparison.get(method).bandwidth == 1800)
  expect best.method == :sloan and best.measures == counts(1800, 47215, 32)
  expect best.comparison.incoming == counts(1800, 1108115, 1005)
}
