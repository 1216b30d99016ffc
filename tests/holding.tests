// Examples of holding nodes first or last.
import ../neighbors {
  Graph, HeldMethod, Link, Measure, Measures, Ordering, hubs, reorder, reorder_holding,
}
import ./samples { counts, mesh_numbers }

test "the middle of a path is held last" {
  best = reorder_holding(samples.path(5), :bandwidth, last: [2])
  expect best.method == :inward and best.ordering.nodes == [4, 0, 3, 1, 2]
  expect best.measures == counts(2, 6, 3) and best.unmoved == counts(1, 4, 2)
  expect HeldMethod.all.map(method => best.comparison.get(method))
    == List.filled(5, counts(3, 5, 3)) + List.filled(2, counts(2, 6, 3))

  for_profile = reorder_holding(samples.path(5), :profile, last: [2])
  expect for_profile.method == :incoming and for_profile.ordering.nodes == [0, 1, 3, 4, 2]
}

test "no node moves if the held ones are in their places, and nothing does better" {
  best = reorder_holding(samples.path(5), each(Measure.all), first: [0], last: [3, 4])
  expect best.method == :incoming and best.ordering.nodes == [0, 1, 2, 3, 4]
}

test "the incoming candidate only moves if a held node isn't in its place" {
  goal = each(Measure.all)
  in_place = reorder_holding(samples.path(5), goal, first: [0], last: [4])
  expect not in_place.comparison.incoming_moves and in_place.ordering == Ordering.identity(5)

  turned = reorder_holding(samples.path(5), goal, first: [4], last: [0])
  expect turned.comparison.incoming_moves
  expect turned.method == :outward and turned.ordering.nodes == [4, 3, 2, 1, 0]
  expect turned.measures == counts(1, 4, 2) and turned.unmoved == counts(1, 4, 2)
  expect turned.comparison.inward == counts(1, 4, 2)
  expect turned.comparison.both_ways == counts(1, 4, 2)
}

test "every node may be held" {
  best = reorder_holding(samples.path(5), each(Measure.all), first: [4, 0], last: [2, 1, 3])
  expect best.method == :incoming and best.ordering.nodes == [4, 0, 2, 1, 3]
  expect best.comparison.get(each(HeldMethod.all)) == counts(4, 6, 3)
}

test "the goal decides which of the seven wins" {
  (goal, method, nodes, measures) = each(
    (Measure.bandwidth, HeldMethod.inward, [5, 1, 0, 8, 4, 9, 6, 3, 10, 7, 2], counts(4, 23, 5)),
    (Measure.profile, HeldMethod.outward, [5, 1, 0, 9, 10, 4, 3, 8, 6, 7, 2], counts(6, 20, 4)),
    (Measure.wavefront, HeldMethod.outward, [5, 1, 0, 9, 10, 4, 3, 8, 6, 7, 2], counts(6, 20, 4)),
  )
  best = reorder_holding(samples.shared_piece(), goal, first: [5, 1], last: [7, 2])
  expect best.method == method and best.ordering.nodes == nodes and best.measures == measures
  expect best.unmoved == counts(8, 29, 6) and best.comparison.incoming == counts(7, 24, 5)
  expect best.comparison.reverse_cuthill_mckee == counts(6, 21, 4)
  expect best.comparison.both_ways == counts(6, 22, 5)
}

test "piece by piece can win when a node is held" {
  graph = Graph(11, [(0, 2), (1, 2), (2, 3), (2, 4), (5, 8), (6, 8), (6, 9), (7, 9), (0, 10)])
  best = reorder_holding(graph, :bandwidth, first: [10])
  expect best.method == :piece_by_piece and best.unmoved == counts(10, 21, 4)
  expect best.ordering.nodes == [10, 0, 1, 2, 3, 4, 5, 8, 6, 9, 7]
  expect HeldMethod.all.map(method => best.comparison.get(method)) == [
    counts(3, 12, 3),
    counts(3, 11, 3),
    counts(3, 9, 2),
    counts(2, 10, 3),
    counts(3, 12, 4),
    counts(3, 11, 3),
    counts(3, 12, 4),
  ]
  expect best.comparison.winner(:profile) == :sloan

  other = reorder_holding(graph, each(Measure.profile, Measure.wavefront), first: [10])
  expect other.method == :sloan and other.measures == counts(3, 9, 2)
  expect other.ordering.nodes == [10, 0, 3, 4, 2, 1, 5, 8, 6, 9, 7]
}

test "a node that isn't in the graph, or is listed twice, is refused" {
  graph = each(Graph(5, []), samples.path(5))
  expect reorder_holding(graph, :profile, last: [5]) fails :no_such_node(5)
  expect reorder_holding(graph, :profile, first: [-1], last: [2, 2]) fails :no_such_node(-1)
  expect reorder_holding(graph, :profile, first: [1, 3], last: [3, 9]) fails :listed_twice(3)
  expect reorder_holding(graph, :profile, first: [1], last: [9, 1]) fails :no_such_node(9)
}

test "a graph with no nodes gets an answer" {
  best = reorder_holding(Graph(0, []), each(Measure.all))
  expect best.method == :incoming and best.ordering.nodes == []
  expect best.comparison.get(each(HeldMethod.all)) == counts(0, 0, 0)
}

// Adds node 1800 to the scrambled mesh, and links it to the places 0, step, 2 * step and so on.
fn grounded_mesh(has_diagonals: Bool, step: Int) -> Graph {
  to_ground = List.filled_by(1800.ceil_div(step), index => (1800, mesh_numbers[index * step]))
  Graph(1801, samples.scrambled_mesh(has_diagonals).links + to_ground)
}

test "a scrambled mesh is swept in to its interface, row by row" {
  mesh = samples.scrambled_mesh(has_diagonals: true)
  goal = each(Measure.all)
  best = reorder_holding(mesh, goal, last: mesh_numbers[1770..])
  expect best.method == :inward and best.measures == counts(31, 54840, 32)
  expect best.ordering.nodes == mesh_numbers

  both = reorder_holding(mesh, goal, first: mesh_numbers[..30], last: mesh_numbers[1770..])
  expect both.method == :outward and both.ordering.nodes == mesh_numbers
  expect both.comparison.inward == both.measures
}

test "a ground node that's held after the interface doesn't mislead the sweep" {
  graph = grounded_mesh(has_diagonals: true, step: 19)
  expect hubs(graph) == [1800]

  best = reorder_holding(graph, :profile, last: mesh_numbers[1770..] + [1800])
  expect best.method == :inward and best.measures == counts(1800, 56640, 33)
}

test "holding a ground node last cuts the profile to about a third" {
  graph = grounded_mesh(has_diagonals: false, step: 23)
  expect hubs(graph) == [1800]
  expect reorder(graph, :profile).measures.profile == 132602

  best = reorder_holding(graph, :profile, last: [1800])
  expect best.method == :sloan and best.measures == counts(1800, 47215, 32)
}

// The nodes from..to, highest first.
fn downward(from: Int, to: Int) -> List<Int> { List.filled_by(to - from, index => to - 1 - index) }

test "two separate paths are each turned round to their held ends" {
  paths = samples.side_by_side([samples.path(1000), samples.path(1000)])
  best = reorder_holding(paths, each(Measure.all), first: [999], last: [1000])
  expect best.method == :both_ways and best.measures == counts(1, 1998, 2)
  expect best.ordering.nodes == downward(0, 1000) + downward(1000, 2000)
  expect best.comparison.inward == counts(999, 2995, 3)
}

test "two separate meshes are each swept from their own interface" {
  upper = Set.of(mesh_numbers[..900])
  mesh = samples.scrambled_mesh(has_diagonals: true)
  halves = Graph(1800, mesh.links.filter(((a, b)) => upper.has(a) == upper.has(b)))
  best = reorder_holding(halves, each(Measure.all), mesh_numbers[..30], mesh_numbers[1770..])
  expect best.method == :both_ways and best.measures == counts(31, 53940, 32)
  expect best.ordering.nodes == mesh_numbers
  expect best.comparison.inward == counts(227, 61364, 59)
}

test "a disc whose center is a hub, and is held last, goes ring by ring" {
  disc = samples.disc(16, 100)
  expect hubs(disc) == [0]

  best = reorder_holding(disc, each(Measure.all), last: [0])
  expect best.method == :both_ways and best.measures == counts(16, 25389, 17)
  expect best.ordering.nodes == downward(0, 1601)
}

test "so does a disc that's numbered from its rim, whose center is held first" {
  disc = samples.disc(16, 100).renumbered(Ordering([0] + downward(1, 1601)))
  best = reorder_holding(disc, each(Measure.all), first: [0])
  expect best.method == :both_ways and best.measures == counts(16, 25480, 17)
}

test "two discs go ring by ring if each list holds a center" {
  discs = samples.side_by_side([samples.disc(16, 10), samples.disc(16, 10)])
  expect hubs(discs) == [0, 161]

  best = reorder_holding(discs, each(Measure.all), first: [161], last: [0])
  expect best.method == :both_ways and best.measures == counts(16, 4789, 17)
  expect best.ordering.nodes == List.filled_by(161, index => 161 + index) + downward(0, 161)
  expect best.comparison.outward == counts(320, 6988, 34)
  expect best.comparison.inward == counts(320, 6988, 34)
}

test "inward wins its tie with both ways, on a disc whose center isn't a hub" {
  best = reorder_holding(samples.disc(15, 100), each(Measure.all), last: [0])
  expect best.method == :inward and best.measures == counts(15, 22317, 16)
  expect best.comparison.both_ways == best.measures
}

test "both ways puts the nodes that neither list reaches in the middle" {
  graph = Graph(9, [(0, 1), (1, 2), (3, 4), (4, 5), (6, 8), (7, 8)])
  best = reorder_holding(graph, each(Measure.all), first: [2], last: [3])
  expect best.method == :both_ways and best.measures == counts(1, 6, 2)
  expect best.ordering.nodes == [2, 1, 0, 6, 8, 7, 5, 4, 3]
  expect best.comparison.inward == counts(2, 6, 2)
}

test "sweeping from a held ground node cuts the bandwidth, at the cost of the profile" {
  graph = grounded_mesh(has_diagonals: false, step: 23)
  best = reorder_holding(graph, :bandwidth, last: [1800])
  expect best.method == :both_ways and best.measures == counts(596, 593454, 458)
  expect best.unmoved.bandwidth == 1800
}

test "a scrambled mesh whose ground node is already last comes back scrambled, for bandwidth" {
  graph = grounded_mesh(has_diagonals: false, step: 1)
  best = reorder_holding(graph, :bandwidth, last: [1800])
  expect HeldMethod.all.all(method => best.comparison.get(method).bandwidth == 1800)
  expect best.method == :incoming and best.measures == counts(1800, 1108115, 1005)
  expect best.ordering == Ordering.identity(1801)
  expect reorder_holding(graph, :profile, last: [1800]).measures == counts(1800, 47215, 32)
}

test "holding a wide tree's hubs is worse than holding nothing, and its root is the one to hold" {
  tree = Graph(10101, List.filled_by(10100, index => (index + 1, index / 100)))
  expect hubs(tree) == List.filled_by(100, index => index + 1)
  expect reorder(tree, :profile).measures == counts(9900, 500051, 100)
  expect reorder_holding(tree, :profile, last: [0]).measures == counts(10001, 20001, 3)

  best = reorder_holding(tree, :profile, last: hubs(tree))
  expect best.method == :both_ways and best.measures == counts(10001, 510050, 101)
}

test "a ground node with ten links is worth holding, though it isn't a hub" {
  strip = samples.grid(5, 2000).links.map(((a, b)) => (77 * a % 10000, 77 * b % 10000))
  graph = Graph(10001, strip + List.filled_by(10, index => (10000, 77 * 1000 * index % 10000)))
  expect hubs(graph) == []
  expect reorder(graph, :profile).measures == counts(6011, 575224, 131)
  expect reorder_holding(graph, :profile, last: [10000]).measures == counts(10000, 59965, 7)
}
