// Slow, plain versions, written from the definitions. They call none of the package's functions.
import ../neighbors { Graph, Measure, Measures }

// The other nodes that a link joins this one to.
fn linked_to(graph: Graph, node: Int) -> Set<Int> {
  var others = Set<Int>()
  for (a, b) in graph.links {
    if a == node and b != node { others.add(b) }
    if b == node and a != node { others.add(a) }
  }

  others
}

// Counts the measures on the adjacency chart, with the nodes listed first to last.
pub fn recount(graph: Graph, nodes: [Int]) -> Measures {
  chart = nodes.map(a => {
    others = linked_to(graph, a)
    nodes.map(b => a == b or others.has(b))
  })

  first_marks = chart.map(row => row.find(true) else panic("the diagonal is marked"))
  var bandwidth = 0, profile = 0, wavefront = 0
  for i, row in chart {
    for j, is_marked in row {
      if is_marked { bandwidth = max(bandwidth, (i - j).abs()) }
      if first_marks[i] <= j < i { profile += 1 }
    }

    wavefront = max(wavefront, first_marks[i..].count(first => first <= i))
  }

  Measures { bandwidth, profile, wavefront }
}

pub fn all_nodes(graph: Graph) -> List<Int> { List.filled_by(graph.node_count, node => node) }

pub fn degree(graph: Graph, node: Int) -> Int { linked_to(graph, node).size }

// Those with the fewest neighbors of their own come first.
pub fn neighbors(graph: Graph, node: Int) -> List<Int> {
  linked_to(graph, node)
    .keys()
    .map(other => (degree(graph, other), other))
    .sorted()
    .map(rank => rank.1)
}

// The fewest links from the root to each node that it can reach.
pub fn distances(graph: Graph, root: Int) -> Map<Int, Int> {
  var found = Map.of_pairs([(root, 0)])
  var distance = 0
  while found.values().has(distance) {
    for (a, b) in graph.links {
      if found.get(a) == distance and not found.has(b) { found[b] = distance + 1 }
      if found.get(b) == distance and not found.has(a) { found[a] = distance + 1 }
    }

    distance += 1
  }

  found
}

// What a search from one node finds: how far away the farthest nodes are, which they are, and the
// most nodes that are at any one distance.
data View { root: Int, depth: Int, farthest: List<Int>, width: Int }

fn view_from(graph: Graph, root: Int) -> View {
  found = distances(graph, root)
  steps = found.values()
  depth = steps.max() else panic("the root is there")
  width = steps.map(step => steps.count(other => other == step)).max() else panic("so is its level")
  View { root, depth, farthest: found.keys().filter(node => found.get(node) == depth), width }
}

// Finds the start and the end for the nodes of one piece, by the rules in NOTES.md.
fn distant_pair(graph: Graph, piece: [Int]) -> (Int, Int) {
  var near = view_from(graph, piece.sorted_by(node => (degree(graph, node), node))[0])
  var moves = 0
  loop {
    degrees = Set.of(near.farthest.map(node => degree(graph, node))).keys().sorted()
    tried = degrees.first_items(5).map(wanted => {
      view_from(graph, near.farthest.filter(node => degree(graph, node) == wanted).sorted()[0])
    })

    deepest = tried.filter(view => tried.all(other => other.depth <= view.depth))
    far = deepest.filter(view => deepest.all(other => other.width >= view.width))[0]
    if far.depth == near.depth or moves == 20 {
      return if far.width <= near.width { (near.root, far.root) } else { (far.root, near.root) }
    }

    near = far
    moves += 1
  }
}

pub fn distant_pairs(graph: Graph) -> List<(Int, Int)> {
  var pairs = List<(Int, Int)>(), covered = Set<Int>()
  for node in 0..graph.node_count {
    if covered.has(node) { continue }
    piece = distances(graph, node).keys()
    covered.extend(piece)
    pairs.push(distant_pair(graph, piece))
  }

  pairs
}

// Numbers the piece that the end is in.
pub fn reverse_cuthill_mckee(graph: Graph, end: Int) -> List<Int> {
  var queue: List<Int> = [end], next = 0
  while next < queue.size {
    for neighbor in neighbors(graph, queue[next]) { queue.push_unique(neighbor) }
    next += 1
  }

  queue.reversed()
}

// Numbers the piece that the two nodes are in, working each priority out afresh at every step.
pub fn sloan(graph: Graph, start: Int, end: Int) -> List<Int> {
  to_end = distances(graph, end)
  around = all_nodes(graph).map(node => linked_to(graph, node).keys() + [node])
  var order: List<Int> = [start]
  loop {
    opened = Set.of(order.flat_map(node => around[node]))
    eligible = all_nodes(graph)
      .filter(node => not order.has(node) and around[node].any(near => opened.has(near)))
    next = eligible.min_by(node => {
      distance = to_end.get(node) else panic("it's in another piece")
      (2 * around[node].count(near => not opened.has(near)) - distance, node)
    })

    order.push(next else return order)
  }
}

// Each piece's own order, its reverse Cuthill-McKee order and its Sloan order.
pub fn orders_of_each_piece(graph: Graph) -> List<List<List<Int>>> {
  distant_pairs(graph).map(((start, end)) => {
    own = distances(graph, start).keys().sorted()
    [own, reverse_cuthill_mckee(graph, end), sloan(graph, start, end)]
  })
}

// A chart of one piece's nodes has nothing of the other pieces, so it counts that piece alone.
pub fn piece_by_piece(graph: Graph, goal: Measure) -> List<Int> {
  orders_of_each_piece(graph).flat_map(orders => {
    counts = orders.map(nodes => recount(graph, nodes).get(goal))
    if counts[0] <= counts[1] and counts[0] <= counts[2] { return orders[0] }
    if counts[1] <= counts[2] { orders[1] } else { orders[2] }
  })
}

// The index of the candidate that wins, given each one's measures. `is_first_unchanged` says that
// the first is the numbering that the graph came with.
pub fn winner(counts: [Measures], goal: Measure, is_first_unchanged: Bool) -> Int {
  others: List<Measure> = match goal {
    :bandwidth => [:profile, :wavefront]
    :profile => [:wavefront, :bandwidth]
    :wavefront => [:profile, :bandwidth]
  }

  var tied = smallest(counts, List.filled_by(counts.size, index => index), goal)
  if is_first_unchanged and tied.has(0) { return 0 }
  for measure in others { tied = smallest(counts, tied, measure) }
  tied[0]
}

// Those of the indexes whose candidates tie for best on one measure.
fn smallest(counts: [Measures], indexes: [Int], measure: Measure) -> List<Int> {
  indexes.filter(a => indexes.all(b => counts[a].get(measure) <= counts[b].get(measure)))
}

pub fn hubs(graph: Graph) -> List<Int> {
  degrees = all_nodes(graph).map(node => degree(graph, node))
  all_nodes(graph).filter(node => {
    others = linked_to(graph, node).keys()
    small = others.count(other => F64(degrees[other]) <= F64(others.size) / 4.0)
    others.size >= 16 and small > others.size - small
  })
}

// The free nodes that a sweep from these held ones reaches, in order. It skips those that are
// placed.
fn reached_from(graph: Graph, free: [Int], roots: [Int], placed: [Int] = []) -> List<Int> {
  free_neighbors =
    all_nodes(graph).map(node => linked_to(graph, node).keys().filter(other => free.has(other)))
  var queue = copy roots, next = 0
  while next < queue.size {
    ranks = free_neighbors[queue[next]].map(node => (free_neighbors[node].size, node))
    for (_, node) in ranks.sorted() {
      if not placed.has(node) { queue.push_unique(node) }
    }

    next += 1
  }

  queue.filter(node => free.has(node))
}

// The seven candidates, in the order in which they win a tie.
pub fn held_candidates(graph: Graph, goal: Measure, first: [Int], last: [Int]) -> List<List<Int>> {
  free = all_nodes(graph).filter(node => not first.has(node) and not last.has(node))
  rest = Graph(free.size, graph.links.filter_map(((a, b)) => (try free.find(a), try free.find(b))))
  pieces = orders_of_each_piece(rest)
  four = [
    all_nodes(rest),
    pieces.flat_map(orders => orders[1]),
    pieces.flat_map(orders => orders[2]),
    piece_by_piece(rest, goal),
  ].map(nodes => nodes.map(node => free[node]))

  left_out = hubs(graph)
  from_first = reached_from(graph, free, first.filter(node => not left_out.has(node)))
  from_last = reached_from(graph, free, last.reversed().filter(node => not left_out.has(node)))
  outward = from_first + four[1].filter(node => not from_first.has(node))
  inward = four[1].filter(node => not from_last.has(node)) + from_last.reversed()

  after_first = reached_from(graph, free, first)
  before_last = reached_from(graph, free, last.reversed(), placed: after_first).reversed()
  between = four[1].filter(node => not after_first.has(node) and not before_last.has(node))
  (four + [outward, inward, after_first + between + before_last]).map(nodes => first + nodes + last)
}
