// Reorders large graphs of awkward shapes, checks the answers and prints how long each took. Work
// that grew with the square of the size would take hours here.
import neighbors { Graph, Link, Measure, Measures, Ordering }
import random

const size = 1_000_000

// A line, a square or a cube, depending on how many sides multiply to make `size`.
fn mesh(side: Int) -> List<Link> {
  var links = List<Link>(), stride = 1
  while stride < size {
    for node in 0..size {
      if node / stride % side > 0 { links.push((node - stride, node)) }
    }

    stride *= side
  }

  links
}

fn scrambled(take links: List<Link>) -> Graph {
  var nodes = List.filled_by(size, node => node), rng = random.new(1)
  rng.shuffle(edit nodes)
  Graph(size, links).renumbered(Ordering(nodes))
}

// Places the nodes one by one, as a solver would, and keeps the set of those that are open.
fn recount(graph: Graph, ordering: Ordering) -> Measures {
  var later_neighbors = List.filled(size, List<Int>()), bandwidth = 0
  for (a, b) in graph.renumbered(ordering).links {
    later_neighbors[min(a, b)].push(max(a, b))
    bandwidth = max(bandwidth, (a - b).abs())
  }

  var open = Set<Int>(), profile = 0, wavefront = 0
  for position, later in later_neighbors {
    open.add(position)
    open.extend(later)
    wavefront = max(wavefront, open.size)
    _ = open.swap_remove(position)

    // Each node that's still open reaches back over this step.
    profile += open.size
  }

  Measures { bandwidth, profile, wavefront }
}

// The limit on the bandwidth is for the best ordering, and the other two are for Sloan's.
fn check(name: Str, take links: List<Link>, limits: Measures) {
  graph = scrambled(links)
  start = Clock.monotonic()
  best = neighbors.reorder(graph, :bandwidth)
  elapsed = Clock.monotonic() - start
  achieved = Measures { ..best.comparison.sloan, bandwidth: best.measures.bandwidth }
  Console.print("{name}: {achieved}, in {elapsed}")

  if best.measures != recount(graph, best.ordering) { panic("the best ordering's recount differs") }
  if best.comparison.sloan != recount(graph, neighbors.sloan(graph)) {
    panic("the recount of Sloan's ordering differs")
  }

  for measure in Measure.all {
    if achieved.get(measure) > limits.get(measure) { panic("the {measure.name} is too large") }
  }
}

fn at_most(bandwidth: Int, profile: Int, wavefront: Int) -> Measures {
  Measures { bandwidth, profile, wavefront }
}

fn main() {
  // No ordering of these has a smaller profile.
  check("no links", [], at_most(0, 0, 1))
  check(
    "pairs",
    List.filled_by(size / 2, pair => (2 * pair, 2 * pair + 1)),
    at_most(1, size / 2, 2),
  )
  check("path", mesh(size), at_most(1, size - 1, 2))
  check("ring", mesh(size) + [(0, size - 1)], at_most(2, 2 * size - 3, 3))
  check("star", List.filled_by(size - 1, leaf => (0, leaf + 1)), at_most(size - 2, size - 1, 2))

  // Taking a square of side n by diagonals gives a profile of n (n - 1) (4 n + 7) / 6.
  check("square", mesh(1000), at_most(1000, 667_165_500, 1001))

  // A cube's widest diagonal slice has 7,500 nodes, and the squares of the slices' sizes add up to
  // 5.5 billion. These limits are 1% above that.
  check("cube", mesh(100), at_most(7575, 5_555_000_000, 7575))

  // No formula gives these. They're about 1% above what the sweeps achieve today.
  var rng = random.new(2)
  links = List.filled_by(3 * size, _ => (rng.below(size), rng.below(size)))
  check("random", links, at_most(540_000, 204_000_000_000, 311_000))
}
