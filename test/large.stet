// Reorders large graphs of awkward shapes, checks the answers and prints how long each took. Work
// that grew with the square of the size would take hours here.
import neighbors { Graph, Link, Ordering }
import random

const size = 1_000_000

// A line, a square or a cube, depending on how many sides multiply to make `size`.
fn mesh(side: Int) -> List<Link> {
  var links = List<Link>(), stride = 1
  while stride < size {
    for node in 0..size {
      if node / stride % side > 0 { links.push((node - stride, node)) }
    }

    stride *= side
  }

  links
}

fn scrambled(take links: List<Link>) -> Graph {
  var nodes = List.filled_by(size, node => node), rng = random.new(1)
  rng.shuffle(edit nodes)
  Graph(size, links).renumbered(Ordering(nodes))
}

fn check(name: Str, take links: List<Link>, bandwidth_limit: Int, wavefront_limit: Int) {
  graph = scrambled(links)
  start = Clock.monotonic()
  best = neighbors.reorder(graph, :bandwidth)
  elapsed = Clock.monotonic() - start
  wavefront = best.comparison.sloan.wavefront
  Console.print("{name}: bandwidth {best.measures.bandwidth}, wavefront {wavefront}, in {elapsed}")

  spans = graph.renumbered(best.ordering).links.map(((a, b)) => (a - b).abs())
  if best.measures.bandwidth != (spans.max() else 0) { panic("the recount differs") }
  if best.measures.bandwidth > bandwidth_limit { panic("the bandwidth is too large") }
  if wavefront > wavefront_limit { panic("the wavefront is too large") }
}

fn main() {
  var rng = random.new(2)
  check("no links", [], 0, 1)
  check("pairs", List.filled_by(size / 2, pair => (2 * pair, 2 * pair + 1)), 1, 2)
  check("path", mesh(size), 1, 2)
  check("ring", mesh(size) + [(0, size - 1)], 2, 3)
  check("star", List.filled_by(size - 1, leaf => (0, leaf + 1)), size - 2, 2)
  check("square", mesh(1000), 1000, 1001)

  // A cube's widest diagonal slice has 7,500 nodes, and these limits are 1% above that.
  check("cube", mesh(100), 7575, 7575)
  check("random", List.filled_by(3 * size, _ => (rng.below(size), rng.below(size))), size, size)
}
