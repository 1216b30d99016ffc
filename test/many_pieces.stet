// Reorders a million nodes in 200,000 pieces. If choosing a piece's order took time in proportion
// to the whole graph, this would take many minutes.
import neighbors { Graph, Link, Measures }

const copies = 100_000

// A star that's best left alone, and a path that isn't.
const links: List<Link> = [(2, 0), (2, 1), (2, 3), (2, 4), (5, 8), (8, 6), (6, 9), (9, 7)]
const best_order: List<Int> = [0, 1, 2, 3, 4, 5, 8, 6, 9, 7]

fn main() {
  firsts = List.filled_by(copies, index => 10 * index)
  all_links = firsts.flat_map(first => links.map(((a, b)) => (first + a, first + b)))
  graph = Graph(10 * copies, all_links)

  start = Clock.monotonic()
  best = neighbors.reorder(graph, :bandwidth)
  elapsed = Clock.monotonic() - start
  Console.print("{best.method.name}: {best.measures}, in {elapsed}")

  if best.method != :piece_by_piece { panic("another method won") }
  if best.measures != (Measures { bandwidth: 2, profile: 900_000, wavefront: 3 }) {
    panic("the measures are wrong")
  }

  if best.ordering.nodes != firsts.flat_map(first => best_order.map(node => first + node)) {
    panic("a copy has the wrong order")
  }

  if elapsed > 10s { panic("it took over 10 seconds") }
}
