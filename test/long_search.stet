// Reorders a graph on which the search for a distant pair can gain a little a thousand times over.
import neighbors { Graph, Link, Ordering }

// A ring with tails of 1, 2, 3 and more nodes, on alternate sides. The farthest node from each
// tail's tip is the next one's. The tails are numbered from the shortest to the longest.
fn ring_with_growing_tails(tail_count: Size) -> Graph {
  ring_size = 8 * tail_count
  var links: List<Link> = List.filled_by(ring_size, node => (node, (node + 1) % ring_size))
  var node_count = ring_size
  for length in 1..=tail_count {
    var tip = 2 * length + length % 2 * ring_size / 2
    for _ in 0..length {
      links.push((tip, node_count))
      tip = node_count
      node_count += 1
    }
  }

  Graph(node_count, links)
}

fn time_to_reorder(graph: Graph) -> Duration {
  start = Clock.monotonic()
  best = neighbors.reorder(graph, :wavefront)
  elapsed = Clock.monotonic() - start
  Console.print("{best.measures}, in {elapsed}")

  // Two nodes of the ring are open at a time, and two of a tail.
  if best.measures.wavefront > 4 { panic("the wavefront is too large") }
  elapsed
}

fn main() {
  graph = ring_with_growing_tails(1000)
  backward = Ordering(List.filled_by(graph.node_count, node => node).reversed())

  // Numbered backward, the search begins at the longest tail and has nothing to gain. Comparing
  // the two times keeps the machine's speed out of it.
  if time_to_reorder(graph) > time_to_reorder(graph.renumbered(backward)) * 20 {
    panic("the same graph took 20 times as long with other numbers")
  }
}
