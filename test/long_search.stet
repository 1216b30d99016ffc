// Reorders a graph on which the search for a distant pair can gain a little a thousand times over.
import neighbors { Graph, Ordering }
import ../tests/tailed_ring { ring_with_growing_tails }

fn time_to_reorder(graph: Graph) -> Duration {
  start = Clock.monotonic()
  best = neighbors.reorder(graph, :wavefront)
  elapsed = Clock.monotonic() - start
  Console.print("{best.measures}, in {elapsed}")

  // Two nodes of the ring are open at a time, and two of a tail.
  if best.measures.wavefront > 4 { panic("the wavefront is too large") }
  elapsed
}

fn main() {
  graph = ring_with_growing_tails(1000)
  backward = Ordering(List.filled_by(graph.node_count, node => node).reversed())

  // Numbered backward, the search begins at the longest tail and has nothing to gain. Comparing
  // the two times keeps the machine's speed out of it.
  if time_to_reorder(graph) > time_to_reorder(graph.renumbered(backward)) * 20 {
    panic("the same graph took 20 times as long with other numbers")
  }
}
