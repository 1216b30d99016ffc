// A sample graph that both the tests and a script use.
import ../neighbors { Graph, Link }

// A ring with tails of 1, 2, 3 and more nodes, on alternate sides. The farthest node from each
// tail's tip is the next one's. The tails are numbered from the shortest to the longest.
pub fn ring_with_growing_tails(tail_count: Size) -> Graph {
  ring_size = 8 * tail_count
  var links: List<Link> = List.filled_by(ring_size, node => (node, (node + 1) % ring_size))
  var node_count = ring_size
  for length in 1..=tail_count {
    var tip = 2 * length + length % 2 * ring_size / 2
    for _ in 0..length {
      links.push((tip, node_count))
      tip = node_count
      node_count += 1
    }
  }

  Graph(node_count, links)
}
