// Graphs and orderings for the tests to use.
import random
import ../neighbors { Graph, Link, Ordering }

// With so few nodes, generated links often form cycles, repeats, loops and separate pieces.
pub type NodeCount = Int where 0 <= it <= 24
pub data Sketch { node_count: NodeCount, ends: List<(u8, u8)> }

pub fn Sketch.graph(self) -> Graph {
  if @node_count == 0 { return Graph(0, []) }
  Graph(@node_count, @ends.map(((a, b)) => (Int(a) % @node_count, Int(b) % @node_count)))
}

pub fn shuffled(size: Size, seed: u64) -> Ordering {
  var nodes = List.filled_by(size, node => node), rng = random.new(seed)
  rng.shuffle(edit nodes)
  Ordering(nodes)
}

pub fn path(size: Size) -> Graph { grid(size, 1) }

// The nodes are numbered row by row.
pub fn grid(width: Size, height: Size) -> Graph {
  var links = List<Link>()
  for node in 0..width * height {
    if node % width > 0 { links.push((node - 1, node)) }
    if node >= width { links.push((node - width, node)) }
  }

  Graph(width * height, links)
}

// Node 0 is the hub.
pub fn star(leaves: Size) -> Graph {
  Graph(leaves + 1, List.filled_by(leaves, leaf => (0, leaf + 1)))
}

pub fn scrambled(graph: Graph, seed: u64) -> Graph {
  graph.renumbered(shuffled(graph.node_count, seed))
}
