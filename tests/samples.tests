// Graphs, orderings and measures for the tests to use.
import random
import ../neighbors { Graph, Link, Measures, Ordering }

pub fn counts(bandwidth: Int, profile: Int, wavefront: Int) -> Measures {
  Measures { bandwidth, profile, wavefront }
}

// With so few nodes, generated links often form cycles, repeats, loops and separate pieces.
pub type NodeCount = Int where 0 <= it <= 24
pub data Sketch { node_count: NodeCount, ends: List<(u8, u8)> }

pub fn Sketch.graph(self) -> Graph {
  if @node_count == 0 { return Graph(0, []) }
  Graph(@node_count, @ends.map(((a, b)) => (Int(a) % @node_count, Int(b) % @node_count)))
}

// A Sketch is too small to have many levels, a long queue or more than five degrees on its far
// side. These graphs are built from a seed, since generated lists are short.
pub type Shape = tree | torn_grid | band | sparse | dense | hubs
pub type LargerNodeCount = Int where 25 <= it <= 200
pub data Recipe { shape: Shape, node_count: LargerNodeCount, seed: u64 }

pub fn Recipe.graph(self) -> Graph {
  var rng = random.new(@seed), links = List<Link>()
  stride = 2 + rng.below(12)
  for node in 1..@node_count {
    earlier: List<Int> = match @shape {
      :tree => [rng.below(node)]
      :torn_grid => [node - 1, node - stride].filter(_ => rng.below(4) > 0)
      :band => List.filled_by(3, _ => node - 1 - rng.below(stride))
      :sparse => List.filled_by(rng.below(3), _ => rng.below(node))
      :dense => List.filled_by(rng.below(stride + 4), _ => rng.below(node))
      :hubs => [rng.below(3)] + List.filled_by(rng.below(3), _ => rng.below(node))
    }

    for other in earlier {
      if other >= 0 { links.push((node, other)) }
    }
  }

  scrambled(Graph(@node_count, links), @seed)
}

pub fn shuffled(size: Size, seed: u64) -> Ordering {
  var nodes = List.filled_by(size, node => node), rng = random.new(seed)
  rng.shuffle(edit nodes)
  Ordering(nodes)
}

pub fn path(size: Size) -> Graph { grid(size, 1) }

// The nodes are numbered row by row.
pub fn grid(width: Size, height: Size) -> Graph {
  var links = List<Link>()
  for node in 0..width * height {
    if node % width > 0 { links.push((node - 1, node)) }
    if node >= width { links.push((node - width, node)) }
  }

  Graph(width * height, links)
}

// A grid of 60 rows of 30. The diagonals join the opposite corners of each square.
pub fn mesh(has_diagonals: Bool) -> Graph {
  var links = grid(30, 60).links
  for place in 30..1800 {
    if has_diagonals and place % 30 > 0 {
      links.extend([(place, place - 31), (place - 1, place - 30)])
    }
  }

  Graph(1800, links)
}

// The scrambled mesh has these numbers at its places, row by row.
pub const mesh_numbers: List<Int> = List.filled_by(1800, place => 77 * place % 1800)

pub fn scrambled_mesh(has_diagonals: Bool) -> Graph {
  Graph(1800, mesh(has_diagonals).links.map(((a, b)) => (mesh_numbers[a], mesh_numbers[b])))
}

// If 5 and 1 are held first, and 7 and 2 last, both lists reach the piece that has 9 and 10.
pub fn shared_piece() -> Graph {
  links: List<Link> = [(0, 5), (1, 9), (2, 3), (2, 10), (3, 4), (3, 8)]
  more: List<Link> = [(6, 7), (6, 8), (7, 9), (7, 10), (9, 10)]
  Graph(11, links + more)
}

// Node 0 is the hub.
pub fn star(leaves: Size) -> Graph {
  Graph(leaves + 1, List.filled_by(leaves, leaf => (0, leaf + 1)))
}

pub fn scrambled(graph: Graph, seed: u64) -> Graph {
  graph.renumbered(shuffled(graph.node_count, seed))
}

// The same graph, with its links turned round and shuffled, and some loops and repeats among them.
pub fn relisted(graph: Graph, repeats: [Link], seed: u64) -> Graph {
  loops = List.filled_by(graph.node_count.ceil_div(2), index => (2 * index, 2 * index))
  links = graph.links.map(((a, b)) => (b, a)) + loops + repeats
  Graph(graph.node_count, shuffled(links.size, seed).arrange(links))
}

// A Sketch seldom has several pieces that want different orders. This has up to six parts, whose
// nodes are dealt out at random. Some have a hub in the middle, which suits them better than a
// sweep does, and the rest have links anywhere.
pub fn mixed_parts(seed: u64) -> Graph {
  var rng = random.new(seed), owners = List<Int>(), links = List<Link>()
  part_count = 1 + rng.below(6)
  for part in 0..part_count { owners.grow_by(1 + rng.below(14), part) }
  rng.shuffle(edit owners)
  for part in 0..part_count {
    nodes = List.filled_by(owners.size, node => node).filter(node => owners[node] == part)
    has_hub = rng.below(3) == 0
    for _ in 0..rng.below(3 * nodes.size) {
      from = if has_hub { nodes.size / 2 } else { rng.below(nodes.size) }
      links.push((nodes[from], nodes[rng.below(nodes.size)]))
    }
  }

  Graph(owners.size, links)
}

// Adds up to three nodes with 12 to 40 links each, so that some are hubs and some fall just short.
pub fn with_busy_nodes(graph: Graph, seed: u64) -> Graph {
  var rng = random.new(seed), links = graph.links
  node_count = graph.node_count + rng.below(4)
  for node in graph.node_count..node_count {
    for _ in 0..12 + rng.below(29) { links.push((node, rng.below(node_count))) }
  }

  scrambled(Graph(node_count, links), seed)
}

// Draws a first and a last list. Each is often empty or short, and sometimes they have every node.
// The favored nodes are held about half the time.
pub fn held_lists(node_count: Size, favored: [Int], seed: u64) -> (List<Int>, List<Int>) {
  var rng = random.new(seed), nodes = favored.filter(_ => rng.below(2) == 0)
  count = rng.below(if rng.below(3) == 0 { node_count + 1 } else { 6 })
  for node in shuffled(node_count, seed +% 1).nodes.first_items(count) { nodes.push_unique(node) }
  rng.shuffle(edit nodes)
  last = nodes.split_off(rng.below(nodes.size + 1))
  (nodes, last)
}

// Node 0 is the center, and is linked to all of ring 0. The others are numbered ring by ring, and
// each is linked to those beside it, and to the one at its place in the next ring.
pub fn disc(ring_size: Size, ring_count: Size) -> Graph {
  var links = star(ring_size).links
  for ring in 0..ring_count {
    from = 1 + ring * ring_size
    for place in 0..ring_size {
      links.push((from + place, from + (place + 1) % ring_size))
      if ring > 0 { links.push((from + place - ring_size, from + place)) }
    }
  }

  Graph(1 + ring_size * ring_count, links)
}

// The parts are numbered one after another, and no link joins two of them.
pub fn side_by_side(parts: [Graph]) -> Graph {
  var node_count = 0, links = List<Link>()
  for part in parts {
    links.append(part.links.map(((a, b)) => (node_count + a, node_count + b)))
    node_count += part.node_count
  }

  Graph(node_count, links)
}
