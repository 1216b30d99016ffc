// Splits a graph into its connected pieces, and finds a pair of distant nodes in each.
//
// The pair comes from the search of Gibbs, Poole and Stockmeyer, as George and Liu simplified it:
// go to a node that's as far away as possible, and repeat for as long as the distance grows.
import ./adjacency { Adjacency }

// No node of the piece is farther from `start` than its end is, nor from its end than `start` is.
pub data Piece { start: Int, from_end: Levels }

pub fn Piece.end(self) -> Int { @from_end.root() }

// A piece's nodes in breadth-first order. Level d, which has the nodes that are d links from the
// root, is nodes[starts[d]..starts[d + 1]].
pub type Levels { pub readonly nodes: List<Int>, starts: List<Int> }

fn Levels.root(self) -> Int { @nodes[0] }

// The distance from the root to the nodes that are farthest from it.
pub fn Levels.depth(self) -> Int { @starts.size - 2 }

pub fn Levels.at(self, distance: Int) -> [Int] { @nodes[@starts[distance]..@starts[distance + 1]] }

fn Levels.width(self) -> Int {
  var width = 0
  for distance in 0..=@depth() { width = max(width, @at(distance).size) }
  width
}

// Each far node that's tried costs a search of its piece, and nearly every node of a star is far.
// Reid and Scott's MC60 also stops at five.
const far_nodes_to_try = 5

// The pieces are in the order of their lowest nodes.
pub fn find_pieces(adjacency: Adjacency) -> List<Piece> {
  node_count = adjacency.node_count()
  var searcher = Searcher { adjacency, is_seen: List.filled(node_count, false) }
  var has_piece = List.filled(node_count, false), pieces = List<Piece>()
  for node in 0..node_count {
    if has_piece[node] { continue }
    levels = searcher.levels_from(node)
    for member in levels.nodes { has_piece[member] = true }
    first_try =
      levels.nodes.min_by(member => adjacency.rank(member)) else panic("a piece has a node")
    pieces.push(searcher.find_ends(first_try))
  }

  pieces
}

// `is_seen` is all false between searches. They share it so that each takes time in proportion to
// its own piece, and not to the whole graph.
type Searcher { adjacency: read Adjacency, is_seen: List<Bool> }

fn Searcher.find_ends(edit self, first_try: Int) -> Piece {
  var near = @levels_from(first_try)
  loop {
    far = @best_from_far_side(near)
    if far.depth() > near.depth() {
      near = far
      continue
    }

    // Both sweeps steer by the levels around the end, so the narrower ones make the better end.
    if near.width() < far.width() { return Piece { start: far.root(), from_end: near } }
    return Piece { start: near.root(), from_end: far }
  }
}

// Searches from a few nodes of the last level, no two with the same degree. It returns the deepest
// levels that it finds, and the narrowest of those.
fn Searcher.best_from_far_side(edit self, near: Levels) -> Levels {
  var roots = near.at(near.depth()).sorted_by(node => @adjacency.rank(node))
  roots.dedup_by(node => @adjacency.degree(node))
  roots.truncate(far_nodes_to_try)

  var best = @levels_from(roots[0])
  for root in roots[1..] {
    levels = @levels_from(root)
    if (-levels.depth(), levels.width()) < (-best.depth(), best.width()) { best = levels }
  }

  best
}

fn Searcher.levels_from(edit self, root: Int) -> Levels {
  var nodes: List<Int> = [root], starts: List<Int> = [0], level_start = 0
  @is_seen[root] = true
  while level_start < nodes.size {
    level_end = nodes.size
    for index in level_start..level_end {
      for neighbor in @adjacency.neighbors(nodes[index]) {
        if @is_seen[neighbor] { continue }
        @is_seen[neighbor] = true
        nodes.push(neighbor)
      }
    }

    starts.push(level_end)
    level_start = level_end
  }

  for node in nodes { @is_seen[node] = false }
  Levels { nodes, starts }
}
