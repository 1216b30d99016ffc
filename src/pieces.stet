// Splits a graph into its connected pieces, and finds a pair of distant nodes in each.
//
// The pair comes from the search of Gibbs, Poole and Stockmeyer, as George and Liu simplified it:
// go to a node that's as far away as possible, and repeat while the distance grows, up to a limit.
part proofs/pieces

import ./adjacency { Adjacency }
import ./connected {
  adding_a_piece, has_neighbors_of, is_closed, is_connected, is_piece,
  pieces_that_meet_are_the_same,
}
import ./node_lists { are_different_nodes, has_each_node_once, there_are_no_more_than_all }
import ./runs { cuts_up }

// No node of the piece is farther from `start` than its end is, nor from its end than `start` is.
// If the search ran out of moves, only one of those holds.
pub data Piece { start: Int, from_end: Levels }

pub fn Piece.end(self) -> Int { @from_end.root() }

pub spec fn Piece.is_in(self, adjacency: Adjacency) -> Bool {
  is_piece(adjacency, @from_end.nodes) and @from_end.nodes.has(@start)
}

// Each node of the graph is in exactly one of the pieces. The sweeps rely on that, and it's stated
// here because every importer would have to prove a `proved require` on a `pub` function again.
pub type SplitGraph { pub readonly adjacency: read Adjacency, pub readonly pieces: List<Piece> }
  claim every piece in @pieces { piece.is_in(@adjacency) }
  claim has_each_node_once(nodes_of(@pieces), @adjacency.node_count)

pub spec fn nodes_of(pieces: [Piece]) -> [Int] { pieces.flat_map(piece => piece.from_end.nodes) }

// Whether the order has the pieces one after another, each with only its own nodes in its run.
pub spec fn keeps_together(pieces: [Piece], order: [Int]) -> Bool {
  order.size == nodes_of(pieces).size and every index, piece in pieces {
    every node in run_of(pieces, index, order) { piece.from_end.nodes.has(node) }
  }
}

// The part of an order that's set aside for the piece at this index.
pub spec fn run_of(pieces: [Piece], index: Int, order: [Int]) -> [Int] {
  to = min(run_start(pieces, index + 1), order.size)
  order[min(run_start(pieces, index), to)..to]
}

pub spec fn run_start(pieces: [Piece], index: Int) -> Int {
  claim result >= 0

  if 0 <= index <= pieces.size { nodes_of(pieces[..index]).size } else { 0 }
}

// A piece's nodes in breadth-first order. Level d, which has the nodes that are d links from the
// root, is nodes[starts[d]..starts[d + 1]].
pub type Levels { pub readonly nodes: List<Int>, starts: List<Int> }
  claim cuts_up(@starts, @nodes.size)
  // There's a level for the root, and no level is empty.
  claim 2 <= @starts.size <= @nodes.size + 1
  claim every level in 1..@starts.size { @starts[level - 1] < @starts[level] }

fn Levels.root(self) -> Int { @nodes[0] }

// The distance from the root to the nodes that are farthest from it.
pub fn Levels.depth(self) -> Int { @starts.size - 2 }

pub fn Levels.at(self, distance: Int) -> [Int] { @nodes[@starts[distance]..@starts[distance + 1]] }

fn Levels.width(self) -> Int {
  var width = 0
  for distance in 0..=@depth() { width = max(width, @at(distance).size) }
  width
}

// Each far node that's tried costs a search of its piece, and nearly every node of a star is far.
// Reid and Scott's MC60 also stops at five.
const far_nodes_to_try = 5

// The search nearly always settles within a few moves. But on some graphs it could gain a little
// on each of a thousand, and every move costs more searches of the whole piece.
const max_moves = 20

// The pieces are in the order of their lowest nodes.
pub fn find_pieces(adjacency: Adjacency) -> SplitGraph {
  claim result.adjacency == adjacency

  // The number of searches grows with the number of pieces, and not with their sizes.
  claim Searcher.levels_from.calls.size <= 111 * result.pieces.size

  node_count = adjacency.node_count
  var searcher = Searcher { adjacency, is_seen: List.filled(node_count, false) }
  var has_piece = List.filled(node_count, false), pieces = List<Piece>()
  for node in 0..node_count {
    spec covered = nodes_of(pieces)

    // The pieces so far don't overlap, and no link leads out of them, so the next one is all new.
    invariant are_different_nodes(covered, node_count) and is_closed(adjacency, covered)
    invariant every other in 0..node_count { has_piece[other] == covered.has(other) }
    invariant every earlier in 0..node { has_piece[earlier] }

    if has_piece[node] { continue }
    levels = searcher.levels_from(node)
    for count, member in levels.nodes {
      invariant every other, is_marked in has_piece {
        is_marked == (covered.has(other) or levels.nodes[..count].has(other))
      }

      has_piece[member] = true
    }

    first_try =
      levels.nodes.min_by(member => adjacency.rank(member)) else panic("a piece has a node")
    piece = searcher.find_ends(first_try)
    proof pieces_that_meet_are_the_same(adjacency, levels.nodes, piece.from_end.nodes, first_try)
    proof adding_a_piece(adjacency, covered, piece.from_end.nodes, node)
    prove nodes_of(pieces + [piece]) == covered + piece.from_end.nodes
    pieces.push(piece)
  }

  proof there_are_no_more_than_all(nodes_of(pieces), node_count)
  SplitGraph { adjacency, pieces }
}

// `is_seen` is all false between searches. They share it so that each takes time in proportion to
// its own piece, and not to the whole graph.
type Searcher { adjacency: read Adjacency, is_seen: List<Bool> }
  claim @is_seen.size == @adjacency.node_count and every is_seen in @is_seen { not is_seen }

fn Searcher.find_ends(edit self, first_try: Int) -> Piece {
  proved require 0 <= first_try < @adjacency.node_count
  claim @adjacency == old @adjacency
  claim result.is_in(@adjacency) and result.from_end.nodes.has(first_try)

  // However large the piece is, and whatever its shape, it's only searched so many times.
  claim Searcher.levels_from.calls.size <= 110

  var near = @levels_from(first_try)
  var far = @best_from_far_side(near)
  proof pieces_that_meet_are_the_same(@adjacency, far.nodes, near.nodes, far.root())
  for moves in 0..max_moves {
    // The search stays in one piece.
    invariant is_piece(@adjacency, near.nodes) and near.nodes.has(first_try)
    invariant is_piece(@adjacency, far.nodes) and far.nodes.has(first_try)
    invariant Searcher.levels_from.calls.size <= 1 + far_nodes_to_try * (moves + 1)

    if far.depth() <= near.depth() { break }
    near = far
    far = @best_from_far_side(near)
    proof pieces_that_meet_are_the_same(@adjacency, far.nodes, near.nodes, far.root())
  }

  // Both sweeps steer by the levels around the end, so the narrower ones make the better end.
  if near.width() < far.width() { return Piece { start: far.root(), from_end: near } }
  Piece { start: near.root(), from_end: far }
}

// Searches from a few nodes of the last level, no two with the same degree. It returns the deepest
// levels that it finds, and the narrowest of those.
fn Searcher.best_from_far_side(edit self, near: Levels) -> Levels {
  proved require is_piece(@adjacency, near.nodes)
  claim @adjacency == old @adjacency
  claim is_piece(@adjacency, result.nodes) and near.nodes.has(result.root())
  claim Searcher.levels_from.calls.size <= far_nodes_to_try

  var roots = near.at(near.depth()).sorted_by(node => @adjacency.rank(node))
  roots.dedup_by(node => @adjacency.degree(node))
  roots.truncate(far_nodes_to_try)

  var best = @levels_from(roots[0])
  for root in roots[1..] {
    levels = @levels_from(root)
    if (-levels.depth(), levels.width()) < (-best.depth(), best.width()) { best = levels }
  }

  best
}

fn Searcher.levels_from(edit self, root: Int) -> Levels {
  proved require 0 <= root < @adjacency.node_count
  claim @adjacency == old @adjacency
  claim is_piece(@adjacency, result.nodes) and result.root() == root

  var nodes: List<Int> = [root], starts: List<Int> = [0], level_start = 0
  @is_seen[root] = true
  while level_start < nodes.size {
    invariant is_search_so_far(@adjacency, root, nodes, @is_seen, level_start)
    invariant cuts_up(starts, level_start) and starts.size <= level_start + 1
    invariant every level in 1..starts.size { starts[level - 1] < starts[level] }
    decreases @is_seen.size - level_start

    proof there_are_no_more_than_all(nodes, @is_seen.size)
    level_end = nodes.size
    for index in level_start..level_end {
      invariant is_search_so_far(@adjacency, root, nodes, @is_seen, index)
        and level_end <= nodes.size

      spec node = nodes[index]
      for count, neighbor in @adjacency.neighbors(nodes[index]) {
        invariant is_search_so_far(@adjacency, root, nodes, @is_seen, index)
          and level_end <= nodes.size
        invariant nodes[index] == node
        invariant every other in @adjacency.neighbors(node)[..count] { @is_seen[other] }

        if @is_seen[neighbor] { continue }
        @is_seen[neighbor] = true
        nodes.push(neighbor)
      }
    }

    starts.push(level_end)
    level_start = level_end
  }

  for node in nodes { @is_seen[node] = false }
  Levels { nodes, starts }
}

// The search has found `nodes` and marked just those, and has been through the first `done`.
spec fn is_search_so_far(
  adjacency: Adjacency,
  root: Int,
  nodes: [Int],
  is_seen: [Bool],
  done: Int,
) -> Bool {
  nodes.size > 0
    and nodes[0] == root
    and 0 <= done <= nodes.size
    and is_seen.size == adjacency.node_count
    and are_different_nodes(nodes, is_seen.size)
    and is_connected(adjacency, nodes)
    and (every node, is_marked in is_seen { is_marked == nodes.has(node) })
    and every index in 0..done { has_neighbors_of(adjacency, nodes, nodes[index]) }
}
