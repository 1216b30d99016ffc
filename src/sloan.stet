// Sloan's sweep, from "An algorithm for profile and wavefront reduction of sparse matrices" (1986).
//
// It begins at a piece's start, and then keeps choosing among the nodes that are open or beside an
// open one. It prefers a node that's far from the end, so that none is left behind, and one that
// would open few others.
part sloan_terms, proofs/sloan

import ./adjacency { Adjacency }
import ./connected { adding_a_piece, has_all_or_none, is_closed }
import ./node_lists { are_different_nodes, has_each_node_once, there_are_no_more_than_all }
import ./pieces { Piece, SplitGraph, keeps_together, nodes_of, piece_is_new }

// These are the weights that Sloan recommends.
const distance_weight = 1
const growth_weight = 2

pub fn sweep(split: SplitGraph) -> List<Int> {
  claim has_each_node_once(result, split.adjacency.node_count)
  claim keeps_together(split.pieces, result)

  adjacency = split.adjacency
  pieces = split.pieces
  states = List.filled(adjacency.node_count, State {})
  var sweeper = Sweeper { adjacency, states }
  for count, piece in pieces {
    invariant sweeper.adjacency == adjacency and sweeper.begun == nodes_of(pieces[..count])

    // Every node of the earlier pieces has been placed, so the next run has only this piece's.
    invariant sweeper.is_between_pieces()
    invariant keeps_together(pieces[..count], sweeper.order)

    spec before = sweeper.order
    proof piece_is_new(pieces, count)
    sweeper.place_piece(piece)
    proof pigeonhole(sweeper.order, node => node, sweeper.begun)
    proof pigeonhole(sweeper.begun, node => node, sweeper.order)
    prove every node in sweeper.order[before.size..] { piece.from_end.nodes.has(node) }
  }

  take sweeper.order
}

type Stage = unopened | open | placed

// The priority is the weighted distance from the end, less the weighted number of nodes that
// placing this one would open.
type State { stage: Stage = :unopened, priority: Int = 0 }

type Candidate { priority: Int, node: Int }

// The lower number wins a tie.
fn goes_first(a: Candidate, b: Candidate) -> Bool {
  a.priority > b.priority or a.priority == b.priority and a.node < b.node
}

type Sweeper {
  adjacency: read Adjacency,
  states: List<State>,
  // A node is pushed again whenever its priority rises. Priorities never fall, so its latest entry
  // comes out first, and the others are skipped.
  queue: Heap<Candidate> = Heap(),
  order: List<Int> = [],
  // The nodes of this piece and the earlier ones. The sweep never strays outside them.
  begun: ProofOnly<List<Int>> = proof_only([]),
}
  claim @states.size == @adjacency.node_count
  claim are_different_nodes(@begun, @states.size) and is_closed(@adjacency, @begun)
  claim every candidate in @queue.items() { @begun.has(candidate.node) }
  claim every node, state in @states { state.stage is :unopened or @begun.has(node) }
  claim are_different_nodes(@order, @states.size)
  claim every node, state in @states { (state.stage is :placed) == @order.has(node) }
  // This keeps the priorities from overflowing.
  claim every state in @states { state.priority <= priority_limit(@adjacency, @states) }

fn Sweeper.place_piece(edit self, piece: Piece) {
  proved require piece.is_in(@adjacency) and not @begun.has(piece.start) and @is_between_pieces()
  claim @adjacency == old @adjacency and @begun == old @begun + piece.from_end.nodes
  claim @is_between_pieces() and (old @order).is_prefix_of(@order)

  proof adding_a_piece(@adjacency, @begun, piece.from_end.nodes, piece.start)
  @set_priorities(piece)
  @begun = proof_only(@begun + piece.from_end.nodes)
  @place(piece.start)
  while @queue.pop(goes_first) is some(candidate) {
    invariant @has_queued_all_but(none) and @has_opened_neighbors_of(@order)
    decreases (@states.size - @order.size, @queue.size)

    proof there_are_no_more_than_all(@order, @states.size)
    if @states[candidate.node].stage is not :placed { @place(candidate.node) }
  }

  // No node is open, so no link leads out of those that are placed.
  proof has_all_or_none(@adjacency, @order, piece.from_end.nodes)
}

fn Sweeper.set_priorities(edit self, piece: Piece) {
  proved require piece.is_in(@adjacency)
  claim @has_kept_all_of(old self) and @has_same_stages_as(old self)

  proof there_are_no_more_than_all(piece.from_end.nodes, @states.size)
  for distance in 0..=piece.from_end.depth() {
    for node in piece.from_end.at(distance) {
      spec before = @states
      growth = @adjacency.degree(node) + 1
      @states[node].priority = distance_weight * distance - growth_weight * growth
      proof limit_ignores_priorities(@adjacency, before, @states)
    }
  }
}

fn Sweeper.place(edit self, node: Int) {
  proved require @begun.has(node) and not @order.has(node)
  proved require @has_queued_all_but(node) and @has_opened_neighbors_of(@order)
  claim @adjacency == old @adjacency and @begun == old @begun and @order == old @order + [node]
  claim @has_queued_all_but(none) and @has_opened_neighbors_of(@order)

  @open(node)
  spec before = @states
  @states[node].stage = :placed
  proof limit_ignores_priorities(@adjacency, before, @states)
  @order.push(node)
  for count, neighbor in @adjacency.neighbors(node) {
    invariant @adjacency == old @adjacency
      and @begun == old @begun
      and @order == old @order + [node]
    invariant @has_queued_all_but(none) and @has_opened_neighbors_of(old @order)
    invariant every other in @adjacency.neighbors(node)[..count] {
      @states[other].stage is not :unopened
    }

    @open(neighbor)
  }
}

// Once a node is open, it no longer counts against itself or any of its neighbors.
fn Sweeper.open(edit self, node: Int) {
  proved require @begun.has(node)
  claim @has_kept_all_of(old self)
  claim every other, was in old @states {
    @states[other].stage == if other == node and was.stage is :unopened { :open } else { was.stage }
  }

  claim if (old @states)[node].stage is :unopened { @is_queued(node) }

  if @states[node].stage is not :unopened { return }
  @states[node].stage = :open
  proof opening_lifts_the_limit(@adjacency, old @states, @states, node)
  spec opened = self
  spec limit_before = priority_limit(@adjacency, old @states)
  @raise(node)
  for count, neighbor in @adjacency.neighbors(node) {
    invariant @has_kept_all_of(old self) and @has_same_stages_as(opened) and @is_queued(node)
    invariant every state in @states {
      state.priority <= limit_before + growth_weight * (count + 1)
    }

    proof limit_ignores_priorities(@adjacency, opened.states, @states)
    @raise(neighbor)
  }
}

fn Sweeper.raise(edit self, node: Int) {
  proved require @begun.has(node)
  proved require @states[node].priority + growth_weight <= priority_limit(@adjacency, @states)
  claim every other, was in old @states { @states[other].priority <= was.priority + growth_weight }
  claim @has_kept_all_of(old self) and @has_same_stages_as(old self)
  claim @states[node].stage is :placed or @is_queued(node)

  proof limit_is_small(@adjacency, @states)
  edit state = @states[node]
  if state.stage is :placed { return }
  state.priority += growth_weight
  @queue.push(Candidate { priority: state.priority, node }, goes_first)
  proof limit_ignores_priorities(@adjacency, old @states, @states)
}
