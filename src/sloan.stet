// Sloan's sweep, from "An algorithm for profile and wavefront reduction of sparse matrices" (1986).
//
// It begins at a piece's start, and then keeps choosing among the nodes that are open or beside an
// open one. It prefers a node that's far from the end, so that none is left behind, and one that
// would open few others.
import ./adjacency { Adjacency }
import ./pieces { Piece }

// These are the weights that Sloan recommends.
const distance_weight = 1
const growth_weight = 2

pub fn sweep(adjacency: Adjacency, pieces: [Piece]) -> List<Int> {
  states = List.filled(adjacency.node_count(), State {})
  var sweeper = Sweeper { adjacency, states }
  for piece in pieces { sweeper.place_piece(piece) }
  take sweeper.order
}

type Stage = unopened | open | placed

// The priority is the weighted distance from the end, less the weighted number of nodes that
// placing this one would open.
type State { stage: Stage = :unopened, priority: Int = 0 }

type Candidate { priority: Int, node: Int }

// The lower number wins a tie.
fn goes_first(a: Candidate, b: Candidate) -> Bool {
  a.priority > b.priority or a.priority == b.priority and a.node < b.node
}

type Sweeper {
  adjacency: read Adjacency,
  states: List<State>,
  // A node is pushed again whenever its priority rises. Priorities never fall, so its latest entry
  // comes out first, and the others are skipped.
  queue: Heap<Candidate> = Heap(),
  order: List<Int> = [],
}

fn Sweeper.place_piece(edit self, piece: Piece) {
  for distance in 0..=piece.from_end.depth() {
    for node in piece.from_end.at(distance) {
      growth = @adjacency.degree(node) + 1
      @states[node].priority = distance_weight * distance - growth_weight * growth
    }
  }

  @place(piece.start)
  while @queue.pop(goes_first) is some(candidate) {
    if @states[candidate.node].stage is not :placed { @place(candidate.node) }
  }
}

fn Sweeper.place(edit self, node: Int) {
  @open(node)
  @states[node].stage = :placed
  @order.push(node)
  for neighbor in @adjacency.neighbors(node) { @open(neighbor) }
}

// Once a node is open, it no longer counts against itself or any of its neighbors.
fn Sweeper.open(edit self, node: Int) {
  if @states[node].stage is not :unopened { return }
  @states[node].stage = :open
  @raise(node)
  for neighbor in @adjacency.neighbors(node) { @raise(neighbor) }
}

fn Sweeper.raise(edit self, node: Int) {
  edit state = @states[node]
  if state.stage is :placed { return }
  state.priority += growth_weight
  @queue.push(Candidate { priority: state.priority, node }, goes_first)
}
