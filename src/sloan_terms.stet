// The terms that Sweeper's claims and its `proved require` lines are written in. They can't go in
// proofs/, which an importer isn't given: it would then have to prove the package's claims again.
part of sloan

spec fn Sweeper.is_between_pieces(self) -> Bool {
  @has_opened_neighbors_of(@order) and every node in @begun { @order.has(node) }
}

spec fn Sweeper.is_queued(self, node: Int) -> Bool {
  any candidate in @queue.items() { candidate.node == node }
}

// Every open node is in the queue, so the sweep can't end without it. One may be left out.
spec fn Sweeper.has_queued_all_but(self, left_out: Int?) -> Bool {
  every node, state in @states {
    if state.stage is :open and node != left_out { @is_queued(node) }
  }
}

spec fn Sweeper.has_opened_neighbors_of(self, nodes: [Int]) -> Bool {
  every node in nodes {
    every other, state in @states {
      if @adjacency.joins(node, other) { state.stage is not :unopened }
    }
  }
}

// Only the states have changed, and the queue may have grown.
spec fn Sweeper.has_kept_all_of(self, earlier: Sweeper) -> Bool {
  @adjacency == earlier.adjacency
    and @begun == earlier.begun
    and @order == earlier.order
    and @states.size == earlier.states.size
    and every node in 0..@states.size {
      if earlier.is_queued(node) { @is_queued(node) }
    }
}

spec fn Sweeper.has_same_stages_as(self, earlier: Sweeper) -> Bool {
  @states.size == earlier.states.size
    and every node, was in earlier.states { @states[node].stage == was.stage }
}

// A priority starts below the weighted number of nodes, and rises by one weight for each raise.
spec fn priority_limit(adjacency: Adjacency, states: [State]) -> Int {
  opaque

  claim result >= distance_weight * states.size

  distance_weight * states.size
    + growth_weight * range_list(0, states.size).sum(node => raises_by(adjacency, states, node))
}

// Opening a node raises it and each of its neighbors.
spec fn raises_by(adjacency: Adjacency, states: [State], node: Int) -> Int {
  claim result >= 0

  if 0 <= node < min(states.size, adjacency.node_count) and states[node].stage is not :unopened {
    adjacency.degrees_below(node + 1) - adjacency.degrees_below(node) + 1
  } else {
    0
  }
}
