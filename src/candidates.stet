// Builds the ordering that each method gives a graph, and measures them.
import ./adjacency { Adjacency }
import ./comparison { Comparison, HeldComparison, HeldMethod, Method }
import ./cuthill_mckee
import ./from_held { HeldGraph }
import ./graph { Graph }
import ./held { Held, has_ends, nothing_has_to_move }
import ./measures { Measure, measure, profile_overflows }
import ./ordering { Ordering, to_ordering }
import ./piece_by_piece { choose_by_piece, does_no_worse, own_orders }
import ./pieces { find_pieces, keeps_together }
import ./sloan as sloan_sweep

// An ordering for each Method.
pub type Candidates {
  incoming: Ordering,
  reverse_cuthill_mckee: Ordering,
  sloan: Ordering,
  piece_by_piece: Ordering,
}

pub fn Candidates.new(adjacency: Adjacency, goal: Measure) -> Candidates {
  split = find_pieces(adjacency)
  incoming = Ordering.identity(adjacency.node_count)
  by_cuthill_mckee = to_ordering(cuthill_mckee.sweep(split.pieces))
  by_sloan = to_ordering(sloan_sweep.sweep(split))
  piece_by_piece = choose_by_piece(split, by_cuthill_mckee, by_sloan, goal)
  Candidates { incoming, reverse_cuthill_mckee: by_cuthill_mckee, sloan: by_sloan, piece_by_piece }
}

// This uses the candidates up, so that the winner needn't be copied.
pub fn Candidates.pick(take self, method: Method) -> Ordering {
  match method {
    :incoming => take @incoming
    :reverse_cuthill_mckee => take @reverse_cuthill_mckee
    :sloan => take @sloan
    :piece_by_piece => take @piece_by_piece
  }
}

// This is inline so that the orderings' sizes are proved at each call, where they're known.
pub inline fn Candidates.compare(self, graph: Graph) -> Comparison {
  Comparison {
    incoming: measure(graph, @incoming),
    reverse_cuthill_mckee: measure(graph, @reverse_cuthill_mckee),
    sloan: measure(graph, @sloan),
    piece_by_piece: measure(graph, @piece_by_piece),
  }
}

// An ordering of the whole graph for each HeldMethod, with the held nodes in their places.
pub type HeldCandidates {
  usual: Candidates,
  outward: Ordering,
  inward: Ordering,
  both_ways: Ordering,
}

// Orders the graph that's left by each method, and puts the held nodes around each ordering.
pub fn HeldCandidates.new(graph: Graph, held: Held, goal: Measure) -> HeldCandidates {
  require held.node_count == graph.node_count

  spec left = held.free_graph(graph)

  claim every method: HeldMethod {
    result.pick(method).size() == graph.node_count
      and has_ends(result.pick(method).nodes, held.first, held.last)
  }

  claim result.usual.incoming.nodes == held.first + held.free + held.last
  claim if has_ends(range_list(0, graph.node_count), held.first, held.last) {
    result.usual.incoming.is_identity()
  } by {
    nothing_has_to_move(held)
  }

  claim result.usual.reverse_cuthill_mckee.nodes == held.around(reverse_cuthill_mckee(left))
  claim result.usual.sloan.nodes == held.around(sloan(left))
  claim result.usual.piece_by_piece.nodes == held.around(by_pieces_of(left, goal))
  claim before profile_overflows() { graph.node_count > 3_000_000_000 }

  held_graph = HeldGraph(graph, held)
  free = Candidates(held_graph.rest, goal)
  fallback = free.reverse_cuthill_mckee
  HeldCandidates {
    usual: Candidates {
      incoming: to_ordering(held.around(free.incoming)),
      reverse_cuthill_mckee: to_ordering(held.around(free.reverse_cuthill_mckee)),
      sloan: to_ordering(held.around(free.sloan)),
      piece_by_piece: to_ordering(held.around(free.piece_by_piece)),
    },
    outward: to_ordering(held.around(held_graph.sweep(:outward, fallback))),
    inward: to_ordering(held.around(held_graph.sweep(:inward, fallback))),
    both_ways: to_ordering(held.around(held_graph.sweep(:both_ways, fallback))),
  }
}

pub fn HeldCandidates.pick(take self, method: HeldMethod) -> Ordering {
  match method {
    :incoming => take @usual.incoming
    :reverse_cuthill_mckee => take @usual.reverse_cuthill_mckee
    :sloan => take @usual.sloan
    :piece_by_piece => take @usual.piece_by_piece
    :outward => take @outward
    :inward => take @inward
    :both_ways => take @both_ways
  }
}

// `unchanged` is the numbering that the graph came with. This is inline for the same reason.
pub inline fn HeldCandidates.compare(self, graph: Graph, unchanged: Ordering) -> HeldComparison {
  usual = @usual.compare(graph)
  HeldComparison {
    incoming: usual.incoming,
    reverse_cuthill_mckee: usual.reverse_cuthill_mckee,
    sloan: usual.sloan,
    piece_by_piece: usual.piece_by_piece,
    outward: measure(graph, @outward),
    inward: measure(graph, @inward),
    both_ways: measure(graph, @both_ways),
    incoming_moves: @usual.incoming.nodes != unchanged.nodes,
  }
}

// This and `sloan` each build one candidate alone, without the cost of the others.
pub fn reverse_cuthill_mckee(graph: Graph) -> Ordering {
  to_ordering(cuthill_mckee.sweep(find_pieces(Adjacency(graph)).pieces))
}

pub fn sloan(graph: Graph) -> Ordering {
  to_ordering(sloan_sweep.sweep(find_pieces(Adjacency(graph))))
}

// The piece-by-piece candidate, whether or not it wins, for the claims and the tests to name.
pub fn by_pieces_of(graph: Graph, goal: Measure) -> Ordering {
  spec split = find_pieces(Adjacency(graph))

  // No piece does worse than it would in its own order, or in either sweep's.
  claim result.size() == graph.node_count and keeps_together(split.pieces, result.nodes)
  claim does_no_worse(split, result.nodes, own_orders(split.pieces), goal)
  claim does_no_worse(split, result.nodes, reverse_cuthill_mckee(graph).nodes, goal)
  claim does_no_worse(split, result.nodes, sloan(graph).nodes, goal)

  claim terminates
  claim never panics except [profile_overflows]

  choose_by_piece(find_pieces(Adjacency(graph)), reverse_cuthill_mckee(graph), sloan(graph), goal)
}
