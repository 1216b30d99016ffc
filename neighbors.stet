// Numbers a graph's nodes so that linked ones sit near each other.

pub module

import ./src/adjacency { Adjacency }
import ./src/comparison
import ./src/cuthill_mckee
import ./src/from_held { both_ways, inward, outward }
import ./src/graph
import ./src/held { Held, has_ends, is_earliest_fault, nothing_has_to_move }
import ./src/hubs { find_hubs }
import ./src/measures
import ./src/node_lists { are_different_nodes, has_each_node_once }
import ./src/ordering
import ./src/piece_by_piece
import ./src/pieces { SplitGraph, find_pieces, keeps_together, run_of }
import ./src/recount { count_alone, is_recount }
import ./src/sloan as sloan_sweep

pub type Graph = graph.Graph
pub type Link = graph.Link
pub type NoSuchNode = graph.NoSuchNode
pub type Ordering = ordering.Ordering
pub type OrderingError = ordering.OrderingError
pub type Measure = measures.Measure
pub type Measures = measures.Measures
pub type Method = comparison.Method
pub type Comparison = comparison.Comparison
pub type HeldMethod = comparison.HeldMethod
pub type HeldComparison = comparison.HeldComparison
pub type HoldError = held.HoldError

// The best ordering, where it came from and what it achieves, beside what the others do.
pub data Best { ordering: Ordering, method: Method, measures: Measures, comparison: Comparison }

// Tries both sweeps, and then lets each connected piece choose among those and its own order. It
// returns the ordering that does best on the goal. If none beats the numbering that the graph came
// with on the goal, the ordering leaves each node where it is. Otherwise the other two measures
// settle a tie: profile before wavefront, and both before bandwidth.
pub fn reorder(graph: Graph, goal: Measure) -> Best {
  spec unchanged = Ordering.identity(graph.node_count)
  spec achieved = result.measures.get(goal)

  // It always returns, unless a profile is too large for an Int, which takes billions of nodes.
  claim terminates
  claim never panics except [measures.profile_overflows]
  claim before measures.profile_overflows() { graph.node_count > 3_000_000_000 }

  // The ordering is one of the four candidates, and all that's reported is a true count.
  claim result.ordering.size() == graph.node_count
  claim result.ordering == match result.method {
    :incoming => unchanged
    :reverse_cuthill_mckee => reverse_cuthill_mckee(graph)
    :sloan => sloan(graph)
    :piece_by_piece => by_pieces_of(graph, goal)
  }

  claim is_recount(result.measures, graph.links, result.ordering.positions)
  claim result.measures == result.comparison.get(result.method)
  claim result.comparison.incoming == measure(graph, unchanged)
  claim result.comparison.reverse_cuthill_mckee == measure(graph, reverse_cuthill_mckee(graph))
  claim result.comparison.sloan == measure(graph, sloan(graph))
  claim result.comparison.piece_by_piece == measure(graph, by_pieces_of(graph, goal))

  // No candidate does better, and nothing moves unless that helps.
  claim achieved <= result.comparison.incoming.get(goal)
  claim achieved <= result.comparison.reverse_cuthill_mckee.get(goal)
  claim achieved <= result.comparison.sloan.get(goal)
  claim achieved <= result.comparison.piece_by_piece.get(goal)
  claim achieved < result.comparison.incoming.get(goal) or result.ordering.is_identity()
  claim result.method == result.comparison.winner(goal)

  four = four_candidates(Adjacency(graph), goal)
  compared = Comparison {
    incoming: measure(graph, four.incoming),
    reverse_cuthill_mckee: measure(graph, four.by_cuthill_mckee),
    sloan: measure(graph, four.by_sloan),
    piece_by_piece: measure(graph, four.by_pieces),
  }

  method = compared.winner(goal)
  best = match method {
    :incoming => four.incoming
    :reverse_cuthill_mckee => four.by_cuthill_mckee
    :sloan => four.by_sloan
    :piece_by_piece => four.by_pieces
  }

  Best { ordering: best, method, measures: compared.get(method), comparison: compared }
}

// The best ordering that has the held nodes in their places, beside what the others do.
pub data HeldBest {
  ordering: Ordering,
  method: HeldMethod,
  measures: Measures,
  comparison: HeldComparison,
  // The measures of the numbering that the graph came with, to show what holding costs.
  unmoved: Measures,
}

// Returns the best of seven orderings that begin with `first` and end with `last`, exactly as
// they're given. It may be worse than the graph's own numbering, unless that has them in their
// places. Ties are settled as they are by `reorder`.
pub fn reorder_holding(graph: Graph, goal: Measure, first: [Int] = [], last: [Int] = []) -> HeldBest
    fails HoldError {
  // It always returns or refuses, unless a profile is too large for an Int.
  claim terminates
  claim never panics except [measures.profile_overflows]
  claim before measures.profile_overflows() { graph.node_count > 3_000_000_000 }
  claim succeeds == are_different_nodes(first + last, graph.node_count)
  claim if fails HoldError(fault) { is_earliest_fault(fault, first + last, graph.node_count) }

  // The held nodes are in their places, and all that's reported is a true count.
  claim if succeeds {
    result.ordering.size() == graph.node_count
      and has_ends(result.ordering.nodes, first, last)
      and is_recount(result.measures, graph.links, result.ordering.positions)
      and result.measures == result.comparison.get(result.method)
      and result.unmoved == measure(graph, Ordering.identity(graph.node_count))
  }

  claim if succeeds
      and seven_candidates(graph, Held(graph.node_count, first, last), goal) returns tried {
    result.ordering == tried.get(result.method) and every method: HeldMethod {
      result.comparison.get(method) == measure(graph, tried.get(method))
    }
  }

  // No candidate does better, and `winner` settles a tie.
  claim if succeeds { result.method == result.comparison.winner(goal) }
  claim if succeeds {
    result.comparison.incoming_moves == not has_ends(range_list(0, graph.node_count), first, last)
  }

  claim if succeeds and result.method is :incoming and not result.comparison.incoming_moves {
    result.ordering.is_identity()
  }

  // If the held nodes were in their places already, nothing moves unless that helps.
  claim if succeeds and has_ends(range_list(0, graph.node_count), first, last) {
    result.measures.get(goal) < result.unmoved.get(goal) or result.ordering.is_identity()
  }

  seven = seven_candidates(graph, Held(graph.node_count, first, last), goal)
  unchanged = Ordering.identity(graph.node_count)
  compared = HeldComparison {
    incoming: measure(graph, seven.incoming),
    reverse_cuthill_mckee: measure(graph, seven.by_cuthill_mckee),
    sloan: measure(graph, seven.by_sloan),
    piece_by_piece: measure(graph, seven.by_pieces),
    outward: measure(graph, seven.outward),
    inward: measure(graph, seven.inward),
    both_ways: measure(graph, seven.both_ways),
    incoming_moves: seven.incoming.nodes != unchanged.nodes,
  }

  unmoved = measure(graph, unchanged)
  prove if has_ends(range_list(0, graph.node_count), first, last) {
    seven.incoming == unchanged and compared.incoming == unmoved
  }

  method = compared.winner(goal)
  HeldBest {
    ordering: seven.get(method),
    method,
    measures: compared.get(method),
    comparison: compared,
    unmoved,
  }
}

// Lists the nodes that may be worth holding, lowest first. A hub has 16 neighbors or more, and over
// half of them have at most a quarter as many neighbors as it has. This can miss a node that's
// worth holding, and holding these can be worse than holding nothing, so compare with `reorder`.
pub fn hubs(graph: Graph) -> List<Int> {
  claim terminates
  claim never panics

  find_hubs(Adjacency(graph))
}

// Measures any ordering of the graph's nodes, in time proportional to the nodes and links.
pub fn measure(graph: Graph, ordering: Ordering) -> Measures {
  require ordering.size() == graph.node_count
  claim is_recount(result, graph.links, ordering.positions)
  claim terminates
  claim never panics except [measures.profile_overflows]
  claim before measures.profile_overflows() { graph.node_count > 3_000_000_000 }

  measures.measure(graph, ordering)
}

// Returns the start and the end of the sweeps in each connected piece, in the order of the pieces'
// lowest nodes. Each of the two is as far from the other as any node is, though another pair may be
// farther apart. In the rare piece where the search hasn't settled after 20 moves, that holds for
// just one of the two.
pub fn distant_pairs(graph: Graph) -> List<(Int, Int)> {
  claim terminates
  claim never panics

  find_pieces(Adjacency(graph)).pieces.map(piece => (piece.start, piece.end()))
}

// The reverse Cuthill-McKee ordering, which tends to have the smaller bandwidth. It may be worse
// than the graph's own order.
pub fn reverse_cuthill_mckee(graph: Graph) -> Ordering {
  claim result.size() == graph.node_count
  claim terminates
  claim never panics

  to_ordering(cuthill_mckee.sweep(find_pieces(Adjacency(graph)).pieces))
}

// Sloan's ordering, which tends to have the smaller profile and wavefront. It may be worse than the
// graph's own order.
pub fn sloan(graph: Graph) -> Ordering {
  claim result.size() == graph.node_count
  claim terminates
  claim never panics

  to_ordering(sloan_sweep.sweep(find_pieces(Adjacency(graph))))
}

type FourCandidates {
  incoming: Ordering,
  by_cuthill_mckee: Ordering,
  by_sloan: Ordering,
  by_pieces: Ordering,
}

fn four_candidates(adjacency: Adjacency, goal: Measure) -> FourCandidates {
  split = find_pieces(adjacency)
  incoming = Ordering.identity(adjacency.node_count)
  by_cuthill_mckee = to_ordering(cuthill_mckee.sweep(split.pieces))
  by_sloan = to_ordering(sloan_sweep.sweep(split))
  by_pieces = choose_by_piece(split, by_cuthill_mckee, by_sloan, goal)
  FourCandidates { incoming, by_cuthill_mckee, by_sloan, by_pieces }
}

type SevenCandidates {
  incoming: Ordering,
  by_cuthill_mckee: Ordering,
  by_sloan: Ordering,
  by_pieces: Ordering,
  outward: Ordering,
  inward: Ordering,
  both_ways: Ordering,
}

fn SevenCandidates.get(self, method: HeldMethod) -> read Ordering {
  match method {
    :incoming => @incoming
    :reverse_cuthill_mckee => @by_cuthill_mckee
    :sloan => @by_sloan
    :piece_by_piece => @by_pieces
    :outward => @outward
    :inward => @inward
    :both_ways => @both_ways
  }
}

// Orders the graph that's left in seven ways, and puts the held nodes around each.
fn seven_candidates(graph: Graph, held: Held, goal: Measure) -> SevenCandidates {
  proved require held.node_count == graph.node_count

  spec left = held.free_graph(graph)

  claim every method: HeldMethod {
    result.get(method).size() == graph.node_count
      and has_ends(result.get(method).nodes, held.first, held.last)
  }

  claim result.incoming.nodes == held.first + held.free + held.last
  claim if has_ends(range_list(0, graph.node_count), held.first, held.last) {
    result.incoming.is_identity()
  } by {
    nothing_has_to_move(held)
  }

  claim result.by_cuthill_mckee.nodes == held.around(reverse_cuthill_mckee(left))
  claim result.by_sloan.nodes == held.around(sloan(left))
  claim result.by_pieces.nodes == held.around(by_pieces_of(left, goal))
  claim before measures.profile_overflows() { graph.node_count > 3_000_000_000 }

  whole = Adjacency(graph)
  rest = Adjacency(held.free_graph(graph))
  four = four_candidates(rest, goal)
  by_outward = to_ordering(outward(whole, held, rest, four.by_cuthill_mckee))
  by_inward = to_ordering(inward(whole, held, rest, four.by_cuthill_mckee))
  by_both_ways = to_ordering(both_ways(whole, held, rest, four.by_cuthill_mckee))
  SevenCandidates {
    incoming: to_ordering(held.around(four.incoming)),
    by_cuthill_mckee: to_ordering(held.around(four.by_cuthill_mckee)),
    by_sloan: to_ordering(held.around(four.by_sloan)),
    by_pieces: to_ordering(held.around(four.by_pieces)),
    outward: to_ordering(held.around(by_outward)),
    inward: to_ordering(held.around(by_inward)),
    both_ways: to_ordering(held.around(by_both_ways)),
  }
}

// A tie goes to a piece's own order, and after that to reverse Cuthill-McKee.
fn choose_by_piece(
  split: SplitGraph,
  by_cuthill_mckee: Ordering,
  by_sloan: Ordering,
  goal: Measure,
) -> Ordering {
  proved require keeps_together(split.pieces, by_cuthill_mckee.nodes)
  proved require keeps_together(split.pieces, by_sloan.nodes)
  claim result.size() == split.adjacency.node_count and keeps_together(split.pieces, result.nodes)
  claim does_no_worse(split, result.nodes, piece_by_piece.own_orders(split.pieces), goal)
  claim does_no_worse(split, result.nodes, by_cuthill_mckee.nodes, goal)
  claim does_no_worse(split, result.nodes, by_sloan.nodes, goal)
  claim before measures.profile_overflows() { split.adjacency.node_count > 3_000_000_000 }

  options = [to_ordering(piece_by_piece.own_orders(split.pieces)), by_cuthill_mckee, by_sloan]
  nodes = piece_by_piece.choose(split, options, goal)
  proof piece_by_piece.mixing_runs(split, options, nodes)
  to_ordering(nodes)
}

// The piece-by-piece candidate, whether or not it wins, for the claims and the tests to name.
fn by_pieces_of(graph: Graph, goal: Measure) -> Ordering {
  spec split = find_pieces(Adjacency(graph))

  // No piece does worse than it would in its own order, or in either sweep's.
  claim result.size() == graph.node_count and keeps_together(split.pieces, result.nodes)
  claim does_no_worse(split, result.nodes, piece_by_piece.own_orders(split.pieces), goal)
  claim does_no_worse(split, result.nodes, reverse_cuthill_mckee(graph).nodes, goal)
  claim does_no_worse(split, result.nodes, sloan(graph).nodes, goal)

  claim terminates
  claim never panics except [measures.profile_overflows]

  choose_by_piece(find_pieces(Adjacency(graph)), reverse_cuthill_mckee(graph), sloan(graph), goal)
}

// Whether every piece, counted alone, does at least as well in `order` as it does in `other`.
spec fn does_no_worse(split: SplitGraph, order: [Int], other: [Int], goal: Measure) -> Bool {
  every index in 0..split.pieces.size {
    count_alone(split.adjacency, run_of(split.pieces, index, order), goal)
      <= count_alone(split.adjacency, run_of(split.pieces, index, other), goal)
  }
}

// Each sweep is proved to place every node once, so its list is never refused.
fn to_ordering(take nodes: List<Int>) -> Ordering {
  proved require has_each_node_once(nodes, nodes.size)
  claim result.nodes == old nodes
  claim never panics

  Ordering(nodes) catch e { panic("a sweep went wrong: {e}") }
}
