// Numbers a graph's nodes so that linked ones sit near each other.

pub module

import ./src/adjacency { Adjacency }
import ./src/candidates { Candidates, HeldCandidates, by_pieces_of }
import ./src/comparison
import ./src/graph
import ./src/held { Held, has_ends, is_earliest_fault }
import ./src/hubs { find_hubs }
import ./src/measures
import ./src/node_lists { are_different_nodes }
import ./src/ordering
import ./src/pieces { find_pieces }
import ./src/recount { is_recount }

pub type Graph = graph.Graph
pub type Link = graph.Link
pub type NoSuchNode = graph.NoSuchNode
pub type Ordering = ordering.Ordering
pub type OrderingError = ordering.OrderingError
pub type Measure = measures.Measure
pub type Measures = measures.Measures
pub type Method = comparison.Method
pub type Comparison = comparison.Comparison
pub type HeldMethod = comparison.HeldMethod
pub type HeldComparison = comparison.HeldComparison
pub type HoldError = held.HoldError

// The best ordering, where it came from and what it achieves, beside what the others do.
pub data Best { ordering: Ordering, method: Method, measures: Measures, comparison: Comparison }

// Tries both sweeps, and then lets each connected piece choose among those and its own order. It
// returns the ordering that does best on the goal. If none beats the numbering that the graph came
// with on the goal, the ordering leaves each node where it is. Otherwise the other two measures
// settle a tie: profile before wavefront, and both before bandwidth.
pub fn reorder(graph: Graph, goal: Measure) -> Best {
  spec unchanged = Ordering.identity(graph.node_count)
  spec achieved = result.measures.get(goal)

  // It always returns, unless a profile is too large for an Int, which takes billions of nodes.
  claim terminates
  claim never panics except [measures.profile_overflows]
  claim before measures.profile_overflows() { graph.node_count > 3_000_000_000 }

  // The ordering is one of the four candidates, and all that's reported is a true count.
  claim result.ordering.size() == graph.node_count
  claim result.ordering == match result.method {
    :incoming => unchanged
    :reverse_cuthill_mckee => reverse_cuthill_mckee(graph)
    :sloan => sloan(graph)
    :piece_by_piece => by_pieces_of(graph, goal)
  }

  claim is_recount(result.measures, graph.links, result.ordering.positions)
  claim result.measures == result.comparison.get(result.method)
  claim result.comparison.incoming == measure(graph, unchanged)
  claim result.comparison.reverse_cuthill_mckee == measure(graph, reverse_cuthill_mckee(graph))
  claim result.comparison.sloan == measure(graph, sloan(graph))
  claim result.comparison.piece_by_piece == measure(graph, by_pieces_of(graph, goal))

  // No candidate does better, and nothing moves unless that helps.
  claim achieved <= result.comparison.incoming.get(goal)
  claim achieved <= result.comparison.reverse_cuthill_mckee.get(goal)
  claim achieved <= result.comparison.sloan.get(goal)
  claim achieved <= result.comparison.piece_by_piece.get(goal)
  claim achieved < result.comparison.incoming.get(goal) or result.ordering.is_identity()
  claim result.method == result.comparison.winner(goal)

  tried = Candidates(Adjacency(graph), goal)
  compared = tried.compare(graph)
  method = compared.winner(goal)
  Best {
    ordering: tried.pick(method),
    method,
    measures: compared.get(method),
    comparison: compared,
  }
}

// The best ordering that has the held nodes in their places, beside what the others do.
pub data HeldBest {
  ordering: Ordering,
  method: HeldMethod,
  measures: Measures,
  comparison: HeldComparison,
  // The measures of the numbering that the graph came with, to show what holding costs.
  unmoved: Measures,
}

// Returns the best of seven orderings that begin with `first` and end with `last`, exactly as
// they're given. It may be worse than the graph's own numbering, unless that has them in their
// places. Ties are settled as they are by `reorder`.
pub fn reorder_holding(graph: Graph, goal: Measure, first: [Int] = [], last: [Int] = []) -> HeldBest
    fails HoldError {
  // It always returns or refuses, unless a profile is too large for an Int.
  claim terminates
  claim never panics except [measures.profile_overflows]
  claim before measures.profile_overflows() { graph.node_count > 3_000_000_000 }
  claim succeeds == are_different_nodes(first + last, graph.node_count)
  claim if fails HoldError(fault) { is_earliest_fault(fault, first + last, graph.node_count) }

  // The held nodes are in their places, and all that's reported is a true count.
  claim if succeeds {
    result.ordering.size() == graph.node_count
      and has_ends(result.ordering.nodes, first, last)
      and is_recount(result.measures, graph.links, result.ordering.positions)
      and result.measures == result.comparison.get(result.method)
      and result.unmoved == measure(graph, Ordering.identity(graph.node_count))
  }

  claim if succeeds
      and HeldCandidates(graph, Held(graph.node_count, first, last), goal) returns tried {
    result.ordering == tried.pick(result.method) and every method: HeldMethod {
      result.comparison.get(method) == measure(graph, tried.pick(method))
    }
  }

  // No candidate does better, and `winner` settles a tie.
  claim if succeeds { result.method == result.comparison.winner(goal) }
  claim if succeeds {
    result.comparison.incoming_moves == not has_ends(range_list(0, graph.node_count), first, last)
  }

  claim if succeeds and result.method is :incoming and not result.comparison.incoming_moves {
    result.ordering.is_identity()
  }

  // If the held nodes were in their places already, nothing moves unless that helps.
  claim if succeeds and has_ends(range_list(0, graph.node_count), first, last) {
    result.measures.get(goal) < result.unmoved.get(goal) or result.ordering.is_identity()
  }

  tried = HeldCandidates(graph, Held(graph.node_count, first, last), goal)
  unchanged = Ordering.identity(graph.node_count)
  compared = tried.compare(graph, unchanged)
  unmoved = measure(graph, unchanged)
  prove if has_ends(range_list(0, graph.node_count), first, last) {
    tried.pick(:incoming) == unchanged and compared.incoming == unmoved
  }

  method = compared.winner(goal)
  HeldBest {
    ordering: tried.pick(method),
    method,
    measures: compared.get(method),
    comparison: compared,
    unmoved,
  }
}

// Lists the nodes that may be worth holding, lowest first. A hub has 16 neighbors or more, and over
// half of them have at most a quarter as many neighbors as it has. This can miss a node that's
// worth holding, and holding these can be worse than holding nothing, so compare with `reorder`.
pub fn hubs(graph: Graph) -> List<Int> {
  claim terminates
  claim never panics

  find_hubs(Adjacency(graph))
}

// Measures any ordering of the graph's nodes, in time proportional to the nodes and links.
pub fn measure(graph: Graph, ordering: Ordering) -> Measures {
  require ordering.size() == graph.node_count
  claim is_recount(result, graph.links, ordering.positions)
  claim terminates
  claim never panics except [measures.profile_overflows]
  claim before measures.profile_overflows() { graph.node_count > 3_000_000_000 }

  measures.measure(graph, ordering)
}

// Returns the start and the end of the sweeps in each connected piece, in the order of the pieces'
// lowest nodes. Each of the two is as far from the other as any node is, though another pair may be
// farther apart. In the rare piece where the search hasn't settled after 20 moves, that holds for
// just one of the two.
pub fn distant_pairs(graph: Graph) -> List<(Int, Int)> {
  claim terminates
  claim never panics

  find_pieces(Adjacency(graph)).pieces.map(piece => (piece.start, piece.end()))
}

// The reverse Cuthill-McKee ordering, which tends to have the smaller bandwidth. It may be worse
// than the graph's own order.
pub fn reverse_cuthill_mckee(graph: Graph) -> Ordering {
  claim result.size() == graph.node_count
  claim terminates
  claim never panics

  candidates.reverse_cuthill_mckee(graph)
}

// Sloan's ordering, which tends to have the smaller profile and wavefront. It may be worse than the
// graph's own order.
pub fn sloan(graph: Graph) -> Ordering {
  claim result.size() == graph.node_count
  claim terminates
  claim never panics

  candidates.sloan(graph)
}
