// Lets each connected piece have the order that suits it.
part proofs/piece_by_piece

import ./measures { Measure, measure_alone, profile_overflows }
import ./node_lists { has_each_node_once }
import ./ordering { Ordering, to_ordering }
import ./pieces {
  Piece, SplitGraph, joining_fills_the_runs, keeps_together, nodes_of, piece_is_new, run_of,
  run_start, runs_follow_on,
}
import ./recount { count_alone }

// Gives each piece the best of its own order and the two sweeps'. A tie goes to its own, and after
// that to reverse Cuthill-McKee.
internal fn choose_by_piece(
  split: SplitGraph,
  by_cuthill_mckee: Ordering,
  by_sloan: Ordering,
  goal: Measure,
) -> Ordering {
  proved require keeps_together(split.pieces, by_cuthill_mckee.nodes)
  proved require keeps_together(split.pieces, by_sloan.nodes)
  claim result.size() == split.adjacency.node_count and keeps_together(split.pieces, result.nodes)
  claim does_no_worse(split, result.nodes, own_orders(split.pieces), goal)
  claim does_no_worse(split, result.nodes, by_cuthill_mckee.nodes, goal)
  claim does_no_worse(split, result.nodes, by_sloan.nodes, goal)
  claim before measures.profile_overflows() { split.adjacency.node_count > 3_000_000_000 }

  options = [to_ordering(own_orders(split.pieces)), by_cuthill_mckee, by_sloan]
  nodes = best_runs(split, options, goal)
  proof mixing_runs(split, options, nodes)
  to_ordering(nodes)
}

// Whether every piece, counted alone, does at least as well in `order` as it does in `other`.
pub spec fn does_no_worse(split: SplitGraph, order: [Int], other: [Int], goal: Measure) -> Bool {
  every index in 0..split.pieces.size {
    count_alone(split.adjacency, run_of(split.pieces, index, order), goal)
      <= count_alone(split.adjacency, run_of(split.pieces, index, other), goal)
  }
}

// Each piece in its own order, which is from its lowest node to its highest.
pub fn own_orders(pieces: [Piece]) -> List<Int> {
  claim is_permutation(result, nodes_of(pieces))
  claim keeps_together(pieces, result)
  claim every index in 0..pieces.size { run_of(pieces, index, result).is_sorted() }

  pieces.flat_map(piece => piece.from_end.nodes.sorted())
}

// Takes each piece's order from the option that does best for that piece alone, and from the first
// of those on a tie. The options have to put the pieces one after another, as a sweep does.
fn best_runs(split: SplitGraph, options: [Ordering], goal: Measure) -> List<Int> {
  require options.size > 0, options.all(option => option.size() == split.adjacency.node_count)
  claim result.size == split.adjacency.node_count
  claim every index in 0..split.pieces.size { has_best_run(split, options, goal, index, result) }
  claim before profile_overflows() { split.adjacency.node_count > 3_000_000_000 }

  var nodes = List<Int>()
  for index, piece in split.pieces {
    invariant nodes.size == run_start(split.pieces, index)
    invariant every earlier in 0..index { has_best_run(split, options, goal, earlier, nodes) }

    from = nodes.size
    to = from + piece.from_end.nodes.size
    best = options.min_by(option => measure_alone(split.adjacency, option, from, to).get(goal))
      else panic("there's an option")
    spec before = nodes
    nodes.extend(best.nodes[from..to])
    prove every earlier in 0..index {
      run_of(split.pieces, earlier, nodes) == run_of(split.pieces, earlier, before)
    }
  }

  nodes
}

// The piece at this index has the order that one of the options gives it, and none does better.
spec fn has_best_run(
  split: SplitGraph,
  options: [Ordering],
  goal: Measure,
  index: Int,
  order: [Int],
) -> Bool {
  run = run_of(split.pieces, index, order)
  (any option in options { run == run_of(split.pieces, index, option.nodes) })
    and every option in options {
      count_alone(split.adjacency, run, goal)
        <= count_alone(split.adjacency, run_of(split.pieces, index, option.nodes), goal)
    }
}
