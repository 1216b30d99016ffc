// Laws that take more than one call to state. This file is only here for its proofs, and the
// package's users can't import it.
// allow(not-assumed): No program can import these laws, so none needs to assume them.
import ./neighbors {
  Graph, HeldMethod, Measure, Measures, Method, Ordering, reorder, reorder_holding,
}
import ./src/comparison { is_better }

pub proof fn has_each_node_exactly_once(ordering: Ordering, node: Int) {
  claim ordering.nodes.count_of(node) == if 0 <= node < ordering.size() { 1 } else { 0 }
}

pub proof fn inverse_restores_the_original(ordering: Ordering, items: [Int]) {
  require items.size == ordering.size()

  claim ordering.restore(ordering.arrange(items)) == items
  claim ordering.arrange(ordering.restore(items)) == items
  claim ordering.inverse().arrange(ordering.arrange(items)) == items
}

pub proof fn inverse_restores_the_graph(graph: Graph, ordering: Ordering) {
  require ordering.size() == graph.node_count

  claim graph.renumbered(ordering).renumbered(ordering.inverse()) == graph
}

// This is written without `Measures.get`, so that a slip there can't change the claims too.
spec fn beats(a: Measures, b: Measures, goal: Measure) -> Bool {
  match goal {
    :bandwidth => a.bandwidth < b.bandwidth
    :profile => a.profile < b.profile
    :wavefront => a.wavefront < b.wavefront
  }
}

pub proof fn no_candidate_beats_the_result(graph: Graph, goal: Measure) {
  claim if reorder(graph, goal) returns best {
    not beats(best.comparison.incoming, best.measures, goal)
      and not beats(best.comparison.reverse_cuthill_mckee, best.measures, goal)
      and not beats(best.comparison.sloan, best.measures, goal)
      and not beats(best.comparison.piece_by_piece, best.measures, goal)
  }
}

pub proof fn nothing_moves_unless_that_helps(graph: Graph, goal: Measure) {
  claim if reorder(graph, goal) returns best {
    beats(best.measures, best.comparison.incoming, goal) or best.ordering.is_identity()
  }
}

pub proof fn the_other_measures_settle_a_tie(graph: Graph, goal: Measure) {
  claim if reorder(graph, goal) returns best {
    best.ordering.is_identity() or every method: Method {
      not is_better(best.comparison.get(method), best.measures, goal)
    }
  }
}

pub proof fn piece_by_piece_wins_just_when_it_beats_the_rest(graph: Graph, goal: Measure) {
  claim if reorder(graph, goal) returns best {
    (best.method is :piece_by_piece)
      == (beats(best.comparison.piece_by_piece, best.comparison.incoming, goal)
        and is_better(best.comparison.piece_by_piece, best.comparison.reverse_cuthill_mckee, goal)
        and is_better(best.comparison.piece_by_piece, best.comparison.sloan, goal))
  }
}

pub proof fn no_held_candidate_beats_the_result(
  graph: Graph,
  goal: Measure,
  first: [Int],
  last: [Int],
) {
  claim if reorder_holding(graph, goal, first, last) returns best {
    not beats(best.comparison.incoming, best.measures, goal)
      and not beats(best.comparison.reverse_cuthill_mckee, best.measures, goal)
      and not beats(best.comparison.sloan, best.measures, goal)
      and not beats(best.comparison.piece_by_piece, best.measures, goal)
      and not beats(best.comparison.outward, best.measures, goal)
      and not beats(best.comparison.inward, best.measures, goal)
      and not beats(best.comparison.both_ways, best.measures, goal)
  }
}

pub proof fn the_other_measures_settle_a_held_tie(
  graph: Graph,
  goal: Measure,
  first: [Int],
  last: [Int],
) {
  claim if reorder_holding(graph, goal, first, last) returns best {
    best.ordering.is_identity() or every method: HeldMethod {
      not is_better(best.comparison.get(method), best.measures, goal)
    }
  }
}

pub proof fn holding_nodes_where_they_are_costs_nothing(
  graph: Graph,
  goal: Measure,
  first: [Int],
  last: [Int],
) {
  require every position, node in first { node == position }
  require every index, node in last { node == graph.node_count - last.size + index }

  claim if reorder_holding(graph, goal, first, last) returns best {
    beats(best.measures, best.unmoved, goal) or best.ordering.is_identity()
  }
}

// Taking the other candidate would gain nothing, or would cost something on some measure.
spec fn wastes_nothing(chosen: Measures, other: Measures) -> Bool {
  chosen == other
    or chosen.bandwidth < other.bandwidth
    or chosen.profile < other.profile
    or chosen.wavefront < other.wavefront
}

pub proof fn a_new_numbering_wastes_nothing(
  graph: Graph,
  goal: Measure,
  first: [Int],
  last: [Int],
) {
  claim if reorder(graph, goal) returns best {
    best.ordering.is_identity()
      or every method: Method { wastes_nothing(best.measures, best.comparison.get(method)) }
  }

  claim if reorder_holding(graph, goal, first, last) returns best {
    best.ordering.is_identity()
      or every method: HeldMethod { wastes_nothing(best.measures, best.comparison.get(method)) }
  }

  the_other_measures_settle_a_held_tie(graph, goal, first, last)
}
