// Laws that take more than one call to state. This file is only here for its proofs, and the
// package's users can't import it.
import ./neighbors { Graph, Measure, Ordering, reorder }

pub proof fn has_each_node_exactly_once(ordering: Ordering, node: Int) {
  claim ordering.nodes.count_of(node) == if 0 <= node < ordering.size() { 1 } else { 0 }
}

pub proof fn inverse_restores_the_original(ordering: Ordering, items: [Int]) {
  require items.size == ordering.size()

  claim ordering.restore(ordering.arrange(items)) == items
  claim ordering.arrange(ordering.restore(items)) == items
  claim ordering.inverse().arrange(ordering.arrange(items)) == items
}

pub proof fn inverse_restores_the_graph(graph: Graph, ordering: Ordering) {
  require ordering.size() == graph.node_count

  claim graph.renumbered(ordering).renumbered(ordering.inverse()) == graph
}

// This names the fields, so that it doesn't rely on `Measures.get` as the code does.
pub proof fn is_never_worse_than_the_incoming_order(graph: Graph, goal: Measure) {
  claim if reorder(graph, goal) returns best {
    match goal {
      :bandwidth => best.measures.bandwidth <= best.comparison.incoming.bandwidth
      :profile => best.measures.profile <= best.comparison.incoming.profile
      :wavefront => best.measures.wavefront <= best.comparison.incoming.wavefront
    }
  }
}
