// Lemmas for the proof that the priorities in Sloan's sweep never overflow.
part of sloan

proof fn limit_ignores_priorities(adjacency: Adjacency, before: [State], after: [State]) {
  require before.size == after.size
  require every node, was in before { (was.stage is :unopened) == (after[node].stage is :unopened) }
  claim priority_limit(adjacency, after) == priority_limit(adjacency, before)
}

proof fn opening_lifts_the_limit(adjacency: Adjacency, before: [State], after: [State], node: Int) {
  require before.size == adjacency.node_count, 0 <= node < before.size
  require before[node].stage is :unopened,
    after == before.with_item_at(node, State { ..before[node], stage: :open })
  claim priority_limit(adjacency, after)
    == priority_limit(adjacency, before) + growth_weight * raises_by(adjacency, after, node)
}

proof fn limit_is_small(adjacency: Adjacency, states: [State]) {
  require states.size == adjacency.node_count
  claim priority_limit(adjacency, states) < 1 << 62

  prove every count in 0..states.size + 1 {
    range_list(0, count).sum(node => raises_by(adjacency, states, node))
      <= count + adjacency.degrees_below(count)
  }
}
