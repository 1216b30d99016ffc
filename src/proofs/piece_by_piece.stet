// Lemmas for the proof that the piece-by-piece ordering has each node once.
part of piece_by_piece

// Runs that come from different orderings can't share a node, since each stays in its own piece.
proof fn mixing_runs(split: SplitGraph, options: [Ordering], order: [Int]) {
  require order.size == split.adjacency.node_count
  require every option in options { keeps_together(split.pieces, option.nodes) }
  require every index in 0..split.pieces.size {
    any option in options {
      run_of(split.pieces, index, order) == run_of(split.pieces, index, option.nodes)
    }
  }

  claim keeps_together(split.pieces, order) and has_each_node_once(order, order.size)

  runs_are_apart(split.pieces, order, split.pieces.size)
}

proof fn runs_are_apart(pieces: [Piece], order: [Int], count: Int) {
  require 0 <= count <= pieces.size,
    nodes_of(pieces).all_distinct(node => node),
    keeps_together(pieces, order)
  require every index in 0..pieces.size { run_of(pieces, index, order).all_distinct(node => node) }
  claim run_start(pieces, count) <= order.size
  claim order[..run_start(pieces, count)].all_distinct(node => node)
  claim every node in order[..run_start(pieces, count)] { nodes_of(pieces[..count]).has(node) }

  if count > 0 {
    runs_are_apart(pieces, order, count - 1)
    piece_is_new(pieces, count - 1)
    prove order[..run_start(pieces, count)]
      == order[..run_start(pieces, count - 1)] + run_of(pieces, count - 1, order)
  }
}
