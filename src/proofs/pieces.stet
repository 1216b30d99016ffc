// Lemmas about orders that have the pieces one after another.
part of pieces

pub proof fn runs_follow_on(pieces: [Piece]) {
  claim run_start(pieces, 0) == 0 and run_start(pieces, pieces.size) == nodes_of(pieces).size
  claim every index, piece in pieces {
    run_start(pieces, index + 1) == run_start(pieces, index) + piece.from_end.nodes.size
  }

  claim every later in 0..pieces.size + 1 {
    every earlier in 0..later { run_start(pieces, earlier) <= run_start(pieces, later) }
  }
}

// Joining up an order for each piece puts each of them in its piece's run.
pub proof fn joining_fills_the_runs(pieces: [Piece], order_of: fn(Piece) -> [Int]) {
  require every piece in pieces { order_of(piece).size == piece.from_end.nodes.size }
  claim pieces.flat_map(order_of).size == nodes_of(pieces).size
  claim every index, piece in pieces {
    run_of(pieces, index, pieces.flat_map(order_of)) == order_of(piece)
  }

  runs_follow_on(pieces)
  prove every count in 0..pieces.size + 1 {
    pieces[..count].flat_map(order_of).size == run_start(pieces, count)
  }
}

pub proof fn piece_is_new(pieces: [Piece], index: Int) {
  require nodes_of(pieces).all_distinct(node => node), 0 <= index < pieces.size
  claim nodes_of(pieces[..index + 1]) == nodes_of(pieces[..index]) + pieces[index].from_end.nodes
  claim every node in pieces[index].from_end.nodes { not nodes_of(pieces[..index]).has(node) }
}
