// The reverse Cuthill-McKee sweep.
import ./pieces { Piece, joining_fills_the_runs, keeps_together, nodes_of }

// Cuthill and McKee's order is a breadth-first search that takes each node's neighbors from the
// fewest links to the most. Finding a piece's ends has already made that search from its end, so
// all that's left is to reverse it.
pub fn sweep(pieces: [Piece]) -> List<Int> {
  claim is_permutation(result, nodes_of(pieces))
  claim keeps_together(pieces, result)

  proof joining_fills_the_runs(pieces, piece => piece.from_end.nodes.reversed())
  proof reversing_keeps_the_nodes(pieces)
  pieces.flat_map(piece => piece.from_end.nodes.reversed())
}

proof fn reversing_keeps_the_nodes(pieces: [Piece]) {
  claim is_permutation(pieces.flat_map(piece => piece.from_end.nodes.reversed()), nodes_of(pieces))
}
