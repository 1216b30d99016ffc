// The reverse Cuthill-McKee sweep.
import ./pieces { Piece }

// Cuthill and McKee's order is a breadth-first search that takes each node's neighbors from the
// fewest links to the most. Finding a piece's ends has already made that search from its end, so
// all that's left is to reverse it.
pub fn sweep(pieces: [Piece]) -> List<Int> {
  pieces.flat_map(piece => piece.from_end.nodes.reversed())
}
