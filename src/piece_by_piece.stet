// Lets each connected piece have the order that suits it.
import ./measures { Measure, measure_alone }
import ./ordering { Ordering }
import ./pieces { Piece, SplitGraph }

// Each piece in its own order, which is from its lowest node to its highest.
pub fn own_orders(pieces: [Piece]) -> List<Int> {
  pieces.flat_map(piece => piece.from_end.nodes.sorted())
}

// Takes each piece's order from the option that does best for that piece alone, and from the first
// of those on a tie. The options have to put the pieces one after another, as a sweep does.
pub fn choose(split: SplitGraph, options: [Ordering], goal: Measure) -> List<Int> {
  var nodes = List<Int>()
  for piece in split.pieces {
    from = nodes.size
    to = from + piece.from_end.nodes.size
    best = options.min_by(option => measure_alone(split.adjacency, option, from, to).get(goal))
      else panic("there's an option")
    nodes.extend(best.nodes[from..to])
  }

  nodes
}
