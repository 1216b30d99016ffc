// Decides which candidate is best.
import ./measures { Measure, Measures }

// Where an ordering came from. `incoming` is the numbering that the graph already had.
pub type Method = incoming | reverse_cuthill_mckee | sloan | piece_by_piece

// What each method achieves on one graph.
pub data Comparison {
  incoming: Measures,
  reverse_cuthill_mckee: Measures,
  sloan: Measures,
  // Unlike the others, these depend on the goal, since it decides which order each piece takes.
  piece_by_piece: Measures,
}

pub fn Comparison.get(self, method: Method) -> Measures {
  match method {
    :incoming => @incoming
    :reverse_cuthill_mckee => @reverse_cuthill_mckee
    :sloan => @sloan
    :piece_by_piece => @piece_by_piece
  }
}

// The method that does best on a measure. A tie goes to the incoming order, then to reverse
// Cuthill-McKee, and then to Sloan.
pub fn Comparison.winner(self, goal: Measure) -> Method {
  claim every method: Method { @get(result).get(goal) <= @get(method).get(goal) }
  claim result is :incoming or @get(result).get(goal) < @incoming.get(goal)
  claim (result is :piece_by_piece) == every method: Method {
    method is :piece_by_piece or @piece_by_piece.get(goal) < @get(method).get(goal)
  }

  var best = Method.incoming
  for method in Method.all {
    if @get(method).get(goal) < @get(best).get(goal) { best = method }
  }

  best
}

// Where an ordering with held nodes came from. The first four order the free nodes as they would
// the graph that's left, so `incoming` has them from the lowest to the highest.
pub type HeldMethod = incoming | reverse_cuthill_mckee | sloan | piece_by_piece | outward | inward

// What each method achieves on the whole graph, with the held nodes in their places.
pub data HeldComparison {
  incoming: Measures,
  reverse_cuthill_mckee: Measures,
  sloan: Measures,
  piece_by_piece: Measures,
  outward: Measures,
  inward: Measures,
}

pub fn HeldComparison.get(self, method: HeldMethod) -> Measures {
  match method {
    :incoming => @incoming
    :reverse_cuthill_mckee => @reverse_cuthill_mckee
    :sloan => @sloan
    :piece_by_piece => @piece_by_piece
    :outward => @outward
    :inward => @inward
  }
}

// The method that does best on a measure. A tie goes to the one that HeldMethod lists first.
pub fn HeldComparison.winner(self, goal: Measure) -> HeldMethod {
  claim every method: HeldMethod { @get(result).get(goal) <= @get(method).get(goal) }
  claim every method: HeldMethod {
    if Int(method) < Int(result) { @get(result).get(goal) < @get(method).get(goal) }
  }

  HeldMethod.all.min_by(method => @get(method).get(goal)) else panic("there are six methods")
}
