// Decides which candidate is best.
import ./measures { Measure, Measures }

// Where an ordering came from. `incoming` is the numbering that the graph already had.
pub type Method = incoming | reverse_cuthill_mckee | sloan | piece_by_piece

// What each method achieves on one graph.
pub data Comparison {
  incoming: Measures,
  reverse_cuthill_mckee: Measures,
  sloan: Measures,
  // Unlike the others, these depend on the goal, since it decides which order each piece takes.
  piece_by_piece: Measures,
}

pub fn Comparison.get(self, method: Method) -> Measures {
  match method {
    :incoming => @incoming
    :reverse_cuthill_mckee => @reverse_cuthill_mckee
    :sloan => @sloan
    :piece_by_piece => @piece_by_piece
  }
}

// The method that does best on a measure. The incoming order keeps any tie on that measure. Among
// the rest, the other two measures settle a tie, and then the one that Method lists first wins.
pub fn Comparison.winner(self, goal: Measure) -> Method {
  claim every method: Method { @get(result).get(goal) <= @get(method).get(goal) }
  claim result is :incoming or @get(result).get(goal) < @incoming.get(goal)
  claim result is :incoming
    or every method: Method { not is_better(@get(method), @get(result), goal) }

  claim every method: Method {
    if Int(method) < Int(result) { is_better(@get(result), @get(method), goal) }
  }

  best = Method.all.min_by(method => rank(@get(method), goal)) else panic("there are four methods")
  if @get(best).get(goal) < @incoming.get(goal) { best } else { :incoming }
}

// The goal's measure, and then the other two, in the order in which they settle a tie.
fn rank(measures: Measures, goal: Measure) -> (Int, Int, Int) {
  match goal {
    :bandwidth => (measures.bandwidth, measures.profile, measures.wavefront)
    :profile => (measures.profile, measures.wavefront, measures.bandwidth)
    :wavefront => (measures.wavefront, measures.profile, measures.bandwidth)
  }
}

// Whether a beats b on the goal, or ties with it there and does better on the other two. This is
// written without `rank` or `Measures.get`, so that a slip there can't change the claims too.
pub spec fn is_better(a: Measures, b: Measures, goal: Measure) -> Bool {
  match goal {
    :bandwidth if a.bandwidth != b.bandwidth => a.bandwidth < b.bandwidth
    :bandwidth if a.profile != b.profile => a.profile < b.profile
    :bandwidth => a.wavefront < b.wavefront
    :profile if a.profile != b.profile => a.profile < b.profile
    :profile if a.wavefront != b.wavefront => a.wavefront < b.wavefront
    :profile => a.bandwidth < b.bandwidth
    :wavefront if a.wavefront != b.wavefront => a.wavefront < b.wavefront
    :wavefront if a.profile != b.profile => a.profile < b.profile
    :wavefront => a.bandwidth < b.bandwidth
  }
}

// Where an ordering with held nodes came from. The first four order the free nodes as they would
// the graph that's left, so `incoming` has them from the lowest to the highest.
pub type HeldMethod =
  | incoming
  | reverse_cuthill_mckee
  | sloan
  | piece_by_piece
  | outward
  | inward
  | both_ways

// What each method achieves on the whole graph, with the held nodes in their places.
pub data HeldComparison {
  incoming: Measures,
  reverse_cuthill_mckee: Measures,
  sloan: Measures,
  piece_by_piece: Measures,
  outward: Measures,
  inward: Measures,
  both_ways: Measures,
  // Whether a held node had to move to its place, which makes `incoming` a new numbering too.
  incoming_moves: Bool = false,
}

pub fn HeldComparison.get(self, method: HeldMethod) -> Measures {
  match method {
    :incoming => @incoming
    :reverse_cuthill_mckee => @reverse_cuthill_mckee
    :sloan => @sloan
    :piece_by_piece => @piece_by_piece
    :outward => @outward
    :inward => @inward
    :both_ways => @both_ways
  }
}

// The method that does best on a measure. The incoming order keeps any tie on that measure, unless
// it moves a node. Otherwise the other two measures settle a tie, and then the one that HeldMethod
// lists first wins.
pub fn HeldComparison.winner(self, goal: Measure) -> HeldMethod {
  claim every method: HeldMethod { @get(result).get(goal) <= @get(method).get(goal) }
  claim @incoming_moves or result is :incoming or @get(result).get(goal) < @incoming.get(goal)
  claim if @incoming_moves or result is not :incoming {
    every method: HeldMethod { not is_better(@get(method), @get(result), goal) }
  }

  claim every method: HeldMethod {
    if Int(method) < Int(result) { is_better(@get(result), @get(method), goal) }
  }

  best =
    HeldMethod.all.min_by(method => rank(@get(method), goal)) else panic("there are seven methods")
  if @incoming_moves or @get(best).get(goal) < @incoming.get(goal) { best } else { :incoming }
}
