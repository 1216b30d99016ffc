// Decides which candidate is best.
import ./measures { Measure, Measures }

// Where an ordering came from. `incoming` is the numbering that the graph already had.
pub type Method = incoming | reverse_cuthill_mckee | sloan | piece_by_piece

// What each method achieves on one graph.
pub data Comparison {
  incoming: Measures,
  reverse_cuthill_mckee: Measures,
  sloan: Measures,
  // Unlike the others, these depend on the goal, since it decides which order each piece takes.
  piece_by_piece: Measures,
}

pub fn Comparison.get(self, method: Method) -> Measures {
  match method {
    :incoming => @incoming
    :reverse_cuthill_mckee => @reverse_cuthill_mckee
    :sloan => @sloan
    :piece_by_piece => @piece_by_piece
  }
}

// The method that does best on a measure. The incoming order keeps any tie on that measure. Among
// the rest, the other two measures settle a tie, and then the one that Method lists first wins.
pub fn Comparison.winner(self, goal: Measure) -> Method {
  claim is_winner(Int(result), Method.all.map(method => @get(method)), goal, incoming_moves: false)

  candidates = [@incoming, @reverse_cuthill_mckee, @sloan, @piece_by_piece]
  Method.all[find_winner(candidates, goal, incoming_moves: false)]
}

// Where an ordering with held nodes came from. The first four order the free nodes as they would
// the graph that's left, so `incoming` has them from the lowest to the highest.
pub type HeldMethod =
  | incoming
  | reverse_cuthill_mckee
  | sloan
  | piece_by_piece
  | outward
  | inward
  | both_ways

// What each method achieves on the whole graph, with the held nodes in their places.
pub data HeldComparison {
  incoming: Measures,
  reverse_cuthill_mckee: Measures,
  sloan: Measures,
  piece_by_piece: Measures,
  outward: Measures,
  inward: Measures,
  both_ways: Measures,
  // Whether a held node had to move to its place, which makes `incoming` a new numbering too.
  incoming_moves: Bool = false,
}

pub fn HeldComparison.get(self, method: HeldMethod) -> Measures {
  match method {
    :incoming => @incoming
    :reverse_cuthill_mckee => @reverse_cuthill_mckee
    :sloan => @sloan
    :piece_by_piece => @piece_by_piece
    :outward => @outward
    :inward => @inward
    :both_ways => @both_ways
  }
}

// The method that does best on a measure. The incoming order keeps any tie on that measure, unless
// it moves a node. Otherwise the other two measures settle a tie, and then the one that HeldMethod
// lists first wins.
pub fn HeldComparison.winner(self, goal: Measure) -> HeldMethod {
  claim is_winner(Int(result), HeldMethod.all.map(method => @get(method)), goal, @incoming_moves)

  candidates = [
    @incoming,
    @reverse_cuthill_mckee,
    @sloan,
    @piece_by_piece,
    @outward,
    @inward,
    @both_ways,
  ]

  HeldMethod.all[find_winner(candidates, goal, @incoming_moves)]
}

// Returns the index of the candidate that wins. The one at index 0 is the incoming order.
fn find_winner(candidates: [Measures], goal: Measure, incoming_moves: Bool) -> Int {
  require candidates.size > 0
  claim is_winner(result, candidates, goal, incoming_moves)

  best = candidates.find_min_by(measures => rank(measures, goal)) else panic("there's a candidate")
  if incoming_moves or candidates[best].get(goal) < candidates[0].get(goal) { best } else { 0 }
}

// The goal's measure, and then the other two, in the order in which they settle a tie.
fn rank(measures: Measures, goal: Measure) -> (Int, Int, Int) {
  match goal {
    :bandwidth => (measures.bandwidth, measures.profile, measures.wavefront)
    :profile => (measures.profile, measures.wavefront, measures.bandwidth)
    :wavefront => (measures.wavefront, measures.profile, measures.bandwidth)
  }
}

// No candidate beats the winner on the goal, and it's better than each earlier one. The incoming
// order keeps a tie on the goal, unless it moves a node. In any other case, no candidate is better.
spec fn is_winner(index: Int, candidates: [Measures], goal: Measure, incoming_moves: Bool) -> Bool {
  if not 0 <= index < candidates.size { return false }
  winner = candidates[index]
  keeps_incoming = not incoming_moves and candidates[0].get(goal) == winner.get(goal)
  (every other in candidates { winner.get(goal) <= other.get(goal) })
    and (every earlier in 0..index { is_better(winner, candidates[earlier], goal) })
    and if keeps_incoming {
      index == 0
    } else {
      every other in candidates { not is_better(other, winner, goal) }
    }
}

// Whether a beats b on the goal, or ties with it there and does better on the other two. This is
// written without `rank` or `Measures.get`, so that a slip there can't change the claims too.
pub spec fn is_better(a: Measures, b: Measures, goal: Measure) -> Bool {
  match goal {
    :bandwidth if a.bandwidth != b.bandwidth => a.bandwidth < b.bandwidth
    :bandwidth if a.profile != b.profile => a.profile < b.profile
    :bandwidth => a.wavefront < b.wavefront
    :profile if a.profile != b.profile => a.profile < b.profile
    :profile if a.wavefront != b.wavefront => a.wavefront < b.wavefront
    :profile => a.bandwidth < b.bandwidth
    :wavefront if a.wavefront != b.wavefront => a.wavefront < b.wavefront
    :wavefront if a.profile != b.profile => a.profile < b.profile
    :wavefront => a.bandwidth < b.bandwidth
  }
}
