import random
import ../tests/model
import ../tests/samples { counts }

// The bandwidths rank the methods the other way around. A tie on profile is a tie on all three.
fn with_profile(profile: Int) -> Measures { counts(9 - profile, profile, 1) }

fn winner_on_profile(
  incoming: Int,
  reverse_cuthill_mckee: Int,
  sloan: Int,
  piece_by_piece: Int = 9,
) -> Method {
  Comparison {
    incoming: with_profile(incoming),
    reverse_cuthill_mckee: with_profile(reverse_cuthill_mckee),
    sloan: with_profile(sloan),
    piece_by_piece: with_profile(piece_by_piece),
  }.winner(:profile)
}

test "the smallest wins" {
  expect winner_on_profile(1, 2, 3) == :incoming
  expect winner_on_profile(3, 1, 2) == :reverse_cuthill_mckee
  expect winner_on_profile(3, 2, 1) == :sloan
}

test "a tie on all three measures goes to the incoming order, and then to reverse Cuthill-McKee" {
  expect winner_on_profile(1, 1, 1) == :incoming
  expect winner_on_profile(1, 2, 1) == :incoming
  expect winner_on_profile(2, 1, 1) == :reverse_cuthill_mckee
}

test "piece by piece wins if it's smallest, and loses any tie on all three measures" {
  expect winner_on_profile(2, 2, 2, piece_by_piece: 1) == :piece_by_piece
  expect winner_on_profile(1, 2, 2, piece_by_piece: 1) == :incoming
  expect winner_on_profile(2, 1, 2, piece_by_piece: 1) == :reverse_cuthill_mckee
  expect winner_on_profile(2, 2, 1, piece_by_piece: 1) == :sloan
}

test "the incoming order keeps a tie on the goal, unless the caller says that it moves" {
  compared = HeldComparison {
    incoming: counts(2, 4, 3),
    reverse_cuthill_mckee: counts(2, 4, 3),
    sloan: counts(2, 4, 3),
    piece_by_piece: counts(2, 4, 3),
    outward: counts(2, 4, 3),
    inward: counts(2, 3, 2),
    both_ways: counts(2, 3, 2),
  }

  expect compared.winner(:bandwidth) == :incoming
  expect HeldComparison { ..compared, incoming_moves: true }.winner(:bandwidth) == :inward
}

// With so few values, most comparisons have a tie, and many have one on two measures or all three.
fn drawn_counts(size: Size, seed: u64) -> List<Measures> {
  var rng = random.new(seed)
  List.filled_by(size, _ => counts(rng.below(2), rng.below(2), rng.below(2)))
}

test "the winner of four is the one that a plain version picks" (seed: u64, goal: Measure) {
  drawn = drawn_counts(4, seed)
  compared = Comparison {
    incoming: drawn[0],
    reverse_cuthill_mckee: drawn[1],
    sloan: drawn[2],
    piece_by_piece: drawn[3],
  }

  expect Int(compared.winner(goal)) == model.winner(drawn, goal, is_first_unchanged: true)
}

test "the winner of seven is the one that a plain version picks" (
  seed: u64,
  goal: Measure,
  incoming_moves: Bool,
) {
  drawn = drawn_counts(7, seed)
  compared = HeldComparison {
    incoming: drawn[0],
    reverse_cuthill_mckee: drawn[1],
    sloan: drawn[2],
    piece_by_piece: drawn[3],
    outward: drawn[4],
    inward: drawn[5],
    both_ways: drawn[6],
    incoming_moves,
  }

  expect Int(compared.winner(goal))
    == model.winner(drawn, goal, is_first_unchanged: not incoming_moves)
}
