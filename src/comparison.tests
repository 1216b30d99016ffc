// The bandwidths rank the methods the other way around.
fn with_profile(profile: Int) -> Measures {
  Measures { bandwidth: 9 - profile, profile, wavefront: 1 }
}

fn winner_on_profile(
  incoming: Int,
  reverse_cuthill_mckee: Int,
  sloan: Int,
  piece_by_piece: Int = 9,
) -> Method {
  Comparison {
    incoming: with_profile(incoming),
    reverse_cuthill_mckee: with_profile(reverse_cuthill_mckee),
    sloan: with_profile(sloan),
    piece_by_piece: with_profile(piece_by_piece),
  }.winner(:profile)
}

test "the smallest wins" {
  expect winner_on_profile(1, 2, 3) == :incoming
  expect winner_on_profile(3, 1, 2) == :reverse_cuthill_mckee
  expect winner_on_profile(3, 2, 1) == :sloan
}

test "a tie goes to the incoming order, and then to reverse Cuthill-McKee" {
  expect winner_on_profile(1, 1, 1) == :incoming
  expect winner_on_profile(1, 2, 1) == :incoming
  expect winner_on_profile(2, 1, 1) == :reverse_cuthill_mckee
}

test "piece by piece has to beat all three of the others" {
  expect winner_on_profile(2, 2, 2, piece_by_piece: 1) == :piece_by_piece
  expect winner_on_profile(1, 2, 2, piece_by_piece: 1) == :incoming
  expect winner_on_profile(2, 1, 2, piece_by_piece: 1) == :reverse_cuthill_mckee
  expect winner_on_profile(2, 2, 1, piece_by_piece: 1) == :sloan
}
