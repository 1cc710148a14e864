import ./samples { small_maze }

fn range_around(strength: Strength, ballast: Ballast) -> (Int, Int) {
  band = Band.around(Launch { strength, ballast }, small_maze())
  (band.low, band.high)
}

test "a band runs to where the route changes, or to the end of the dial" {
  expect range_around(7, :empty) == (1, 19)
  expect range_around(20, :empty) == (20, 23)
  expect range_around(23, :empty) == (20, 23)
  expect range_around(60, :empty) == (24, 60)
}

test "each ballast has bands of its own" {
  // With iron, the gap needs 20.63 km/h before the ore, and notch 24 gives 20.74. Notch 40 gives
  // 30.5, which trips the fork.
  expect range_around(30, :iron) == (24, 39)
}
