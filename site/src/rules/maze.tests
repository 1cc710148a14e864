import ./samples { small_maze }

fn places_reached(launch: Launch) -> List<Int> {
  small_maze().run(launch).route.filter(leg => not leg.is_stall).map(leg => leg.to)
}

test "a cart exactly at the threshold takes the fast branch" {
  at_threshold = small_maze().run(Launch { strength: 20, ballast: :empty })
  expect at_threshold.carts[1].speed == 3000 and at_threshold.route[1].to == 2
  expect small_maze().run(Launch { strength: 19, ballast: :empty }).route[1].to == 3
}

test "a cart that stalls on a climb doesn't visit the chamber at the top" {
  // The climb takes the square root of 700 × 16,000, which is 33.47 km/h.
  stalled = small_maze().run(Launch { strength: 23, ballast: :empty }).route
  expect stalled == [Leg { from: 0, to: 1 }, Leg { from: 1, to: 2, is_stall: true }]
  expect visits(stalled, 1) and not visits(stalled, 2)
  expect places_reached(Launch { strength: 24, ballast: :empty }) == [1, 2]
}

test "ballast carries a cart through the ore and over the gap" {
  // Both are at 29 km/h at the fork. The ore leaves one with 14, and the other with 21.
  expect places_reached(Launch { strength: 19, ballast: :empty }) == [1, 3, 4, 6]
  expect places_reached(Launch { strength: 38, ballast: :iron }) == [1, 3, 4, 5]
}

test "a maze can't be empty, go round in circles or lead nowhere" {
  expect Maze.of([]) is none
  expect Maze.of([Place { x: 0, y: 0, feature: :rail(0) }]) is none
  expect Maze.of([Place { x: 0, y: 0, feature: :rail(1) }]) is none
}
