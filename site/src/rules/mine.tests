import ./samples { small_maze, small_mine }

test "each chamber gets one gem, with a launch that reaches it" {
  expect small_mine().gems == [
    Gem { chamber: 2, launch: Launch { strength: 24, ballast: :empty } },
    Gem { chamber: 5, launch: Launch { strength: 22, ballast: :sand } },
    Gem { chamber: 6, launch: Launch { strength: 1, ballast: :empty } },
  ]
}

test "a maze is refused if no launch can clear the gap to one of its chambers" {
  // The fastest that anything gets to the gap is 21.73 km/h, with iron at notch 39.
  expect Mine.of(small_maze(needed: 21)) is not none
  expect Mine.of(small_maze(needed: 22)) is none
}
