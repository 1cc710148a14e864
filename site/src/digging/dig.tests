const roomy = Recipe { seed: 1, columns: 5, rows: 4, chambers: 5, gaps: 1, heaps: 1, leeway: 4 }

fn chambers_reached(mine: Mine, ballast: Ballast) -> Int {
  var reached = Set<Int>()
  for strength in 1..=notches {
    for leg in mine.maze.run(Launch { strength, ballast }).route {
      if mine.maze.is_chamber(leg.to) and not leg.is_stall { reached.add(leg.to) }
    }
  }

  reached.size
}

test "a recipe always digs the same mine, and another seed digs another" {
  expect dig(roomy) is not none and dig(roomy) == dig(roomy)
  expect dig(roomy) != dig(Recipe { ..roomy, seed: 2 })
}

test "a mine needs a change of ballast just when its recipe says so" {
  needs_ballast = each(false, true)
  mine = dig(Recipe { ..roomy, seed: each(1..=5), needs_ballast }) else panic("no mine was dug")
  expect mine.gems.size == 5
  expect Ballast.all.all(ballast => chambers_reached(mine, ballast) < 5) == needs_ballast
}

test "an impossible recipe is given up on" {
  expect dig(Recipe { seed: 1, columns: 2, rows: 3, chambers: 9, leeway: 1 }) is none
}
