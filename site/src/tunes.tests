import ./levels { Level }
import ./rules/cart { Launch }

test "a win that finds the last two chambers in one ride ends in the fanfare" {
  mine = Level.tinkers_knot.mine()

  // The first two gems are the Ruby and the Emerald, and this goes through one to the other.
  route = mine.maze.run(Launch { strength: 60, ballast: :empty }).route
  book = Logbook(mine, shoves: mine.gems[2..].map(gem => gem.launch))
  expect book.missing_gems() == mine.gems[..2]
  expect after_legs(route, book) == fanfare
}
