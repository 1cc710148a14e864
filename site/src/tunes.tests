import ./levels { Level }
import ./rules/cart { Launch, all_launches }
import ./rules/maze { visits }

test "a win that finds the last two chambers in one ride ends in the fanfare" {
  mine = Level.tinkers_knot.mine()

  // The first two gems are the Ruby and the Emerald, and this goes through one to the other.
  route = mine.maze.run(Launch { strength: 60, ballast: :empty }).route
  book = Logbook(mine, shoves: mine.gems[2..].map(gem => gem.launch))
  expect book.missing_gems() == mine.gems[..2]
  expect after_legs(route, book) == fanfare
}

// The player has tried every launch that doesn't get to one of these chambers.
fn all_but(chambers: [Int], everything: Logbook) -> Logbook {
  kept = everything.bands.filter(band => not chambers.any(at => visits(band.route, at)))
  Logbook(everything.mine, shoves: kept.map(band => Launch {
    strength: band.low,
    ballast: band.ballast,
  }))
}

test "on every route, the fanfare plays just when the last chamber lights up" {
  everything = Logbook(Level.all[each(0..Level.all.size)].mine(), shoves: all_launches())
  chambers = everything.mine.gems.map(gem => gem.chamber)

  // Any one chamber or any two may be left, or none at all.
  var books = [everything].list()
  for i, one in chambers {
    for other in chambers[i..] { books.push(all_but([one, other], everything)) }
  }

  for book in books {
    for band in everything.bands {
      var dark = Set.of(chambers.filter(at => not book.has_visited(at)))
      for i, leg in band.route {
        if leg.is_stall { continue }
        is_find = dark.has(leg.to)
        _ = dark.swap_remove(leg.to)
        expect (after_legs(band.route[..i + 1], book) == fanfare) == (is_find and dark.is_empty())
      }
    }
  }
}
