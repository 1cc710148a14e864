import ./levels { Level }
import ./rules/cart { Launch, all_launches }
import ./rules/samples { small_mine }

test "a route has the color of its last chamber, and a stall is gray" {
  book = Logbook(small_mine(), shoves: [
    Launch { strength: 50, ballast: :empty },
    Launch { strength: 21, ballast: :empty },
  ])
  expect book.bands.map(band => route_color(band.route, book)) == [Jewel.ruby.color(), stalled_gray]
}

test "in every mine, two bands share a color just when they share a route" {
  for level in Level.all {
    book = Logbook(level.mine(), shoves: all_launches())
    colors = book.bands.map(band => route_color(band.route, book))
    for i, one in book.bands {
      for j, other in book.bands {
        expect (colors[i] == colors[j]) == (one.route == other.route)
      }
    }
  }
}
