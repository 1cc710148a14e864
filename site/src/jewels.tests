import random
import ./eyesight { distance, on_screen }
import ./levels { Level }
import ./rules/cart { Launch, all_launches }
import ./rules/samples { small_mine }

test "a route has the color of its last chamber, and a stall is gray" {
  book = Logbook(small_mine(), shoves: [
    Launch { strength: 50, ballast: :empty },
    Launch { strength: 21, ballast: :empty },
  ])
  expect book.bands.map(band => route_color(band.route, book))
    == [Jewel.ruby.color(), stalled_grays[0]]
}

test "in every mine, two bands share a color just when they share a route" {
  for level in Level.all {
    book = Logbook(level.mine(), shoves: all_launches())
    colors = book.bands.map(band => route_color(band.route, book))
    for i, one in book.bands {
      for j, other in book.bands {
        expect (colors[i] == colors[j]) == (one.route == other.route)
      }
    }
  }
}

fn shuffled_launches(seed: Int) -> List<Launch> {
  var rng = random.new(seed), launches = all_launches()
  rng.shuffle(edit launches)
  launches
}

test "in every mine, no route looks like another or like an untried notch" (seed: u16) {
  for level in Level.all {
    book = Logbook(level.mine(), shoves: shuffled_launches(seed))
    seen = book.bands.map(band => on_screen(route_color(band.route, book)))
    for i, one in book.bands {
      expect distance(seen[i], eyesight.untried) >= eyesight.least_from_untried
      for j, other in book.bands[..i] {
        if one.route == other.route { continue }
        expect distance(seen[i], seen[j]) >= eyesight.least_between_routes
      }
    }
  }
}

test "in every mine, a route is found in its jewel's hue or in gray, and keeps that color" (
  seed: u16,
) {
  for level in Level.all {
    var book = Logbook(level.mine()), found_as = List<Color>()
    for launch in shuffled_launches(seed) {
      if book.knows(launch) { continue }
      book.record(launch)
      route = book.mine.maze.run(launch).route
      (color, last) = (route_color(route, book), route[route.size - 1])
      expect if last.is_stall {
        eyesight.looks_gray(on_screen(color))
      } else {
        color.hue == jewel_in(last.to, book.mine)?.hue
      }

      found_as.push(color)
    }

    expect book.bands.map(band => route_color(band.route, book)) == found_as
  }
}
