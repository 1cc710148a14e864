// Digs all 29,997 wild mines, and judges each by its 180 runs, with no help from the digger.
//
// If a fingerprint differs, a change to the digging, the physics or Stet's random numbers has moved
// a mine that players have links to and scores in. Undo it, or keep the old code for wild mines.
import codec
import sha256
import ./code { all_codes }
import ./eyesight { distance, on_screen }
import ./jewels { route_color }
import ./rules/cart { Ballast, all_launches }
import ./rules/logbook { Logbook }
import ./surveys

fn expect_fair(mine: Mine, chambers: Int) {
  places = mine.maze.places
  var arrivals = List.filled(places.size, [0, 0, 0]), ridden = Set<(Int, Int)>(), stalls = 0
  for launch in all_launches() {
    for leg in mine.maze.run(launch).route {
      if leg.is_stall {
        stalls += 1
      } else {
        arrivals[leg.to][Int(launch.ballast)] += 1
        ridden.add((leg.from, leg.to))
      }
    }
  }

  var visits = List<[Int; 3]>()
  for at, place in places {
    if place.feature is :chamber(_) { visits.push(arrivals[at]) }
    for to in place.feature.exits() { expect ridden.has((at, to)) }
  }

  expect visits.size == chambers and visits.all(notches => notches.any(count => count >= 3))
  expect Ballast.all.all(ballast => visits.any(notches => notches[Int(ballast)] == 0))
  expect places.any(place => place.feature is :gap(_))
  expect places.any(place => place.feature is :ore(_, _))
  expect stalls <= 60
}

fn expect_own_colors(book: Logbook) {
  routes = Map.of(book.bands, band => (band.route, on_screen(route_color(band.route, book))))
  seen = routes.values()
  for i, color in seen {
    expect distance(color, eyesight.untried) >= eyesight.least_from_untried
    expect seen[..i].all(other => distance(color, other) >= eyesight.least_between_routes)
  }
}

// Returns a fingerprint of all their layouts and routes.
fn check_every_mine(size: MineSize, chambers: Int) -> Text {
  var prints = List<Text>()
  for code in all_codes(size) {
    book = Logbook(dig_wild(code), shoves: all_launches())
    expect_fair(book.mine, chambers)
    expect_own_colors(book)
    expect book.is_complete()
    prints.push(fingerprint(surveys.layout(book) + surveys.routes(book).join("\n")))
  }

  // No two codes have the same mine.
  expect Set.of(prints).size == 9999
  fingerprint(prints.join("\n"))
}

fn fingerprint(text: Str) -> Text { codec.hex(sha256.sha256(text)[..8]) }

test "every small mine is fair, and is as it has always been" {
  set_time_limit(10m)
  expect check_every_mine(:small, 5) == "e21c31f6e35157f4"
}

test "every medium mine is fair, and is as it has always been" {
  set_time_limit(10m)
  expect check_every_mine(:medium, 7) == "f6060e8bd8943bd8"
}

test "every large mine is fair, and is as it has always been" {
  set_time_limit(10m)
  expect check_every_mine(:large, 9) == "572b399051ce4ef3"
}
