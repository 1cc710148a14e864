// What a player has found out about one mine.
import ./band { Band, is_exact, route_of }
import ./cart { Ballast, Launch, Strength, notches }
import ./maze { Maze, visits }
import ./mine { Gem, Mine }

// There's one band for each shove that wasn't a replay, and the dial is colored from nothing else.
pub type Logbook { pub readonly mine: Mine, pub readonly bands: List<Band> }
  claim every band in @bands { band.low <= band.high and is_exact(band, @mine.maze) }
  // No notch is colored twice.
  claim every later in 0..@bands.size {
    every earlier in 0..later { are_apart(@bands[earlier], @bands[later]) }
  }

spec fn are_apart(one: Band, other: Band) -> Bool {
  one.ballast != other.ballast or one.high < other.low or other.high < one.low
}

// One of these shoves had the same ballast as the launch, and took the same route.
pub spec fn is_replay(launch: Launch, shoves: [Launch], maze: Maze) -> Bool {
  any shove in shoves {
    shove.ballast == launch.ballast
      and route_of(maze, shove.strength, shove.ballast)
        == route_of(maze, launch.strength, launch.ballast)
  }
}

spec fn without_replays(shoves: [Launch], maze: Maze) -> [Launch] {
  last = shoves.last() else return []
  earlier = shoves[..shoves.size - 1]
  without_replays(earlier, maze) + if is_replay(last, earlier, maze) { [] } else { [last] }
}

// The colored notches are just those that go the way of one of the shoves, and each shove that
// wasn't a replay has its band, in order.
pub spec fn is_log_of(book: Logbook, shoves: [Launch]) -> Bool {
  counted = without_replays(shoves, book.mine.maze)
  (every launch: Launch {
    book.knows(launch) == is_replay(launch, shoves, book.mine.maze)
  })
    and book.bands.size == counted.size
    and every i, shove in counted { book.bands[i].has(shove) }
}

pub fn Logbook.new(take mine: Mine, shoves: [Launch] = []) -> Logbook {
  claim identical(result.mine, old mine) and is_log_of(result, shoves)

  var book = Logbook { mine, bands: [] }
  for launch in shoves { book.record(launch) }
  book
}

// A shove on a notch that's already colored is a replay, and doesn't count.
pub fn Logbook.record(edit self, launch: Launch) {
  claim @knows(launch) and identical(@mine, old @mine)
  claim @bands.size == old @bands.size + (if old @knows(launch) { 0 } else { 1 })
  claim every i, band in old @bands { @bands[i] == band }
  claim if not old @knows(launch) { @bands[@bands.size - 1].has(launch) }

  if not @knows(launch) { @bands.push(Band.around(launch, @mine.maze)) }
}

pub fn Logbook.knows(self, launch: Launch) -> Bool { @bands.any(band => band.has(launch)) }

// The route that this gives for a colored notch is the one that a shove there would take.
pub fn Logbook.band_at(self, launch: Launch) -> Band? {
  claim (result is not none) == @knows(launch)
  claim if result is some(band) {
    band.route == route_of(@mine.maze, launch.strength, launch.ballast)
  }

  @bands.first_where(band => band.has(launch))
}

// The bands come in the order that they have on the dial.
pub fn Logbook.bands_for(self, ballast: Ballast) -> List<Band> {
  claim is_permutation(result, @bands.filter(band => band.ballast == ballast))
  claim every i in 1..result.size { result[i - 1].low <= result[i].low }
  claim every band in result { band.middle_run(@mine.maze).route == band.route }

  @bands.filter(band => band.ballast == ballast).sorted_by(band => band.low)
}

// A divider follows each of these notches, where one known range touches the next.
pub fn Logbook.dividers(self, ballast: Ballast) -> List<Strength> {
  claim every strength: Strength {
    result.has(strength)
      == (strength < notches
        and @knows(Launch { strength, ballast })
        and @knows(Launch { strength: strength + 1, ballast })
        and route_of(@mine.maze, strength, ballast) != route_of(@mine.maze, strength + 1, ballast))
  }

  known = @bands.filter(band => band.ballast == ballast)
  known.filter(band => known.any(next => next.low == band.high + 1)).map(band => band.high)
}

pub fn Logbook.has_visited(self, at: Int) -> Bool { @bands.any(band => visits(band.route, at)) }

pub fn Logbook.missing_gems(self) -> List<Gem> {
  @mine.gems.filter(gem => not @has_visited(gem.chamber))
}

pub fn Logbook.is_complete(self) -> Bool {
  claim result == every at in 0..@mine.maze.places.size {
    if @mine.maze.is_chamber(at) { @has_visited(at) }
  }

  @mine.gems.all(gem => @has_visited(gem.chamber))
}

spec fn Logbook.visits_within(self, shoves: Int, at: Int) -> Bool {
  any i, band in @bands { i < shoves and visits(band.route, at) }
}

spec fn Logbook.finishes_within(self, shoves: Int) -> Bool {
  every gem in @mine.gems { @visits_within(shoves, gem.chamber) }
}

// The shove with this number, counting from 1, visited a chamber that no earlier one had.
pub spec fn Logbook.is_find(self, number: Int) -> Bool {
  any gem in @mine.gems {
    @visits_within(number, gem.chamber) and not @visits_within(number - 1, gem.chamber)
  }
}

// This counts shoves, up to the one that visited the last chamber. Exploring after that is free.
pub fn Logbook.score(self) -> Int {
  claim 0 <= result <= @bands.size
  claim if @is_complete() { @finishes_within(result) } else { result == @bands.size }
  claim every fewer in 0..result { not @finishes_within(fewer) }

  if @is_complete() { @latest_find() } else { @bands.size }
}

// The number of the latest shove that visited a new chamber, or 0 if none has.
pub fn Logbook.latest_find(self) -> Int {
  claim 0 <= result <= @bands.size
  claim result == 0 or @is_find(result)
  claim every later in result + 1..=@bands.size { not @is_find(later) }

  finds = @mine.gems.filter_map(gem => @bands.find_where(band => visits(band.route, gem.chamber)))
  finds.max().map(last => last + 1) else 0
}

// A logbook that's rebuilt from a save scores as the one that was played did.
pub proof fn logs_score_alike(one: Logbook, other: Logbook, shoves: [Launch]) {
  require identical(one.mine, other.mine) and is_log_of(one, shoves) and is_log_of(other, shoves)
  claim one.is_complete() == other.is_complete() and one.score() == other.score()

  prove every i, band in one.bands { band.route == other.bands[i].route } by {
    prove band.has(without_replays(shoves, one.mine.maze)[i])
  }

  prove every gem in one.mine.gems {
    one.has_visited(gem.chamber) == other.has_visited(gem.chamber)
  }

  prove every count in 0..=one.bands.size {
    one.finishes_within(count) == other.finishes_within(count)
  }
}
